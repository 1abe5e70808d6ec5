// Compresses a book, and gets it back.
//
// An archive's body is one arithmetic-coded stream: the text, any types' names and the changes
// between them, and then what `code_geometry` describes. `framing` adds a header and a checksum.
import ./book { Book, Places }
import ./coder { Coder, Damaged, Decoder, Encoder }
import ./corrections
import ./framing { Frame, Refusal, is_sealed }
import ./infer
import ./kerning { Plan }
import ./layout { Layout, Metrics, can_be_stored }
import ./numbers { Numbers }
import ./placement
import ./price
import ./stored_metrics
import ./tally
import ./text_model
import ./type_changes
import ./versions { Version }
import ./widths
import ./zeros { Zeros }

pub table Part | description: Str {
  text         | "text"
  types        | "names and changes of type"
  metrics      | "widths and spacing"
  rules        | "pair rules"
  corrections  | "corrections"
  lines        | "line positions"
}

// A compressed file, decoded but not yet typeset. Every length in it leaves off the zeros.
pub data Contents { layout: Layout, plan: Plan, zero_count: Zeros, part_ends: List<Int> }

// The parts share a stream, so a byte on a boundary counts toward just one of them.
pub fn Contents.size_of(self, part: Part) -> Int {
  @part_ends[Int(part)] - if Int(part) == 0 { 0 } else { @part_ends[Int(part) - 1] }
}

pub fn compress(book: Book) -> List<u8> {
  proved require book.is_sound()

  // The press may delete its original, so the result is decompressed and compared on every call.
  claim gives_back(result, book)

  // Only that check can stop it, or a count that overflows, with hundreds of billions of letters.
  claim never panics except [
    compress,
    coder.count_byte,
    tally.Tally.add,
    widths.add_votes,
    kerning.cost,
    price.Demand.total,
  ]

  zero_count = zeros.common_to(book)
  layout = if zero_count == 0 {
    infer.layout_of(book)
  } else {
    infer.layout_of(zeros.dropped(book, zero_count))
  }

  plan = kerning.plan(layout.lines)
  bytes = write(layout, plan, zero_count)
  if not gives_back(bytes, book) { panic("the compressed book doesn't match the original") }
  bytes
}

pub fn gives_back(bytes: [u8], book: Book) -> Bool {
  restored = decompress(bytes) catch _ { return false }
  restored == book
}

pub fn decompress(bytes: [u8]) -> Book fails Refusal {
  // No file, however it was damaged or forged, can crash the decoder or keep it going forever.
  claim never panics except [coder.count_byte]
  claim terminates
  claim if succeeds { is_sealed(bytes) and result.is_sound() }

  contents = read(bytes)
  zeros.restored(contents.layout.typeset(), contents.zero_count) catch _ { fail :damaged }
}

fn write(take layout: Layout, take plan: Plan, zero_count: Zeros) -> List<u8> {
  proved require layout.is_sound() and plan.is_rough.size == layout.lines.size
  proved require plan.needs_every_rule(layout.lines)
  proved require can_be_stored(layout.lines, layout.metrics)

  version = Version.needed_for(layout)
  var encoder = Encoder()
  text_model.write(edit encoder, layout.text())
  if version.has_types {
    type_changes.write_names(edit encoder, layout.type_names)
    type_changes.code(edit encoder, edit layout.lines, layout.type_names) catch _ {
      panic("a letter's type has no name")
    }
  }

  _ = code_geometry(edit encoder, version, edit layout, edit plan) catch _ {
    panic("a length in a book's layout is out of range")
  }

  framing.write(version, zero_count, encoder.finish())
}

pub fn read(bytes: [u8]) -> Contents fails Refusal {
  claim if succeeds { is_sealed(bytes) and result.layout.is_sound() }

  Frame { version, zero_count, body } = framing.read(bytes)
  read_body(version, body, zero_count) catch _ { fail :damaged }
}

fn read_body(version: Version, body: [u8], zero_count: Zeros) -> Contents fails Damaged {
  claim if succeeds { result.layout.is_sound() }

  var decoder = Decoder(body)
  text = text_model.read(edit decoder).into_text() else fail Damaged {}
  var layout = Layout.from_text(text)
  text_end = decoder.bytes_used()
  if version.has_types {
    layout.type_names = type_changes.read_names(edit decoder)
    type_changes.code(edit decoder, edit layout.lines, layout.type_names)
    layout.metrics = Metrics.blank(layout.lines, layout.type_names.count())
  }

  var plan = Plan.blank(layout.lines)
  later_ends = code_geometry(edit decoder, version, edit layout, edit plan)
  decoder.finish()
  Contents { layout, plan, zero_count, part_ends: [text_end] + later_ends }
}

// Codes all that comes after the types, and returns where they and each later Part ended. An
// encoder leaves the layout and the plan meaning what they did, and a decoder fills them in.
fn code_geometry<C: Coder>(
  edit coder: C,
  version: Version,
  edit layout: Layout,
  edit plan: Plan,
) -> List<Int> fails Damaged {
  proved require layout.is_sound() and plan.is_rough.size == layout.lines.size
  proved require if coder.is_writing() { plan.needs_every_rule(layout.lines) }
  claim if succeeds { layout.is_sound() }
  claim if (old coder).is_writing() and can_be_stored(old layout.lines, old layout.metrics) {
    succeeds
  }

  // The file has one set of rules, and one of corrections to them.
  claim if succeeds {
    corrections.code_rules.calls.size == 1 and corrections.code_steps.calls.size == 1
  }

  var ends: List<Int> = [coder.bytes_used()]
  layout.places = Places.of(Numbers().code(edit coder, layout.places)) else fail Damaged {}
  stored_metrics.code(edit coder, edit layout.metrics)
  ends.push(coder.bytes_used())

  corrections.code_rules(edit coder, edit plan, layout.lines)
  ends.push(coder.bytes_used())

  corrections.code_steps(edit coder, edit plan, edit layout.lines)
  placement.code_steps_between_types(edit coder, edit layout.lines)
  placement.code_lifts(edit coder, edit layout.lines)
  ends.push(coder.bytes_used())

  placement.code_tracking(edit coder, edit layout.lines)
  placement.code_lines(
    edit coder,
    edit layout.lines,
    layout.metrics,
    has_grains: version.has_grains,
  )
  ends.push(coder.bytes_used())
  ends
}
