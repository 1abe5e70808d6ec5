import tasks
import ./archive_helpers { refusal, round_trip, small_archive }
import ./book { Symbol }
import ./layout { Align, Glyph, Justified, Line, Opening, TypeMetrics }
import ./press
import ./report
import ./sharing { Sharing }
import ./types { Names }

test "any book comes back exactly" (book: Book) {
  _ = round_trip(press.with_named_types(book))
  _ = round_trip(press.with_named_types(Book { ..book, type_names: Names {} }))
}

test "any doodle comes back exactly" (strokes: List<press.Stroke>) {
  _ = round_trip(press.doodle(strokes))
}

test "any doodle in several types comes back exactly" (strokes: List<press.TypedStroke>) {
  _ = round_trip(press.typed_doodle(strokes))
}

test "a poem in which every letter has a type of its own comes back exactly" {
  var book = press.set(press.poem())
  book.type_names = press.type_names(book.pages[0].size)
  for at, edit letter in book.pages[0] { letter.type_id = at }
  _ = round_trip(book)
}

test "letters at the corners of the range come back exactly" (corners: List<(u8, u8)>) {
  ends = ["-999999999999999", "-1", "0", "999999999999999"]
  letters = corners.map(((x, y)) => "{ends[x % 4]} {ends[y % 4]} {x % 3}\n")
  _ = round_trip(book.parse("page\n" + letters.join("")))
}

// Each page is set another way, so that one book has every part of the format.
fn mixed_book() -> Book {
  var book = press.set(press.prose(150), press.Style { justified: :by_turns })
  book.pages.push([])
  book.pages.append(press.set(press.poem(), press.Style { halves_before: 1 }).pages)
  book.pages.push(copy press.scattered(1).pages[0][..20])
  for at, edit letter in book.pages[2][..38] { letter.x += at * 90 }
  book.pages[2][60].y -= 200
  book.pages[2][90].x += 35
  book
}

test "a book with a little of everything comes back exactly" { _ = round_trip(mixed_book()) }

fn size_of_text(text: Str) -> Int {
  var encoder = Encoder()
  text_model.write(edit encoder, text)
  encoder.finish().size
}

// Any changes of type are paid for, as they would be in a text that marked them.
fn expect_little_more_than_text(book: Book) {
  text = infer.layout_of(book).text(shows_types: true)
  expect round_trip(book) < size_of_text(text) * 106 / 100
}

test "a scattered poem comes back, for little more than the bits of its coordinates" {
  book = press.scattered(1)
  letter_count = book.pages[0].size
  expect round_trip(book) < size_of_text(press.poem()) + letter_count * 38 / 8
}

test "a plainly set poem costs little more than its text" {
  book = press.set(press.poem(), press.Style { is_kerned: false, halves_before: each(0, 1, 2) })
  expect round_trip(book) < size_of_text(press.poem()) + 100
}

test "a plainly set book costs little more than its text, however it's justified" {
  book = press.set(press.prose(3000), press.Style { justified: each(press.Leftover.all) })
  expect_little_more_than_text(book)
}

test "a book whose margins take turns costs little more than its text, even if it's ragged" {
  style =
    each(press.Style {}, press.Style { halves_before: 1 }, press.Style { justified: :dropped })
  var book = press.set(press.prose(3000), style)
  for number, edit page in book.pages {
    for edit letter in page { letter.x += number % 2 * 3000 }
  }

  expect_little_more_than_text(book)
}

test "a book with a last digit that at most one letter needs costs little more than its text" {
  var book =
    press.in_finer_unit(press.set(press.prose(3000), press.Style { justified: :to_first }), 10)
  book.pages[0][20].x += each(0, 5)
  expect_little_more_than_text(book)
}

test "a narrow column with kerns against the space costs little more than its text" {
  more_kerns = Map.of_pairs([(('r', ' '), -18), (('e', ' '), -15), (('d', ' '), 20)])
  book =
    press.set(press.prose(3000), press.Style { justified: :to_first, margin: 17_200, more_kerns })
  expect_little_more_than_text(book)
}

test "a ragged book whose kerned gap is taken for the space costs little more than its text" {
  book = press.set(press.prose(2000), press.Style {
    margin: 19_200,
    more_kerns: Map.of_pairs([(('e', ' '), -1)]),
  })

  expect_little_more_than_text(book)
}

test "a book with letters that are only ever last in a word costs little more than its text" {
  text = press.prose(3000).replace("It ", "I ").replace("apron ", "1987 ") + "in 10 books"
  style = press.Style { widths: press.times_widths(), justified: each(none, :to_first) }
  book = press.set(text, style)
  expect infer.layout_of(book).text().words().list() == text.words().list()
  expect_little_more_than_text(book)
}

test "phrases in another type cost little more than their text, with either space after them" {
  text = press.with_phrases(press.prose(6000), ends_before_gap: each(false, true))
  book = press.set(text, press.Style {
    justified: each(none, :to_first, :by_rounding),
    sizes: [100, 80],
  })

  expect_little_more_than_text(book)
}

type Margin = Int where 19_200 <= it <= press.right_margin
data SpaceKern { letter: Int where 0 <= it < 9, amount: Int where -55 <= it <= 55 }

test "a font's kerns against the space add little, whatever they are and however lines are set" (
  seed: u64,
  justified: press.Leftover?,
  margin: Margin,
  kerns: [SpaceKern; 3],
) {
  text = press.prose(2000, seed)
  plain = press.Style { justified, margin }
  more_kerns = Map.of(kerns, kern => ((Char("defnrsty."[kern.letter]), ' '), Int(kern.amount)))

  // A letter that's mostly last in its word gets the kern in its width. Then its pairs need rules,
  // and the lines that it ends have a margin of their own, which is most of this allowance.
  expect round_trip(press.set(text, press.Style { ..plain, more_kerns }))
    < round_trip(press.set(text, plain)) * 110 / 100
}

test "a hand adjustment costs a few bytes" {
  plain = press.set(press.poem(), press.Style { is_kerned: false })
  var nudged = copy plain
  edit letter = nudged.pages[0][each(0, 1, 2, 150)]
  if each(false, true) { letter.x += 17 } else { letter.y -= 90 }
  expect round_trip(nudged) <= round_trip(plain) + 10
}

// This goes by the size of real files, and so doesn't trust the costs that the rules were chosen
// by.
test "no file would be smaller without one of its rules" (
  kerns: List<(u8, i8)>,
  nudges: List<(u8, i8)>,
) {
  second_line = press.in_type(each(0, 1), "and away to the") + " water we wade"
  style = press.Style { sizes: [100, 100] }
  book = press.set("To a wall, to a wave\n{second_line}", style)
  var layout = infer.layout_of(book)
  for edit line in layout.lines {
    for at in 0..line.step_count() {
      (_, first, second) = line.pair(at) else continue
      for (which, kern) in kerns {
        if (Int(first) * 7 + Int(second)) % 16 == which % 16 { line.glyphs[at].adjustment = kern }
      }
    }
  }

  for (which, nudge) in nudges {
    layout.lines[which % 2].glyphs[which % 15].adjustment += nudge
  }

  plan = kerning.plan(layout.lines)
  size = write(layout, plan, zero_count: 0).size
  for pair in plan.rules.keys() {
    var without = copy plan
    _ = without.rules.swap_remove(pair)

    // Two streams of nearly the same cost can end a byte apart, either way.
    expect write(layout, without, zero_count: 0).size >= size - 1
  }
}

test "rules make a kerned book hardly larger than an unkerned one" {
  text = press.prose(1000)
  unkerned = press.set(text, press.Style { is_kerned: false })
  expect round_trip(press.set(text)) <= round_trip(unkerned) + 16
}

test "a line's justification is stored" (sharing: Sharing, margin: i16) {
  var layout = infer.layout_of(press.set(press.poem()))
  grain = each(1, 10)
  for edit line in layout.lines[..6] { line.justified = Justified { margin, sharing, grain } }
  expect decompress(write(layout, kerning.plan(layout.lines), zero_count: 0)) == layout.typeset()
}

// Any line that the format has room for, whether or not it would be inferred.
data Sketch {
  follows: Break,
  glyphs: List<GlyphSketch> where it.size > 0,
  align: Align,
  x: i8,
  baseline: i8,
  tracking: i8,
  justified: (i8, Sharing, SmallGrain)?,
}

type Break = line | stanza | page | blank_page
type SmallGrain = Int where 1 <= it <= 12

data GlyphSketch {
  kind: Int where 0 <= it < 3,
  type_id: Int where 0 <= it < 3,
  has_space: Bool,
  adjustment: i8,
  lift: i8,
}

data TypeSketch { widths: [i8; 3], space: i8 }

fn layout_from(sketches: [Sketch], types: [TypeSketch], line_spacing: i8) -> Layout {
  var layout = Layout {
    type_names: press.type_names(types.size),
    metrics: Metrics { types: types.map(own => TypeMetrics { space: own.space }), line_spacing },
  }

  for sketch in sketches {
    var glyphs = List<Glyph>()
    for at, glyph in sketch.glyphs {
      symbol: Symbol = ['a', '-', '字'][glyph.kind]
      type_id = glyph.type_id % types.size
      layout.metrics.types[type_id].widths[symbol] = types[type_id].widths[glyph.kind]
      is_last = at + 1 == sketch.glyphs.size
      glyphs.push(Glyph {
        symbol,
        type_id,
        has_space_after: glyph.has_space and not is_last,
        adjustment: if is_last { 0 } else { glyph.adjustment },
        lift: if sketch.glyphs.size == 1 { 0 } else { glyph.lift },
      })
    }

    (new_pages, opens) = match sketch.follows {
      :blank_page => (2, Opening.page)
      :line if layout.page_count > 0 => (0, :line)
      :stanza if layout.page_count > 0 => (0, :stanza)
      else => (1, :page)
    }

    layout.page_count += new_pages
    var line = Line {
      page: layout.page_count - 1,
      opens,
      glyphs,
      align: sketch.align,
      x: sketch.x,
      baseline: sketch.baseline,
      tracking: if sketch.glyphs.size == 1 { 0 } else { sketch.tracking },
    }

    if sketch.justified is some((margin, sharing, grain))
        and line.align is :left
        and line.gap_count() > 0 {
      line.justified = Justified { margin, sharing, grain }
    }

    layout.lines.push(line)
  }

  layout
}

// Generated books are seldom regular enough to be inferred as justified, centered or kerned.
test "any layout is read back, with the plan that it was written by" (
  sketches: List<Sketch>,
  types: [TypeSketch; 3],
  line_spacing: i8,
) {
  // The repeats make rules pay, and let the models recall positions.
  layout = layout_from(sketches + sketches + sketches.reversed(), types[..each(1, 3)], line_spacing)
  plan = kerning.plan(layout.lines)
  contents = read(write(layout, plan, zero_count: 0))
  expect contents.layout.typeset() == layout.typeset()
  expect contents.layout.text() == layout.text() and contents.layout.metrics == layout.metrics
  expect contents.plan == plan
}

// The checksum would keep a forged body from the decoder, so it's made to match.
fn forge(body: [u8]) -> List<u8> {
  framing.write(each(Version.all), zero_count: each(0, 14), body)
}

test "a forged file doesn't crash or hang the decoder" (position: u16, garbage: List<u8>) {
  bytes = small_archive(has_types: each(false, true))
  body = framing.read(bytes).body
  forged = forge(concat([body[..Int(position) % body.size], garbage]))
  _ = tasks.isolated(limits: tasks.Limits { cpu: :total(20s) }, () => refusal(forged))
}

const example_packed: [u8] = embed "../examples/harbour.packed"
const shepherd_packed: [u8] = embed "../examples/version3/shepherd.packed"

// Decompressing is proved not to crash, but the report isn't.
test "a forged file doesn't crash the report" (from_end: u8, garbage: List<u8>) {
  // The changes stay clear of the text, which would seldom decode.
  (packed, reach) = each((example_packed, 120), (shepherd_packed, 250))
  body = framing.read(packed).body
  var forged = copy body
  for at, byte in garbage { forged[body.size - 1 - (Int(from_end) + at) % reach] ^= byte }
  bytes = forge(forged)
  contents = read(bytes) catch reason {
    expect reason == :damaged
    return
  }

  expect report.of(contents, bytes.size).starts_with("pages: ")
}
