// Describes a compressed book for a person: the rules that were found, and where the bytes went.
import ./archive { Contents, Part }
import ./layout { Layout, Pair, TypeMetrics }
import ./numbers { Length }
import ./sharing { Sharing }
import ./types { TypeId }
import ./zeros

pub fn of(contents: Contents, file_size: Int) -> Text {
  proved require contents.layout.is_sound()

  layout = contents.layout
  (is_plain, plain) = (layout.type_names.are_just_plain(), layout.metrics.types[types.plain])
  var report = ""
  report.add("pages: {layout.page_count}\n")
  report.add("lines: {layout.lines.size}\n")
  report.add("letters: {layout.lines.sum(line => line.glyphs.size)}\n")
  report.add("line spacing: {decimal(layout.metrics.line_spacing, contents)}\n")
  if is_plain { report.add("word space: {decimal(plain.space, contents)}\n") }

  add_alignments(edit report, layout)
  report.add("letterspaced lines: {layout.lines.count(line => line.tracking != 0)}\n")
  report.add("hand adjustments: {correction_count(contents)}\n")

  report.add("bytes: {file_size}\n")
  for part in Part.all {
    if part is :types and is_plain { continue }
    report.add("  {part.description}: {contents.size_of(part)}\n")
  }

  framing = file_size - Part.all.sum(part => contents.size_of(part))
  report.add("  header and checksum: {framing}\n")

  if is_plain {
    report.add(widths_and_rules(plain, contents.plan.rules.keys(), contents))
  } else {
    add_types(edit report, contents)
  }

  report
}

fn add_types(edit report: Text, contents: Contents) {
  proved require contents.layout.is_sound()

  layout = contents.layout
  var letter_counts = Map<TypeId, Int>()  // In order of first use.
  for line in layout.lines {
    for glyph in line.glyphs { letter_counts.increment(glyph.type_id) }
  }

  var pairs = List.filled(layout.type_names.count(), List<Pair>())
  for pair, _ in contents.plan.rules { pairs[pair.0].push(pair) }

  report.add("types: {letter_counts.size}\n")
  for id, letter_count in letter_counts {
    own = layout.metrics.types[id]
    report.add("type {layout.type_names.of(id)}\n")
    report.add("  letters: {letter_count}\n")
    report.add("  word space: {decimal(own.space, contents)}\n")
    for line in widths_and_rules(own, pairs[id], contents).lines() { report.add("  {line}\n") }
  }
}

fn widths_and_rules(own: TypeMetrics, pairs: [Pair], contents: Contents) -> Text {
  var text = "widths: {own.widths.size}\n"
  for symbol in own.widths.keys().sorted() {
    text.add("  {shown(symbol)} {decimal(own.width(symbol), contents)}\n")
  }

  text.add("pair rules: {pairs.size}\n")
  for pair in pairs.sorted() {
    text.add("  {shown(pair.1)} {shown(pair.2)} {decimal(contents.plan.rule(pair), contents)}\n")
  }

  text
}

fn add_alignments(edit report: Text, layout: Layout) {
  justified = layout.lines.filter_map(line => line.justified)
  report.add("justified lines: {justified.size}\n")
  for sharing in Sharing.all {
    count = justified.count(line => line.sharing == sharing)
    if count > 0 { report.add("  {sharing.description}: {count}\n") }
  }

  report.add("centered lines: {layout.lines.count(line => line.align is :center)}\n")
  report.add("flush right lines: {layout.lines.count(line => line.align is :right)}\n")
}

// Counts the steps that differ from their pair's rule, and the letters that are off their baseline.
fn correction_count(contents: Contents) -> Int {
  var count = 0
  for line in contents.layout.lines {
    count += line.glyphs.count(glyph => glyph.lift != 0)
    for at in 0..line.step_count() {
      rule = if line.pair(at) is some(pair) { contents.plan.rule(pair) } else { 0 }
      count += Int(line.glyphs[at].adjustment != rule)
    }
  }

  count
}

// Writes a length as the book's list would. With its zeros, it may be too long for an Int.
fn decimal(length: Length, contents: Contents) -> Text {
  places = contents.layout.places
  digits = "{i128(length.abs()) * zeros.unit(contents.zero_count)}".pad_start(places + 1, '0')
  (sign, point) = (if length < 0 { "-" } else { "" }, if places > 0 { "." } else { "" })
  "{sign}{digits[..digits.size - places]}{point}{digits[digits.size - places..]}"
}

fn shown(char: Char) -> Text {
  if char == ' ' { return "space" }
  if char.is_unsafe_to_print() { "U+{Int(char).hex(4).upper_ascii()}" } else { "{char}" }
}
