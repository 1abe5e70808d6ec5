// Describes a compressed book for a person: the rules that were found, and where the bytes went.
import ./archive { Contents, Part }
import ./book { decimal }
import ./layout { Layout }
import ./sharing { Sharing }
import ./types

pub fn of(contents: Contents, file_size: Int) -> Text {
  layout = contents.layout
  plain = layout.metrics.types[types.plain]
  var report = ""
  report.add("pages: {layout.page_count}\n")
  report.add("lines: {layout.lines.size}\n")
  report.add("letters: {layout.lines.sum(line => line.glyphs.size)}\n")
  report.add("line spacing: {decimal(layout.metrics.line_spacing, layout.places)}\n")
  report.add("word space: {decimal(plain.space, layout.places)}\n")
  add_alignments(edit report, layout)
  report.add("letterspaced lines: {layout.lines.count(line => line.tracking != 0)}\n")
  report.add("hand adjustments: {correction_count(contents)}\n")

  report.add("bytes: {file_size}\n")
  for part in Part.all {
    if part is :types and layout.type_names.are_just_plain() { continue }
    report.add("  {part.description}: {contents.size_of(part)}\n")
  }

  framing = file_size - Part.all.sum(part => contents.size_of(part))
  report.add("  header and checksum: {framing}\n")

  report.add("widths: {plain.widths.size}\n")
  for symbol in plain.widths.keys().sorted() {
    report.add("  {shown(symbol)} {decimal(plain.width(symbol), layout.places)}\n")
  }

  report.add("pair rules: {contents.plan.rules.size}\n")
  for pair in contents.plan.rules.keys().sorted() {
    amount = decimal(contents.plan.rule(pair), layout.places)
    report.add("  {shown(pair.1)} {shown(pair.2)} {amount}\n")
  }

  report
}

fn add_alignments(edit report: Text, layout: Layout) {
  justified = layout.lines.filter_map(line => line.justified)
  report.add("justified lines: {justified.size}\n")
  for sharing in Sharing.all {
    count = justified.count(line => line.sharing == sharing)
    if count > 0 { report.add("  {sharing.description}: {count}\n") }
  }

  report.add("centered lines: {layout.lines.count(line => line.align is :center)}\n")
  report.add("flush right lines: {layout.lines.count(line => line.align is :right)}\n")
}

// Counts the steps that differ from their pair's rule, and the letters that are off their baseline.
fn correction_count(contents: Contents) -> Int {
  var count = 0
  for line in contents.layout.lines {
    count += line.glyphs.count(glyph => glyph.lift != 0)
    for at in 0..line.step_count() {
      rule = if line.pair(at) is some(pair) { contents.plan.rule(pair) } else { 0 }
      count += Int(line.glyphs[at].adjustment != rule)
    }
  }

  count
}

fn shown(char: Char) -> Text {
  if char == ' ' { return "space" }
  if char.is_unsafe_to_print() { "U+{Int(char).hex(4).upper_ascii()}" } else { "{char}" }
}
