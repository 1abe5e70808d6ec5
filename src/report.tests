import ./press
import ./book

test "the report has the rules that the book was set by, and counts its hand adjustments" {
  var book = press.set(press.prose(600) + "The Tide Turns", press.Style { justified: :to_last })
  book.places = 2
  book.pages[0][20].y += 50
  bytes = archive.compress(book)
  report = of(archive.read(bytes), bytes.size)

  expected = each(
    "line spacing: 12.00",
    "word space: 2.50",
    "hand adjustments: 1",
    "bytes: {bytes.size}",
    "  header and checksum: 8",
    "  m 7.22",
    "pair rules: 5",
    "  T o -0.80",
  )

  expect report.lines().has(expected)
}

fn report_of(listed: Str) -> Text {
  bytes = archive.compress(book.parse(listed))
  of(archive.read(bytes), bytes.size)
}

test "each type is described in order of first use, and plain only if it's used" {
  title = "type Title\npage\n0 0 a\n9 0 b\ntype unused\n"
  report = report_of("{title}type plain\n0 20 a\n4 20 a\n8 20 c\ntype Title\n0 40 b")
  expect report.cut_text("\ntypes: ").1 == """
    2
    type Title
      letters: 3
      word space: 4
      widths: 2
        a 9
        b 0
      pair rules: 0
    type plain
      letters: 3
      word space: 2
      widths: 2
        a 4
        c 0
      pair rules: 0

    """

  expect report_of(title).contains("\ntypes: 1\ntype Title\n")
}

test "a type's rules are under its name, and the parts add up to the file" {
  text = press.prose(600) + "The Tide Turns"
  larger = press.in_type(1, text)
  bytes = archive.compress(press.set("{text}\n{larger}", press.Style { sizes: [100, 200] }))
  report = of(archive.read(bytes), bytes.size)

  (first, some(second)) = report.cut_text("type type-1\n") else panic("the type isn't described")
  expect first.contains("  pair rules: 5\n    T o -80\n")
  expect second.contains("  pair rules: 5\n    T o -160\n")

  lines = report.lines()
  start = 1 + (lines.find("bytes: {bytes.size}") else panic("the size isn't given"))
  parts = lines[start..lines.find("types: 2") else panic("the types aren't counted")]
  expect parts[1].starts_with("  names and changes of type: ")
    and parts.last() == "  header and checksum: 8"
  expect parts.sum(part => part.cut(':').1?.trim().to_int() else panic("no size")) == bytes.size
}

expect shown(' ') == "space" and shown('\u{1b}') == "U+001B" and shown('é') == "é"

test "lengths have the list's own places, whatever zeros its coordinates end in" {
  (listed, expected) = each(
    ("0 0 a\n0.500 0 b\n0 -12.1 b", ["line spacing: -12.100", "  a 0.500", "  b 0.000"]),
    ("0 0 a\n500.0 0 b\n0 1200 b", ["line spacing: 1200.0", "  a 500.0", "  b 0.0"]),
    ("0 0 a\n500 0 b\n0 1200 b", ["line spacing: 1200", "  a 500", "  b 0"]),
  )

  for line in expected { expect report_of("page\n{listed}").lines().has(line) }
}
