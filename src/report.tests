import ./press

test "the report has the rules that the book was set by, and counts its hand adjustments" {
  var book = press.set(press.prose(600) + "The Tide Turns", press.Style { justified: :to_last })
  book.places = 2
  book.pages[0][20].y += 50
  bytes = archive.compress(book)
  report = of(archive.read(bytes), bytes.size)

  expected = each(
    "line spacing: 12.00",
    "word space: 2.50",
    "hand adjustments: 1",
    "bytes: {bytes.size}",
    "  header and checksum: 8",
    "  m 7.22",
    "pair rules: 5",
    "  T o -0.80",
  )

  expect report.lines().has(expected)
}

expect shown(' ') == "space" and shown('\u{1b}') == "U+001B" and shown('é') == "é"
