import ./book

fn sample() -> Layout {
  var layout = Layout.from_text("ab a\n\nb\n\u{c}\u{c}")
  layout.metrics.types[0] = TypeMetrics { widths: Map.of_pairs([('a', 10), ('b', 20)]), space: 5 }
  layout
}

test "letters are placed by their widths, the spaces and the adjustments" {
  var layout = sample()
  layout.lines[0].x = 100
  layout.lines[0].glyphs[0].adjustment = -1
  layout.lines[0].glyphs[1].lift = 3
  layout.lines[1].baseline = 40
  expect layout.typeset() == book.parse("page\n100 0 a\n109 3 b\n134 0 a\n0 40 b\npage")
}

test "a justified line ends at its margin, whatever its adjustments" {
  var layout = sample()
  layout.lines[0].glyphs[0].adjustment = each(0, -3, 40)
  layout.lines[0].justified = Justified { margin: 60, sharing: each(Sharing.all) }
  expect layout.typeset().pages[0][2].x == 60 - 10
}

test "a letter beyond the range of coordinates is refused" {
  var layout = sample()
  layout.lines[0].x = 999_999_999_999_999
  expect layout.typeset() fails Damaged {}
}

test "the text keeps words, lines, stanzas and pages" {
  text = each("", "\u{c}", "a é\nb\n\nc\n\u{c}\u{c}d\n\u{c}\u{c}")
  expect Layout.from_text(text).text() == text
}

test "text that no layout has is refused" {
  text = each("a", "a\n", " a\n\u{c}", "a \n\u{c}", "\na\n\u{c}", "a\u{c}", "a\tb\n\u{c}")
  expect Layout.from_text(text) fails Damaged {}
}
