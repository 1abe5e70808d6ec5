import ./infer { layout_of }
import ./press

test "a raised letter stays in its word, even at the start of a line" {
  var book = press.set(press.poem())
  book.pages[0][0].y -= 300
  layout = layout_of(book)
  expect layout.text() == press.poem() + "\u{c}"
  expect layout.lines[0].glyphs[0].lift == -300
}

test "a small raised mark stays in its line, and a large numeral stays out of the next" {
  var book = press.set(
    "{press.mark(2)}I\nThe{press.mark(1)}12{press.mark(0)}, {press.poem()}",
    press.Style { sizes: [100, 50, 240] },
  )
  book.pages[0][0].x -= 5000
  for edit letter in book.pages[0][4..6] { letter.y -= 350 }
  expect layout_of(book).text() == "I\nThe12, {press.poem()}\u{c}"
}

test "an indented line that's close under a large title is a line of its own" {
  text = "{press.mark(1)}shore\n{press.poem()}"
  var book = press.set(text, press.Style { sizes: [100, 300] })
  for edit letter in book.pages[0][5..] { letter.x += 12_000 }
  expect layout_of(book).text() == "shore\n{press.poem()}\u{c}"
}

// A row of marks in a type of their own, which starts this far to the right of the letter before.
data Ornament {
  step: Int where 300 <= it <= 20_000,
  right: Int where 0 <= it <= 20_000,
  drop: Int where press.line_spacing <= it <= 5 * press.line_spacing,
  is_above: Bool,
}

test "another type that's a line or more away begins a line, however it's spaced" (
  ornament: Ornament,
) {
  var book = press.set(press.poem(), press.Style { sizes: [100, 100] })
  last = book.pages[0][book.pages[0].size - 1]
  y = last.y + if ornament.is_above { -ornament.drop } else { ornament.drop }
  for at in 0..3 {
    x = last.x + ornament.right + at * ornament.step
    book.pages[0].push(Letter { symbol: '*', x, y, type_id: 1 })
  }

  if each(false, true) {
    for edit letter in book.pages[0] { letter.y = -letter.y }
  }

  blank = if not ornament.is_above and ornament.drop >= 1500 { "\n" } else { "" }
  expect layout_of(book).text() == "{press.poem()}{blank}***\n\u{c}"
}

test "a mark in a large title stays in its line until it's raised by a whole line spacing" {
  text = "{press.mark(1)}shore{press.mark(2)}1\n{press.poem()}"
  var book = press.set(text, press.Style { sizes: [100, 300, 150] })
  for edit letter in book.pages[0][6..] { letter.y += 2400 }
  (lift, title) = each((press.line_spacing - 1, "shore1"), (press.line_spacing, "shore\n1"))
  book.pages[0][5].y -= lift
  expect layout_of(book).text() == "{title}\n\n{press.poem()}\u{c}"
}

test "a book with no line spacing keeps a raised mark in its line" {
  var book = press.set("shore{press.mark(1)}1", press.Style { sizes: [100, 50] })
  book.pages[0][5].y -= 300
  expect layout_of(book).text() == "shore1\n\u{c}"
}
