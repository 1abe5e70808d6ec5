import ./infer { layout_of }
import ./press

test "a letterspaced line keeps its words, and needs one number" {
  tracking = each(-20, 60, 200)
  var book = press.set(press.poem())
  top = book.pages[0][0].y
  for at, edit letter in book.pages[0] {
    if letter.y == top { letter.x += at * tracking }
  }

  layout = layout_of(book)
  expect layout.typeset() == book
  expect layout.text() == press.poem() + "\u{c}"
  expect layout.lines[0].tracking == tracking
  expect layout.lines[1..].all(line => line.tracking == 0)
}

test "a short letterspaced line that has a narrowed letter keeps its words" {
  text = "I saw\nthe sea was as wide as I saw it\nand I was away as the waves were\n"
  var book = press.set(text, press.Style { widths: press.times_widths(), is_kerned: false })
  for at, edit letter in book.pages[0][..4] { letter.x += at * 200 }

  layout = layout_of(book)
  expect layout.text() == text + "\u{c}"
  expect layout.lines[0].tracking == 200
}

test "a line that changes type, even inside a word, can be centered or letterspaced" {
  mixed = "The {press.mark(1)}har{press.mark(0)}bour wall {press.in_type(1, "is the")} sea"
  other = press.in_type(1, press.poem())
  text = "{mixed}\n{press.poem()}{other}\n"
  var book = press.set(text, press.Style { is_kerned: false, halves_before: 1, sizes: [100, 120] })
  tracking = each(0, 200)
  for at, edit letter in book.pages[0][..22] { letter.x += at * tracking - 21 * tracking / 2 }

  layout = layout_of(book)
  expect layout.text().lines()[0] == "The harbour wall is the sea"
  first = layout.lines[0]
  expect first.align is :center and first.tracking == tracking
  expect first.glyphs.all(glyph => glyph.adjustment == 0)
}
