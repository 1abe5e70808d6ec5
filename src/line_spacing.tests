import ./book { Letter }
import ./infer { layout_of }
import ./press
import ./shapes { Grid, chinese_page, grid_page, with_page }

test "y may be measured from the foot of the page" {
  var book = press.set(press.poem())
  for edit letter in book.pages[0] { letter.y = 80_000 - letter.y }
  layout = layout_of(book)
  expect layout.text() == press.poem() + "\u{c}"
  expect layout.metrics.line_spacing == -press.line_spacing
}

test "a grid doesn't change a line spacing that other lines decide" {
  short_lines = chinese_page().filter(letter => letter.x < 7 * 1200)
  var book = with_page(press.poem(), short_lines)
  book.pages.push(chinese_page())
  expect layout_of(book).metrics.line_spacing == 1800
}

test "verse whose long lines are all apart keeps its line spacing, even on a grid's page" {
  grid = grid_page(Grid { lines: 9, columns: 8, step: 100, drop: 300, alphabet: 0, type_id: 0 })
  (text, shares_page) = each(
    ("letter his nail, ought silence\ncomma\nToday each knew far\n", false),
    ("letter his nail, ought silence\ncomma\nToday each knew far\n", true),
    ("the old pond\nfrog\nplop\n", false),
  )

  var book = press.set(text)
  if not shares_page { book.pages.push([]) }
  book.pages[book.pages.size - 1].append(grid.map(letter => Letter {
    ..letter,
    y: letter.y + 9000,
  }))

  expect layout_of(book).text().starts_with(layout_of(press.set(text)).text().trim_suffix("\u{c}"))
}
