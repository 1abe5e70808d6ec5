import ./book { Book, Letter }
import ./infer { layout_of }
import ./press
import ./shapes { FewWords, Grid, chinese_page, chinese_text, grid_page, typewritten, with_page }

// Each line is this many letters, at this step.
fn grid_lines(lines: [(Int, Int)]) -> List<Bool> {
  letters = lines.map(((count, step)) => List.filled_by(count, at => Letter {
    symbol: 'o',
    x: at * step,
    y: 0,
  }))

  var found = List<Row>()
  for own in letters { found.push(Row { page: 0, letters: own, baseline: 0 }) }
  roles(found).map(role => role.is_in_grid())
}

test grid_lines {
  [(8, 5), (9, 5), (8, 5)]                 => [true, true, true]
  [(8, 5), (8, 5)]                         => [false, false]
  [(8, 5), (7, 5), (8, 5)]                 => [false, false, false]
  [(8, 6), (8, 5), (8, 5), (8, 5), (2, 5)] => [false, true, true, true, false]
}

test "verse and prose read as they do without a grid, with their stanzas" (
  grid: Grid,
  seed: u64,
  word_count: FewWords,
  justified: press.Leftover?,
) {
  text = each(press.poem(), press.prose(word_count, seed))
  alone = layout_of(with_page(text, [], justified)).text()
  found = layout_of(with_page(text, grid_page(grid), justified)).text()
  expect found.starts_with(alone.trim_suffix("\u{c}"))
}

test "typewritten verse reads as it does without a grid, even one with its own step" (grid: Grid) {
  pages = [typewritten(press.poem()), grid_page(Grid { ..grid, step: each(600, 1200, grid.step) })]
  found = layout_of(Book { pages, type_names: press.type_names(2) }).text()
  expect found.starts_with("{press.poem()}\u{c}")
}

test "a typewriter's letters that are only in a grid are as wide as its others" {
  text = "{press.poem()}\n" + "quizzical\n".repeat(3)
  layout = layout_of(Book { pages: [typewritten(text)] })
  expect layout.text() == "{text}\u{c}"
  expect layout.lines.all(line => line.glyphs.all(glyph => glyph.adjustment == 0))
}

test "Chinese, whose lines are grids, has its own widths and spaces" {
  layout = layout_of(Book { pages: [chinese_page()] })
  expect layout.text() == "{chinese_text()}\u{c}"
  expect layout.metrics.line_spacing == 1800
  expect layout.lines.all(line => line.glyphs.all(glyph => glyph.adjustment == 0))
}
