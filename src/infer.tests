import ./press

test "any book's layout gives its exact coordinates" (generated: Book) {
  book = press.with_named_types(generated)
  expect layout_of(book).typeset() == book
}

test "any doodle's layout gives its exact coordinates" (strokes: List<press.Stroke>) {
  book = press.doodle(strokes)
  expect layout_of(book).typeset() == book
}

test "the layout of a doodle in several types gives its exact coordinates" (
  strokes: List<press.TypedStroke>,
) {
  book = press.typed_doodle(strokes)
  expect layout_of(book).typeset() == book
}

test "a scattered poem's layout gives its exact coordinates" (seed: u64) {
  book = press.scattered(seed)
  expect layout_of(book).typeset() == book
}

test "one poem is enough to recover its text, its space and its line spacing" {
  layout = layout_of(press.set(press.poem()))
  expect layout.text() == press.poem() + "\u{c}"
  expect layout.metrics.types[0].space == press.space
  expect layout.metrics.line_spacing == press.line_spacing
}
