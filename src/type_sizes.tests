import ./infer { layout_of }
import ./press

fn check_sizes(seed: u64, sizes: List<Int>) {
  source = press.prose(500, seed) + press.poem()
  text = [0, 1, 2].map(id => press.in_type(id, source)).join("\n")

  // The lines have room for the largest type. Any that overprint by half would be read as one.
  line_spacing = press.line_spacing * (sizes.max() else 100) / 100
  style = press.Style { is_kerned: false, sizes, line_spacing }
  layout = layout_of(press.set(text, style))
  expect layout.text().words().list() == press.unmarked(text).words().list()
  for id, own in layout.metrics.types {
    expect own.space == style.scaled(id, press.space)
    for symbol in "adehlnorst".chars { expect own.width(symbol) == style.width(id, symbol) }
  }
}

type TypeSize = Int where 40 <= it <= 300

test "each type has its own widths and space, and its words, whatever its size" (
  seed: u64,
  sizes: [TypeSize; 2],
) {
  check_sizes(seed, [100, sizes[0], sizes[1]])
}

test "a large type with a line of one letter has its own widths and space, and its words" {
  check_sizes(4, [100, 40, 282])
}
