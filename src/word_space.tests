import ./infer { layout_of }
import ./press

test "a type that's only used inside justified lines has its own space, and its words" {
  text = press.with_phrases(press.prose(1500), ends_before_gap: each(false, true))
  style = press.Style { justified: each(press.Leftover.all), sizes: [100, each(70, 140)] }
  layout = layout_of(press.set(text, style))
  expect layout.text().words().list() == press.unmarked(text).words().list()
  expect layout.metrics.types[1].space == style.scaled(1, press.space)
}

test "a type that no short line has still has its own space, and its words" {
  // Only the first line of each paragraph has any of it, and that's a full one.
  words = press.prose(1500).words().map(word => "{word}")
  text = words.chunks(24).map(paragraph => paragraph.join(" ")).join("\n")
  marked = press.with_phrases(text, ends_before_gap: each(false, true))
  style = press.Style { justified: each(press.Leftover.all), sizes: [100, 70] }
  layout = layout_of(press.set(marked, style))
  expect layout.text().words().list() == text.words().list()
  expect layout.metrics.types[1].space == style.scaled(1, press.space)
}
