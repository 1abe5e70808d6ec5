import ./infer { layout_of }
import ./press

test "each letter's width is found, in spite of the kerns" {
  // The poem has T only in "Th" and "To", and nothing could tell which of those two is kerned.
  layout = layout_of(press.set(press.prose(600) + "The Tide Turns"))
  for symbol, width in layout.metrics.types[0].widths { expect width == press.width(symbol) }
}

test "a letter with few pairs isn't misjudged by a coincidence between stretched lines" {
  layout = layout_of(press.set(press.prose(3000), press.Style { justified: :to_first }))
  expect layout.lines.all(line => line.glyphs.all(glyph => glyph.adjustment.abs() <= 80))
  expect not layout.text().contains("T ")
}

test "a letter that's kerned against the space keeps its width, and the space after it" {
  text = press.prose(1500)
  var layout = layout_of(press.set(text, press.Style { is_kerned: false }))
  (symbol, kern) = (each('r', 't', 's'), each(-55, -18, 20))
  for edit line in layout.lines {
    for edit glyph in line.glyphs {
      if glyph.symbol == symbol and glyph.has_space_after { glyph.adjustment = kern }
    }
  }

  found = layout_of(layout.typeset())
  expect found.text().words().list() == text.words().list()
  expect found.metrics.types[0].width(symbol) == press.width(symbol)
}

test "a letter whose pairs are all kerned keeps the space after it" {
  text = press.prose(1500)
  more_kerns = Map.of_pairs([
    (('y', 'o'), -20),
    (('y', 'p'), -10),
    (('y', 's'), -30),
    (('y', ' '), each(0, -30)),
  ])
  found = layout_of(press.set(text, press.Style { more_kerns }))
  expect found.text().words().list() == text.words().list()
}

test "a full stop or the word I keeps the space after it, in lines whose other gaps are kerned" {
  text = press.prose(1500, each(u64(10869154461367542481), 5087028601425196133))
  found = layout_of(press.set(text, press.Style { more_kerns: Map.of_pairs([(('e', ' '), 1)]) }))
  expect found.text().words().list() == text.words().list()
}

type LetterIndex = Int where 0 <= it < 8
type PairKern = Int where -80 <= it <= 0

// With a gap that's a quarter of a space tighter, the letter's other pairs are only three quarters
// of a space shorter. Fonts do kern pairs by that much, so nothing could tell the two apart.
type SpaceKern = Int where -55 <= it <= 55

test "however a letter is kerned, the text has the words that were set" (
  seed: u64,
  justified: press.Leftover?,
  letter: LetterIndex,
  kerns: [PairKern; 5],
  space_kern: SpaceKern,
) {
  text = press.prose(1500, seed)
  first = Char("dehnrsty"[letter])
  var more_kerns = Map.of_pairs([((first, ' '), Int(space_kern))])
  for second in ",.abcdefghijklmnopqrstuvwxyz".chars {
    more_kerns[(first, second)] = kerns[Int(second) % 5] - press.kern(first, second)
  }

  found = layout_of(press.set(text, press.Style { justified, more_kerns }))
  expect found.text().words().list() == text.words().list()
}
