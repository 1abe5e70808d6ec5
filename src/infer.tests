import random
import ./book { Letter }
import ./press

test "any book's layout gives its exact coordinates" (generated: Book) {
  book = press.with_named_types(generated)
  expect layout_of(book).typeset() == book
}

test "any doodle's layout gives its exact coordinates" (strokes: List<press.Stroke>) {
  book = press.doodle(strokes)
  expect layout_of(book).typeset() == book
}

test "a scattered poem's layout gives its exact coordinates" (seed: u64) {
  book = press.scattered(seed)
  expect layout_of(book).typeset() == book
}

test "one poem is enough to recover its text, its space and its line spacing" {
  layout = layout_of(press.set(press.poem()))
  expect layout.text() == press.poem() + "\u{c}"
  expect layout.metrics.types[0].space == press.space
  expect layout.metrics.line_spacing == press.line_spacing
}

test "each letter's width is found, in spite of the kerns" {
  // The poem has T only in "Th" and "To", and nothing could tell which of those two is kerned.
  layout = layout_of(press.set(press.prose(600) + "The Tide Turns"))
  for symbol, width in layout.metrics.types[0].widths { expect width == press.width(symbol) }
}

test "a letter with few pairs isn't misjudged by a coincidence between stretched lines" {
  layout = layout_of(press.set(press.prose(3000), press.Style { justified: :to_first }))
  expect layout.lines.all(line => line.glyphs.all(glyph => glyph.adjustment.abs() <= 80))
  expect not layout.text().contains("T ")
}

test "a letter that's kerned against the space keeps its width, and the space after it" {
  text = press.prose(1500)
  var layout = layout_of(press.set(text, press.Style { is_kerned: false }))
  (symbol, kern) = (each('r', 't', 's'), each(-55, -18, 20))
  for edit line in layout.lines {
    for edit glyph in line.glyphs {
      if glyph.symbol == symbol and glyph.has_space_after { glyph.adjustment = kern }
    }
  }

  found = layout_of(layout.typeset())
  expect found.text().words().list() == text.words().list()
  expect found.metrics.types[0].width(symbol) == press.width(symbol)
}

test "a letter whose pairs are all kerned keeps the space after it" {
  text = press.prose(1500)
  more_kerns = Map.of_pairs([
    (('y', 'o'), -20),
    (('y', 'p'), -10),
    (('y', 's'), -30),
    (('y', ' '), each(0, -30)),
  ])
  found = layout_of(press.set(text, press.Style { more_kerns }))
  expect found.text().words().list() == text.words().list()
}

test "a full stop or the word I keeps the space after it, in lines whose other gaps are kerned" {
  text = press.prose(1500, each(u64(10869154461367542481), 5087028601425196133))
  found = layout_of(press.set(text, press.Style { more_kerns: Map.of_pairs([(('e', ' '), 1)]) }))
  expect found.text().words().list() == text.words().list()
}

type LetterIndex = Int where 0 <= it < 8
type PairKern = Int where -80 <= it <= 0

// With a gap that's a quarter of a space tighter, the letter's other pairs are only three quarters
// of a space shorter. Fonts do kern pairs by that much, so nothing could tell the two apart.
type SpaceKern = Int where -55 <= it <= 55

test "however a letter is kerned, the text has the words that were set" (
  seed: u64,
  justified: press.Leftover?,
  letter: LetterIndex,
  kerns: [PairKern; 5],
  space_kern: SpaceKern,
) {
  text = press.prose(1500, seed)
  first = Char("dehnrsty"[letter])
  var more_kerns = Map.of_pairs([((first, ' '), Int(space_kern))])
  for second in ",.abcdefghijklmnopqrstuvwxyz".chars {
    more_kerns[(first, second)] = kerns[Int(second) % 5] - press.kern(first, second)
  }

  found = layout_of(press.set(text, press.Style { justified, more_kerns }))
  expect found.text().words().list() == text.words().list()
}

// A letter that's in just one place in every word that has it.
data Rarity { letter: Int where 0 <= it < 62, place: Place, words: Int where 1 <= it <= 3 }
type Place = first | last | alone

// Replaces the letter with another wherever it is, and then puts it in a few words.
fn make_rare(edit words: List<Text>, letter: Char, rarity: Rarity, edit free: List<Int>) {
  for edit word in words {
    word = word.replace("{letter}", if letter == 'n' { "o" } else { "n" })
  }

  for _ in 0..rarity.words {
    edit word = words[free.pop() else panic("there are enough words")]
    word = match rarity.place {
      :first => "{letter}{word}"
      :last => "{word}{letter}"
      :alone => "{letter}"
    }
  }
}

// Each letter of a text, and whether it's the last of its word.
fn word_ends(text: Str) -> List<(Char, Bool)> {
  var letters = List<(Char, Bool)>()
  for word in text.words() {
    chars = word.char_list()
    for at, char in chars { letters.push((char, at + 1 == chars.size)) }
  }

  letters
}

type WordCount = Int where 100 <= it <= 600

test "in type of the usual proportions, a word comes back whole whatever letters it has" (
  seed: u64,
  word_count: WordCount,
  rarities: [Rarity; 4],
  justified: press.Leftover?,
) {
  times = press.times_widths()
  var words: List<Text> = press.prose(word_count, seed).words().map(word => "{word}")
  var rng = random.new(seed), free = List.filled_by(words.size, at => at)
  rng.shuffle(edit free)
  for rarity in rarities {
    make_rare(edit words, times.keys()[rarity.letter], rarity, edit free)
  }

  // The short lines at the ends of paragraphs show the space that a justified book was set with.
  text = words.chunks(40).map(paragraph => paragraph.join(" ")).join("\n")
  unit = each(1, 1_000_000_007)
  book = press.in_finer_unit(press.set(text, press.Style { widths: times, justified }), unit)
  layout = layout_of(book)
  found = word_ends(layout.text())

  // Stretched lines can hide the word space. If a letter is in several, they can also put its width
  // out by more than a space. The rule doesn't make up for either.
  has_true_space = layout.metrics.types[0].space == press.space * unit
  for at, (letter, is_last) in word_ends(text) {
    if justified is none or has_true_space and text.count("{letter}") == 1 {
      expect found[at] == (letter, is_last)
    }
  }
}

test "y may be measured from the foot of the page" {
  var book = press.set(press.poem())
  for edit letter in book.pages[0] { letter.y = 80_000 - letter.y }
  layout = layout_of(book)
  expect layout.text() == press.poem() + "\u{c}"
  expect layout.metrics.line_spacing == -press.line_spacing
}

test "a raised letter stays in its word, even at the start of a line" {
  var book = press.set(press.poem())
  book.pages[0][0].y -= 300
  layout = layout_of(book)
  expect layout.text() == press.poem() + "\u{c}"
  expect layout.lines[0].glyphs[0].lift == -300
}

test "a letterspaced line keeps its words, and needs one number" {
  tracking = each(-20, 60, 200)
  var book = press.set(press.poem())
  top = book.pages[0][0].y
  for at, edit letter in book.pages[0] {
    if letter.y == top { letter.x += at * tracking }
  }

  layout = layout_of(book)
  expect layout.typeset() == book
  expect layout.text() == press.poem() + "\u{c}"
  expect layout.lines[0].tracking == tracking
  expect layout.lines[1..].all(line => line.tracking == 0)
}

test "a short letterspaced line that has a narrowed letter keeps its words" {
  text = "I saw\nthe sea was as wide as I saw it\nand I was away as the waves were\n"
  var book = press.set(text, press.Style { widths: press.times_widths(), is_kerned: false })
  for at, edit letter in book.pages[0][..4] { letter.x += at * 200 }

  layout = layout_of(book)
  expect layout.text() == text + "\u{c}"
  expect layout.lines[0].tracking == 200
}

test "the layout of a doodle in several types gives its exact coordinates" (
  strokes: List<press.TypedStroke>,
) {
  book = press.typed_doodle(strokes)
  expect layout_of(book).typeset() == book
}

type TypeSize = Int where 40 <= it <= 300

test "each type has its own widths and space, and its words, whatever its size" (
  seed: u64,
  sizes: [TypeSize; 2],
) {
  check_sizes(seed, [100, sizes[0], sizes[1]])
}

test "a large type with a line of one letter has its own widths and space, and its words" {
  check_sizes(4, [100, 40, 282])
}

fn check_sizes(seed: u64, sizes: List<Int>) {
  source = press.prose(500, seed) + press.poem()
  text = [0, 1, 2].map(id => press.in_type(id, source)).join("\n")

  // The lines have room for the largest type. Any that overprint by half would be read as one.
  line_spacing = press.line_spacing * (sizes.max() else 100) / 100
  style = press.Style { is_kerned: false, sizes, line_spacing }
  layout = layout_of(press.set(text, style))
  expect layout.text().words().list() == press.unmarked(text).words().list()
  for id, own in layout.metrics.types {
    expect own.space == style.scaled(id, press.space)
    for symbol in "adehlnorst".chars { expect own.width(symbol) == style.width(id, symbol) }
  }
}

test "a type that's only used inside justified lines has its own space, and its words" {
  text = press.with_phrases(press.prose(1500), ends_before_gap: each(false, true))
  style = press.Style { justified: each(press.Leftover.all), sizes: [100, each(70, 140)] }
  layout = layout_of(press.set(text, style))
  expect layout.text().words().list() == press.unmarked(text).words().list()
  expect layout.metrics.types[1].space == style.scaled(1, press.space)
}

test "a type that no short line has still has its own space, and its words" {
  // Only the first line of each paragraph has any of it, and that's a full one.
  words = press.prose(1500).words().map(word => "{word}")
  text = words.chunks(24).map(paragraph => paragraph.join(" ")).join("\n")
  marked = press.with_phrases(text, ends_before_gap: each(false, true))
  style = press.Style { justified: each(press.Leftover.all), sizes: [100, 70] }
  layout = layout_of(press.set(marked, style))
  expect layout.text().words().list() == text.words().list()
  expect layout.metrics.types[1].space == style.scaled(1, press.space)
}

test "a line that changes type, even inside a word, can be centered or letterspaced" {
  mixed = "The {press.mark(1)}har{press.mark(0)}bour wall {press.in_type(1, "is the")} sea"
  other = press.in_type(1, press.poem())
  text = "{mixed}\n{press.poem()}{other}\n"
  var book = press.set(text, press.Style { is_kerned: false, halves_before: 1, sizes: [100, 120] })
  tracking = each(0, 200)
  for at, edit letter in book.pages[0][..22] { letter.x += at * tracking - 21 * tracking / 2 }

  layout = layout_of(book)
  expect layout.text().lines()[0] == "The harbour wall is the sea"
  first = layout.lines[0]
  expect first.align is :center and first.tracking == tracking
  expect first.glyphs.all(glyph => glyph.adjustment == 0)
}

test "a small raised mark stays in its line, and a large numeral stays out of the next" {
  var book = press.set(
    "{press.mark(2)}I\nThe{press.mark(1)}12{press.mark(0)}, {press.poem()}",
    press.Style { sizes: [100, 50, 240] },
  )
  book.pages[0][0].x -= 5000
  for edit letter in book.pages[0][4..6] { letter.y -= 350 }
  expect layout_of(book).text() == "I\nThe12, {press.poem()}\u{c}"
}

test "an indented line that's close under a large title is a line of its own" {
  text = "{press.mark(1)}shore\n{press.poem()}"
  var book = press.set(text, press.Style { sizes: [100, 300] })
  for edit letter in book.pages[0][5..] { letter.x += 12_000 }
  expect layout_of(book).text() == "shore\n{press.poem()}\u{c}"
}

test "the usual widths apply within each type, at its own scale" {
  text = "I saw the sea was as wide as I saw it\nand I was away as the waves were\n"
  other = press.in_type(1, text)
  style = press.Style {
    widths: press.times_widths(),
    is_kerned: false,
    margin: 60_000,
    sizes: [100, each(60, 200)],
  }

  // In plain, I is also inside a word, which mustn't settle its width in the other type.
  layout = layout_of(press.set("It is\n{text}{other}", style))
  expect layout.text() == "It is\n{text}{text}\u{c}"
  expect layout.metrics.width(1, 'I') == style.width(1, 'I')
}

// A row of marks in a type of their own, which starts this far to the right of the letter before.
data Ornament {
  step: Int where 300 <= it <= 20_000,
  right: Int where 0 <= it <= 20_000,
  drop: Int where press.line_spacing <= it <= 5 * press.line_spacing,
  is_above: Bool,
}

test "another type that's a line or more away begins a line, however it's spaced" (
  ornament: Ornament,
) {
  var book = press.set(press.poem(), press.Style { sizes: [100, 100] })
  last = book.pages[0][book.pages[0].size - 1]
  y = last.y + if ornament.is_above { -ornament.drop } else { ornament.drop }
  for at in 0..3 {
    x = last.x + ornament.right + at * ornament.step
    book.pages[0].push(Letter { symbol: '*', x, y, type_id: 1 })
  }

  if each(false, true) {
    for edit letter in book.pages[0] { letter.y = -letter.y }
  }

  blank = if not ornament.is_above and ornament.drop >= 1500 { "\n" } else { "" }
  expect layout_of(book).text() == "{press.poem()}{blank}***\n\u{c}"
}

test "a mark in a large title stays in its line until it's raised by a whole line spacing" {
  text = "{press.mark(1)}shore{press.mark(2)}1\n{press.poem()}"
  var book = press.set(text, press.Style { sizes: [100, 300, 150] })
  for edit letter in book.pages[0][6..] { letter.y += 2400 }
  (lift, title) = each((press.line_spacing - 1, "shore1"), (press.line_spacing, "shore\n1"))
  book.pages[0][5].y -= lift
  expect layout_of(book).text() == "{title}\n\n{press.poem()}\u{c}"
}

test "a book with no line spacing keeps a raised mark in its line" {
  var book = press.set("shore{press.mark(1)}1", press.Style { sizes: [100, 50] })
  book.pages[0][5].y -= 300
  expect layout_of(book).text() == "shore1\n\u{c}"
}
