import random
import ./book { Letter }
import ./infer { layout_of }
import ./press

const typical = 400

// Each letter is in a line of its own, with a gap after it if it's among the spaced ones.
fn narrowed(found: [(Symbol, Length)], space: Length, spaced: Str = "") -> Map<Symbol, Length> {
  lines: List<List<Letter>> = found.map(((symbol, width)) => {
    gap = if spaced.contains("{symbol}") { typical } else { 0 }
    [Letter { symbol, x: -width, y: 0 }, Letter { symbol, x: gap, y: 0 }]
  })

  var set_rows = List<Row>()
  for letters in lines { set_rows.push(Row { page: 0, letters, baseline: 0 }) }
  metrics = Metrics { types: [TypeMetrics { widths: Map.of_pairs(copy found), space }] }
  narrow(metrics, set_rows, [typical]).types[0].widths
}

test "the usual widths are those of Times, and no other character has one" {
  times = press.times_widths()
  for code in 33..0x500 {
    symbol = Symbol.of(Char.of(u32(code)) else continue) else continue
    expect usual_width(symbol) == times.get(symbol)
  }
}

test "a letter is narrowed from two thirds of a space over its usual width" {
  (found, expected) = each((1199, 1199), (1200, 900), (2000, 1700))
  expect narrowed([('a', 888), ('b', 1000), ('y', found)], 300).get('y') == expected
}

test "neither the scale nor two thirds of the space is rounded" {
  // The scale is 100 / 333, so y's usual width is 150.15, and its limit is 216.82.
  expect narrowed([('f', 100), ('y', 216)], 100).get('y') == 216
  expect narrowed([('f', 100), ('y', 217)], 100).get('y') == 117

  // Here the limit is 217.48.
  expect narrowed([('f', 100), ('y', 217)], 101).get('y') == 217
}

test "the scale is the lower middle value, among listed letters that have a width" {
  expect narrowed([('b', 500), ('y', 750), ('.', 900), ('é', 900)], 250).get('y') == 500
  expect narrowed([('b', 0), ('d', 0), ('g', -5), ('y', 750)], 250).get('y') == 750
}

test "a wide letter is left alone if it has a space, isn't listed or would have no width" {
  expect narrowed([('b', 500), ('y', 750)], 250, spaced: "y").get('y') == 750
  expect narrowed([('b', 500), ('é', 750)], 250).get('é') == 750
  expect narrowed([('b', 100), ('y', 600)], 600).get('y') == 600
  expect narrowed([('b', 100), ('y', 601)], 600).get('y') == 1
}

data Sample { letter: Int where 0 <= it < 64, width: Int where -1 <= it <= 30, is_spaced: Bool }
type SmallSpace = Int where 0 <= it <= 12

test "the widths are those that the owner's rule gives, in any unit" (
  samples: List<Sample>,
  small_space: SmallSpace,
) {
  unit = each(1, 30_000_000_000_000)
  (usual, space) = (press.times_widths(), small_space * unit)
  symbols = usual.keys() + ['.', 'é']
  small = Map.of(samples, sample => (Symbol(symbols[sample.letter]), Int(sample.width)))
  spaced = samples.filter(sample => sample.is_spaced).map(sample => "{symbols[sample.letter]}")
  result = narrowed(small.map((symbol, width) => (symbol, width * unit)), space, spaced.join(""))

  // The lower median is the least ratio that at least half of them are no greater than.
  ratios = small.filter_map((symbol, width) => (width, try usual.get(symbol))).filter(r => r.0 > 0)
  upper = ratios.filter(r => 2 * ratios.count(s => s.0 * r.1 <= r.0 * s.1) >= ratios.size)
  scale = upper.first_where(r => upper.all(s => r.0 * s.1 <= s.0 * r.1))
  for symbol, width in small {
    has_space_in_it = usual.get(symbol) is some(own)
      and scale is some((above, below))
      and 3 * width * below >= 3 * own * above + 2 * small_space * below
    is_narrowed = has_space_in_it and not spaced.has("{symbol}") and width - small_space > 0
    expect result.get(symbol) == width * unit - if is_narrowed { space } else { 0 }
  }
}

// A letter that's in just one place in every word that has it.
data Rarity { letter: Int where 0 <= it < 62, place: Place, words: Int where 1 <= it <= 3 }
type Place = first | last | alone

// Replaces the letter with another wherever it is, and then puts it in a few words.
fn make_rare(edit words: List<Text>, letter: Char, rarity: Rarity, edit free: List<Int>) {
  for edit word in words {
    word = word.replace("{letter}", if letter == 'n' { "o" } else { "n" })
  }

  for _ in 0..rarity.words {
    edit word = words[free.pop() else panic("there are enough words")]
    word = match rarity.place {
      :first => "{letter}{word}"
      :last => "{word}{letter}"
      :alone => "{letter}"
    }
  }
}

// Each letter of a text, and whether it's the last of its word.
fn word_ends(text: Str) -> List<(Char, Bool)> {
  var letters = List<(Char, Bool)>()
  for word in text.words() {
    chars = word.char_list()
    for at, char in chars { letters.push((char, at + 1 == chars.size)) }
  }

  letters
}

type WordCount = Int where 100 <= it <= 600

test "in type of the usual proportions, a word comes back whole whatever letters it has" (
  seed: u64,
  word_count: WordCount,
  rarities: [Rarity; 4],
  justified: press.Leftover?,
) {
  times = press.times_widths()
  var words: List<Text> = press.prose(word_count, seed).words().map(word => "{word}")
  var rng = random.new(seed), free = List.filled_by(words.size, at => at)
  rng.shuffle(edit free)
  for rarity in rarities {
    make_rare(edit words, times.keys()[rarity.letter], rarity, edit free)
  }

  // The short lines at the ends of paragraphs show the space that a justified book was set with.
  text = words.chunks(40).map(paragraph => paragraph.join(" ")).join("\n")
  unit = each(1, 1_000_000_007)
  book = press.in_finer_unit(press.set(text, press.Style { widths: times, justified }), unit)
  layout = layout_of(book)
  found = word_ends(layout.text())

  // Stretched lines can hide the word space. If a letter is in several, they can also put its width
  // out by more than a space. The rule doesn't make up for either.
  has_true_space = layout.metrics.types[0].space == press.space * unit
  for at, (letter, is_last) in word_ends(text) {
    if justified is none or has_true_space and text.count("{letter}") == 1 {
      expect found[at] == (letter, is_last)
    }
  }
}

test "the usual widths apply within each type, at its own scale" {
  text = "I saw the sea was as wide as I saw it\nand I was away as the waves were\n"
  other = press.in_type(1, text)
  style = press.Style {
    widths: press.times_widths(),
    is_kerned: false,
    margin: 60_000,
    sizes: [100, each(60, 200)],
  }

  // In plain, I is also inside a word, which mustn't settle its width in the other type.
  layout = layout_of(press.set("It is\n{text}{other}", style))
  expect layout.text() == "It is\n{text}{text}\u{c}"
  expect layout.metrics.width(1, 'I') == style.width(1, 'I')
}
