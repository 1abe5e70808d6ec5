// Finds leaders, such as the rows of dots on a contents page. One is four or more full stops in a
// row, at equal steps. Those steps say nothing about the widths and spaces of a type.
import ./book { Letter }
import ./layout { TypeMetrics }
import ./numbers { Length }
import ./rows { Typical }
import ./slack { is_word_gap }

const least_dots = 4

// Whether the letter at an index is a leader's dot, and not its first.
pub fn is_later_dot(letters: [Letter], at: Size) -> Bool {
  proved require at < letters.size
  claim if result { at > 0 }

  if letters[at].symbol != '.' { return false }
  for start in max(at + 1 - least_dots, 0)..min(at, letters.size + 1 - least_dots) {
    if is_leader(letters[start..start + least_dots]) { return true }
  }

  false
}

fn is_leader(letters: [Letter]) -> Bool {
  letters.all(letter => letter.symbol == '.') and rows.even_step(letters) is not none
}

// Returns the letters with each leader cut to its first dot.
pub fn cut(letters: [Letter]) -> List<Letter> {
  claim every letter in result { letters.has(letter) }
  claim letters.size == 0 or result.size > 0

  var kept = List<Letter>()
  kept.reserve(letters.size)
  for at, letter in letters {
    if not is_later_dot(letters, at) { kept.push(letter) }
  }

  kept
}

// A full stop is about as wide as a space. The width that was found for it may be zero, if only
// leaders have a letter after one, or may have a sentence's wider gap in it.
pub fn dot_width(own: TypeMetrics, typical: Typical) -> Length {
  proved require own.widths.has('.')

  found = own.width('.')
  if is_word_gap(found, typical) { min(found, own.space) } else { own.space }
}

fn cut_from(xs: [Int]) -> List<Int> {
  cut(xs.map(x => Letter { symbol: '.', x, y: 0 })).map(letter => Int(letter.x))
}

test cut_from {
  [0, 5, 10]                => [0, 5, 10]
  [0, 5, 10, 15]            => [0]
  [0, 5, 10, 16]            => [0, 5, 10, 16]
  [0, 3, 8, 13, 18, 23, 30] => [0, 3, 30]
  [0, 2, 4, 6, 16, 26, 36]  => [0]
  [15, 10, 5, 0]            => [15, 10, 5, 0]
}
