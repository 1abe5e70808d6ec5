// Every rule of the inference that singles out the full stop.
//
// They're for the sake of leaders, such as the rows of dots on a contents page. One is four or
// more full stops in a row, at equal steps. Those steps say nothing about the widths and spaces of
// a type, so a book is measured and read with each leader cut to its first dot.
//
// That dot can't be told from any other full stop. So the rules for it, which come second here, act
// on every book, even one that has no leader.
import ./book { Letter, Symbol }
import ./bounds { fits, has_widths }
import ./layout { Metrics, TypeMetrics }
import ./numbers { Length }
import ./rows { Row, Typical }
import ./slack { is_word_gap }
import ./tally { Tally }
import ./types { TypeId }

const least_dots = 4

// Whether the letter at an index is a leader's dot, and not its first.
fn is_later_dot(letters: [Letter], at: Size) -> Bool {
  proved require at < letters.size
  claim if result { at > 0 }

  if letters[at].symbol != '.' { return false }
  for start in max(at + 1 - least_dots, 0)..min(at, letters.size + 1 - least_dots) {
    if is_leader(letters[start..start + least_dots]) { return true }
  }

  false
}

fn is_leader(letters: [Letter]) -> Bool {
  letters.all(letter => letter.symbol == '.') and rows.even_step(letters) is not none
}

// Returns the letters with each leader cut to its first dot.
pub fn cut_leaders(letters: [Letter]) -> List<Letter> {
  claim every letter in result { letters.has(letter) }
  claim letters.size == 0 or result.size > 0

  var kept = List<Letter>()
  kept.reserve(letters.size)
  for at, letter in letters {
    if not is_later_dot(letters, at) { kept.push(letter) }
  }

  kept
}

// Returns the letter that the gap before an index is measured from, and its width. The gap after a
// leader is from its first dot, so a letter that touches the last one begins a new word.
pub fn start_of_gap(row: Row, at: Size, metrics: Metrics, typicals: [Typical]) -> (Letter, Length) {
  proved require 0 < at < row.letters.size and fits(metrics, typicals) and has_widths(row, metrics)
  claim result.0.type_id < typicals.size

  if is_later_dot(row.letters, at) {
    dot = row.letters[at - 1]
    return (dot, dot_width(metrics.types[dot.type_id], typicals[dot.type_id]))
  }

  var last_kept = at - 1
  while is_later_dot(row.letters, last_kept) { last_kept -= 1 }
  letter = row.letters[last_kept]
  (letter, metrics.width(letter.type_id, letter.symbol))
}

// A full stop is about as wide as a space. The width that was found for it may be zero, if only
// leaders have a letter after one, or may have a sentence's wider gap in it.
fn dot_width(own: TypeMetrics, typical: Typical) -> Length {
  proved require own.widths.has('.')

  found = own.width('.')
  if is_word_gap(found, typical) { min(found, own.space) } else { own.space }
}

// The rules from here on act on any full stop, in any book.

// A step of over two ems, as from a leader's first dot to a page number, is no width and no space.
pub fn is_leap(from: Symbol, step: Int, typical: Typical) -> Bool {
  from == '.' and step > 4 * typical
}

// The gap before a leader is as wide as it takes to line up the dots, and may pass for its line's
// stretch. So with a gap before a full stop, one natural space shows that a line wasn't stretched.
pub fn hides_stretch(after_gap: Symbol) -> Bool { after_gap == '.' }

// Counts the steps that are from a full stop, in each type.
pub type StopSteps { by_type: Tally = Tally() }

pub fn StopSteps.new() -> StopSteps { StopSteps {} }

pub fn StopSteps.note_step(edit self, from: Letter) {
  if from.symbol == '.' { @by_type.add(from.type_id) }
}

// A type that's just for leaders has only the long steps to page numbers. So if half of a type's
// steps are from full stops, they don't show its size.
pub fn StopSteps.hide_size(self, type_id: TypeId, step_count: Size) -> Bool {
  2 * @by_type.count(type_id) >= step_count
}
