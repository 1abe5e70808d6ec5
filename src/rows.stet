// Finds the lines in a book's drawing order.
import ./book { Book, Coordinate, Letter }
import ./numbers { Distance }
import ./tally { median }

// The usual distance from one of a type's letters to the next, which is about half an em. Whether a
// distance is near or far is judged by this, so that a book can use any unit.
pub type Typical = Distance where it >= 0

// The letters of one line, of which there's at least one. None is left of the one before it.
pub data Row { page: Size, letters: [Letter], baseline: Coordinate } where letters.size > 0

// The line spacing is zero if there's none, or if it isn't known yet.
pub fn find(book: Book, typicals: [Typical], line_spacing: Distance) -> List<Row> {
  proved require book.is_sound() and typicals.size == book.type_names.count()

  // The rows have every letter once, on its page and in its order.
  claim every page, letters in book.pages { letters_on(page, result) == letters }
  claim every row in result { row.page < book.pages.size }
  claim every row in result {
    every letter in row.letters { letter.type_id < typicals.size }
  }

  claim every row in result { changes_type_within(row.letters, line_spacing) }

  var rows = List<Row>()
  for page, letters in book.pages {
    var start = 0
    for end in 1..letters.size + 1 {
      invariant 0 <= start < end and (end <= letters.size or start == letters.size)
      invariant every other, theirs in book.pages {
        letters_on(other, rows)
          == if other < page { theirs } else if other == page { letters[..start] } else { [] }
      }

      invariant end > letters.size or changes_type_within(letters[start..end], line_spacing)

      if end < letters.size
          and continues_line(letters[end - 1], letters[end], typicals, line_spacing) {
        continue
      }

      baseline =
        median(letters[start..end].map(letter => Int(letter.y))) else panic("a row has a letter")
      rows.push(Row { page, letters: letters[start..end], baseline })
      start = end
    }
  }

  rows
}

pub spec fn letters_on(page: Int, rows: [Row]) -> [Letter] {
  last = rows.last() else return []
  letters_on(page, rows[..rows.size - 1]) + if last.page == page { last.letters } else { [] }
}

// Whether each change of type is less than a line spacing up or down, if there is a line spacing.
pub spec fn changes_type_within(letters: [Letter], line_spacing: Int) -> Bool {
  line_spacing == 0 or every at in 1..letters.size {
    (last, next) = (letters[at - 1], letters[at])
    next.type_id == last.type_id or (next.y - last.y).abs() < line_spacing.abs()
  }
}

// A letter that's raised or lowered a little still belongs to its line. Between two types that's
// judged by the larger if they're close, as a word and its note's mark are, or else by the smaller.
// A type of a few spaced stars seems huge, so the line spacing is a limit too.
fn continues_line(last: Letter, next: Letter, typicals: [Typical], line_spacing: Distance) -> Bool {
  proved require last.type_id < typicals.size and next.type_id < typicals.size

  drop = (next.y - last.y).abs()
  if next.type_id != last.type_id and 0 < line_spacing.abs() <= drop { return false }

  (first, second) = (typicals[last.type_id], typicals[next.type_id])
  (step, larger) = (next.x - last.x, max(first, second))
  step >= 0 and drop <= if step <= 3 * larger { larger } else { min(first, second) }
}

// The distance from the letter at an index to the next.
pub fn Row.step(self, at: Int) -> Distance { @letters[at + 1].x - @letters[at].x }

// The distance from the first letter to the last.
pub fn Row.extent(self) -> Int { @letters[@letters.size - 1].x - @letters[0].x }

// The step from each letter to the next, if they're level and it's always the same one rightward.
pub fn even_step(letters: [Letter]) -> Distance? {
  [first, second, ..] = letters else return none
  step = second.x - first.x
  for at in 1..letters.size {
    if letters[at].x - letters[at - 1].x != step or letters[at].y != first.y { return none }
  }

  if step > 0 { step } else { none }
}
