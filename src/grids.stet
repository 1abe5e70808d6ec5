// Finds grids of letters. One is three or more lines in a row, each of eight or more letters, with
// every step the same.
//
// A poem may be set like that whatever its letters' widths. But so is most of a book in Chinese,
// and there the step is the width. What tells them apart is the prose in the same type.
import ./full_stops
import ./numbers { Distance }
import ./rows { Row }
import ./tally { median }
import ./types { TypeId }

const least_lines = 3
const least_letters = 8

// A shorter line, such as a page number or a Chinese title, says too little about its type.
const least_prose_letters = 6

// What a row is to the measuring of a book.
pub type Role =
  | prose         // an unevenly stepped line of verse or prose, in a book that has a grid
  | other         // any other line that isn't in a grid
  | counted_grid  // a grid's line that's measured, since its letters may be as wide as its step
  // a grid's line that isn't measured, since its type's prose doesn't have its step
  | left_out_grid

pub fn Role.is_in_grid(self) -> Bool { self is :counted_grid | :left_out_grid }

// Returns each row's role.
pub fn roles(found: [Row]) -> List<Role> {
  claim result.size == found.size

  var marks = List.filled(found.size, Role.other)
  steps = grid_steps(found)
  if steps.all(step => step is none) { return marks }

  var prose_steps = Map<TypeId, List<Int>>()
  for at, row in found {
    if steps[at] is not none { continue }
    letters = full_stops.cut_leaders(row.letters)
    if letters.size < least_prose_letters or rows.even_step(letters) is not none { continue }
    marks[at] = :prose
    for i in 1..letters.size {
      prose_steps.get_or_insert(letters[i - 1].type_id, []).push(letters[i].x - letters[i - 1].x)
    }
  }

  var prose_widths = Map<TypeId, Int?>()
  for type_id, own in prose_steps { prose_widths[type_id] = even_width(own) }
  for at, row in found {
    step = steps[at] else continue
    differs_from_prose =
      row.letters.any(letter => prose_widths.get(letter.type_id) is some(width) and width != step)
    marks[at] = if differs_from_prose { :left_out_grid } else { :counted_grid }
  }

  marks
}

// Returns, for each row, the step of the grid that it's in, if it's in one.
fn grid_steps(found: [Row]) -> List<Distance?> {
  claim result.size == found.size

  var steps: List<Distance?> = List.filled(found.size, none)
  var step: Distance? = none, alike = 0
  for at, row in found {
    own = if row.letters.size >= least_letters { rows.even_step(row.letters) } else { none }
    alike = if own == step { alike + 1 } else { 1 }
    step = own
    if step is not none and alike >= least_lines {
      for edit known in steps[at + 1 - least_lines..at + 1] { known = step }
    }
  }

  steps
}

// Returns the width of a type's letters, if they're equally wide. Three quarters of a typewriter's
// steps are alike, and only half of Helvetica's.
fn even_width(steps: [Int]) -> Int? {
  usual = try median(copy steps)
  if 3 * steps.count(step => step == usual) >= 2 * steps.size { usual } else { none }
}
