// Finds grids of letters. One is three or more lines in a row, each of eight or more letters, with
// every step the same.
//
// A poem may be set like that whatever its letters' widths. But so is most of a book in Chinese,
// and there the step is the width. What tells them apart is the prose in the same type.
import ./book
import ./leaders
import ./rows { Distance, Row }
import ./tally { median }
import ./types { TypeId }

const least_lines = 3
const least_letters = 8

// A shorter line, such as a page number or a Chinese title, says too little about its type.
const least_prose_letters = 6

pub type Role =
  | prose      // an unevenly stepped line of verse or prose
  | minor      // any other line that isn't in a grid
  | measured   // a grid's line, whose letters may really be as wide as its step
  | set_aside  // a grid's line, whose step isn't that of its type's prose

pub fn Role.is_in_grid(self) -> Bool { self is :measured | :set_aside }

// Returns each row's role. It doesn't look for prose in a book that has no grid.
pub fn roles(found: [Row]) -> List<Role> {
  claim result.size == found.size

  var marks = List.filled(found.size, Role.minor)
  mark_grids(edit marks, found)
  if not marks.has(:measured) { return marks }

  var prose_steps = Map<TypeId, List<Int>>()
  for at, row in found {
    if marks[at].is_in_grid() { continue }
    letters = leaders.cut(row.letters)
    if letters.size < least_prose_letters or rows.even_step(letters) is not none { continue }
    marks[at] = :prose
    for i in 1..letters.size {
      prose_steps.get_or_insert(letters[i - 1].type_id, []).push(letters[i].x - letters[i - 1].x)
    }
  }

  var prose_widths = Map<TypeId, Int?>()
  for type_id, steps in prose_steps { prose_widths[type_id] = even_width(steps) }
  for at, row in found {
    if marks[at] is not :measured { continue }
    step = rows.even_step(row.letters) else continue
    if row.letters.any(
      letter => prose_widths.get(letter.type_id) is some(width) and width != step
    ) {
      marks[at] = :set_aside
    }
  }

  marks
}

fn mark_grids(edit marks: [Role], found: [Row]) {
  proved require marks.size == found.size

  var step: Distance? = none, alike = 0
  for at, row in found {
    own = if row.letters.size >= least_letters { rows.even_step(row.letters) } else { none }
    alike = if own == step { alike + 1 } else { 1 }
    step = own
    if step is not none and alike >= least_lines {
      for edit mark in marks[at + 1 - least_lines..at + 1] { mark = :measured }
    }
  }
}

// Returns the width of a type's letters, if they're equally wide. Three quarters of a typewriter's
// steps are alike, and only half of Helvetica's.
fn even_width(steps: [Int]) -> Int? {
  usual = try median(copy steps)
  if 3 * steps.count(step => step == usual) >= 2 * steps.size { usual } else { none }
}

// Each line is this many letters, at this step.
fn grid_lines(lines: [(Int, Int)]) -> List<Bool> {
  letters = lines.map(((count, step)) => List.filled_by(count, at => book.Letter {
    symbol: 'o',
    x: at * step,
    y: 0,
  }))

  var found = List<Row>()
  for own in letters { found.push(Row { page: 0, letters: own, baseline: 0 }) }
  roles(found).map(role => role.is_in_grid())
}

test grid_lines {
  [(8, 5), (9, 5), (8, 5)]                 => [true, true, true]
  [(8, 5), (8, 5)]                         => [false, false]
  [(8, 5), (7, 5), (8, 5)]                 => [false, false, false]
  [(8, 6), (8, 5), (8, 5), (8, 5), (2, 5)] => [false, true, true, true, false]
}
