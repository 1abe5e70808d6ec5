// Finds the lines in a book's drawing order, and the spacing between them.
import ./book { Book, Letter }
import ./tally { Tally, median }

// The letters of one line, of which there's at least one. None is left of the one before it.
pub data Row { page: Size, letters: [Letter], baseline: Int }

// Returns the usual distance from one letter to the next, which is about half an em. Whether a
// distance is near or far is judged by this, so that a book can use any unit.
pub fn typical_step(book: Book) -> Int {
  var steps = List<Int>()
  for page in book.pages {
    for i in 1..page.size {
      step = page[i].x - page[i - 1].x
      if (page[i].y - page[i - 1].y).abs() < step { steps.push(step) }
    }
  }

  median(steps) else 0
}

pub fn find(book: Book, typical: Int) -> List<Row> {
  var rows = List<Row>()
  for page, letters in book.pages {
    var start = 0
    for end in 1..=letters.size {
      if end < letters.size and continues_line(letters[end - 1], letters[end], typical) { continue }
      baseline =
        median(letters[start..end].map(letter => Int(letter.y))) else panic("a row has a letter")
      rows.push(Row { page, letters: letters[start..end], baseline })
      start = end
    }
  }

  rows
}

// A letter that's raised or lowered a little still belongs to its line.
fn continues_line(last: Letter, next: Letter, typical: Int) -> Bool {
  next.x >= last.x and (next.y - last.y).abs() <= typical
}

// The distance from the letter at an index to the next.
pub fn Row.step(self, at: Int) -> Int { @letters[at + 1].x - @letters[at].x }

// The distance from the first letter to the last.
pub fn Row.extent(self) -> Int { @letters[@letters.size - 1].x - @letters[0].x }

// This is negative if y is measured from the foot of the page.
pub fn line_spacing(rows: [Row]) -> Int {
  var drops = Tally()
  for i in 1..rows.size {
    drop = rows[i].baseline - rows[i - 1].baseline
    if rows[i].page == rows[i - 1].page and drop != 0 { drops.add(drop) }
  }

  drops.commonest() else 0
}
