// Measures a book's types and its line spacing, and reads the spaces in a row by those.
//
// Only ordinary words are measured. A leader has so many like steps that they would outvote them.
import ./book { Book, Letter }
import ./layout { Metrics }
import ./leaders
import ./proportions
import ./rows { Row, Typical }
import ./widths { Tracking, fits, has_widths, is_word_gap }

pub data Survey {
  typicals: List<Typical>,
  measured: Metrics,  // As the coordinates give them.
  metrics: Metrics,   // With the usual widths applied, and the line spacing.
}

pub spec fn Survey.covers(self, letters: [Letter]) -> Bool {
  fits(@measured, @typicals) and fits(@metrics, @typicals) and every letter in letters {
    @measured.has(letter.type_id, letter.symbol) and @metrics.has(letter.type_id, letter.symbol)
  }
}

pub fn Survey.of(book: Book) -> Survey {
  proved require book.is_sound()
  claim result.typicals.size == book.type_names.count() and fits(result.metrics, result.typicals)
  claim result.metrics.line_spacing.abs() < 1 << 51
  claim every page in book.pages { result.covers(page) }

  sample = Book {
    places: book.places,
    pages: book.pages.map(page => leaders.cut(page)),
    type_names: book.type_names,
  }

  typicals = rows.typical_steps(sample)
  line_spacing = rows.line_spacing(rows.find(sample, typicals))
  sampled = rows.find(sample, typicals, line_spacing)
  var measured = widths.infer(sampled, typicals)
  add_unmeasured(edit measured, book)
  metrics = Metrics { ..proportions.narrow(measured, sampled, typicals), line_spacing }
  Survey { typicals, measured, metrics }
}

// Gives a width of zero to each of the book's symbols that has none.
fn add_unmeasured(edit metrics: Metrics, book: Book) {
  for page in book.pages {
    for letter in page {
      _ = metrics.types[letter.type_id].widths.get_or_insert(letter.symbol, 0)
    }
  }
}

// What a row adds between all of its letters, and whether each of its steps has a space too.
pub data Gaps { tracking: Tracking, are_spaces: List<Bool> }

// The words are those that the row would have with each leader cut to its first dot.
pub fn Survey.gaps_in(self, row: Row) -> Gaps {
  proved require @covers(row.letters)
  claim result.are_spaces.size == row.letters.size - 1

  // A narrowed letter's gap could hide that a short line is letterspaced, and split all its words.
  kept = leaders.cut(row.letters)
  tracking = widths.slack(Row { ..row, letters: kept }, @measured, @typicals).tracking

  var are_spaces = List<Bool>(), last_kept = 0
  for at in 1..row.letters.size {
    is_dot = leaders.is_later_dot(row.letters, at)
    from = row.letters[if is_dot { at - 1 } else { last_kept }]
    (own, typical) = (@metrics.types[from.type_id], @typicals[from.type_id])
    width = if is_dot { leaders.dot_width(own, typical) } else { own.width(from.symbol) }
    are_spaces.push(is_word_gap(row.letters[at].x - from.x - width - tracking, typical))
    if not is_dot { last_kept = at }
  }

  Gaps { tracking, are_spaces }
}
