// Finds a book's rows, measures its types and its line spacing, and reads each row by those.
//
// Only ordinary words are measured. A leader or a grid has so many like steps that it would outvote
// them.
import ./book { Book, Letter }
import ./grid_widths
import ./grids { Role }
import ./layout { Metrics }
import ./leaders
import ./line_spacing { LineSpacing }
import ./numbers { Length }
import ./proportions
import ./rows { Distance, Row, Typical }
import ./widths { Tracking, fits, has_types, has_widths, is_modest, is_word_gap }

pub data Survey {
  rows: List<Row>,
  roles: List<Role>,  // For each row.
  typicals: List<Typical>,
  measured: Metrics,  // As the ordinary words' coordinates give them.
  narrowed: Metrics,  // Those, with the usual widths applied.
  metrics: Metrics,   // Those, with the widths that only grids show, and the line spacing.
  spacing: LineSpacing,
}

pub spec fn Survey.is_sound(self) -> Bool {
  @roles.size == @rows.size
    and fits(@measured, @typicals)
    and fits(@narrowed, @typicals)
    and fits(@metrics, @typicals)
    and every row in @rows {
      has_widths(row, @measured) and has_widths(row, @narrowed) and has_widths(row, @metrics)
    }
}

pub fn Survey.of(book: Book) -> Survey {
  proved require book.is_sound()
  claim result.is_sound() and result.typicals.size == book.type_names.count()
  claim result.metrics.line_spacing.abs() < 1 << 51
  claim every page, letters in book.pages { rows.letters_on(page, result.rows) == letters }
  claim every row in result.rows {
    row.page < book.pages.size
      and rows.changes_type_within(row.letters, result.metrics.line_spacing)
  }

  sample = ordinary_words(book)
  typicals = rows.typical_steps(sample)
  spacing = LineSpacing.of(book, typicals)
  found = rows.find(book, typicals, spacing.of_book)
  roles = grids.roles(found)

  sampled = rows.find(sample, typicals, spacing.of_book)
  var measured = widths.infer(sampled, typicals)
  add_unmeasured(edit measured, found)
  narrowed = proportions.narrow(measured, sampled, typicals)
  var metrics = Metrics { ..narrowed, line_spacing: spacing.of_book }
  grid_widths.fit(edit metrics, found, roles, typicals)
  Survey { rows: found, roles, typicals, measured, narrowed, metrics, spacing }
}

// Returns the book without the grids that are left out, and with each leader cut to its first dot.
fn ordinary_words(book: Book) -> Book {
  proved require book.is_sound()
  claim result.is_sound() and result.type_names == book.type_names

  // The types' sizes aren't known yet, so these rows end wherever a letter is raised or lowered.
  level = rows.find(book, List.filled(book.type_names.count(), Typical(0)), line_spacing: 0)
  roles = grids.roles(level)
  var pages = List.filled(book.pages.size, List<Letter>())
  for at, row in level {
    if roles[at] is not :left_out_grid { pages[row.page].append(leaders.cut(row.letters)) }
  }

  Book { places: book.places, pages, type_names: book.type_names }
}

// Gives a width of zero to each of the rows' symbols that has none.
fn add_unmeasured(edit metrics: Metrics, found: [Row]) {
  proved require every row in found { has_types(row, metrics.types.size) }
  proved require every own in metrics.types { is_modest(own) }
  claim metrics.types.size == old metrics.types.size
    and every own in metrics.types { is_modest(own) }
  claim metrics.has_all_of(old metrics) and every row in found { has_widths(row, metrics) }

  for row in found {
    for letter in row.letters {
      _ = metrics.types[letter.type_id].widths.get_or_insert(letter.symbol, 0)
    }
  }
}

// The usual drop to the row at an index. Grids go by the spacing that they count toward.
pub fn Survey.spacing_above(self, at: Size) -> Length {
  proved require @is_sound() and at < @rows.size

  is_by_grid = @roles[at].is_in_grid() or at > 0 and @roles[at - 1].is_in_grid()
  if is_by_grid { @spacing.with_grids } else { @spacing.of_book }
}

// What a row adds between all of its letters, and whether each of its steps has a space too.
pub data Gaps { tracking: Tracking, are_spaces: List<Bool> }

pub fn Survey.gaps_in(self, at: Size) -> Gaps {
  proved require @is_sound() and at < @rows.size
  claim result.are_spaces.size == @rows[at].letters.size - 1

  if @roles[at] is :left_out_grid { return find_gaps(@rows[at], @metrics, @metrics, @typicals) }
  find_gaps(@rows[at], @measured, @narrowed, @typicals)
}

// The words are those that the row would have with each leader cut to its first dot.
fn find_gaps(row: Row, measured: Metrics, narrowed: Metrics, typicals: [Typical]) -> Gaps {
  proved require fits(measured, typicals) and has_widths(row, measured)
  proved require fits(narrowed, typicals) and has_widths(row, narrowed)
  claim result.are_spaces.size == row.letters.size - 1

  // A narrowed letter's gap could hide that a short line is letterspaced, and split all its words.
  kept = leaders.cut(row.letters)
  tracking = widths.slack(Row { ..row, letters: kept }, measured, typicals).tracking

  var are_spaces = List<Bool>(), last_kept = 0
  for at in 1..row.letters.size {
    is_dot = leaders.is_later_dot(row.letters, at)
    from = row.letters[if is_dot { at - 1 } else { last_kept }]
    (own, typical) = (narrowed.types[from.type_id], typicals[from.type_id])
    width = if is_dot { leaders.dot_width(own, typical) } else { own.width(from.symbol) }
    are_spaces.push(is_word_gap(row.letters[at].x - from.x - width - tracking, typical))
    if not is_dot { last_kept = at }
  }

  Gaps { tracking, are_spaces }
}
