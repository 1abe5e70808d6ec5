// Finds a book's rows, measures its types and its line spacing, and reads each row by those.
//
// Only ordinary words are measured. A leader or a grid has so many like steps that it would outvote
// them.
//
// Where a row ends depends on the types' sizes and the line spacing, and it takes rows to find
// those. So `rows.find` runs four times, on what's known by then:
//
//   In                 Of          Knowing               To
//   ordinary_words     the book    nothing               leave out grids and leaders
//   LineSpacing.of     the book    the sizes             measure the drops between lines
//   Survey.of          the book    sizes and spacing     find the lines that are stored
//   WordMetrics.of     its words   sizes and spacing     measure widths and spaces
//
// Each of the three that has the whole book finds the grids among its own rows.
import ./book { Book, Letter }
import ./bounds { Tracking, fits, has_types, has_widths, is_modest }
import ./full_stops
import ./grid_widths
import ./grids { Role }
import ./layout { Metrics }
import ./line_spacing { LineSpacing }
import ./numbers { Distance, Length, distance_limit }
import ./proportions
import ./rows { Row, Typical }
import ./slack { Slack, is_word_gap }
import ./type_sizes
import ./widths

pub data Survey {
  rows: List<Row>,
  roles: List<Role>,  // For each row.
  typicals: List<Typical>,
  spacing: LineSpacing,
  words: WordMetrics,
  metrics: Metrics,  // What's stored: the words' metrics, with the widths that only grids show.
}

pub spec fn Survey.is_sound(self) -> Bool {
  @roles.size == @rows.size
    and @words.cover(@rows, @typicals)
    and fits(@metrics, @typicals)
    and every row in @rows { has_widths(row, @metrics) }
}

pub fn Survey.of(book: Book) -> Survey {
  proved require book.is_sound()
  claim result.is_sound() and result.typicals.size == book.type_names.count()
  claim result.metrics.line_spacing.abs() < distance_limit
  claim every page, letters in book.pages { rows.letters_on(page, result.rows) == letters }
  claim every row in result.rows {
    row.page < book.pages.size
      and rows.changes_type_within(row.letters, result.metrics.line_spacing)
  }

  sample = ordinary_words(book)
  typicals = type_sizes.typical_steps(sample)
  spacing = LineSpacing.of(book, typicals)
  found = rows.find(book, typicals, spacing.of_book)
  roles = grids.roles(found)
  words = WordMetrics.of(sample, found, typicals, spacing.of_book)

  var metrics = Metrics { ..words.for_spaces, line_spacing: spacing.of_book }
  grid_widths.fit(edit metrics, found, roles, typicals)
  Survey { rows: found, roles, typicals, spacing, words, metrics }
}

// Returns the book without the grids that are left out, and with each leader cut to its first dot.
fn ordinary_words(book: Book) -> Book {
  proved require book.is_sound()
  claim result.is_sound() and result.type_names == book.type_names

  // The types' sizes aren't known yet, so these rows end wherever a letter is raised or lowered.
  level = rows.find(book, List.filled(book.type_names.count(), Typical(0)), line_spacing: 0)
  roles = grids.roles(level)
  var pages = List.filled(book.pages.size, List<Letter>())
  for at, row in level {
    if roles[at] is not :left_out_grid {
      pages[row.page].append(full_stops.cut_leaders(row.letters))
    }
  }

  Book { places: book.places, pages, type_names: book.type_names }
}

// What the ordinary words alone show. A row that's read by these reads as it would without grids.
pub data WordMetrics {
  // As the coordinates give them. A narrowed letter's gap could hide that a short line is
  // letterspaced, and split all its words.
  for_tracking: Metrics,

  // The same, with each letter that's far wider than usual narrowed by a space.
  for_spaces: Metrics,
}

pub spec fn WordMetrics.cover(self, found: [Row], typicals: [Typical]) -> Bool {
  fits(@for_tracking, typicals) and fits(@for_spaces, typicals) and every row in found {
    has_widths(row, @for_tracking) and has_widths(row, @for_spaces)
  }
}

// Measures the sample of ordinary words. A letter that's only elsewhere gets a width of zero.
fn WordMetrics.of(
  sample: Book,
  book_rows: [Row],
  typicals: [Typical],
  line_spacing: Distance,
) -> WordMetrics {
  proved require sample.is_sound() and typicals.size == sample.type_names.count()
  proved require every row in book_rows { has_types(row, typicals.size) }
  claim result.cover(book_rows, typicals)

  sample_rows = rows.find(sample, typicals, line_spacing)
  var for_tracking = widths.infer(sample_rows, typicals)
  add_unmeasured(edit for_tracking, book_rows)
  for_spaces = proportions.narrow(for_tracking, sample_rows, typicals)
  WordMetrics { for_tracking, for_spaces }
}

// Gives a width of zero to each of the rows' symbols that has none.
fn add_unmeasured(edit metrics: Metrics, found: [Row]) {
  proved require every row in found { has_types(row, metrics.types.size) }
  proved require every own in metrics.types { is_modest(own) }
  claim metrics.types.size == old metrics.types.size
    and every own in metrics.types { is_modest(own) }
  claim metrics.has_all_of(old metrics) and every row in found { has_widths(row, metrics) }

  for row in found {
    for letter in row.letters {
      _ = metrics.types[letter.type_id].widths.get_or_insert(letter.symbol, 0)
    }
  }
}

// The usual drop to the row at an index. Grids go by the spacing that they count toward.
pub fn Survey.spacing_above(self, at: Size) -> Length {
  proved require @is_sound() and at < @rows.size

  is_by_grid = @roles[at].is_in_grid() or at > 0 and @roles[at - 1].is_in_grid()
  if is_by_grid { @spacing.with_grids } else { @spacing.of_book }
}

// What a row adds between all of its letters, and whether each of its steps has a space too.
pub data Gaps { tracking: Tracking, are_spaces: List<Bool> }

pub fn Survey.gaps_in(self, at: Size) -> Gaps {
  proved require @is_sound() and at < @rows.size
  claim result.are_spaces.size == @rows[at].letters.size - 1

  row = @rows[at]
  if @roles[at] is :left_out_grid {
    // It wasn't among the words, so only the stored metrics may have its letters' widths.
    tracking = find_tracking(row, @metrics, @typicals)
    return Gaps { tracking, are_spaces: find_spaces(row, tracking, @metrics, @typicals) }
  }

  tracking = find_tracking(row, @words.for_tracking, @typicals)
  Gaps { tracking, are_spaces: find_spaces(row, tracking, @words.for_spaces, @typicals) }
}

// A leader doesn't make its line letterspaced.
fn find_tracking(row: Row, metrics: Metrics, typicals: [Typical]) -> Tracking {
  proved require fits(metrics, typicals) and has_widths(row, metrics)

  kept = full_stops.cut_leaders(row.letters)
  Slack.of(Row { ..row, letters: kept }, metrics, typicals).tracking
}

// Whether each of a row's steps has a space in it.
fn find_spaces(row: Row, tracking: Tracking, metrics: Metrics, typicals: [Typical]) -> List<Bool> {
  proved require fits(metrics, typicals) and has_widths(row, metrics)
  claim result.size == row.letters.size - 1

  List.filled_by(row.letters.size - 1, at => {
    (from, width) = full_stops.start_of_gap(row, at + 1, metrics, typicals)
    is_word_gap(row.letters[at + 1].x - from.x - width - tracking, typicals[from.type_id])
  })
}
