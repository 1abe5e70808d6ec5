// Works out a layout that gives a book's exact coordinates.
//
// The inferences here are guesses. A wrong one costs bytes and never exactness, because whatever
// it leaves unexplained becomes an adjustment.
import ./book { Book }
import ./bounds { has_widths, is_modest }
import ./justify
import ./layout { Glyph, Layout, Line, Metrics, Opening, can_be_stored, letters_on }
import ./numbers { Length, length_limit }
import ./rows { Row }
import ./survey { Gaps, Survey }

pub fn layout_of(book: Book) -> Layout {
  proved require book.is_sound()

  // Typesetting the layout gives every letter back, in its type, on its page and in its order.
  claim result.is_sound() and result.typeset() == book
  claim can_be_stored(result.lines, result.metrics)

  // No line runs on into another type that's a whole line above or below it.
  claim every line in result.lines {
    rows.changes_type_within(line.letters(result.metrics), result.metrics.line_spacing)
  }

  surveyed = Survey.of(book)
  found = surveyed.rows
  metrics = surveyed.metrics

  var lines = List<Line>()
  for done, row in found {
    invariant lines.size == done and every at, line in lines {
      line.is_as_measured(metrics)
        and line.page == found[at].page
        and line.baseline == found[at].baseline
        and line.letters(metrics) == found[at].letters
    }

    opens = opening(lines, row, surveyed.spacing_above(done))
    lines.push(describe(row, opens, surveyed.gaps_in(done), metrics))
  }

  justify.find_margins(edit lines, metrics)
  justify.find_alignments(edit lines, metrics)
  prove every page in 0..book.pages.size {
    letters_on(page, lines, metrics) == rows.letters_on(page, found)
  } by {
    same_letters(page, lines, found, metrics)
  }

  Layout {
    places: book.places,
    page_count: book.pages.size,
    lines,
    type_names: book.type_names,
    metrics,
  }
}

// A drop of a quarter more than usual sets a stanza apart.
fn opening(earlier: [Line], row: Row, line_spacing: Length) -> Opening {
  above = earlier.last() else return :page
  if above.page != row.page { return :page }
  drop = (row.baseline - above.baseline) * line_spacing.sign()
  if line_spacing != 0 and 4 * drop >= 5 * line_spacing.abs() { :stanza } else { :line }
}

fn describe(row: Row, opens: Opening, gaps: Gaps, metrics: Metrics) -> Line {
  proved require has_widths(row, metrics) and every own in metrics.types { is_modest(own) }
  proved require gaps.are_spaces.size == row.letters.size - 1
  claim result.is_as_measured(metrics)
    and result.page == row.page
    and result.baseline == row.baseline
    and result.letters(metrics) == row.letters

  tracking = gaps.tracking
  var glyphs = List<Glyph>()
  glyphs.reserve(row.letters.size)
  for at, letter in row.letters {
    invariant glyphs.size == at
      and every i, glyph in glyphs { describes(glyph, row, i, tracking, metrics) }

    is_last = at + 1 == row.letters.size
    width = metrics.width(letter.type_id, letter.symbol)
    extra = if is_last { 0 } else { row.step(at) - width - tracking }
    has_space_after = not is_last and gaps.are_spaces[at]
    glyphs.push(Glyph {
      symbol: letter.symbol,
      type_id: letter.type_id,
      has_space_after,
      adjustment: if has_space_after { extra - metrics.types[letter.type_id].space } else { extra },
      lift: letter.y - row.baseline,
    })
  }

  line = Line {
    page: row.page,
    opens,
    glyphs,
    x: row.letters[0].x,
    baseline: row.baseline,
    tracking,
  }

  prove every at, letter in row.letters { line.advance(metrics, at) == letter.x - line.x }
  line
}

// The rest of this file is only for proofs.

// Whether a glyph is the row's letter at an index, and steps to the next one if there is one.
spec fn describes(glyph: Glyph, row: Row, at: Int, tracking: Int, metrics: Metrics) -> Bool {
  letter = row.letters.get(at) else return false
  beyond_width = glyph.adjustment
    + if glyph.has_space_after { metrics.space_of(letter.type_id) } else { 0 }
  glyph.symbol == letter.symbol
    and glyph.type_id == letter.type_id
    and glyph.adjustment.abs() < length_limit / 2
    and row.baseline + glyph.lift == letter.y
    and if row.letters.get(at + 1) is some(next) {
      letter.x + metrics.width_of(letter.type_id, letter.symbol) + beyond_width + tracking == next.x
    } else {
      beyond_width == 0
    }
}

proof fn same_letters(page: Int, lines: [Line], found: [Row], metrics: Metrics) {
  require lines.size == found.size
  require every at, line in lines {
    line.page == found[at].page and line.letters(metrics) == found[at].letters
  }

  claim letters_on(page, lines, metrics) == rows.letters_on(page, found)

  if lines.size > 0 {
    same_letters(page, lines[..lines.size - 1], found[..found.size - 1], metrics)
  }
}
