// Works out a layout that gives a book's exact coordinates.
//
// The inferences here are guesses. A wrong one costs bytes and never exactness, because whatever
// it leaves unexplained becomes an adjustment.
import ./book { Book }
import ./justify
import ./layout { Glyph, Layout, Line, Metrics, Opening }
import ./rows { Row }
import ./widths { Slack }

pub fn layout_of(book: Book) -> Layout {
  typical = rows.typical_step(book)
  found = rows.find(book, typical)
  metrics = Metrics { ..widths.infer(found, typical), line_spacing: rows.line_spacing(found) }

  var lines = List<Line>()
  for row in found {
    opens = opening(lines, row, metrics.line_spacing)
    lines.push(describe(row, opens, metrics, typical))
  }

  justify.find_margins(edit lines, metrics)
  justify.find_alignments(edit lines, metrics)
  Layout { places: book.places, page_count: book.pages.size, lines, metrics }
}

// A drop of a quarter more than usual sets a stanza apart.
fn opening(earlier: [Line], row: Row, line_spacing: Int) -> Opening {
  above = earlier.last() else return :page
  if above.page != row.page { return :page }
  drop = (row.baseline - above.baseline) * line_spacing.sign()
  if line_spacing != 0 and 4 * drop >= 5 * line_spacing.abs() { :stanza } else { :line }
}

fn describe(row: Row, opens: Opening, metrics: Metrics, typical: Int) -> Line {
  Slack { tracking, extras } = widths.slack(row, metrics, typical)
  var glyphs = List<Glyph>()
  for at, letter in row.letters {
    extra = if at < extras.size { extras[at] } else { 0 }
    has_space_after = widths.is_word_gap(extra, typical)
    glyphs.push(Glyph {
      symbol: letter.symbol,
      has_space_after,
      adjustment: if has_space_after { extra - metrics.space } else { extra },
      lift: letter.y - row.baseline,
    })
  }

  Line { page: row.page, opens, glyphs, x: row.letters[0].x, baseline: row.baseline, tracking }
}
