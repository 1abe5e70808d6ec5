// Chooses a book's line spacing, which is the commonest drop from one line to the next. It's
// negative if y is measured from the foot of the page, and zero if the book has none.
import ./book { Book }
import ./grids { Role }
import ./numbers { Distance }
import ./rows { Row, Typical }
import ./tally { Tally }

pub data LineSpacing {
  of_book: Distance,     // Grids don't count toward this if they would override the prose's.
  with_grids: Distance,  // Every line counts toward this.
}

pub fn LineSpacing.of(book: Book, typicals: [Typical]) -> LineSpacing {
  proved require book.is_sound() and typicals.size == book.type_names.count()

  // It takes the line spacing to part stars from the verse above, so in these rows they may still
  // be joined. That keeps stars between couplets from changing it.
  found = rows.find(book, typicals, line_spacing: 0)
  with_grids = commonest_drop(found, List.filled(found.size, true))
  LineSpacing { of_book: favoring_prose(found, with_grids), with_grids }
}

fn favoring_prose(found: [Row], with_grids: Distance) -> Distance {
  roles = grids.roles(found)
  of_prose = commonest_drop(found, in_passages(found, roles))
  if of_prose == 0 or of_prose == with_grids { return with_grids }

  // The rest of a page of Chinese may be just its titles and last lines, which are far apart.
  of_rest = commonest_drop(found, roles.map(role => not role.is_in_grid()))
  if of_rest == with_grids or of_rest.abs() < of_prose.abs() { of_rest } else { of_prose }
}

// A drop only counts if the rows on both sides of it do.
fn commonest_drop(found: [Row], counts: [Bool]) -> Distance {
  proved require counts.size == found.size

  var drops = Tally()
  for i in 1..found.size {
    invariant every known, _ in drops.counts { known.abs() < 1 << 51 }

    if not counts[i - 1] or not counts[i] { continue }
    drop = found[i].baseline - found[i - 1].baseline
    if found[i].page == found[i - 1].page and drop != 0 { drops.add(drop) }
  }

  drops.commonest() else 0
}

// Whether each row is in a passage of verse or prose, which may have short lines too. A passage
// ends at a grid or a page's end. One line of prose beside a grid may be just a running head.
fn in_passages(found: [Row], roles: [Role]) -> List<Bool> {
  proved require roles.size == found.size
  claim result.size == found.size

  var starts = List<Int>(), start = 0, prose_counts = Tally(), grid_pages = Set<Size>()
  for at, row in found {
    if roles[at].is_in_grid() or row.page != found[start].page { start = at }
    starts.push(start)
    if roles[at] is :prose { prose_counts.add(start) }
    if roles[at].is_in_grid() { grid_pages.add(row.page) }
  }

  List.filled_by(found.size, at => {
    least = if grid_pages.has(found[at].page) { 2 } else { 1 }
    not roles[at].is_in_grid() and prose_counts.count(starts[at]) >= least
  })
}
