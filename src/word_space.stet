// Finds the space between words in each type, and how far each row's gaps were stretched from that.
import ./book { Symbol }
import ./bounds { Extra, Space, Tracking, extra_limit, fits, has_types, has_widths, is_modest }
import ./full_stops
import ./layout { Metrics }
import ./rows { Row, Typical }
import ./slack { Slack, is_word_gap }
import ./tally { Tally, median }
import ./types { TypeId }

// Returns a first guess at each type's space, which needs no widths.
pub fn guess(rows: [Row], typicals: [Typical]) -> List<Space> {
  proved require every row in rows { has_types(row, typicals.size) }
  claim result.size == typicals.size

  var steps = List.filled(typicals.size, Map<Symbol, Tally>())
  for row in rows {
    for at in 0..row.letters.size - 1 {
      letter = row.letters[at]
      if full_stops.is_leap(letter.symbol, row.step(at), typicals[letter.type_id]) { continue }
      steps[letter.type_id].get_or_insert(letter.symbol, Tally()).add(row.step(at))
    }
  }

  List.filled_by(typicals.size, id => guess_in_type(steps[id], typicals[id]))
}

// A letter that's seen both inside a word and at the end of one has two steps, a space apart.
fn guess_in_type(steps: Map<Symbol, Tally>, typical: Typical) -> Space {
  var differences = Tally()
  for _, tally in steps {
    invariant every known, _ in differences.counts { 0 <= known <= 2 * typical }

    usual = tally.commonest() else continue
    for step, count in tally.counts {
      difference = (step - usual).abs()
      if is_word_gap(difference, typical) and difference <= 2 * typical {
        differences.add(difference, count)
      }
    }
  }

  differences.commonest() else typical / 2
}

// Replaces the guesses with the gaps that the metrics' widths leave. Those need only be rough.
pub fn measure(edit metrics: Metrics, rows: [Row], typicals: [Typical]) {
  proved require fits(metrics, typicals) and every row in rows { has_widths(row, metrics) }
  claim fits(metrics, typicals) and every row in rows { has_widths(row, metrics) }

  var spaces = natural_gaps(rows, metrics, typicals)
  adopt_spaces(edit metrics, spaces, typicals)

  // Italics may only occur in justified lines, where the other words show what the stretch is.
  for row in rows { add_gaps_beside_others(edit spaces, row, metrics, typicals) }
  adopt_spaces(edit metrics, spaces, typicals)
}

// The room between two words, the type before it and the symbol after it.
data Gap { type_id: TypeId, width: Extra where it > 0, changes_type: Bool, next: Symbol }

fn word_gaps(found: Slack, row: Row, typicals: [Typical]) -> List<Gap> {
  proved require has_types(row, typicals.size) and found.extras.size < row.letters.size
  proved require every extra in found.extras { extra.abs() < extra_limit }
  claim every gap in result { gap.type_id < typicals.size }

  var gaps = List<Gap>()
  for at, width in found.extras {
    type_id = row.letters[at].type_id
    if is_word_gap(width, typicals[type_id]) {
      next = row.letters[at + 1]
      gaps.push(Gap { type_id, width, changes_type: next.type_id != type_id, next: next.symbol })
    }
  }

  gaps
}

// How wide a type's gaps are without any stretch. One at a change may have the next type's space.
data NaturalGaps { within: Tally = Tally(), at_changes: Tally = Tally() }

fn NaturalGaps.add(edit self, gap: Gap, stretch: Extra) {
  edit tally = if gap.changes_type { @at_changes } else { @within }
  tally.add(gap.width - stretch)
}

// Counts each type's gaps in the lines that stop well short of the one before, and so can't have
// been justified.
fn natural_gaps(rows: [Row], metrics: Metrics, typicals: [Typical]) -> List<NaturalGaps> {
  proved require fits(metrics, typicals) and every row in rows { has_widths(row, metrics) }
  claim result.size == typicals.size

  var spaces = List.filled(typicals.size, NaturalGaps {})
  for i in 1..rows.size {
    if is_short(rows[i], rows[i - 1], typicals) {
      for gap in word_gaps(Slack.of(rows[i], metrics, typicals), rows[i], typicals) {
        spaces[gap.type_id].add(gap, 0)
      }
    }
  }

  spaces
}

fn is_short(row: Row, above: Row, typicals: [Typical]) -> Bool {
  proved require has_types(row, typicals.size)

  row.extent() + 8 * typicals[row.letters[0].type_id] < above.extent()
}

// A row's gaps are all stretched alike. So the type that has the most of them shows the stretch,
// and the rest of each other gap is its own type's space.
fn add_gaps_beside_others(
  edit spaces: [NaturalGaps],
  row: Row,
  metrics: Metrics,
  typicals: [Typical],
) {
  proved require fits(metrics, typicals)
    and has_widths(row, metrics)
    and spaces.size == typicals.size

  if row.letters.all(letter => letter.type_id == row.letters[0].type_id) { return }
  gaps = word_gaps(Slack.of(row, metrics, typicals), row, typicals)
  var counts = Tally()
  for gap in gaps { counts.add(gap.type_id) }
  main_type = counts.commonest() else return
  stretch = usual_stretch(
    gaps.filter(gap => gap.type_id == main_type and not gap.changes_type),
    metrics,
  ) else return
  for gap in gaps {
    if gap.type_id != main_type { spaces[gap.type_id].add(gap, stretch) }
  }
}

fn adopt_spaces(edit metrics: Metrics, spaces: [NaturalGaps], typicals: [Typical]) {
  proved require fits(metrics, typicals) and spaces.size == typicals.size
  claim fits(metrics, typicals)
  claim every id, own in metrics.types { own.widths == (old metrics).types[id].widths }

  for id, edit own in metrics.types {
    own.space = space_in(spaces[id].within, typicals[id])
      else space_in(spaces[id].at_changes, typicals[id])
      else own.space
  }
}

// The commonest gap is taken for the space, if there are enough of those.
fn space_in(gaps: Tally, typical: Typical) -> Space? {
  space = try gaps.commonest()
  if gaps.count(space) >= 3 and 0 < space <= 2 * typical { space } else { none }
}

// What a row adds to each of its steps, and to each of its gaps.
pub data Spacing { tracking: Tracking, stretch: Extra }

pub fn Spacing.of(row: Row, metrics: Metrics, typicals: [Typical]) -> Spacing {
  proved require fits(metrics, typicals) and has_widths(row, metrics)

  found = Slack.of(row, metrics, typicals)
  gaps = word_gaps(found, row, typicals)
  usual = usual_stretch(gaps, metrics) else 0

  // A line that has a natural space wasn't stretched, even if most of its gaps are kerned.
  is_stretch_hidden = gaps.any(gap => full_stops.hides_stretch(gap.next))
  is_natural = gaps.any(
    gap => gap.width == metrics.types[gap.type_id].space
      and (is_stretch_hidden or 4 * usual.abs() < gap.width)
  )
  Spacing { tracking: found.tracking, stretch: if is_natural { 0 } else { usual } }
}

fn usual_stretch(gaps: [Gap], metrics: Metrics) -> Extra? {
  proved require every gap in gaps {
    gap.type_id < metrics.types.size and is_modest(metrics.types[gap.type_id])
  }

  Extra(try median(gaps.map(gap => gap.width - metrics.types[gap.type_id].space)))
}
