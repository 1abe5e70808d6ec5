// Infers the width of each letter, and of the space between words, in each type.
//
// All that can be seen is the step from one letter to the next. That's the first one's width, plus
// any adjustment for the pair, plus a space if a word ends there. So a step counts toward the type
// of its first letter.
import ./book { Letter, Symbol }
import ./bounds {
  Extra, Modest, Space, Tracking, extra_limit, fits, has_types, has_widths, is_modest,
}
import ./layout { Metrics, TypeMetrics }
import ./numbers { Length }
import ./rows { Row, Typical }
import ./slack { Slack, is_word_gap }
import ./tally { Tally, median }
import ./types { TypeId }
import ./full_stops

// A letter that never has another after it gets a width of zero.
pub fn infer(rows: [Row], typicals: [Typical]) -> Metrics {
  proved require every row in rows { has_types(row, typicals.size) }
  claim fits(result, typicals) and every row in rows { has_widths(row, result) }

  var spacings = List.filled(rows.size, Spacing { tracking: 0, stretch: 0 })
  var metrics = vote(rows, spacings, guess_spaces(rows, typicals), typicals)

  // Rough widths are enough to measure each line's own spacing, which may have been stretched.
  var spaces = natural_gaps(rows, metrics, typicals)
  adopt_spaces(edit metrics, spaces, typicals)

  // Italics may only occur in justified lines, where the other words show what the stretch is.
  for row in rows { add_gaps_beside_others(edit spaces, row, metrics, typicals) }
  adopt_spaces(edit metrics, spaces, typicals)

  for number, row in rows { spacings[number] = spacing_of(row, metrics, typicals) }
  vote(rows, spacings, metrics.types.map(own => Space(own.space)), typicals)
}

// What a row adds to each of its steps, and to each of its gaps.
data Spacing { tracking: Tracking, stretch: Extra }

// The room between two words, and the type before it.
data Gap { type_id: TypeId, width: Extra where it > 0, changes_type: Bool, is_before_stop: Bool }

fn word_gaps(found: Slack, row: Row, typicals: [Typical]) -> List<Gap> {
  proved require has_types(row, typicals.size) and found.extras.size < row.letters.size
  proved require every extra in found.extras { extra.abs() < extra_limit }
  claim every gap in result { gap.type_id < typicals.size }

  var gaps = List<Gap>()
  for at, width in found.extras {
    type_id = row.letters[at].type_id
    if is_word_gap(width, typicals[type_id]) {
      next = row.letters[at + 1]
      gaps.push(Gap {
        type_id,
        width,
        changes_type: next.type_id != type_id,
        is_before_stop: next.symbol == '.',
      })
    }
  }

  gaps
}

fn spacing_of(row: Row, metrics: Metrics, typicals: [Typical]) -> Spacing {
  proved require fits(metrics, typicals) and has_widths(row, metrics)

  found = Slack.of(row, metrics, typicals)
  gaps = word_gaps(found, row, typicals)
  usual = usual_stretch(gaps, metrics) else 0

  // A line that has a natural space wasn't stretched, even if most of its gaps are kerned, or are
  // those beside a leader's first dot.
  has_lone_stop = gaps.any(gap => gap.is_before_stop)
  is_natural = gaps.any(
    gap => gap.width == metrics.types[gap.type_id].space
      and (has_lone_stop or 4 * usual.abs() < gap.width)
  )
  Spacing { tracking: found.tracking, stretch: if is_natural { 0 } else { usual } }
}

fn guess_spaces(rows: [Row], typicals: [Typical]) -> List<Space> {
  proved require every row in rows { has_types(row, typicals.size) }
  claim result.size == typicals.size

  var steps = List.filled(typicals.size, Map<Symbol, Tally>())
  for row in rows {
    for at in 0..row.letters.size - 1 {
      letter = row.letters[at]
      if full_stops.is_leap(letter.symbol, row.step(at), typicals[letter.type_id]) { continue }
      steps[letter.type_id].get_or_insert(letter.symbol, Tally()).add(row.step(at))
    }
  }

  List.filled_by(typicals.size, id => guess_space(steps[id], typicals[id]))
}

// A letter that's seen both inside a word and at the end of one has two steps, a space apart.
fn guess_space(steps: Map<Symbol, Tally>, typical: Typical) -> Space {
  var differences = Tally()
  for _, tally in steps {
    invariant every known, _ in differences.counts { 0 <= known <= 2 * typical }

    usual = tally.commonest() else continue
    for step, count in tally.counts {
      difference = (step - usual).abs()
      if is_word_gap(difference, typical) and difference <= 2 * typical {
        differences.add(difference, count)
      }
    }
  }

  differences.commonest() else typical / 2
}

// How wide a type's gaps are without any stretch. One at a change may have the next type's space.
data NaturalGaps { within: Tally = Tally(), at_changes: Tally = Tally() }

fn NaturalGaps.add(edit self, gap: Gap, stretch: Extra) {
  edit tally = if gap.changes_type { @at_changes } else { @within }
  tally.add(gap.width - stretch)
}

// Counts each type's gaps in the lines that stop well short of the one before, and so can't have
// been justified.
fn natural_gaps(rows: [Row], metrics: Metrics, typicals: [Typical]) -> List<NaturalGaps> {
  proved require fits(metrics, typicals) and every row in rows { has_widths(row, metrics) }
  claim result.size == typicals.size

  var spaces = List.filled(typicals.size, NaturalGaps {})
  for i in 1..rows.size {
    if is_short(rows[i], rows[i - 1], typicals) {
      for gap in word_gaps(Slack.of(rows[i], metrics, typicals), rows[i], typicals) {
        spaces[gap.type_id].add(gap, 0)
      }
    }
  }

  spaces
}

fn is_short(row: Row, above: Row, typicals: [Typical]) -> Bool {
  proved require has_types(row, typicals.size)

  row.extent() + 8 * typicals[row.letters[0].type_id] < above.extent()
}

// A row's gaps are all stretched alike. So the type that has the most of them shows the stretch,
// and the rest of each other gap is its own type's space.
fn add_gaps_beside_others(
  edit spaces: [NaturalGaps],
  row: Row,
  metrics: Metrics,
  typicals: [Typical],
) {
  proved require fits(metrics, typicals)
    and has_widths(row, metrics)
    and spaces.size == typicals.size

  if row.letters.all(letter => letter.type_id == row.letters[0].type_id) { return }
  gaps = word_gaps(Slack.of(row, metrics, typicals), row, typicals)
  var counts = Tally()
  for gap in gaps { counts.add(gap.type_id) }
  main_type = counts.commonest() else return
  stretch = usual_stretch(
    gaps.filter(gap => gap.type_id == main_type and not gap.changes_type),
    metrics,
  ) else return
  for gap in gaps {
    if gap.type_id != main_type { spaces[gap.type_id].add(gap, stretch) }
  }
}

fn usual_stretch(gaps: [Gap], metrics: Metrics) -> Extra? {
  proved require every gap in gaps {
    gap.type_id < metrics.types.size and is_modest(metrics.types[gap.type_id])
  }

  Extra(try median(gaps.map(gap => gap.width - metrics.types[gap.type_id].space)))
}

fn adopt_spaces(edit metrics: Metrics, spaces: [NaturalGaps], typicals: [Typical]) {
  proved require fits(metrics, typicals) and spaces.size == typicals.size
  claim fits(metrics, typicals)
  claim every id, own in metrics.types { own.widths == (old metrics).types[id].widths }

  for id, edit own in metrics.types {
    own.space = space_in(spaces[id].within, typicals[id])
      else space_in(spaces[id].at_changes, typicals[id])
      else own.space
  }
}

// The commonest gap is taken for the space, if there are enough of those.
fn space_in(gaps: Tally, typical: Typical) -> Space? {
  space = try gaps.commonest()
  if gaps.count(space) >= 3 and 0 < space <= 2 * typical { space } else { none }
}

// One way to account for a step: as a width alone, or as a width and then a space.
data Reading { symbol: Symbol, next: Symbol, width: Modest, has_space: Bool }

// The support that a single step gives.
const one_step = 16

// A pair supports a width by the square root of its votes. By the votes themselves, one common
// kerned pair could beat all the rest. By pairs alone, so could a coincidence of two stretched
// lines.
//
// A letter that's never last in a word has as many votes for a width that's a space too small. The
// likelier reading gets a little more weight, so that a tie, or one stray step, can't decide that.
fn Reading.support(self, votes: Votes) -> Votes {
  weight = if @has_space == usually_ends_word(@symbol) { one_step + 1 } else { one_step }
  (weight * weight * votes).isqrt()
}

// Every step votes for both of its readings. The true width collects the votes from inside words
// and from their ends, where a wrong one collects just one kind.
fn vote(rows: [Row], spacings: [Spacing], spaces: [Space], typicals: [Typical]) -> Metrics {
  require spacings.size == rows.size
  proved require spaces.size == typicals.size and every row in rows { has_types(row, spaces.size) }
  claim result.types.size == spaces.size and every own in result.types { is_modest(own) }
  claim every row in rows { has_widths(row, result) }

  var readings = List.filled(spaces.size, Map<Reading, Votes>())
  var metrics = Metrics { types: spaces.map(space => TypeMetrics { space }) }
  for number, row in rows {
    Spacing { tracking, stretch } = spacings[number]
    for letter in row.letters { metrics.types[letter.type_id].widths[letter.symbol] = 0 }
    for at in 0..row.letters.size - 1 {
      Letter { symbol, type_id, .. } = row.letters[at]
      next = row.letters[at + 1].symbol
      (step, gap) = (row.step(at) - tracking, spaces[type_id] + stretch)
      if full_stops.is_leap(symbol, step, typicals[type_id]) { continue }
      edit own = readings[type_id]
      add_votes(edit own, Reading { symbol, next, width: step, has_space: false }, 1)
      if 0 <= gap < step {
        add_votes(edit own, Reading { symbol, next, width: step - gap, has_space: true }, 1)
      }
    }
  }

  for id, edit own in metrics.types { elect(edit own, readings[id]) }
  metrics
}

fn elect(edit own: TypeMetrics, readings: Map<Reading, Votes>) {
  proved require is_modest(own)

  // Only a width changes here, and no symbol loses its entry.
  claim is_modest(own) and every symbol, _ in old own.widths { own.widths.has(symbol) }

  var supports = Map<(Symbol, Modest), Votes>(), best = Map<Symbol, Votes>()
  for reading, votes in readings {
    add_votes(edit supports, (reading.symbol, reading.width), reading.support(votes))
  }

  for (symbol, width), support in supports {
    if best.get(symbol) is some(rival) and rival >= support { continue }
    best[symbol] = support
    own.widths[symbol] = width
  }

  for symbol, width in widths_inside_words(readings, own.widths, best, own.space) {
    own.widths[symbol] = width
  }
}

// If a letter is kerned, its votes from the ends of words and from inside them don't meet, and the
// winner may have the space in it. Steps that are about a space shorter than the winner show that,
// since no pair is kerned by so much. They count together, as each may have a kern of its own.
fn widths_inside_words(
  readings: Map<Reading, Votes>,
  winners: Map<Symbol, Length>,
  winning_supports: Map<Symbol, Votes>,
  space: Length,
) -> Map<Symbol, Modest> {
  var shorter = Map<Symbol, Votes>(), confirming = Map<Symbol, Votes>()
  var supports = Map<(Symbol, Modest), Votes>()
  for reading, votes in readings {
    winner = winners.get(reading.symbol) else continue
    support = reading.support(votes)
    if reading.has_space {
      if reading.width == winner { add_votes(edit confirming, reading.symbol, support) }
      continue
    }

    // A step of less than half the letter is to an accent that's drawn over it.
    kern = reading.width - (winner - space)
    if 4 * kern >= space or reading.width + kern <= 0 { continue }
    add_votes(edit shorter, reading.symbol, support)
    if -4 * kern < space {
      add_votes(edit supports, (reading.symbol, reading.width), support)
    }
  }

  var widths = Map<Symbol, Modest>(), best = Map<Symbol, Votes>()
  for symbol, winner in winners {
    width = Modest.of(winner - space) else continue
    evidence = Evidence {
      winning: winning_supports.get(symbol) else 0,
      confirming: confirming.get(symbol) else 0,
      shorter: shorter.get(symbol) else 0,
    }

    if width > 0 and evidence.shows_space_in_width() { widths[symbol] = width }
  }

  // A step that's hardly kerned, if there is one, is a better measure of the width.
  for (symbol, width), support in supports {
    if not widths.has(symbol) or support <= (best.get(symbol) else 0) { continue }
    best[symbol] = support
    widths[symbol] = width
  }

  widths
}

// The support for a letter's winning width, the part of that which is from steps a space longer,
// and the support for steps about a space shorter.
data Evidence { winning: Votes, confirming: Votes, shorter: Votes }

fn Evidence.shows_space_in_width(self) -> Bool {
  // Less is needed if few steps confirm the winner, but more than two that were shortened by hand.
  @shorter > min(@winning / 4, @winning / 16 + @confirming + 2 * one_step)
}

// A book has far fewer letters than this, since it's held in memory.
type Votes = Int where 0 <= it < 1 << 48

fn add_votes<K: Key + Copy>(edit totals: Map<K, Votes>, take key: K, votes: Votes) {
  totals.get_or_insert(key, 0) += votes
}

fn usually_ends_word(symbol: Symbol) -> Bool {
  symbol is ',' | '.' | ';' | ':' | '!' | '?' | ')' | ']' | '&' | '”' | '»' | '…'
}
