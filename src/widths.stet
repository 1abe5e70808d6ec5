// Infers the width of each letter, and of the space between words.
//
// All that can be seen is the step from one letter to the next. That's the first one's width, plus
// any adjustment for the pair, plus a space if a word ends there.
import ./book { Symbol }
import ./layout { Metrics }
import ./numbers { Length }
import ./rows { Row, Typical }
import ./tally { Tally, median }

// A kern seldom adds an eighth of an em, and even a squeezed space adds more.
pub fn is_word_gap(beyond_width: Int, typical: Int) -> Bool { beyond_width > typical / 4 }

// A letter that never has another after it gets a width of zero.
pub fn infer(rows: [Row], typical: Typical) -> Metrics {
  claim 0 <= result.space < 1 << 53
  claim are_modest(result.widths) and every row in rows { has_widths(row, result.widths) }

  space = guess_space(rows, typical)
  var spacings = List.filled(rows.size, Spacing { tracking: 0, space })
  var metrics = Metrics { widths: vote(rows, spacings, space), space }

  // Rough widths are enough to measure each line's own spacing, which may have been stretched.
  metrics.space = natural_space(rows, metrics, typical) else space
  for number, row in rows {
    found = slack(row, metrics, typical)
    gaps = found.word_gaps(typical)
    usual = median(gaps) else metrics.space

    // A line that has a natural space wasn't stretched, even if most of its gaps are kerned.
    is_natural = gaps.has(metrics.space) and 4 * (usual - metrics.space).abs() < metrics.space
    own_space = if is_natural { metrics.space } else { usual }
    spacings[number] = Spacing { tracking: found.tracking, space: own_space }
  }

  Metrics { widths: vote(rows, spacings, metrics.space), space: metrics.space }
}

// No width is more than a few times the largest distance, so a sum of several is still a Length.
pub spec fn are_modest(widths: Map<Symbol, Length>) -> Bool {
  every _, width in widths { width.abs() < 1 << 53 }
}

pub spec fn has_widths(row: Row, widths: Map<Symbol, Length>) -> Bool {
  every letter in row.letters { widths.has(letter.symbol) }
}

type Modest = Int where -(1 << 53) < it < 1 << 53

pub type Tracking = Int where -(1 << 52) < it < 1 << 52

data Spacing { tracking: Tracking, space: Size }

// What a row's steps have beyond their letters' widths: a part that they share, and the rest of
// each.
pub data Slack { tracking: Tracking, extras: List<Int> }

// A row is letterspaced if most of its steps, and at least three, are out by the same amount. If
// that's just a space, they're words of one letter.
pub fn slack(row: Row, metrics: Metrics, typical: Typical) -> Slack {
  proved require are_modest(metrics.widths) and has_widths(row, metrics.widths)
  claim every extra in result.extras { extra.abs() < 1 << 54 }
  claim result.extras.size == row.letters.size - 1
  claim every at, extra in result.extras {
    row.letters[at].x
        + (metrics.widths.get(row.letters[at].symbol) else 0)
        + result.tracking
        + extra
      == row.letters[at + 1].x
  }

  var extras = List<Int>()
  for at in 0..row.letters.size - 1 {
    // Each is a distance less a width.
    invariant every extra in extras { extra.abs() < (1 << 51) + (1 << 53) }

    extras.push(row.step(at) - metrics.width(row.letters[at].symbol))
  }

  usual = median(extras) else 0
  count = extras.count(extra => extra == usual)
  is_plausible = usual != metrics.space and usual.abs() <= 2 * typical
  tracking = if is_plausible and count >= 3 and 2 * count > extras.size { usual } else { 0 }
  for edit extra in extras { extra -= tracking }
  Slack { tracking, extras }
}

fn Slack.word_gaps(self, typical: Int) -> List<Int> {
  @extras.filter(extra => is_word_gap(extra, typical))
}

// A letter that's seen both inside a word and at the end of one has two steps, a space apart.
fn guess_space(rows: [Row], typical: Typical) -> Length {
  claim 0 <= result <= 2 * typical

  var steps = Map<Symbol, Tally>(), differences = Tally()
  for row in rows {
    for at in 0..row.letters.size - 1 {
      steps.get_or_insert(row.letters[at].symbol, Tally()).add(row.step(at))
    }
  }

  for _, tally in steps {
    usual = tally.commonest() else continue
    for step, count in tally.counts {
      difference = (step - usual).abs()
      if is_word_gap(difference, typical) and difference <= 2 * typical {
        differences.add(difference, count)
      }
    }
  }

  differences.commonest() else typical / 2
}

// A line that stops well short of the one before it can't have been justified.
fn natural_space(rows: [Row], metrics: Metrics, typical: Typical) -> Length? {
  proved require are_modest(metrics.widths)
    and every row in rows { has_widths(row, metrics.widths) }
  claim if result is some(found) { 0 <= found <= 2 * typical }

  var spaces = Tally()
  for i in 1..rows.size {
    invariant every known, _ in spaces.counts { known >= 0 }

    if rows[i].extent() + 8 * typical >= rows[i - 1].extent() { continue }
    for gap in slack(rows[i], metrics, typical).word_gaps(typical) { spaces.add(gap) }
  }

  space = try spaces.commonest()
  if spaces.count(space) >= 3 and space <= 2 * typical { space } else { none }
}

// One way to account for a step: as a width alone, or as a width and then a space.
data Reading { symbol: Symbol, next: Symbol, width: Modest, has_space: Bool }

// The support that a single step gives.
const one_step = 16

// A pair supports a width by the square root of its votes. By the votes themselves, one common
// kerned pair could beat all the rest. By pairs alone, so could a coincidence of two stretched
// lines.
//
// A letter that's never last in a word has as many votes for a width that's a space too small. The
// likelier reading gets a little more weight, so that a tie, or one stray step, can't decide that.
fn Reading.support(self, votes: Votes) -> Votes {
  weight = if @has_space == usually_ends_word(@symbol) { one_step + 1 } else { one_step }
  (weight * weight * votes).isqrt()
}

// Every step votes for both of its readings. The true width collects the votes from inside words
// and from their ends, where a wrong one collects just one kind.
fn vote(rows: [Row], spacings: [Spacing], usual_space: Length) -> Map<Symbol, Length> {
  require spacings.size == rows.size
  claim are_modest(result) and every row in rows { has_widths(row, result) }

  var readings = Map<Reading, Votes>(), widths = Map<Symbol, Length>()
  for number, row in rows {
    Spacing { tracking, space } = spacings[number]
    for letter in row.letters { widths[letter.symbol] = 0 }
    for at in 0..row.letters.size - 1 {
      (symbol, next) = (row.letters[at].symbol, row.letters[at + 1].symbol)
      step = row.step(at) - tracking
      add_votes(edit readings, Reading { symbol, next, width: step, has_space: false }, 1)
      if step > space {
        add_votes(edit readings, Reading { symbol, next, width: step - space, has_space: true }, 1)
      }
    }
  }

  var supports = Map<(Symbol, Modest), Votes>(), best = Map<Symbol, Votes>()
  for reading, votes in readings {
    add_votes(edit supports, (reading.symbol, reading.width), reading.support(votes))
  }

  for (symbol, width), support in supports {
    // Only a width changes here, and no symbol loses its entry.
    invariant are_modest(widths) and every row in rows { has_widths(row, widths) }

    if best.get(symbol) is some(rival) and rival >= support { continue }
    best[symbol] = support
    widths[symbol] = width
  }

  for symbol, width in widths_inside_words(readings, widths, best, usual_space) {
    // Only a width changes here, and no symbol loses its entry.
    invariant are_modest(widths) and every row in rows { has_widths(row, widths) }

    widths[symbol] = width
  }

  widths
}

// If a letter is kerned, its votes from the ends of words and from inside them don't meet, and the
// winner may have the space in it. Steps that are about a space shorter than the winner show that,
// since no pair is kerned by so much. They count together, as each may have a kern of its own.
fn widths_inside_words(
  readings: Map<Reading, Votes>,
  winners: Map<Symbol, Length>,
  winning_supports: Map<Symbol, Votes>,
  space: Length,
) -> Map<Symbol, Modest> {
  var shorter = Map<Symbol, Votes>(), confirming = Map<Symbol, Votes>()
  var supports = Map<(Symbol, Modest), Votes>()
  for reading, votes in readings {
    winner = winners.get(reading.symbol) else continue
    support = reading.support(votes)
    if reading.has_space {
      if reading.width == winner { add_votes(edit confirming, reading.symbol, support) }
      continue
    }

    // A step of less than half the letter is to an accent that's drawn over it.
    kern = reading.width - (winner - space)
    if 4 * kern >= space or reading.width + kern <= 0 { continue }
    add_votes(edit shorter, reading.symbol, support)
    if -4 * kern < space {
      add_votes(edit supports, (reading.symbol, reading.width), support)
    }
  }

  var widths = Map<Symbol, Modest>(), best = Map<Symbol, Votes>()
  for symbol, winner in winners {
    width = Modest.of(winner - space) else continue
    evidence = Evidence {
      winning: winning_supports.get(symbol) else 0,
      confirming: confirming.get(symbol) else 0,
      shorter: shorter.get(symbol) else 0,
    }

    if width > 0 and evidence.shows_space_in_width() { widths[symbol] = width }
  }

  // A step that's hardly kerned, if there is one, is a better measure of the width.
  for (symbol, width), support in supports {
    if not widths.has(symbol) or support <= (best.get(symbol) else 0) { continue }
    best[symbol] = support
    widths[symbol] = width
  }

  widths
}

// The support for a letter's winning width, the part of that which is from steps a space longer,
// and the support for steps about a space shorter.
data Evidence { winning: Votes, confirming: Votes, shorter: Votes }

fn Evidence.shows_space_in_width(self) -> Bool {
  // Less is needed if few steps confirm the winner, but more than two that were shortened by hand.
  @shorter > min(@winning / 4, @winning / 16 + @confirming + 2 * one_step)
}

// A book has far fewer letters than this, since it's held in memory.
type Votes = Int where 0 <= it < 1 << 48

fn add_votes<K: Key + Copy>(edit totals: Map<K, Votes>, take key: K, votes: Votes) {
  totals.get_or_insert(key, 0) += votes
}

fn usually_ends_word(symbol: Symbol) -> Bool {
  symbol is ',' | '.' | ';' | ':' | '!' | '?' | ')' | ']' | '&' | '”' | '»' | '…'
}
