// Infers the width of each letter, and of the space between words.
//
// All that can be seen is the step from one letter to the next. That's the first one's width, plus
// any adjustment for the pair, plus a space if a word ends there.
import ./book { Symbol }
import ./layout { Metrics }
import ./numbers { Length }
import ./rows { Distance, Row }
import ./tally { Tally, median }

// A kern seldom adds an eighth of an em, and even a squeezed space adds more.
pub fn is_word_gap(beyond_width: Int, typical: Int) -> Bool { beyond_width > typical / 4 }

// A letter that never has another after it gets a width of zero.
pub fn infer(rows: [Row], typical: Distance) -> Metrics {
  claim are_modest(result.widths) and every row in rows { has_widths(row, result.widths) }

  space = guess_space(rows, typical)
  var spacings = List.filled(rows.size, Spacing { tracking: 0, space })
  var metrics = Metrics { widths: vote(rows, spacings), space }

  // Rough widths are enough to measure each line's own spacing, which may have been stretched.
  metrics.space = natural_space(rows, metrics, typical) else space
  for number, row in rows {
    found = slack(row, metrics, typical)
    own_space = median(found.word_gaps(typical)) else metrics.space
    spacings[number] = Spacing { tracking: found.tracking, space: own_space }
  }

  Metrics { widths: vote(rows, spacings), space: metrics.space }
}

// No width is more than a few times the largest distance, so a sum of several is still a Length.
pub spec fn are_modest(widths: Map<Symbol, Length>) -> Bool {
  every _, width in widths { width.abs() < 1 << 53 }
}

pub spec fn has_widths(row: Row, widths: Map<Symbol, Length>) -> Bool {
  every letter in row.letters { widths.has(letter.symbol) }
}

type Modest = Int where -(1 << 53) < it < 1 << 53

type Tracking = Int where -(1 << 52) < it < 1 << 52

data Spacing { tracking: Tracking, space: Int }

// What a row's steps have beyond their letters' widths: a part that they share, and the rest of
// each.
pub data Slack { tracking: Tracking, extras: List<Int> }

// A row is letterspaced if most of its steps, and at least three, are out by the same amount. If
// that's just a space, they're words of one letter.
pub fn slack(row: Row, metrics: Metrics, typical: Distance) -> Slack {
  proved require has_widths(row, metrics.widths)
  claim result.extras.size == row.letters.size - 1
  claim every at, extra in result.extras {
    row.letters[at].x
        + (metrics.widths.get(row.letters[at].symbol) else 0)
        + result.tracking
        + extra
      == row.letters[at + 1].x
  }

  var extras = List<Int>()
  for at in 0..row.letters.size - 1 {
    extras.push(row.step(at) - metrics.width(row.letters[at].symbol))
  }

  usual = median(extras) else 0
  count = extras.count(extra => extra == usual)
  is_plausible = usual != metrics.space and usual.abs() <= 2 * typical
  tracking = if is_plausible and count >= 3 and 2 * count > extras.size { usual } else { 0 }
  for edit extra in extras { extra -= tracking }
  Slack { tracking, extras }
}

fn Slack.word_gaps(self, typical: Int) -> List<Int> {
  @extras.filter(extra => is_word_gap(extra, typical))
}

// A letter that's seen both inside a word and at the end of one has two steps, a space apart.
fn guess_space(rows: [Row], typical: Distance) -> Length {
  var steps = Map<Symbol, Tally>(), differences = Tally()
  for row in rows {
    for at in 0..row.letters.size - 1 {
      steps.get_or_insert(row.letters[at].symbol, Tally()).add(row.step(at))
    }
  }

  for _, tally in steps {
    usual = tally.commonest() else continue
    for step, count in tally.counts {
      difference = (step - usual).abs()
      if is_word_gap(difference, typical) and difference <= 2 * typical {
        differences.add(difference, count)
      }
    }
  }

  differences.commonest() else typical / 2
}

// A line that stops well short of the one before it can't have been justified.
fn natural_space(rows: [Row], metrics: Metrics, typical: Distance) -> Length? {
  proved require every row in rows { has_widths(row, metrics.widths) }

  var spaces = Tally()
  for i in 1..rows.size {
    if rows[i].extent() + 8 * typical >= rows[i - 1].extent() { continue }
    for gap in slack(rows[i], metrics, typical).word_gaps(typical) { spaces.add(gap) }
  }

  space = try spaces.commonest()
  if spaces.count(space) >= 3 and space <= 2 * typical { space } else { none }
}

// One way to account for a step: as a width alone, or as a width and then a space.
data Reading { symbol: Symbol, next: Symbol, width: Modest, has_space: Bool }

// A pair supports a width by the square root of its votes. By the votes themselves, one common
// kerned pair could beat all the rest. By pairs alone, so could a coincidence of two stretched
// lines.
//
// A letter that's never last in a word has as many votes for a width that's a space too small. The
// likelier reading gets a little more weight, so that a tie, or one stray step, can't decide that.
fn Reading.support(self, votes: Int) -> Int {
  weight = if @has_space == usually_ends_word(@symbol) { 17 } else { 16 }
  (weight * weight * votes).isqrt()
}

// Every step votes for both of its readings. The true width collects the votes from inside words
// and from their ends, where a wrong one collects just one kind.
fn vote(rows: [Row], spacings: [Spacing]) -> Map<Symbol, Length> {
  require spacings.size == rows.size
  claim are_modest(result) and every row in rows { has_widths(row, result) }

  var readings = Map<Reading, Int>(), widths = Map<Symbol, Length>()
  for number, row in rows {
    Spacing { tracking, space } = spacings[number]
    for letter in row.letters { widths[letter.symbol] = 0 }
    for at in 0..row.letters.size - 1 {
      (symbol, next) = (row.letters[at].symbol, row.letters[at + 1].symbol)
      step = row.step(at) - tracking
      readings.increment(Reading { symbol, next, width: step, has_space: false })
      if step > space {
        readings.increment(Reading { symbol, next, width: step - space, has_space: true })
      }
    }
  }

  var supports = Map<(Symbol, Modest), Int>(), best = Map<Symbol, Int>()
  for reading, votes in readings {
    supports.get_or_insert((reading.symbol, reading.width), 0) += reading.support(votes)
  }

  for (symbol, width), support in supports {
    if best.get(symbol) is some(rival) and rival >= support { continue }
    best[symbol] = support
    widths[symbol] = width
  }

  widths
}

fn usually_ends_word(symbol: Symbol) -> Bool {
  symbol is ',' | '.' | ';' | ':' | '!' | '?' | ')' | ']' | '&' | '”' | '»' | '…'
}
