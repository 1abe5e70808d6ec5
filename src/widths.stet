// Infers the width of each letter, and of the space between words.
//
// All that can be seen is the step from one letter to the next. That's the first one's width, plus
// any adjustment for the pair, plus a space if a word ends there.
import ./book { Symbol }
import ./layout { Metrics }
import ./numbers { Length }
import ./rows { Row }
import ./tally { Tally, median }

// A kern seldom adds an eighth of an em, and even a squeezed space adds more.
pub fn is_word_gap(beyond_width: Int, typical: Int) -> Bool { beyond_width > typical / 4 }

// A letter that never has another after it gets a width of zero.
pub fn infer(rows: [Row], typical: Int) -> Metrics {
  space = guess_space(rows, typical)
  var metrics = Metrics { widths: vote(rows, _ => space), space }

  // Rough widths are enough to measure each line's own spaces, which may have been stretched.
  metrics.space = natural_space(rows, metrics, typical) else space
  widths = vote(rows, row => median(word_gaps(row, metrics, typical)) else metrics.space)
  Metrics { widths, space: metrics.space }
}

// The room that's left between the words of a row.
fn word_gaps(row: Row, metrics: Metrics, typical: Int) -> List<Int> {
  var gaps = List<Int>()
  for at in 0..row.letters.size - 1 {
    gap = row.step(at) - metrics.width(row.letters[at].symbol)
    if is_word_gap(gap, typical) { gaps.push(gap) }
  }

  gaps
}

// A letter that's seen both inside a word and at the end of one has two steps, a space apart.
fn guess_space(rows: [Row], typical: Int) -> Length {
  var steps = Map<Symbol, Tally>(), differences = Tally()
  for row in rows {
    for at in 0..row.letters.size - 1 {
      steps.get_or_insert(row.letters[at].symbol, Tally()).add(row.step(at))
    }
  }

  for _, tally in steps {
    usual = tally.commonest() else continue
    for step, count in tally.counts {
      difference = (step - usual).abs()
      if is_word_gap(difference, typical) and difference <= 2 * typical {
        differences.add(difference, count)
      }
    }
  }

  differences.commonest() else typical / 2
}

// A line that stops well short of the one before it can't have been justified.
fn natural_space(rows: [Row], metrics: Metrics, typical: Int) -> Length? {
  var spaces = Tally()
  for i in 1..rows.size {
    if rows[i].extent() + 8 * typical >= rows[i - 1].extent() { continue }
    for gap in word_gaps(rows[i], metrics, typical) { spaces.add(gap) }
  }

  space = try spaces.commonest()
  if spaces.count(space) >= 3 and space <= 2 * typical { space } else { none }
}

// One way to account for a step: as a width alone, or as a width and then a space.
data Reading { symbol: Symbol, next: Symbol, width: Int, has_space: Bool }

// Each pair supports a width by the square root of its votes. By the votes themselves, one common
// kerned pair could beat all the rest. By pairs alone, so could a coincidence of two stretched
// lines.
data Support { weight: Int = 0, is_expected: Bool = false }

Support is Ordered

// Every step votes for both of its readings. The true width collects the votes from inside words
// and from their ends, where a wrong one collects just one kind.
fn vote(rows: [Row], space_in: fn(Row) -> Int) -> Map<Symbol, Length> {
  var readings = Map<Reading, Int>(), widths = Map<Symbol, Length>()
  for row in rows {
    space = space_in(row)
    for letter in row.letters { widths[letter.symbol] = 0 }
    for at in 0..row.letters.size - 1 {
      (symbol, next) = (row.letters[at].symbol, row.letters[at + 1].symbol)
      step = row.step(at)
      readings.increment(Reading { symbol, next, width: step, has_space: false })
      if step > space {
        readings.increment(Reading { symbol, next, width: step - space, has_space: true })
      }
    }
  }

  var supports = Map<(Symbol, Int), Support>(), best = Map<Symbol, Support>()
  for reading, count in readings {
    edit support = supports.get_or_insert((reading.symbol, reading.width), Support {})
    support.weight += (256 * count).isqrt()
    if reading.has_space == usually_ends_word(reading.symbol) { support.is_expected = true }
  }

  for (symbol, width), support in supports {
    if best.get(symbol) is some(rival) and rival >= support { continue }
    best[symbol] = support
    widths[symbol] = width
  }

  widths
}

// This settles a tie, as for a comma that has a space after it wherever it's seen.
fn usually_ends_word(symbol: Symbol) -> Bool {
  symbol is ',' | '.' | ';' | ':' | '!' | '?' | ')' | ']' | '&' | '”' | '»' | '…'
}
