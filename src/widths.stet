// Elects the width of each letter in each type.
//
// All that can be seen is the step from one letter to the next. That's the first one's width, plus
// any adjustment for the pair, plus a space if a word ends there. So a step counts toward the type
// of its first letter.
import ./book { Letter, Symbol }
import ./bounds { Modest, Space, fits, has_types, has_widths, is_modest }
import ./full_stops
import ./layout { Metrics, TypeMetrics }
import ./numbers { Length }
import ./rows { Row, Typical }
import ./word_space { Spacing }

// A letter that never has another after it gets a width of zero.
pub fn infer(rows: [Row], typicals: [Typical]) -> Metrics {
  proved require every row in rows { has_types(row, typicals.size) }
  claim fits(result, typicals) and every row in rows { has_widths(row, result) }

  var spacings = List.filled(rows.size, Spacing { tracking: 0, stretch: 0 })
  var metrics = vote(rows, spacings, word_space.guess(rows, typicals), typicals)

  // Rough widths are enough to measure the spaces and each row's own spacing, for a second vote.
  word_space.measure(edit metrics, rows, typicals)
  for number, row in rows { spacings[number] = Spacing.of(row, metrics, typicals) }
  vote(rows, spacings, metrics.types.map(own => Space(own.space)), typicals)
}

// One way to account for a step: as a width alone, or as a width and then a space.
data Reading { symbol: Symbol, next: Symbol, width: Modest, has_space: Bool }

// The support that a single step gives.
const one_step = 16

// A pair supports a width by the square root of its votes. By the votes themselves, one common
// kerned pair could beat all the rest. By pairs alone, so could a coincidence of two stretched
// lines.
//
// A letter that's never last in a word has as many votes for a width that's a space too small. The
// likelier reading gets a little more weight, so that a tie, or one stray step, can't decide that.
fn Reading.support(self, votes: Votes) -> Votes {
  weight = if @has_space == usually_ends_word(@symbol) { one_step + 1 } else { one_step }
  (weight * weight * votes).isqrt()
}

// Every step votes for both of its readings. The true width collects the votes from inside words
// and from their ends, where a wrong one collects just one kind.
fn vote(rows: [Row], spacings: [Spacing], spaces: [Space], typicals: [Typical]) -> Metrics {
  require spacings.size == rows.size
  proved require spaces.size == typicals.size and every row in rows { has_types(row, spaces.size) }
  claim result.types.size == spaces.size and every own in result.types { is_modest(own) }
  claim every row in rows { has_widths(row, result) }

  var readings = List.filled(spaces.size, Map<Reading, Votes>())
  var metrics = Metrics { types: spaces.map(space => TypeMetrics { space }) }
  for number, row in rows {
    Spacing { tracking, stretch } = spacings[number]
    for letter in row.letters { metrics.types[letter.type_id].widths[letter.symbol] = 0 }
    for at in 0..row.letters.size - 1 {
      Letter { symbol, type_id, .. } = row.letters[at]
      next = row.letters[at + 1].symbol
      (step, gap) = (row.step(at) - tracking, spaces[type_id] + stretch)
      if full_stops.is_leap(symbol, step, typicals[type_id]) { continue }
      edit own = readings[type_id]
      add_votes(edit own, Reading { symbol, next, width: step, has_space: false }, 1)
      if 0 <= gap < step {
        add_votes(edit own, Reading { symbol, next, width: step - gap, has_space: true }, 1)
      }
    }
  }

  for id, edit own in metrics.types { elect(edit own, readings[id]) }
  metrics
}

fn elect(edit own: TypeMetrics, readings: Map<Reading, Votes>) {
  proved require is_modest(own)

  // Only a width changes here, and no symbol loses its entry.
  claim is_modest(own) and every symbol, _ in old own.widths { own.widths.has(symbol) }

  var supports = Map<(Symbol, Modest), Votes>(), best = Map<Symbol, Votes>()
  for reading, votes in readings {
    add_votes(edit supports, (reading.symbol, reading.width), reading.support(votes))
  }

  for (symbol, width), support in supports {
    if best.get(symbol) is some(rival) and rival >= support { continue }
    best[symbol] = support
    own.widths[symbol] = width
  }

  for symbol, width in widths_inside_words(readings, own.widths, best, own.space) {
    own.widths[symbol] = width
  }
}

// If a letter is kerned, its votes from the ends of words and from inside them don't meet, and the
// winner may have the space in it. Steps that are about a space shorter than the winner show that,
// since no pair is kerned by so much. They count together, as each may have a kern of its own.
fn widths_inside_words(
  readings: Map<Reading, Votes>,
  winners: Map<Symbol, Length>,
  winning_supports: Map<Symbol, Votes>,
  space: Length,
) -> Map<Symbol, Modest> {
  var shorter = Map<Symbol, Votes>(), confirming = Map<Symbol, Votes>()
  var supports = Map<(Symbol, Modest), Votes>()
  for reading, votes in readings {
    winner = winners.get(reading.symbol) else continue
    support = reading.support(votes)
    if reading.has_space {
      if reading.width == winner { add_votes(edit confirming, reading.symbol, support) }
      continue
    }

    // A step of less than half the letter is to an accent that's drawn over it.
    kern = reading.width - (winner - space)
    if 4 * kern >= space or reading.width + kern <= 0 { continue }
    add_votes(edit shorter, reading.symbol, support)
    if -4 * kern < space {
      add_votes(edit supports, (reading.symbol, reading.width), support)
    }
  }

  var widths = Map<Symbol, Modest>(), best = Map<Symbol, Votes>()
  for symbol, winner in winners {
    width = Modest.of(winner - space) else continue
    evidence = Evidence {
      winning: winning_supports.get(symbol) else 0,
      confirming: confirming.get(symbol) else 0,
      shorter: shorter.get(symbol) else 0,
    }

    if width > 0 and evidence.shows_space_in_width() { widths[symbol] = width }
  }

  // A step that's hardly kerned, if there is one, is a better measure of the width.
  for (symbol, width), support in supports {
    if not widths.has(symbol) or support <= (best.get(symbol) else 0) { continue }
    best[symbol] = support
    widths[symbol] = width
  }

  widths
}

// The support for a letter's winning width, the part of that which is from steps a space longer,
// and the support for steps about a space shorter.
data Evidence { winning: Votes, confirming: Votes, shorter: Votes }

fn Evidence.shows_space_in_width(self) -> Bool {
  // Less is needed if few steps confirm the winner, but more than two that were shortened by hand.
  @shorter > min(@winning / 4, @winning / 16 + @confirming + 2 * one_step)
}

// A book has far fewer letters than this, since it's held in memory.
type Votes = Int where 0 <= it < 1 << 48

fn add_votes<K: Key + Copy>(edit totals: Map<K, Votes>, take key: K, votes: Votes) {
  totals.get_or_insert(key, 0) += votes
}

fn usually_ends_word(symbol: Symbol) -> Bool {
  symbol is ',' | '.' | ';' | ':' | '!' | '?' | ')' | ']' | '&' | '”' | '»' | '…'
}
