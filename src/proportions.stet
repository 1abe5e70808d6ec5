// Takes the space out of the width of a letter that's only ever last in its word.
//
// Every step from such a letter has a space in it, so the coordinates can't settle its width. What
// gives it away is that it's far wider, beside the other letters of its type, than it usually is.
import ./book { Letter, Symbol }
import ./bounds { fits, has_widths, is_modest }
import ./layout { Metrics, TypeMetrics }
import ./numbers { Length }
import ./rows { Row, Typical }
import ./slack { Slack, is_word_gap }

type Thousandths = Int where 0 < it < 1000

// In thousandths of an em.
fn usual_width(symbol: Symbol) -> Thousandths? {
  match symbol {
    'i' | 'j' | 'l' | 't' => 278
    'f' | 'r' | 'I' => 333
    's' | 'J' => 389
    'a' | 'c' | 'e' | 'z' => 444
    'b' | 'd' | 'g' | 'h' | 'k' | 'n' | 'o' | 'p' | 'q' | 'u' | 'v' | 'x' | 'y' | '0'..='9' => 500
    'F' | 'P' | 'S' => 556
    'E' | 'L' | 'T' | 'Z' => 611
    'B' | 'C' | 'R' => 667
    'w' | 'A' | 'D' | 'G' | 'H' | 'K' | 'N' | 'O' | 'Q' | 'U' | 'V' | 'X' | 'Y' => 722
    'm' => 778
    'M' => 889
    'W' => 944
    else => none
  }
}

// A letter's found width over its usual one. It's kept as a fraction, so that nothing is rounded.
data Ratio { found: Length, usual: Thousandths }

fn Ratio.of(symbol: Symbol, found: Length) -> Ratio? {
  if found > 0 { Ratio { found, usual: try usual_width(symbol) } } else { none }
}

fn Ratio.is_below(self, other: Ratio) -> Bool {
  i128(@found) * other.usual < i128(other.found) * @usual
}

// The median ratio. Of two middle values, it's the lower.
fn scale_of(found: TypeMetrics) -> Ratio? {
  var ratios = found.widths.filter_map((symbol, width) => Ratio.of(symbol, width))
  ratios.sort_with((a, b) => a.is_below(b))
  ratios.get((ratios.size - 1) / 2)
}

// Whether the found width exceeds the scaled usual one by two thirds of the space or more.
fn Ratio.has_space_in_it(self, scale: Ratio, space: Length) -> Bool {
  excess = i128(@found) * scale.usual - i128(scale.found) * @usual
  3 * excess >= 2 * i128(space) * scale.usual
}

// Returns the metrics that were found, with a space taken off each width that has one in it. The
// rows are the sample that they were measured by, without a leader's later dots or most grids.
pub fn narrow(found: Metrics, rows: [Row], typicals: [Typical]) -> Metrics {
  proved require fits(found, typicals) and every row in rows { has_widths(row, found) }
  claim fits(result, typicals) and result.has_all_of(found)

  // A letter that has a space after it in any of these rows keeps its width in that type.
  claim every row in rows {
    every at, extra in Slack.of(row, found, typicals).extras {
      Letter { symbol, type_id, .. } = row.letters[at]
      if is_word_gap(extra, typicals[type_id]) {
        result.types[type_id].widths.get(symbol) == found.types[type_id].widths.get(symbol)
      }
    }
  }

  claim every id, own in found.types { is_narrowing(result.types[id], own) }

  // Most books have no letter that's too wide, and needn't be searched for spaces.
  if found.types.all(own => narrow_type(own, Set()) == own) { return found }
  spaced = spaced_symbols(found, rows, typicals)
  Metrics {
    types: List.filled_by(found.types.size, id => narrow_type(found.types[id], spaced[id])),
  }
}

// Only a listed letter changes, and then by just one space, and never to zero or less.
spec fn is_narrowing(narrowed: TypeMetrics, found: TypeMetrics) -> Bool {
  narrowed.space == found.space and every symbol, width in found.widths {
    narrowed.widths.get(symbol) == width
      or usual_width(symbol) is not none
        and width > found.space
        and narrowed.widths.get(symbol) == width - found.space
  }
}

fn narrow_type(found: TypeMetrics, spaced: Set<Symbol>) -> TypeMetrics {
  proved require is_modest(found)
  claim is_modest(result) and is_narrowing(result, found)
  claim every symbol in spaced { result.widths.get(symbol) == found.widths.get(symbol) }

  var narrowed = copy found
  scale = scale_of(found) else return narrowed
  for symbol, width in found.widths {
    ratio = Ratio.of(symbol, width) else continue
    if ratio.has_space_in_it(scale, found.space)
        and width > found.space
        and not spaced.has(symbol) {
      narrowed.widths[symbol] = width - found.space
    }
  }

  narrowed
}

// Returns, for each type, the symbols that have a space after them somewhere.
fn spaced_symbols(metrics: Metrics, rows: [Row], typicals: [Typical]) -> List<Set<Symbol>> {
  proved require fits(metrics, typicals) and every row in rows { has_widths(row, metrics) }
  claim result.size == typicals.size
  claim every row in rows {
    every at, extra in Slack.of(row, metrics, typicals).extras {
      Letter { symbol, type_id, .. } = row.letters[at]
      if is_word_gap(extra, typicals[type_id]) { result[type_id].has(symbol) }
    }
  }

  var spaced = List.filled(typicals.size, Set<Symbol>())
  for row in rows {
    for at, extra in Slack.of(row, metrics, typicals).extras {
      Letter { symbol, type_id, .. } = row.letters[at]
      if is_word_gap(extra, typicals[type_id]) { spaced[type_id].add(symbol) }
    }
  }

  spaced
}
