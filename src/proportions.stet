// Takes the space out of the width of a letter that's only ever last in its word.
//
// Every step from such a letter has a space in it, so the coordinates can't settle its width. What
// gives it away is that it's far wider, beside the book's other letters, than it usually is.
import ./book { Symbol }
import ./layout { Metrics }
import ./numbers { Length }
import ./rows { Row, Typical }
import ./widths { are_modest, has_widths, is_word_gap, slack }

type Thousandths = Int where 0 < it < 1000

// In thousandths of an em.
fn usual_width(symbol: Symbol) -> Thousandths? {
  match symbol {
    'i' | 'j' | 'l' | 't' => 278
    'f' | 'r' | 'I' => 333
    's' | 'J' => 389
    'a' | 'c' | 'e' | 'z' => 444
    'b' | 'd' | 'g' | 'h' | 'k' | 'n' | 'o' | 'p' | 'q' | 'u' | 'v' | 'x' | 'y' | '0'..='9' => 500
    'F' | 'P' | 'S' => 556
    'E' | 'L' | 'T' | 'Z' => 611
    'B' | 'C' | 'R' => 667
    'w' | 'A' | 'D' | 'G' | 'H' | 'K' | 'N' | 'O' | 'Q' | 'U' | 'V' | 'X' | 'Y' => 722
    'm' => 778
    'M' => 889
    'W' => 944
    else => none
  }
}

// A letter's found width over its usual one. It's kept as a fraction, so that nothing is rounded.
data Ratio { found: Length, usual: Thousandths }

fn Ratio.of(symbol: Symbol, found: Length) -> Ratio? {
  if found > 0 { Ratio { found, usual: try usual_width(symbol) } } else { none }
}

fn Ratio.is_below(self, other: Ratio) -> Bool {
  i128(@found) * other.usual < i128(other.found) * @usual
}

// The median ratio. Of two middle values, it's the lower.
fn scale_of(found: Metrics) -> Ratio? {
  var ratios = found.widths.filter_map((symbol, width) => Ratio.of(symbol, width))
  ratios.sort_with((a, b) => a.is_below(b))
  ratios.get((ratios.size - 1) / 2)
}

// Whether the found width exceeds the scaled usual one by two thirds of the space or more.
fn Ratio.has_space_in_it(self, scale: Ratio, space: Length) -> Bool {
  excess = i128(@found) * scale.usual - i128(scale.found) * @usual
  3 * excess >= 2 * i128(space) * scale.usual
}

// Returns the widths that were found, with a space taken off each that has one in it.
pub fn narrow(found: Metrics, rows: [Row], typical: Typical) -> Map<Symbol, Length> {
  proved require 0 <= found.space < 1 << 53
  proved require are_modest(found.widths) and every row in rows { has_widths(row, found.widths) }
  claim are_modest(result) and every row in rows { has_widths(row, result) }

  // A letter that has a space after it anywhere in the book keeps its width.
  claim every row in rows {
    every at, extra in slack(row, found, typical).extras {
      symbol = row.letters[at].symbol
      if is_word_gap(extra, typical) { result.get(symbol) == found.widths.get(symbol) }
    }
  }

  // Only a listed letter changes, and then by just one space, and never to zero or less.
  claim every symbol, width in found.widths {
    result.get(symbol) == width
      or usual_width(symbol) is not none
        and width > found.space
        and result.get(symbol) == width - found.space
  }

  var narrowed = copy found.widths
  scale = scale_of(found) else return narrowed
  for symbol, width in found.widths {
    ratio = Ratio.of(symbol, width) else continue
    if ratio.has_space_in_it(scale, found.space)
        and width > found.space
        and not rows.any(row => has_space_after(symbol, row, found, typical)) {
      narrowed[symbol] = width - found.space
    }
  }

  narrowed
}

fn has_space_after(symbol: Symbol, row: Row, metrics: Metrics, typical: Typical) -> Bool {
  proved require are_modest(metrics.widths) and has_widths(row, metrics.widths)

  if not row.letters.any(letter => letter.symbol == symbol) { return false }
  for at, extra in slack(row, metrics, typical).extras {
    if row.letters[at].symbol == symbol and is_word_gap(extra, typical) { return true }
  }

  false
}
