// Finds the widths that only a grid shows.
//
// A grid that was left out of the measuring may still be of letters that are as wide as its step,
// as Chinese is beside English. Those take that width, unless they're commoner outside the grid.
import ./book { Symbol }
import ./bounds { fits, has_widths, modest_limit }
import ./grids { Role }
import ./layout { Metrics }
import ./numbers { Distance }
import ./rows { Row, Typical }
import ./slack { is_word_gap }
import ./tally { Tally }
import ./types { TypeId }

pub fn fit(edit metrics: Metrics, found: [Row], roles: [Role], typicals: [Typical]) {
  proved require roles.size == found.size and fits(metrics, typicals)
  proved require every row in found { has_widths(row, metrics) }
  claim fits(metrics, typicals) and every row in found { has_widths(row, metrics) }
  claim metrics.line_spacing == old metrics.line_spacing

  for (type_id, symbol), own in count_widths(metrics, found, roles, typicals) {
    if own.commonest() is some(width) { metrics.types[type_id].widths[symbol] = width }
  }
}

// For each letter of a type, how often each width was seen.
type WidthTallies = Map<(TypeId, Symbol), Tally>

spec fn are_modest(tallies: WidthTallies, type_count: Int) -> Bool {
  every key, own in tallies {
    key.0 < type_count and every width, _ in own.counts { width.abs() < modest_limit }
  }
}

fn count_widths(
  metrics: Metrics,
  found: [Row],
  roles: [Role],
  typicals: [Typical],
) -> WidthTallies {
  proved require roles.size == found.size and fits(metrics, typicals)
  proved require every row in found { has_widths(row, metrics) }
  claim are_modest(result, typicals.size)

  var tallies: WidthTallies = Map()
  for at, row in found {
    if roles[at] is not :left_out_grid { continue }
    step = rows.even_step(row.letters) else continue
    if is_spaced_out(row, step, metrics, typicals) { continue }
    for letter in row.letters {
      tallies.get_or_insert((letter.type_id, letter.symbol), Tally()).add(step)
    }
  }

  if tallies.is_empty() { return tallies }
  for at, row in found {
    if roles[at] is :left_out_grid { continue }
    for letter in row.letters[..row.letters.size - 1] {
      if edit tallies.get((letter.type_id, letter.symbol)) is some(own) {
        own.add(metrics.width(letter.type_id, letter.symbol))
      }
    }
  }

  tallies
}

// Whether most of a grid's line is letters that are known to be narrower than its step.
fn is_spaced_out(row: Row, step: Distance, metrics: Metrics, typicals: [Typical]) -> Bool {
  proved require fits(metrics, typicals) and has_widths(row, metrics)

  narrow_count = row.letters.count(letter => {
    width = metrics.width(letter.type_id, letter.symbol)
    width > 0 and is_word_gap(step - width, typicals[letter.type_id])
  })

  2 * narrow_count > row.letters.size
}
