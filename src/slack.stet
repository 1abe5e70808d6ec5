// Finds what a row's steps have beyond their letters' widths, which may be letterspacing, a kern or
// the gap between two words.
import ./bounds { Tracking, extra_limit, fits, has_widths, modest_limit }
import ./layout { Metrics }
import ./numbers { distance_limit }
import ./rows { Row, Typical }
import ./tally { median }

// A kern seldom adds an eighth of an em, and even a squeezed space adds more.
pub fn is_word_gap(beyond_width: Int, typical: Int) -> Bool { beyond_width > typical / 4 }

// The part that a row's steps share, and the rest of each.
pub data Slack { tracking: Tracking, extras: List<Int> }

// A row is letterspaced if most of its steps, and at least three, are out by the same amount. If
// that's just a space, they're words of one letter.
pub fn Slack.of(row: Row, metrics: Metrics, typicals: [Typical]) -> Slack {
  proved require fits(metrics, typicals) and has_widths(row, metrics)
  claim every extra in result.extras { extra.abs() < extra_limit }
  claim result.extras.size == row.letters.size - 1
  claim every at, extra in result.extras {
    row.letters[at].x
        + metrics.width_of(row.letters[at].type_id, row.letters[at].symbol)
        + result.tracking
        + extra
      == row.letters[at + 1].x
  }

  var extras = List<Int>()
  for at in 0..row.letters.size - 1 {
    // Each is a distance less a width.
    invariant every extra in extras { extra.abs() < distance_limit + modest_limit }

    extras.push(row.step(at) - metrics.width(row.letters[at].type_id, row.letters[at].symbol))
  }

  usual = median(extras) else 0
  count = extras.count(extra => extra == usual)
  type_id = row.letters[extras.find(usual) else 0].type_id
  is_plausible = usual != metrics.types[type_id].space and usual.abs() <= 2 * typicals[type_id]
  tracking = if is_plausible and count >= 3 and 2 * count > extras.size { usual } else { 0 }
  for edit extra in extras { extra -= tracking }
  Slack { tracking, extras }
}
