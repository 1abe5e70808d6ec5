// The ranges of the lengths that are measured, and the terms that claims use to say that some
// metrics suit a book's rows.
import ./layout { Metrics, TypeMetrics }
import ./numbers { distance_limit }
import ./rows { Row, Typical }

// No width is more than a few times the largest distance, so a sum of several is still a Length.
pub const modest_limit = 4 * distance_limit
pub type Modest = Int where -modest_limit < it < modest_limit
pub type Space = Modest where it >= 0

// What a row adds between all of its letters. It's at most two of its type's usual steps.
pub type Tracking = Int where -2 * distance_limit < it < 2 * distance_limit

// What a step has beyond its letter's width and its row's tracking, or a gap beyond its space.
pub const extra_limit = 2 * modest_limit
pub type Extra = Int where -extra_limit < it < extra_limit

pub spec fn is_modest(own: TypeMetrics) -> Bool {
  0 <= own.space < modest_limit and every _, width in own.widths { width.abs() < modest_limit }
}

// Whether the metrics are modest ones for just these types.
pub spec fn fits(metrics: Metrics, typicals: [Typical]) -> Bool {
  metrics.types.size == typicals.size and every own in metrics.types { is_modest(own) }
}

pub spec fn has_types(row: Row, type_count: Int) -> Bool {
  every letter in row.letters { letter.type_id < type_count }
}

pub spec fn has_widths(row: Row, metrics: Metrics) -> Bool {
  every letter in row.letters { metrics.has(letter.type_id, letter.symbol) }
}
