// A book as a plain list of its steps. Only claims use this, to say what a rule saves and what's
// stored without relying on the code that chooses or stores it.
import ./layout { Line, Pair }
import ./numbers { Length }

// The move from one letter of a line to the next, in the same type.
pub data Step { pair: Pair, adjustment: Length, is_rough: Bool }

pub spec fn steps_of_line(line: Line, is_rough: Bool) -> [Step] {
  steps_up_to(line, line.glyphs.size - 1, is_rough)
}

// The steps between a line's first letter and the one at an index.
pub spec fn steps_up_to(line: Line, end: Int, is_rough: Bool) -> [Step] {
  if not (0 < end < line.glyphs.size) { return [] }
  (glyph, next) = (line.glyphs[end - 1], line.glyphs[end])
  earlier = steps_up_to(line, end - 1, is_rough)
  if glyph.type_id != next.type_id { return earlier }
  second = if glyph.has_space_after { ' ' } else { next.symbol }
  earlier
    + [Step { pair: (glyph.type_id, glyph.symbol, second), adjustment: glyph.adjustment, is_rough }]
}

// Every step of a book, in drawing order.
pub spec fn steps_of(lines: [Line], is_rough: [Bool]) -> [Step] {
  last = lines.last() else return []
  steps_of(lines[..lines.size - 1], is_rough)
    + steps_of_line(last, is_rough.get(lines.size - 1) else false)
}

// The pairs that occur, each once, in the order that they first do.
pub spec fn pairs_of(steps: [Step]) -> [Pair] {
  claim every pair: Pair {
    result.count_of(pair) == Int(steps.any(step => step.pair == pair))
  }

  last = steps.last() else return []
  earlier = pairs_of(steps[..steps.size - 1])
  if earlier.has(last.pair) { earlier } else { earlier + [last.pair] }
}
