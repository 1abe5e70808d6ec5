// A book as a plain list of its steps. Only claims use this, to say what a rule saves and what's
// stored without relying on the code that chooses or stores it.
import ./layout { Line, Pair }
import ./numbers { Length }

// The move from one letter of a line to the next.
pub data Step { pair: Pair, adjustment: Length, is_rough: Bool }

pub spec fn steps_of_line(line: Line, is_rough: Bool) -> [Step] {
  range_list(1, line.glyphs.size).map(next => {
    glyph = line.glyphs[next - 1]
    second = if glyph.has_space_after { ' ' } else { line.glyphs[next].symbol }
    Step { pair: (glyph.symbol, second), adjustment: glyph.adjustment, is_rough }
  })
}

// Every step of a book, in drawing order.
pub spec fn steps_of(lines: [Line], is_rough: [Bool]) -> [Step] {
  last = lines.last() else return []
  steps_of(lines[..lines.size - 1], is_rough)
    + steps_of_line(last, is_rough.get(lines.size - 1) else false)
}

// The pairs that occur, each once, in the order that they first do.
pub spec fn pairs_of(steps: [Step]) -> [Pair] {
  claim every pair: Pair {
    result.count_of(pair) == Int(steps.any(step => step.pair == pair))
  }

  last = steps.last() else return []
  earlier = pairs_of(steps[..steps.size - 1])
  if earlier.has(last.pair) { earlier } else { earlier + [last.pair] }
}
