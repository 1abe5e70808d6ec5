// Stores the adjustment that follows each letter, as a correction.
import ./coder { Coder, Damaged }
import ./layout { Line }
import ./numbers { Flag, Length }
import ./price { Demand, Price }

// A rough line is one that's full of corrections, such as a heading in other type. Those have a
// price of their own, so that they don't make every plain line dearer.
pub data Prices { plain: Price = Price {}, rough: Price = Price {} }

fn Prices.of_line(self, is_rough: Bool) -> Price {
  if is_rough { @rough } else { @plain }
}

pub data Plan {
  is_rough: List<Bool>,  // For each line.
  prices: Prices = Prices {},
}

// The plan that a decoder starts with, and fills in.
pub fn Plan.blank(lines: [Line]) -> Plan { Plan { is_rough: List.filled(lines.size, false) } }

pub fn plan(lines: [Line]) -> Plan {
  var is_rough = List<Bool>(), plain = Demand(), rough = Demand()
  for line in lines {
    steps = line.glyphs[..line.glyphs.size - 1]
    is_rough.push(3 * steps.count(glyph => glyph.adjustment != 0) > steps.size)
    edit demand = if is_rough[is_rough.size - 1] { rough } else { plain }
    for glyph in steps { demand.add(glyph.adjustment) }
  }

  Plan { is_rough, prices: Prices { plain: plain.best_price(), rough: rough.best_price() } }
}

pub fn Plan.code_corrections<C: Coder>(edit self, edit coder: C, edit lines: [Line]) fails Damaged {
  @prices.plain = @prices.plain.code_terms(edit coder)
  @prices.rough = @prices.rough.code_terms(edit coder)

  var rough_flags = [Flag(); 2], is_rough = false
  for number, edit line in lines {
    if line.glyphs.size == 1 { continue }
    is_rough = rough_flags[Int(is_rough)].code(edit coder, @is_rough[number])
    @is_rough[number] = is_rough
    price = @prices.of_line(is_rough)
    for at in 0..line.glyphs.size - 1 {
      correction = price.code(edit coder, line.glyphs[at].adjustment)
      line.glyphs[at].adjustment = Length.of(correction) else fail Damaged {}
    }
  }
}
