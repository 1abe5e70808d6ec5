// Stores the rules for pairs, and then a correction to its pair's rule for each step of each line.
import ./coder { Coder, Damaged }
import ./kerning { Plan }
import ./layout { Line, Pair }
import ./numbers { Flag, Length }

// The text is already known, so there's no need to name a pair. Each that occurs has its turn.
pub fn code_rules<C: Coder>(edit coder: C, edit plan: Plan, lines: [Line]) fails Damaged {
  plan.prices.rule = plan.prices.rule.code_terms(edit coder)

  var seen = Set<Pair>()
  for line in lines {
    for at in 0..line.step_count() {
      pair = line.pair(at)
      if seen.has(pair) { continue }
      seen.add(pair)
      rule = Length.of(plan.prices.rule.code(edit coder, plan.rule(pair))) else fail Damaged {}
      if rule != 0 { plan.rules[pair] = rule }
    }
  }
}

pub fn code_steps<C: Coder>(edit coder: C, edit plan: Plan, edit lines: [Line]) fails Damaged {
  plan.prices.plain = plan.prices.plain.code_terms(edit coder)
  plan.prices.rough = plan.prices.rough.code_terms(edit coder)

  var rough_flags = [Flag(); 2], is_rough = false
  for number, edit line in lines {
    if line.step_count() == 0 { continue }
    is_rough = rough_flags[Int(is_rough)].code(edit coder, plan.is_rough[number])
    plan.is_rough[number] = is_rough
    price = plan.prices.correction(is_rough)
    for at in 0..line.step_count() {
      rule = plan.rule(line.pair(at))
      correction = price.code(edit coder, line.glyphs[at].adjustment - rule)
      line.glyphs[at].adjustment = Length.of(rule + correction) else fail Damaged {}
    }
  }
}
