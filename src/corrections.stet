// Stores the rules for pairs, and then a correction to its pair's rule for each step that has a
// pair. A step from one type to another has none, and is stored by `placement`.
import ./coder { Coded, Coder, Damaged }
import ./kerning { Plan }
import ./layout { Line, Pair, read_alike }
import ./numbers { Flag, Length }
import ./steps { Step, pairs_of, steps_of, steps_of_line, steps_up_to }

// The text is already known, so there's no need to name a pair. Each that occurs has its turn.
pub fn code_rules<C: Coder>(edit coder: C, edit plan: Plan, lines: [Line]) fails Damaged {
  // No rule that doesn't pay can reach the file.
  proved require if coder.is_writing() { plan.needs_every_rule(lines) }

  // The file has the plan's rules, and nothing else.
  claim if (old coder).is_writing() {
    succeeds
      and identical(plan, old plan)
      and coder.has_added(old coder, rules_spelling(plan, lines))
  }

  claim plan.is_rough == old plan.is_rough

  plan.prices.rule = plan.prices.rule.code_terms(edit coder)

  var seen = Set<Pair>()
  spec var done: List<Step> = []
  for number, line in lines {
    invariant done == steps_of(lines[..number], (old plan).is_rough)
    invariant if coder.is_writing() { has_written_rules(coder, old coder, old plan, seen, done) }
    invariant if coder.is_writing() { identical(plan, old plan) }

    spec earlier = done
    spec is_rough = (old plan).is_rough.get(number) else false
    for at in 0..line.step_count() {
      invariant done == earlier + steps_up_to(line, at, is_rough)
      invariant if coder.is_writing() { has_written_rules(coder, old coder, old plan, seen, done) }
      invariant if coder.is_writing() { identical(plan, old plan) }

      spec known = pairs_of(done)
      pair = line.pair(at) else continue
      spec done = done + [Step { pair, adjustment: line.glyphs[at].adjustment, is_rough }]
      prove pairs_of(done) == if known.has(pair) { known } else { known + [pair] }
      if seen.has(pair) { continue }
      seen.add(pair)
      rule = Length.of(plan.prices.rule.code(edit coder, plan.rule(pair))) else fail Damaged {}
      if rule != plan.rule(pair) { plan.rules[pair] = rule }
    }
  }
}

pub fn code_steps<C: Coder>(edit coder: C, edit plan: Plan, edit lines: [Line]) fails Damaged {
  proved require if coder.is_writing() { plan.needs_every_rule(lines) }
  proved require plan.is_rough.size == lines.size

  // Each step is stored as its difference from its pair's rule, at its line's price.
  claim if (old coder).is_writing() {
    succeeds
      and identical(plan, old plan)
      and lines == old lines
      and coder.has_added(old coder, steps_spelling(plan, lines))
  }

  claim read_alike(lines, old lines)

  plan.prices.plain = plan.prices.plain.code_terms(edit coder)
  plan.prices.rough = plan.prices.rough.code_terms(edit coder)

  var rough_flags = [Flag(); 2], is_rough = false
  for number, edit line in lines {
    invariant if (old coder).is_writing() {
      identical(plan, old plan)
        and lines == old lines
        and coder.has_added(old coder, steps_spelling(plan, lines[..number]))
        and (rough_flags, is_rough) == roughness_model(plan, lines[..number])
    }

    if line.step_count() == 0 { continue }
    is_rough = rough_flags[Int(is_rough)].code(edit coder, plan.is_rough[number])
    plan.is_rough[number] = is_rough
    code_line(edit coder, plan, is_rough, edit line)
  }
}

fn code_line<C: Coder>(edit coder: C, plan: Plan, is_rough: Bool, edit line: Line) fails Damaged {
  claim if (old coder).is_writing() {
    succeeds
      and line == old line
      and coder.has_added(old coder, corrections_spelling(plan, steps_of_line(line, is_rough)))
  }

  claim line.reads_like(old line)

  price = plan.prices.correction(is_rough)
  for at in 0..line.step_count() {
    invariant if (old coder).is_writing() {
      line == old line
        and coder.has_added(old coder, corrections_spelling(plan, steps_up_to(line, at, is_rough)))
    }

    rule = plan.rule(line.pair(at) else continue)
    correction = price.code(edit coder, line.glyphs[at].adjustment - rule)
    line.glyphs[at].adjustment = Length.of(rule + correction) else fail Damaged {}
  }
}

// The rest of this file is only for claims.

pub spec fn rules_spelling(plan: Plan, lines: [Line]) -> [Coded] {
  spelling_for_pairs(plan, pairs_of(steps_of(lines, plan.is_rough)))
}

spec fn spelling_for_pairs(plan: Plan, pairs: [Pair]) -> [Coded] {
  plan.prices.rule.terms_spelling()
    + pairs.flat_map(pair => plan.prices.rule.spelling(plan.rule(pair)))
}

spec fn has_written_rules<C: Coder>(
  coder: C,
  earlier: C,
  plan: Plan,
  seen: Set<Pair>,
  steps: [Step],
) -> Bool {
  coder.has_added(earlier, spelling_for_pairs(plan, pairs_of(steps)))
    and every pair: Pair { seen.has(pair) == pairs_of(steps).has(pair) }
}

// Each line that has a step says whether it's rough, which doesn't depend on the rules.
pub spec fn steps_spelling(plan: Plan, lines: [Line]) -> [Coded] {
  line =
    lines.last() else return plan.prices.plain.terms_spelling() + plan.prices.rough.terms_spelling()
  earlier = lines[..lines.size - 1]
  if line.step_count() == 0 { return steps_spelling(plan, earlier) }
  (flags, was_rough) = roughness_model(plan, earlier)
  is_rough = plan.is_rough.get(earlier.size) else false
  steps_spelling(plan, earlier)
    + [flags[Int(was_rough)].spelling(is_rough)]
    + corrections_spelling(plan, steps_of_line(line, is_rough))
}

spec fn corrections_spelling(plan: Plan, steps: [Step]) -> [Coded] {
  steps.flat_map(
    step => plan.prices.correction(step.is_rough).spelling(step.adjustment - plan.rule(step.pair))
  )
}

// The flags that predict whether a line is rough, and whether the latest was.
spec fn roughness_model(plan: Plan, lines: [Line]) -> ([Flag; 2], Bool) {
  line = lines.last() else return ([Flag(); 2], false)
  (flags, was_rough) = roughness_model(plan, lines[..lines.size - 1])
  if line.step_count() == 0 { return (flags, was_rough) }
  is_rough = plan.is_rough.get(lines.size - 1) else false
  if was_rough { return ([flags[0], flags[1].after(is_rough)], is_rough) }
  ([flags[0].after(is_rough), flags[1]], is_rough)
}
