// Decides which pair adjustments are stored as rules, and at what prices everything is stored.
part proofs/kerning

import ./layout { Line, Pair }
import ./numbers { Length }
import ./price { Demand, Price }
import ./steps { Step, pairs_of, steps_of, steps_up_to }
import ./tally { Tally }

// A rough line is one that's full of corrections, such as a heading in other type. Those have a
// price of their own, so that they don't make every plain line dearer.
pub data Prices { rule: Price = Price {}, plain: Price = Price {}, rough: Price = Price {} }

pub fn Prices.correction(self, is_rough: Bool) -> Price {
  if is_rough { @rough } else { @plain }
}

pub data Plan {
  is_rough: List<Bool>,  // For each line.
  prices: Prices = Prices {},
  rules: Map<Pair, Length> = Map(),
}

// A plan with no rules and no rough lines, which is what a decoder starts with.
pub fn Plan.blank(lines: [Line]) -> Plan { Plan { is_rough: List.filled(lines.size, false) } }

pub fn Plan.rule(self, pair: Pair) -> Length { @rules.get(pair) else 0 }

data Occurrence { adjustment: Length, is_rough: Bool }

// What's stored for a pair: its rule, or zero for none, and a correction at each occurrence.
spec fn stored_cost(rule: Length, occurrences: [Occurrence], prices: Prices) -> Int {
  prices.rule.cost(rule)
    + occurrences.sum(each => prices.correction(each.is_rough).cost(each.adjustment - rule))
}

spec fn pays(rule: Length, occurrences: [Occurrence], prices: Prices) -> Bool {
  stored_cost(rule, occurrences, prices) < stored_cost(0, occurrences, prices)
}

spec fn all_pay(
  rules: Map<Pair, Length>,
  pairs: Map<Pair, List<Occurrence>>,
  prices: Prices,
) -> Bool {
  every pair, rule in rules {
    pairs.get(pair) is some(occurrences) and pays(rule, occurrences, prices)
  }
}

// The best prices depend on the rules and the rules on the prices, so each is chosen in turn. The
// rules come last, so that they're judged by the very prices that the file will use.
pub fn plan(lines: [Line]) -> Plan {
  // A pair adjustment is a rule only when that's cheaper than correcting each occurrence.
  claim all_pay(result.rules, gather(lines, result.is_rough), result.prices)

  // Put another way, the book would cost more without any one of them.
  claim result.needs_every_rule(lines) and result.is_rough.size == lines.size

  var draft = Plan.blank(lines)
  for pair, occurrences in gather(lines, draft.is_rough) {
    adjustments = tally_of(occurrences)
    if adjustments.commonest() is some(usual) and usual != 0 and adjustments.count(usual) > 1 {
      draft.rules[pair] = usual
    }
  }

  for _ in 0..2 { draft = revise(draft, lines) }
  revise(draft, lines)
}

fn revise(draft: Plan, lines: [Line]) -> Plan {
  claim all_pay(result.rules, gather(lines, result.is_rough), result.prices)
  claim result.needs_every_rule(lines) and result.is_rough.size == lines.size

  is_rough = lines.map(line => looks_rough(line, draft))
  pairs = gather(lines, is_rough)
  prices = fit_prices(pairs, draft)
  rules = choose_rules(pairs, prices)
  spec steps = steps_of(lines, is_rough)
  prove every pair, _ in rules {
    book_cost(steps, prices, rules, none) < book_cost(steps, prices, rules, pair)
  } by {
    cost_of_dropping(steps, prices, rules, pair)
  }

  Plan { is_rough, prices, rules }
}

fn choose_rules(pairs: Map<Pair, List<Occurrence>>, prices: Prices) -> Map<Pair, Length> {
  claim all_pay(result, pairs, prices)

  var rules = Map<Pair, Length>()
  for pair, occurrences in pairs {
    if rule_for(occurrences, prices) is some(rule) { rules[pair] = rule }
  }

  rules
}

fn rule_for(occurrences: [Occurrence], prices: Prices) -> Length? {
  claim if result is some(rule) { pays(rule, occurrences, prices) }

  // Nor is the pair's usual adjustment passed over when it would pay.
  claim if candidate(occurrences) is some(rule) and pays(rule, occurrences, prices) {
    result == rule
  }

  rule = try candidate(occurrences)
  if cost(rule, occurrences, prices) < cost(0, occurrences, prices) { rule } else { none }
}

fn cost(rule: Length, occurrences: [Occurrence], prices: Prices) -> Int {
  claim result == stored_cost(rule, occurrences, prices)

  var total = Int(prices.rule.cost(rule))
  for occurrence in occurrences {
    total += prices.correction(occurrence.is_rough).cost(occurrence.adjustment - rule)
  }

  total
}

// The commonest adjustment other than zero.
fn candidate(occurrences: [Occurrence]) -> Length? {
  Length(try tally_of(occurrences.filter(each => each.adjustment != 0)).commonest())
}

fn tally_of(occurrences: [Occurrence]) -> Tally {
  var adjustments = Tally()
  for occurrence in occurrences { adjustments.add(occurrence.adjustment) }
  adjustments
}

fn gather(lines: [Line], is_rough: [Bool]) -> Map<Pair, List<Occurrence>> {
  proved require is_rough.size == lines.size
  claim is_gathered(result, steps_of(lines, is_rough))

  var pairs = Map<Pair, List<Occurrence>>()
  for number, line in lines {
    invariant is_gathered(pairs, steps_of(lines[..number], is_rough))

    spec is_own_rough = is_rough.get(number) else false
    for at in 0..line.step_count() {
      invariant is_gathered(
        pairs,
        steps_of(lines[..number], is_rough) + steps_up_to(line, at, is_own_rough),
      )

      pair = line.pair(at) else continue
      occurrence = Occurrence { adjustment: line.glyphs[at].adjustment, is_rough: is_rough[number] }
      pairs.get_or_insert(pair, []).push(occurrence)
    }
  }

  pairs
}

fn looks_rough(line: Line, draft: Plan) -> Bool {
  var corrections = 0
  for at in 0..line.step_count() {
    pair = line.pair(at) else continue
    corrections += Int(line.glyphs[at].adjustment != draft.rule(pair))
  }

  3 * corrections > line.step_count()
}

fn fit_prices(pairs: Map<Pair, List<Occurrence>>, draft: Plan) -> Prices {
  var rules = Demand(), plain = Demand(), rough = Demand()
  for pair, occurrences in pairs {
    rule = draft.rule(pair)
    rules.add(rule)
    for occurrence in occurrences {
      edit demand = if occurrence.is_rough { rough } else { plain }
      demand.add(occurrence.adjustment - rule)
    }
  }

  Prices { rule: rules.best_price(), plain: plain.best_price(), rough: rough.best_price() }
}

// The rest of this file is only for claims.

// Whether the whole book would cost more without any one of the plan's rules.
pub spec fn Plan.needs_every_rule(self, lines: [Line]) -> Bool {
  steps = steps_of(lines, @is_rough)
  every pair, _ in @rules {
    book_cost(steps, @prices, @rules, none) < book_cost(steps, @prices, @rules, pair)
  }
}

// What the file spends on a rule or a zero for each pair, and on a correction for each step.
spec fn book_cost(steps: [Step], prices: Prices, rules: Map<Pair, Length>, dropped: Pair?) -> Int {
  pairs_of(steps).sum(pair => prices.rule.cost(rule_unless(rules, pair, dropped))) + steps.sum(
    step => prices.correction(step.is_rough)
      .cost(step.adjustment - rule_unless(rules, step.pair, dropped))
  )
}

spec fn rule_unless(rules: Map<Pair, Length>, pair: Pair, dropped: Pair?) -> Length {
  if pair == dropped { 0 } else { rules.get(pair) else 0 }
}

spec fn occurrences_of(pair: Pair, steps: [Step]) -> [Occurrence] {
  last = steps.last() else return []
  earlier = occurrences_of(pair, steps[..steps.size - 1])
  if last.pair == pair {
    earlier + [Occurrence { adjustment: last.adjustment, is_rough: last.is_rough }]
  } else {
    earlier
  }
}

// Whether `pairs` has just the pairs that occur, each with all of its occurrences and no others.
spec fn is_gathered(pairs: Map<Pair, List<Occurrence>>, steps: [Step]) -> Bool {
  every pair: Pair {
    (pairs.get(pair) else []) == occurrences_of(pair, steps)
      and pairs.has(pair) == steps.any(step => step.pair == pair)
  }
}
