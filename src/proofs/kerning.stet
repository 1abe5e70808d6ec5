// Why a rule that pays for its own pair makes the whole book cheaper.
part of kerning

// Dropping a rule changes only what its own pair costs.
proof fn cost_of_dropping(steps: [Step], prices: Prices, rules: Map<Pair, Length>, pair: Pair) {
  require steps.any(step => step.pair == pair)
  claim book_cost(steps, prices, rules, pair) - book_cost(steps, prices, rules, none)
    == stored_cost(0, occurrences_of(pair, steps), prices)
      - stored_cost(rules.get(pair) else 0, occurrences_of(pair, steps), prices)

  rule_costs(pairs_of(steps), prices, rules, pair)
  correction_costs(steps, prices, rules, pair)
}

proof fn rule_costs(pairs: [Pair], prices: Prices, rules: Map<Pair, Length>, dropped: Pair) {
  require pairs.count_of(dropped) <= 1
  claim pairs.sum(pair => prices.rule.cost(rule_unless(rules, pair, dropped)))
      - pairs.sum(pair => prices.rule.cost(rule_unless(rules, pair, none)))
    == if pairs.count_of(dropped) == 1 {
      prices.rule.cost(0) - prices.rule.cost(rules.get(dropped) else 0)
    } else {
      0
    }

  if pairs.size > 0 { rule_costs(pairs[..pairs.size - 1], prices, rules, dropped) }
}

proof fn correction_costs(steps: [Step], prices: Prices, rules: Map<Pair, Length>, dropped: Pair) {
  claim steps.sum(
    step => prices.correction(step.is_rough)
      .cost(step.adjustment - rule_unless(rules, step.pair, dropped))
  )
      - steps.sum(
        step => prices.correction(step.is_rough)
          .cost(step.adjustment - rule_unless(rules, step.pair, none))
      )
    == occurrences_of(dropped, steps)
        .sum(each => prices.correction(each.is_rough).cost(each.adjustment - 0))
      - occurrences_of(dropped, steps).sum(
        each => prices.correction(each.is_rough).cost(each.adjustment - (rules.get(dropped) else 0))
      )

  if steps.size > 0 {
    correction_costs(steps[..steps.size - 1], prices, rules, dropped)
  }
}
