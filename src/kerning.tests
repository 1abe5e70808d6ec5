import ./infer
import ./press

// A correction of 20 takes 10 + 6 bits at these prices, and a rule of 20 takes 15 + 14.
const dear_rules = Prices {
  rule: Price { rarity: 19, usual_width: 1 },
  plain: Price { rarity: 14, usual_width: 5 },
}

fn rule_at_dear_prices(adjustments: List<Length>) -> Length? {
  rule_for(adjustments.map(adjustment => Occurrence { adjustment, is_rough: false }), dear_rules)
}

test rule_at_dear_prices {
  []                  => none
  [0, 0]              => none
  [20]                => none
  [20, 20]            => 20
  [20, 20, 0]         => none
  [20, 0, 20, 20]     => 20
  [20, 20, 0, 0]      => none
  [17, 18, 19, 20, 0] => none
}

test "a rule that only breaks even isn't stored" {
  price = Price { rarity: 10, usual_width: 5 }
  once = [Occurrence { adjustment: 20, is_rough: false }]
  expect rule_for(once, Prices { rule: price, plain: price }) is none
}

test "the font's kerns become rules, and a hand adjustment doesn't" {
  var book = press.set(press.prose(600) + "The Tide Turns\n" + press.poem())
  last_page = book.pages.size - 1
  edit letters = book.pages[last_page]
  letters[letters.size - 4].x += 30

  rules = plan(infer.layout_of(book).lines).rules
  expect rules.size == 5
  for (_, first, second), rule in rules { expect rule == press.kern(first, second) }
}

test "a kern against the space is a rule too" {
  var book =
    press.set("or an oar for an art or a roar near or far", press.Style { is_kerned: false })
  var lines = infer.layout_of(book).lines
  for edit glyph in lines[0].glyphs {
    glyph.adjustment = if glyph.symbol == 'r' and glyph.has_space_after { -40 } else { 0 }
  }

  expect plan(lines).rules == Map.of_pairs([((0, 'r', ' '), -40)])
}

test "each type has its own rules" {
  text = press.prose(600) + "The Tide Turns"
  larger = press.in_type(1, text)
  book = press.set("{text}\n{larger}", press.Style { sizes: [100, 200] })
  rules = plan(infer.layout_of(book).lines).rules
  expect rules.size == 10
  for (type_id, first, second), rule in rules {
    expect rule == press.kern(first, second) * (1 + type_id)
  }
}

test "letters of two types have no rule, however often they're adjusted alike" {
  between = each("", " ")
  word = "ba{between}{press.mark(1)}na{between}{press.mark(0)}na "
  var lines = infer.layout_of(press.set(word.repeat(40), press.Style { sizes: [100, 100] })).lines
  for edit line in lines {
    for at in 0..line.step_count() {
      is_change = line.glyphs[at].type_id != line.glyphs[at + 1].type_id
      line.glyphs[at].adjustment = if is_change { -40 } else { 0 }
    }
  }

  expect plan(lines).rules.is_empty()
}
