// A code for lengths that are mostly zero. It doesn't adapt, so what a length costs is known before
// anything is written, and doesn't depend on its neighbors.
import ./coder { Chance, Coded, Coder, Damaged, certain }
import ./numbers {
  Flag, Number, Width, bits_spelling, choice_spelling, code_bits, code_choice, even_bit, max_width,
}
import ./tally { Tally }

// Costs are counted in this fraction of a bit.
pub const one_bit = 1 << 16

const rarities = 20

pub data Price {
  // Each step up doubles the odds of a zero, from 1 to 16 at the lowest.
  rarity: Int where 0 <= it < rarities = rarities - 1,

  // The number of bits that's cheapest for a length to have.
  usual_width: Int where 1 <= it <= max_width = 1,
}

const nonzero_chances: List<Chance> =
  List.filled_by(rarities, rarity => certain * 16 / (16 + (1 << rarity)))

const nonzero_costs: List<u32> = nonzero_chances.map(chance => cost_of_chance(chance))
const zero_costs: List<u32> = nonzero_chances.map(chance => cost_of_chance(certain - chance))

fn cost_of_chance(chance: Int) -> u32 {
  bits = (F64(certain) / F64(chance)).log2()
  u32((bits * F64(one_bit)).round().to_int() else panic("a chance is above zero"))
}

// A length is a flag for whether it's zero. If it isn't, there follow the rank of its width in
// unary, its bits below the highest, and its sign.
pub spec fn Price.spelling(self, value: Number) -> [Coded] {
  flag = Coded { chance: nonzero_chances[@rarity], bit: value != 0 }
  if value == 0 { return [flag] }
  width = width_of(value)
  [flag]
    + set_bits(@rank(width))
    + [even_bit(false)]
    + bits_spelling(width - 1, value.abs() - (1 << (width - 1)))
    + [even_bit(value < 0)]
}

spec fn set_bits(count: Int) -> [Coded] {
  claim result.size == max(count, 0) and every each in result { each.chance == certain / 2 }

  if count <= 0 { [] } else { set_bits(count - 1) + [even_bit(true)] }
}

pub fn Price.code<C: Coder>(self, edit coder: C, value: Number) -> Number fails Damaged {
  claim if succeeds { coder.has_added(old coder, @spelling(result)) }
  claim if (old coder).is_writing() { succeeds and result == value }

  if not coder.bit(nonzero_chances[@rarity], value != 0) { return 0 }

  wanted_rank = @rank(width_of(value))
  var rank = 0
  spec flag = Coded { chance: nonzero_chances[@rarity], bit: true }
  while coder.bit(certain / 2, rank < wanted_rank) {
    invariant 0 <= rank <= 2 * max_width and coder.has_added(old coder, [flag] + set_bits(rank))
    invariant if coder.is_writing() { rank <= wanted_rank }

    rank += 1
    if rank > 2 * max_width { fail Damaged {} }
  }

  width = @usual_width + if rank % 2 == 0 { rank / 2 } else { -(rank + 1) / 2 }
  if not (1 <= width <= max_width) { fail Damaged {} }
  magnitude = (1 << (width - 1)) + code_bits(edit coder, width - 1, value.abs())
  prove width_of(magnitude) == width and @rank(width) == rank
  if coder.bit(certain / 2, value < 0) { -magnitude } else { magnitude }
}

// What `code` spends on a value.
pub fn Price.cost(self, value: Number) -> u32 {
  claim result == @cost_of_bits(@spelling(value))

  if value == 0 { return zero_costs[@rarity] }
  width = width_of(value)
  nonzero_costs[@rarity] + u32((@rank(width) + 1 + width) * one_bit)
}

// The flag costs what its chance says, and every bit after it has an even chance.
spec fn Price.cost_of_bits(self, bits: [Coded]) -> Int? {
  flag = try bits.first()
  if flag.chance != nonzero_chances[@rarity] or bits[1..].any(each => each.chance != certain / 2) {
    return none
  }

  (if flag.bit { nonzero_costs[@rarity] } else { zero_costs[@rarity] }) + (bits.size - 1) * one_bit
}

fn width_of(value: Number) -> Width { u64(value.abs()).bit_width() }

// The widths are ranked as the usual one, one less, one more, two less and so on.
fn Price.rank(self, width: Width) -> Int {
  if width >= @usual_width { 2 * (width - @usual_width) } else { 2 * (@usual_width - width) - 1 }
}

// Codes the price itself.
pub fn Price.code_terms<C: Coder>(self, edit coder: C) -> Price {
  claim coder.has_added(old coder, result.terms_spelling())
  claim if coder.is_writing() { result == self }

  var rarity_flags = [Flag(); rarities - 1], width_flags = [Flag(); max_width - 1]
  rarity = code_choice(edit coder, edit rarity_flags, @rarity)
  Price { rarity, usual_width: 1 + code_choice(edit coder, edit width_flags, @usual_width - 1) }
}

pub spec fn Price.terms_spelling(self) -> [Coded] {
  choice_spelling([Flag(); rarities - 1], @rarity)
    + choice_spelling([Flag(); max_width - 1], @usual_width - 1)
}

// The values that a price is wanted for. Only their widths matter.
pub type Demand { widths: Tally = Tally() }

pub fn Demand.new() -> Demand { Demand {} }

pub fn Demand.add(edit self, value: Number) { @widths.add(width_of(value)) }

pub fn Demand.best_price(self) -> Price {
  var best = Price {}
  for rarity in 0..rarities {
    for usual_width in 1..=max_width {
      price = Price { rarity, usual_width }
      if @total(price) < @total(best) { best = price }
    }
  }

  best
}

fn Demand.total(self, price: Price) -> Int {
  var total = 0
  for width, count in @widths.counts { total += count * price.cost((1 << width) - 1) }
  total
}
