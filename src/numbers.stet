// Models for flags and numbers, which learn what to expect from the ones that came before.
import ./coder { Chance, Coded, Coder, Damaged, certain }

pub const max_width = 60

pub type Width = Int where 0 <= it <= max_width
pub type Number = Int where -(1 << max_width) < it < 1 << max_width

// A distance or a position on the page. A Number has room for a sum of several.
pub type Length = Int where -length_limit < it < length_limit
pub const length_limit = 1 << 56

// How far one coordinate can be from another.
pub type Distance = Int where -distance_limit < it < distance_limit
pub const distance_limit = 1 << 51

// Once a flag has been seen this often, it starts to forget the oldest ones.
const flag_memory = 1000

pub type Flag { chance: Chance = certain / 2, seen: Int where 0 <= it <= flag_memory = 0 }

pub fn Flag.new() -> Flag { Flag {} }

pub fn Flag.code<C: Coder>(edit self, edit coder: C, value: Bool) -> Bool {
  claim coder.has_added(old coder, [(old self).spelling(result)])
  claim if coder.is_writing() { result == value }
  claim self == (old self).after(result)

  bit = coder.bit(@chance, value)
  self = @after(bit)
  bit
}

pub spec fn Flag.spelling(self, bit: Bool) -> Coded { Coded { chance: @chance, bit } }

// What a flag expects once it has seen one more bit.
pub inline fn Flag.after(self, bit: Bool) -> Flag {
  target = if bit { certain - 1 } else { 1 }
  Flag { chance: @chance + (target - @chance) / (@seen + 2), seen: min(@seen + 1, flag_memory) }
}

// Codes a value from 0 to `flags.size` by halving that range, with a flag for each dividing point.
pub fn code_choice<C: Coder>(edit coder: C, edit flags: [Flag], value: Int) -> Int {
  claim 0 <= result <= flags.size
  claim coder.has_added(old coder, choice_spelling(old flags, result))
  claim if coder.is_writing() and 0 <= value <= flags.size { result == value }

  var low = 0, high = flags.size
  while low < high {
    invariant 0 <= low <= high <= flags.size and coder.source() == (old coder).source()
    invariant every i in low..high { flags[i] == (old flags)[i] }
    invariant if coder.is_writing() and 0 <= value <= flags.size { low <= value <= high }
    invariant every choice in low..=high {
      coder.coded() + halvings(old flags, low, high, choice)
        == (old coder).coded() + choice_spelling(old flags, choice)
    }

    middle = (low + high) / 2
    if flags[middle].code(edit coder, value > middle) { low = middle + 1 } else { high = middle }
  }

  low
}

pub spec fn choice_spelling(flags: [Flag], value: Int) -> [Coded] {
  halvings(flags, 0, flags.size, value)
}

spec fn halvings(flags: [Flag], low: Int, high: Int, value: Int) -> [Coded] {
  decreases max(high - low, 0)

  if not (0 <= low < high <= flags.size) { return [] }
  middle = (low + high) / 2
  rest = if value > middle {
    halvings(flags, middle + 1, high, value)
  } else {
    halvings(flags, low, middle, value)
  }

  [flags[middle].spelling(value > middle)] + rest
}

// Codes the low bits of a value, for one bit of output each.
pub fn code_bits<C: Coder>(edit coder: C, count: Width, value: Int) -> Int {
  claim 0 <= result < 1 << count
  claim coder.has_added(old coder, bits_spelling(count, result))
  claim if coder.is_writing() and value >= 0 { result == value % (1 << count) }

  var bits = 0
  for place in reverse 0..count {
    invariant 0 <= bits < 1 << (count - place)
    invariant coder.has_added(old coder, bits_spelling(count - place, bits))
    invariant if coder.is_writing() and value >= 0 { bits == (value % (1 << count)) >> place }

    bits = bits * 2 + Int(coder.bit(certain / 2, (value >> place) & 1 == 1))
  }

  bits
}

pub spec fn bits_spelling(count: Int, value: Int) -> [Coded] {
  claim result.size == max(count, 0) and every each in result { each.chance == certain / 2 }

  if count <= 0 {
    []
  } else {
    bits_spelling(count - 1, value / 2) + [even_bit(value % 2 == 1)]
  }
}

// A bit that's as likely to be set as not, and so takes one bit of output.
pub spec fn even_bit(bit: Bool) -> Coded { Coded { chance: certain / 2, bit } }

// Learns the usual sign of its numbers, and how many bits they have.
pub type Numbers { widths: [Flag; max_width] = [Flag {}; max_width], is_negative: Flag = Flag {} }

pub fn Numbers.new() -> Numbers { Numbers {} }

pub fn Numbers.code<C: Coder>(edit self, edit coder: C, value: Number) -> Number {
  claim coder.source() == (old coder).source()
  claim if coder.is_writing() { result == value }

  width = code_choice(edit coder, edit @widths, u64(value.abs()).bit_width())
  if width == 0 { return 0 }
  magnitude = (1 << (width - 1)) + code_bits(edit coder, width - 1, value.abs())
  if @is_negative.code(edit coder, value < 0) { -magnitude } else { magnitude }
}

pub fn Numbers.code_length<C: Coder>(edit self, edit coder: C, value: Length) -> Length {
  Length.of(@code(edit coder, value)) else fail Damaged {}
}

const recent_size = 24

// A value's rank among the recent ones is predicted from the last two, each of which counts as
// first, second, further back or new.
const rank_kinds = 4
const histories = rank_kinds * rank_kinds

// A model for lengths that keep coming back, such as margins and indents.
pub type Recent {
  values: List<Length> = [0],  // The latest is first.
  history: Int = 0,
  is_at_rank: List<[Flag; recent_size]>,
  changes: Numbers = Numbers {},
}
  claim 0 < @values.size <= recent_size and 0 <= @history < histories

pub spec fn Recent.tells_apart(self, situations: Int) -> Bool {
  @is_at_rank.size >= situations * histories
}

// A caller tells its `situations` apart by number, and each learns ranks of its own.
pub fn Recent.new(situations: Size) -> Recent {
  claim result.tells_apart(situations)

  Recent { is_at_rank: List.filled(situations * histories, [Flag {}; recent_size]) }
}

pub fn Recent.latest(self) -> Length { @values[0] }

pub fn Recent.code<C: Coder>(edit self, edit coder: C, situation: Size, value: Length) -> Length {
  proved require @tells_apart(situation + 1)
  claim @is_at_rank.size == old @is_at_rank.size
  claim if (old coder).is_writing() { succeeds and result == value and coder.is_writing() }

  if @code_rank(edit coder, situation, @values.find(value)) is some(rank) {
    @values.insert(0, @values.remove(rank))
  } else {
    change = @changes.code(edit coder, value - @latest())
    @values.insert(0, Length.of(@latest() + change) else fail Damaged {})
    @values.truncate(recent_size)
  }

  @latest()
}

// The first two ranks are asked about in turn, and then whether the value is further back at all.
fn Recent.code_rank<C: Coder>(edit self, edit coder: C, situation: Size, rank: Int?) -> Int? {
  claim if result is some(known) { 0 <= known < @values.size }
  claim @is_at_rank.size == old @is_at_rank.size
  claim coder.source() == (old coder).source()
  claim if coder.is_writing() and (rank is not some(wanted) or 0 <= wanted < @values.size) {
    result == rank
  }

  edit flags = @is_at_rank[situation * histories + @history]
  var found: Int? = none
  if flags[0].code(edit coder, rank == 0) {
    found = 0
  } else if @values.size > 1 and flags[1].code(edit coder, rank == 1) {
    found = 1
  } else if @values.size > 2 and flags[2].code(edit coder, rank is not none) {
    var next = 2
    while next + 1 < @values.size and not flags[next + 1].code(edit coder, rank == next) {
      next += 1
    }

    found = next
  }

  kind = if found is some(known) { min(known, 2) } else { 3 }
  @history = (@history * rank_kinds + kind) % histories
  found
}
