// Codes text with a context model.
//
// Each bit of each byte is predicted from what followed the same context before, for several
// contexts at once, and from what followed the latest repeat of the last few bytes. A mixer learns
// how far to trust each prediction. It works on logits, which are ln(p / (1 - p)).
import ./coder { Chance, Coder, Damaged, certain }
import ./numbers { Numbers }

pub fn write(edit encoder: coder.Encoder, text: [u8]) {
  _ = Numbers().code(edit encoder, text.size)
  var model = Model(text.size)
  for byte in text { model.code_byte(edit encoder, byte) }
}

pub fn read(edit decoder: coder.Decoder) -> List<u8> fails Damaged {
  size = Size.of(Numbers().code(edit decoder, 0)) else fail Damaged {}
  var model = Model(size)
  for _ in 0..size {
    model.code_byte(edit decoder, 0)
    if decoder.has_overrun() { fail Damaged {} }
  }

  take model.text
}

const context_count = 7

// Two inputs for each context, one for the repeat, and a constant.
const input_count = 2 * context_count + 2

type Row = [F32; input_count]

// A counter has the chance of a set bit in its top 12 bits, and below them how often it's been
// used.
const fresh_counter: u16 = 0x8000
const most_uses = 15

// One context's counters for half a byte, as a binary tree from index 1. Index 0 tells apart the
// contexts that share the bucket's place in the table.
type Bucket = [u16; 16]

const shortest_repeat = 5
const longest_repeat = 31

type Model {
  text: List<u8> = [],
  buckets: List<Bucket>,

  // Hashes of the current word and the one before it, and the number of bytes since a line's end.
  word: u64 = 0,
  last_word: u64 = 0,
  column: u64 = 0,
  last_bytes: u64 = 0,

  // By a hash of `shortest_repeat` bytes, the position after their latest appearance.
  latest_ends: List<Size>,
  repeat_at: Size = 0,
  repeat_size: Int = 0,

  // The chance of a set bit that has really gone with each state of a counter or of the repeat.
  outcomes: List<F32>,
  repeat_outcomes: List<F32> = List.filled(2 * (longest_repeat + 1), F32(0.5)),

  // A row for each number of contexts that have been seen before, with and without a repeat, and a
  // row for each start of a byte. The two that apply are added together.
  weights_by_depth: List<Row> = List.filled(2 * (context_count + 1), [F32(0.12); input_count]),
  weights_by_prefix: List<Row> = List.filled(256, [F32(0); input_count]),
}
  claim @buckets.size > 0 and @buckets.size % 2 == 0 and @latest_ends.size > 0
  claim @outcomes.size == context_count * 1024 and @repeat_outcomes.size == 2 * (longest_repeat + 1)
  claim @weights_by_depth.size == 2 * (context_count + 1) and @weights_by_prefix.size == 256
  claim @column <= @text.size and every end in @latest_ends { end <= @text.size }
  claim 0 <= @repeat_size <= longest_repeat and (@repeat_size == 0 or @repeat_at < @text.size)

fn Model.new(text_size: Size) -> Model {
  size_bits = u64(text_size).bit_width()
  Model {
    buckets: List.filled(1 << (size_bits + 2).clamp(10, 22), [u16(0); 16]),
    latest_ends: List.filled(1 << size_bits.clamp(10, 22), Size(0)),
    outcomes: List.filled_by(context_count * 1024, i => (F32(i % 1024 / 16) + 0.5) / 64.0),
  }
}

fn hash(a: u64, b: u64) -> u64 {
  mixed = (a +% b.rotate_left(29) +% 1) *% 0x9e37_79b9_7f4a_7c15
  (mixed ^ (mixed >> 31)) *% 0xd6e8_feb8_6659_fd93
}

fn Model.contexts(self) -> [u64; context_count] {
  [
    hash(@last_bytes & 0xff, 1),
    hash(@last_bytes & 0xffff, 2),
    hash(@last_bytes & 0xff_ffff, 3),
    hash(@last_bytes & 0xffff_ffff, 4),
    hash(hash(@word, @last_bytes & 0xff), 5),
    hash(hash(@word, @last_bytes & 0xff), @last_word),
    hash(@column / 4 * 2 + u64(Int(@word == 0)), 7),
  ]
}

fn Model.code_byte<C: Coder>(edit self, edit coder: C, byte: u8) {
  contexts = @contexts()
  high = @code_nibble(edit coder, contexts, 1, byte >> 4)
  low = @code_nibble(edit coder, contexts, 16 + high, byte & 15)
  @advance(u8(high * 16 + low))
}

// `start` is a set bit followed by the bits of this byte that have been coded.
simd fn Model.code_nibble<C: Coder>(
  edit self,
  edit coder: C,
  contexts: [u64; context_count],
  start: Int,
  nibble: u8,
) -> Int {
  proved require 0 < start < 32
  claim 0 <= result < 16

  var keys = [u64(0); context_count], places = [0; context_count]
  for i in 0..context_count {
    keys[i] = hash(contexts[i], u64(start))
    @buckets.prefetch(@home(keys[i]))
  }

  for i in 0..context_count { places[i] = @claim_bucket(keys[i]) }

  var node = 1, prefix = start
  for shift in reverse 0..4 {
    invariant 16 >> shift <= node < 32 >> shift and 0 < prefix < 512 >> shift

    bit = @code_bit(edit coder, places, node, prefix, (nibble >> shift) & 1 == 1)
    node = node * 2 + Int(bit)
    prefix = prefix * 2 + Int(bit)
  }

  node - 16
}

fn Model.home(self, key: u64) -> Int { Int(key >> 32) & (@buckets.size - 1) }

// Finds the context's bucket in its two possible places, or else takes over the less used of them.
inline fn Model.claim_bucket(edit self, key: u64) -> Int {
  tag = u16.wrap(key >> 16) | 1
  first = @home(key)
  second = first ^ 1
  if @buckets[first][0] == tag { return first }
  if @buckets[second][0] == tag { return second }

  place = if uses(@buckets[first][1]) <= uses(@buckets[second][1]) { first } else { second }
  @buckets[place] = [fresh_counter; 16]
  @buckets[place][0] = tag
  place
}

inline fn Model.code_bit<C: Coder>(
  edit self,
  edit coder: C,
  places: [Int; context_count],
  node: Int,
  prefix: Int,
  value: Bool,
) -> Bool {
  var inputs = [F32(0); input_count], states = [0; context_count], depth = 0
  for i in 0..context_count {
    counter = @buckets[places[i]][node]
    states[i] = i * 1024 + Int(counter >> 10) * 16 + uses(counter)
    if uses(counter) > 0 {
      depth += 1
      inputs[i] = logits[counter >> 4]
      inputs[context_count + i] = logit(@outcomes[states[i]])
    }
  }

  repeat_state = @repeat_state(prefix)
  if repeat_state is some(state) { inputs[input_count - 2] = logit(@repeat_outcomes[state]) }
  inputs[input_count - 1] = 0.5

  edit by_depth = @weights_by_depth[2 * depth + Int(repeat_state is not none)]
  edit by_prefix = @weights_by_prefix[prefix]
  chance = to_chance(mix(inputs, by_depth, by_prefix))
  bit = coder.bit(chance, value)

  outcome = F32(Int(bit))
  error = (outcome - F32(chance) / F32(certain)) * learning_rate
  for k in 0..input_count { by_depth[k] += error * inputs[k] }
  for k in 0..input_count { by_prefix[k] += error * inputs[k] }
  if repeat_state is some(state) { approach(edit @repeat_outcomes[state], outcome) }
  for i in 0..context_count {
    approach(edit @outcomes[states[i]], outcome)
    count(edit @buckets[places[i]][node], bit)
  }

  bit
}

const learning_rate: F32 = 0.002

// Adds in pairs, which is an order that vector instructions can follow.
inline fn mix(inputs: Row, first: Row, second: Row) -> F32 {
  var terms = [F32(0); input_count], halves = [F32(0); 8], quarters = [F32(0); 4]
  for k in 0..input_count { terms[k] = inputs[k] * (first[k] + second[k]) }
  for k in 0..8 { halves[k] = terms[k] + terms[k + 8] }
  for k in 0..4 { quarters[k] = halves[k] + halves[k + 4] }
  (quarters[0] + quarters[2]) + (quarters[1] + quarters[3])
}

// The offset keeps a mean away from the tiny floats that processors are slow with.
inline fn approach(edit mean: F32, outcome: F32) { mean += (outcome + 1e-6 - mean) / 128.0 }

inline fn uses(counter: u16) -> Int { Int(counter & most_uses) }

// How far a counter moves toward a bit, out of 2^16, by how often it's been used.
const count_rates: List<Int> = List.filled_by(most_uses + 1, uses => (2 << 16) / (2 * uses + 3))

inline fn count(edit counter: u16, bit: Bool) {
  chance = Int(counter >> 4)
  moved = chance + (((Int(bit) * 4095 - chance) * count_rates[uses(counter)]) >> 16)
  counter = u16(moved * 16 + min(uses(counter) + 1, most_uses))
}

// Says how long the repeat is and which bit it predicts, unless this byte has already left it.
inline fn Model.repeat_state(self, prefix: Int) -> Int? {
  if @repeat_size == 0 { return none }
  expected = (256 + Int(@text[@repeat_at])) >> (8 - u64(prefix).bit_width())
  if expected / 2 == prefix { 2 * @repeat_size + expected % 2 } else { none }
}

fn Model.advance(edit self, byte: u8) {
  @text.push(byte)
  @last_bytes = (@last_bytes <<% 8) | u64(byte)
  @column = if byte == '\n' { 0 } else { @column + 1 }
  if byte.is_letter() or byte >= 0x80 {
    @word = hash(@word, u64(byte.lower_ascii()))
  } else if @word != 0 {
    @last_word = replace(edit @word, 0)
  }

  @follow_repeat(byte)
}

fn Model.follow_repeat(edit self, byte: u8) {
  proved require every end in @latest_ends { end < @text.size }
  proved require @repeat_size == 0 or @repeat_at + 1 < @text.size

  if @repeat_size > 0 and @text[@repeat_at] == byte {
    @repeat_at += 1
    @repeat_size = min(@repeat_size + 1, longest_repeat)
  } else {
    @repeat_size = 0
  }

  key = hash(@last_bytes & ((1 << (8 * shortest_repeat)) - 1), 0)
  earlier = replace(edit @latest_ends[Int(key >> 32) & (@latest_ends.size - 1)], @text.size)
  if @repeat_size == 0 {
    @repeat_at = earlier
    while @repeat_size < min(earlier, longest_repeat)
        and @text[earlier - 1 - @repeat_size] == @text[@text.size - 1 - @repeat_size] {
      @repeat_size += 1
    }
  }
}

const logits: List<F32> = List.filled_by(4096, i => F32(((F64(i) + 0.5) / (4095.5 - F64(i))).ln()))

inline fn logit(chance: F32) -> F32 { logits[(chance * 4096.0).to_int_clamped(0, 4095)] }

// The chances for the logits from -16 to 16, in steps of 1/128.
const chances: List<u16> = List.filled_by(4096, i => {
  chance = F64(certain) / (1.0 + ((2047.5 - F64(i)) / 128.0).exp())
  u16(chance.to_int_clamped(2, certain - 2))
})

inline fn to_chance(logit: F32) -> Chance {
  Int(chances[(logit * 128.0 + 2048.0).to_int_clamped(0, 4095)])
}
