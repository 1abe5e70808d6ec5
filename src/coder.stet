// A binary arithmetic coder. A bit that was given the chance p takes -log2(p) bits of output.
//
// Everything that's stored is described once, by a function that takes any Coder. Such a function
// is passed the value and returns it. A Decoder ignores what it's passed, and returns what it read.
part proofs/coder

pub const certain = 1 << 16

// How likely a bit is to be set, out of `certain`.
pub type Chance = Int where 0 < it < certain

// The bytes aren't something that an Encoder wrote.
pub data Damaged {}

// A bit, with the chance that it was given of being set.
pub data Coded { chance: Chance, bit: Bool }

pub trait Coder {
  // Every bit that has been written or read so far.
  spec coded(self) -> [Coded]

  // What's being read, or none for a coder that writes.
  spec source(self) -> [u8]?

  bit(edit self, chance: Chance, bit: Bool) -> Bool
    claim @has_added(old self, [Coded { chance, bit: result }])
    claim if @source() is some(bytes) { spells(bytes, @coded()) } else { result == bit }

  // How long the stream would be if it ended here.
  bytes_used(self) -> Int
}

pub spec fn Coder.is_writing(self) -> Bool { @source() is none }

// Whether this is the earlier coder, once it has coded these bits and no others.
pub spec fn Coder.has_added(self, earlier: Self, bits: [Coded]) -> Bool {
  @source() == earlier.source() and @coded() == earlier.coded() + bits
}

const full_range = 1 << 32
const least_range = 1 << 24

// A Decoder looks four bytes ahead, and an Encoder ends with just one, so zeros stand for the rest.
const implied_bytes = 3

type Range = Int where least_range <= it <= full_range

// Returns the part of the range that stands for a set bit.
fn split(range: Range, chance: Chance) -> Int {
  // Either bit can be coded, however badly it was predicted.
  claim 0 < result < range

  range * chance / certain
}

// The stream's value is narrowed down to an interval. `bytes` and then `low` are its lower end.
pub type Encoder {
  bytes: List<u8> = [],
  low: Int = 0,
  range: Range = full_range,
  history: ProofOnly<List<Coded>> = proof_only([]),
}
  claim interval(@history)
    == Interval { low: low_end(@bytes, @low), range: @range, shifts: @bytes.size }
  claim has_room(@bytes, @low, @range)

pub fn Encoder.new() -> Encoder {
  claim result.coded() == []

  Encoder {}
}

pub Encoder is Coder {
  spec fn coded(self) -> [Coded] { @history }
  spec fn source(self) -> [u8]? { none }

  fn bit(edit self, chance: Chance, bit: Bool) -> Bool {
    spec goal = interval(@history).after(Coded { chance, bit })
    set_part = split(@range, chance)
    var range = if bit { set_part } else { @range - set_part }
    if not bit { @low += set_part }
    while range < least_range {
      invariant goal
        == Interval { low: low_end(@bytes, @low), range, shifts: @bytes.size }.widened()

      shift_out(edit @bytes, edit @low)
      range <<= 8
    }

    @range = range
    @history = proof_only(@history + [Coded { chance, bit }])
    bit
  }

  fn bytes_used(self) -> Int { @bytes.size + 1 }
}

// Moves the top byte of `low` to the output, after carrying into the bytes that are there.
fn shift_out(edit bytes: List<u8>, edit low: Int) {
  proved require has_room(bytes, low, 1)
  claim bytes.size == old bytes.size + 1
  claim low == old low % least_range * 256
  claim low_end(bytes, low) == 256 * low_end(old bytes, old low)

  if low >= full_range {
    carry(edit bytes)
    low -= full_range
  }

  bytes.push(u8(low / least_range))
  low = (low % least_range) << 8
}

fn carry(edit bytes: [u8]) {
  proved require big_endian(bytes) + 1 < pow256(bytes.size)
  claim big_endian(bytes) == big_endian(old bytes) + 1

  for at in reverse 0..bytes.size {
    // The carry has passed through bytes that were full, and hasn't reached the others.
    invariant every i in at..bytes.size { (old bytes)[i] == 255 and bytes[i] == 0 }
    invariant bytes[..at] == (old bytes)[..at]

    bytes[at] = bytes[at] +% 1
    if bytes[at] != 0 {
      proof carry_adds_one(old bytes, bytes, at)
      return
    }
  }

  proof all_full(old bytes)
}

pub fn Encoder.finish(take self) -> List<u8> {
  claim spells(result, (old self).coded())
  claim result.size == stream_size((old self).coded())

  var low = @low.round_up(least_range), bytes = take @bytes
  shift_out(edit bytes, edit low)
  proof leading_is_big_endian(bytes, bytes.size)

  bytes
}

// `offset` is how far the bytes before `next` are above the lower end of the interval.
pub type Decoder {
  bytes: [u8],
  next: Size,
  offset: Int,
  range: Range = full_range,
  history: ProofOnly<List<Coded>> = proof_only([]),
}
  claim interval(@history)
    == Interval { low: leading(@bytes, @next) - @offset, range: @range, shifts: @next - 4 }
  claim 0 <= @offset < @range

pub fn Decoder.new(bytes: [u8]) -> Decoder {
  claim result.coded() == [] and result.source() == bytes

  var next: Size = 0, offset = 0
  for _ in 0..4 { shift_in(bytes, edit next, edit offset) }
  Decoder { bytes, next, offset }
}

pub Decoder is Coder {
  spec fn coded(self) -> [Coded] { @history }
  spec fn source(self) -> [u8]? { @bytes }

  fn bit(edit self, chance: Chance, _bit: Bool) -> Bool {
    set_part = split(@range, chance)
    bit = @offset < set_part
    spec goal = interval(@history).after(Coded { chance, bit })
    var range = if bit { set_part } else { @range - set_part }
    if not bit { @offset -= set_part }
    while range < least_range {
      invariant 0 <= @offset < range <= full_range
      invariant goal
        == Interval { low: leading(@bytes, @next) - @offset, range, shifts: @next - 4 }.widened()

      shift_in(@bytes, edit @next, edit @offset)
      range <<= 8
    }

    @range = range
    @history = proof_only(@history + [Coded { chance, bit }])
    bit
  }

  fn bytes_used(self) -> Int { @next - implied_bytes }
}

fn shift_in(bytes: [u8], edit next: Size, edit offset: Int) {
  offset <<= 8
  if next < bytes.size { offset += bytes[next] }
  next = count_byte(next)
}

// Zeros are counted past the end too, so only a run of 2^56 bytes could make this overflow.
pub fn count_byte(count: Size) -> Size { count + 1 }

// Whether more bits have been read than were ever written.
pub fn Decoder.has_overrun(self) -> Bool { @bytes_used() > @bytes.size }

pub fn Decoder.finish(self) fails Damaged {
  claim succeeds == (@source()?.size == stream_size(@coded()))

  if @bytes_used() != @bytes.size { fail Damaged {} }
}

// Whether the bytes are a stream that starts with these bits.
pub spec fn spells(bytes: [u8], bits: [Coded]) -> Bool {
  opaque

  interval(bits).holds(bytes)
}

// How many bytes a stream of just these bits takes.
pub spec fn stream_size(bits: [Coded]) -> Int { interval(bits).shifts + 1 }
