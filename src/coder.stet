// A binary arithmetic coder. A bit that was given the chance p takes -log2(p) bits of output.
//
// Everything that's stored is described once, by a function that takes any Coder. Such a function
// is passed the value and returns it. A Decoder ignores what it's passed, and returns what it read.

pub const certain = 1 << 16

// How likely a bit is to be set, out of `certain`.
pub type Chance = Int where 0 < it < certain

// The bytes aren't something that an Encoder wrote.
pub data Damaged {}

pub trait Coder {
  bit(edit self, chance: Chance, bit: Bool) -> Bool

  // How long the stream would be if it ended here.
  bytes_used(self) -> Int
}

const full_range = 1 << 32
const least_range = 1 << 24

// A Decoder looks four bytes ahead, and an Encoder ends with just one, so zeros stand for the rest.
const implied_bytes = 3

type Range = Int where least_range <= it <= full_range

// Returns the part of the range that stands for a set bit.
fn split(range: Range, chance: Chance) -> Int {
  // Either bit can be coded, however badly it was predicted.
  claim 0 < result < range

  range * chance / certain
}

pub type Encoder { bytes: List<u8> = [], low: Int = 0, range: Range = full_range }

pub fn Encoder.new() -> Encoder { Encoder {} }

pub Encoder is Coder {
  fn bit(edit self, chance: Chance, bit: Bool) -> Bool {
    set_part = split(@range, chance)
    var range = if bit { set_part } else { @range - set_part }
    if not bit { @low += set_part }
    while range < least_range {
      @shift_out()
      range <<= 8
    }

    @range = range
    bit
  }

  fn bytes_used(self) -> Int { @bytes.size + 1 }
}

// Moves the top byte of `low` to the output, after carrying into the bytes that are there.
fn Encoder.shift_out(edit self) {
  if @low >= full_range {
    for at in reverse 0..@bytes.size {
      @bytes[at] = @bytes[at] +% 1
      if @bytes[at] != 0 { break }
    }

    @low -= full_range
  }

  @bytes.push(u8(@low / least_range))
  @low = (@low % least_range) << 8
}

pub fn Encoder.finish(take self) -> List<u8> {
  @low = @low.round_up(least_range)
  @shift_out()
  take @bytes
}

pub type Decoder { bytes: [u8], next: Size = 0, offset: Int = 0, range: Range = full_range }

pub fn Decoder.new(bytes: [u8]) -> Decoder {
  var decoder = Decoder { bytes }
  for _ in 0..4 { decoder.shift_in() }
  decoder
}

pub Decoder is Coder {
  fn bit(edit self, chance: Chance, _bit: Bool) -> Bool {
    set_part = split(@range, chance)
    bit = @offset < set_part
    var range = if bit { set_part } else { @range - set_part }
    if not bit { @offset -= set_part }
    while range < least_range {
      @shift_in()
      range <<= 8
    }

    @range = range
    bit
  }

  fn bytes_used(self) -> Int { @next - implied_bytes }
}

fn Decoder.shift_in(edit self) {
  @offset <<= 8
  if @next < @bytes.size { @offset += @bytes[@next] }
  @next += 1
}

// Whether more bits have been read than were ever written.
pub fn Decoder.has_overrun(self) -> Bool { @bytes_used() > @bytes.size }

pub fn Decoder.finish(self) fails Damaged {
  if @bytes_used() != @bytes.size { fail Damaged {} }
}
