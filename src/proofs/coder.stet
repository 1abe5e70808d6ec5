// Why a Decoder reads what an Encoder wrote. Both follow the same exact interval, which each bit
// narrows. The stream lies in the last interval, and so in every earlier one, and of the two that a
// bit chooses between, it can only lie in one.
part of coder

// Any bits that are written at any chances are read back at those chances, and end where the bytes
// do.
pub fn reads_back(bits: [Coded]) -> Bool {
  claim result

  var encoder = Encoder()
  for done, each in bits {
    invariant encoder.coded() == bits[..done]

    _ = encoder.bit(each.chance, each.bit)
  }

  bytes = encoder.finish()
  var decoder = Decoder(bytes)
  for done, each in bits {
    invariant decoder.coded() == bits[..done] and decoder.source() == bytes

    bit = decoder.bit(each.chance, false)
    proof next_bit_is_settled(bytes, bits, done, bit)
    if bit != each.bit { return false }
  }

  decoder.finish() catch _ { return false }
  true
}

// The streams whose first `shifts + 4` bytes are a number from `low` up to `low + range`.
spec data Interval { low: Int, range: Int, shifts: Int }

spec fn interval(bits: [Coded]) -> Interval {
  claim least_range <= result.range <= full_range and result.shifts >= 0

  last = bits.last() else return Interval { low: 0, range: full_range, shifts: 0 }
  interval(bits[..bits.size - 1]).after(last)
}

spec fn Interval.after(self, coded: Coded) -> Interval {
  require least_range <= @range <= full_range
  claim least_range <= result.range <= full_range and result.shifts >= @shifts

  @part(coded).widened()
}

spec fn Interval.part(self, coded: Coded) -> Interval {
  require least_range <= @range <= full_range
  claim 0 < result.range < @range

  set_part = split(@range, coded.chance)
  if coded.bit {
    Interval { ..self, range: set_part }
  } else {
    Interval { ..self, low: @low + set_part, range: @range - set_part }
  }
}

// The same streams, described by as many more bytes as it takes for the range to be large enough.
spec fn Interval.widened(self) -> Interval {
  decreases max(least_range - @range, 0)
  claim if 0 < @range <= full_range { least_range <= result.range <= full_range }
  claim result.shifts >= @shifts

  if not (0 < @range < least_range) { return self }
  Interval { low: @low * 256, range: @range * 256, shifts: @shifts + 1 }.widened()
}

spec fn Interval.holds(self, bytes: [u8]) -> Bool {
  @low <= leading(bytes, @shifts + 4) < @low + @range
}

// The number that a stream's first bytes make, with zeros after its end.
spec fn leading(bytes: [u8], count: Int) -> Int {
  if count <= 0 { return 0 }
  leading(bytes, count - 1) * 256 + if count <= bytes.size { Int(bytes[count - 1]) } else { 0 }
}

spec fn low_end(bytes: [u8], low: Int) -> Int { big_endian(bytes) * full_range + low }

// A carry is never more than one, and never passes the first byte.
spec fn has_room(bytes: [u8], low: Int, range: Int) -> Bool {
  0 <= low
    and low + range <= 2 * full_range
    and low_end(bytes, low) + range <= pow256(bytes.size) * full_range
}

proof fn leading_is_big_endian(bytes: [u8], count: Int) {
  require 0 <= count <= bytes.size
  claim leading(bytes, count) == big_endian(bytes[..count])
}

proof fn all_full(bytes: [u8]) {
  require every byte in bytes { byte == 255 }
  claim big_endian(bytes) + 1 == pow256(bytes.size)
}

proof fn carry_adds_one(was: [u8], now: [u8], at: Int) {
  require 0 <= at < was.size, was.size == now.size, was[..at] == now[..at], now[at] == was[at] + 1
  require every i in at + 1..was.size { was[i] == 255 and now[i] == 0 }
  decreases was.size
  claim big_endian(now) == big_endian(was) + 1

  if at + 1 < was.size { carry_adds_one(was[..was.size - 1], now[..now.size - 1], at) }
}

proof fn widening_keeps_streams(within: Interval, bytes: [u8]) {
  require within.shifts >= 0
  decreases max(least_range - within.range, 0)
  claim within.widened().holds(bytes) == within.holds(bytes)

  if 0 < within.range < least_range {
    widening_keeps_streams(
      Interval { low: within.low * 256, range: within.range * 256, shifts: within.shifts + 1 },
      bytes,
    )
  }
}

proof fn spells_start(bytes: [u8], bits: [Coded], count: Int) {
  require spells(bytes, bits), 0 <= count <= bits.size
  decreases bits.size
  claim spells(bytes, bits[..count])

  if count < bits.size {
    start = bits[..bits.size - 1]

    // The last bit's interval is a part of the one before it.
    widening_keeps_streams(interval(start).part(bits[bits.size - 1]), bytes)
    spells_start(bytes, start, count)
  }
}

// A stream has only one next bit at a given chance.
pub proof fn next_bit_is_settled(bytes: [u8], bits: [Coded], at: Int, bit: Bool) {
  require 0 <= at < bits.size, spells(bytes, bits)
  require spells(bytes, bits[..at] + [Coded { chance: bits[at].chance, bit }])
  claim bit == bits[at].bit

  spells_start(bytes, bits, at + 1)
  widening_keeps_streams(interval(bits[..at]).part(bits[at]), bytes)
  widening_keeps_streams(interval(bits[..at]).part(Coded { chance: bits[at].chance, bit }), bytes)
}
