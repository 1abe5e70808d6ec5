import random

fn encode(bits: [(Chance, Bool)]) -> List<u8> {
  var encoder = Encoder()
  for (chance, bit) in bits { _ = encoder.bit(chance, bit) }
  encoder.finish()
}

fn decode(bytes: [u8], bits: [(Chance, Bool)]) -> List<(Chance, Bool)> {
  var decoder = Decoder(bytes)
  decoded = bits.map(((chance, _)) => (chance, decoder.bit(chance, false)))
  decoder.finish()
  decoded
}

// Long runs at extreme chances are what make a carry pass through several bytes.
fn long_series(seed: u64) -> List<(Chance, Bool)> {
  var rng = random.new(seed)
  chances: List<Chance> = [1, 255, certain / 2, certain - 256, certain - 1]
  List.filled_by(2000, _ => (chances[rng.below(5)], rng.below(4) == 0))
}

test "any bits come back, at any chances" (bits: List<(Chance, Bool)>) {
  expect decode(encode(bits), bits) == bits
}

test "a long series comes back, and takes what its chances say" (seed: u64) {
  bits = long_series(seed)
  bytes = encode(bits)
  expect decode(bytes, bits) == bits

  var ideal = 0.0
  for (chance, bit) in bits {
    ideal -= (F64(if bit { chance } else { certain - chance }) / F64(certain)).log2() / 8.0
  }

  expect (F64(bytes.size) - ideal).abs() < 1.5
}

test "a carry passes through bytes that are full" {
  var bytes: List<u8> = [7, 0xff, 0xff], low = full_range + least_range
  shift_out(edit bytes, edit low)
  expect bytes == [8, 0, 0, 1]
}

test "a stream with a byte too many or too few is refused" {
  bits = List.filled(64, (Chance(certain / 2), true))
  bytes = encode(bits)
  expect decode(bytes + [0], bits) fails Damaged {}
  expect decode(bytes[..bytes.size - 1], bits) fails Damaged {}
}

test "the round trip that's proved also returns" (bits: List<Coded>) { expect reads_back(bits) }
