import random
import ./coder { Decoder, Encoder }

const poem: [u8] = embed "../examples/harbour.txt"

// Returns how many bytes the text took.
fn round_trip(text: [u8]) -> Int {
  var encoder = Encoder()
  write(edit encoder, text)
  bytes = encoder.finish()
  var decoder = Decoder(bytes)
  expect read(edit decoder) == text
  decoder.finish()
  bytes.size
}

test "any bytes come back" (text: List<u8>) { _ = round_trip(text) }

test "a short poem takes under five bits a character, and its repeat next to nothing" {
  once = round_trip(poem)
  expect once * 8 < poem.size * 5
  expect round_trip(concat([poem, poem])) < once + 30
}

test "noise hardly grows, and a long run shrinks" {
  var rng = random.new(1)
  expect round_trip(List.filled_by(4000, _ => u8(rng.below(256)))) < 4100
  expect round_trip(List.filled(4000, u8(0))) < 30
}

test "a size that the bytes can't back up is refused" {
  var encoder = Encoder()
  _ = Numbers().code(edit encoder, each(-1, 100_000))
  bytes = encoder.finish()
  var decoder = Decoder(bytes)
  expect read(edit decoder) fails Damaged {}
}
