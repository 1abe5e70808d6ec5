import ./coder { Decoder, Encoder }

test "any numbers come back" (generated: List<Number>) {
  values = generated + [0, (1 << max_width) - 1, 1 - (1 << max_width)]
  var encoder = Encoder(), writing = Numbers(), reading = Numbers()
  for value in values { expect writing.code(edit encoder, value) == value }

  bytes = encoder.finish()
  var decoder = Decoder(bytes)
  for value in values { expect reading.code(edit decoder, 0) == value }
}

// Returns how many bytes the values took.
fn round_trip(values: [Length]) -> Int {
  var encoder = Encoder(), writing = Recent(1), reading = Recent(1)
  for value in values { expect writing.code(edit encoder, 0, value) == value }

  bytes = encoder.finish()
  var decoder = Decoder(bytes)
  for value in values { expect reading.code(edit decoder, 0, 0) == value }
  bytes.size
}

test "any lengths come back, whether or not they're recent" (values: List<Length>) {
  _ = round_trip(values + values.reversed())
}

test "lengths come back from every rank, and after they've been forgotten" {
  period = each(1..recent_size + 3)
  _ = round_trip(List.filled_by(3 * period, i => Length(i % period * 1000)))
}

test "a pattern that the last two ranks predict costs almost nothing" {
  indents: List<Length> = [72_000, 90_000, 72_000, 108_000]
  expect round_trip(List.filled_by(1000, i => indents[i % 4])) < 30
}

test "a longer pattern costs less than a bit a line" {
  indents: List<Length> = [72_000, 90_000, 72_000, 90_000, 108_000]
  expect round_trip(List.filled_by(1000, i => indents[i % 5])) < 1000 / 8
}
