import ./archive_helpers { refusal, small_archive }

test "a file with any bit flipped, or cut short anywhere, is refused" {
  bytes = small_archive(has_types: each(false, true), added_zeros: each(0, 3))
  for at in 0..bytes.size {
    expected: Refusal = if at < magic.size { :not_an_archive } else { :damaged }
    expect refusal(bytes[..at]) == expected
    for bit in 0..8 {
      var flipped = copy bytes
      flipped[at] ^= u8(1) << bit
      expect refusal(flipped) == expected
    }
  }

  expect refusal(bytes + [0]) == :damaged
}

test "a later version's file is refused as such" {
  var bytes = concat([magic, [each(u8(0), 5), 0]])
  bytes.put_le32(crc.crc32(0, bytes))
  expect refusal(bytes) == :unknown_version
}

test "a file whose zeros or body can't be right is refused as damaged" {
  (_, rest) = unseal(small_archive(has_types: false, added_zeros: 3))
  start: List<u8> = each([15, 1], [14, 1], [3, 0], [3, 4])
  expect refusal(seal(4, concat([start, rest[2..]]))) == :damaged
  expect refusal(seal(4, rest[..each(0, 1, 2)])) == :damaged
}
