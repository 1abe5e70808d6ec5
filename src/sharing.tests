fn shares(sharing: Sharing, spare: Number) -> List<Int> {
  List.filled_by(5, gap => Spread { sharing, spare, gaps: 5 }.share(gap))
}

test shares {
  :first_gaps, 12   => [3, 3, 2, 2, 2]
  :last_gaps, 12    => [2, 2, 2, 3, 3]
  :rounded, 12      => [2, 3, 2, 3, 2]
  :rounded_down, 12 => [2, 2, 3, 2, 3]
  :rounded_up, 12   => [3, 2, 3, 2, 2]
  :unused, 12       => [2, 2, 2, 2, 2]
  :last_gaps, -12   => [-3, -3, -2, -2, -2]
}

test "only whole grains are shared out" {
  spread = Spread { sharing: :first_gaps, spare: 127, gaps: 5, grain: 10 }
  expect List.filled_by(5, gap => spread.share(gap)) == [30, 30, 20, 20, 20]
  expect spread.unused_room() == 7
  expect Spread { ..spread, sharing: :unused }.unused_room() == 27
}
