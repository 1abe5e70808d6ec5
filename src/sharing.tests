fn shares(sharing: Sharing, spare: Number) -> List<Int> {
  List.filled_by(5, gap => Spread { sharing, spare, gaps: 5 }.share(gap))
}

test shares {
  :first_gaps, 12   => [3, 3, 2, 2, 2]
  :last_gaps, 12    => [2, 2, 2, 3, 3]
  :rounded, 12      => [2, 3, 2, 3, 2]
  :rounded_down, 12 => [2, 2, 3, 2, 3]
  :rounded_up, 12   => [3, 2, 3, 2, 2]
  :unused, 12       => [2, 2, 2, 2, 2]
  :last_gaps, -12   => [-3, -3, -2, -2, -2]
}
