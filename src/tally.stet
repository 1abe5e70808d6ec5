// Counts how often each length has been seen.
import ./numbers { Length }

pub type Tally { pub readonly counts: Map<Length, Size> = Map() }

pub fn Tally.new() -> Tally { Tally {} }

pub fn Tally.add(edit self, value: Length, times: Size = 1) {
  claim every other: Length {
    @counts.has(other) == (other == value or (old @counts).has(other))
  }

  @counts.get_or_insert(value, 0) += times
}

pub fn Tally.count(self, value: Int) -> Size { @counts.get(Length.of(value) else return 0) else 0 }

// Of values that are equally common, returns the nearest to zero.
pub fn Tally.commonest(self) -> Length? {
  claim if result is some(value) { @counts.has(value) }

  var best: Length? = none, best_rank = (0, 0)
  for value, count in @counts {
    rank = (count, -value.abs())
    if best is none or rank > best_rank { (best, best_rank) = (value, rank) }
  }

  best
}

// Of two middle values, returns the higher.
pub fn median(take values: List<Int>) -> Int? {
  claim if result is some(value) { (old values).has(value) } else { (old values).is_empty() }

  values.sort_by_int(value => value)
  values.get(values.size / 2)
}

test "a tie goes to the value that's nearest to zero" {
  var tally = Tally()
  expect tally.commonest() is none
  for value in [9, -2, 1, 9, -2, 5, 5] { tally.add(value) }
  expect tally.commonest() == -2
}

expect median([5, 1, 9, 2]) == 5 and median([]) is none
