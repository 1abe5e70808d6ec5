// The ways that typesetters spread a justified line's spare room across its gaps.
import ./numbers { Number }

// Each gap gets an equal part. They differ in where the units go that don't divide evenly.
pub table Sharing | description: Str {
  first_gaps      | "the first gaps get the remainder"
  last_gaps       | "the last gaps get the remainder"
  rounded         | "each word's position is rounded to the nearest"
  rounded_down    | "each word's position is rounded down"
  rounded_up      | "each word's position is rounded up"
  unused          | "the remainder is left at the margin"
}

// `spare` is negative in a line that was squeezed.
pub data Spread { sharing: Sharing, spare: Number, gaps: Size } where gaps > 0

pub fn Spread.remainder(self) -> Int { @spare.floor_mod(@gaps) }

// What's added to one gap, counting from zero.
pub fn Spread.share(self, gap: Size) -> Int {
  require gap < @gaps

  // No gap is more than one unit wider than another.
  claim 0 <= result - @spare.floor_div(@gaps) <= 1
  claim result == @sharing.given(@spare, @gaps, gap + 1) - @sharing.given(@spare, @gaps, gap)

  @given(gap + 1) - @given(gap)
}

// What's added to the first `count` gaps together.
fn Spread.given(self, count: Size) -> Int {
  require count <= @gaps

  claim result == @sharing.given(@spare, @gaps, count)
  claim if count == 0 { result == 0 }

  // The line ends exactly at its margin, or short of it by less than a unit for each gap.
  claim if count == @gaps {
    result == @spare - if @sharing is :unused { @remainder() } else { 0 }
  }

  remainder = @remainder()
  from_remainder = match @sharing {
    :first_gaps => min(count, remainder)
    :last_gaps => max(0, count - (@gaps - remainder))
    :rounded => Int((i128(remainder) * count + @gaps / 2) / @gaps)
    :rounded_down => Int(i128(remainder) * count / @gaps)
    :rounded_up => Int((i128(remainder) * count + @gaps - 1) / @gaps)
    :unused => 0
  }

  @spare.floor_div(@gaps) * count + from_remainder
}

// The same in exact arithmetic, for claims about where a line's letters are.
pub spec fn Sharing.given(self, spare: Int, gaps: Int, count: Int) -> Int {
  opaque

  claim if count == 0 { result == 0 }
  claim if 0 < gaps == count {
    result == spare - if self is :unused { spare.floor_mod(gaps) } else { 0 }
  }

  claim if 0 <= count <= gaps { result.abs() <= spare.abs() + 2 * gaps }

  if gaps <= 0 { return 0 }
  remainder = spare.floor_mod(gaps)
  spare.floor_div(gaps) * count + match self {
    :first_gaps => min(count, remainder)
    :last_gaps => max(0, count - (gaps - remainder))
    :rounded => (remainder * count + gaps / 2) / gaps
    :rounded_down => remainder * count / gaps
    :rounded_up => (remainder * count + gaps - 1) / gaps
    :unused => 0
  }
}
