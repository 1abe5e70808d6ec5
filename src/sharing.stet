// The ways that typesetters spread a justified line's spare room across its gaps.
import ./numbers { Length, Number }

// Each gap gets an equal part. They differ in where the grains go that don't divide evenly.
pub table Sharing | description: Str {
  first_gaps      | "the first gaps get the remainder"
  last_gaps       | "the last gaps get the remainder"
  rounded         | "each word's position is rounded to the nearest"
  rounded_down    | "each word's position is rounded down"
  rounded_up      | "each word's position is rounded up"
  unused          | "the remainder is left at the margin"
}

// The least that a typesetter adds to a gap. It's more than one of the book's units if the list is
// more exact than the typesetter was.
pub type Grain = Length where it > 0

// `spare` is negative in a line that was squeezed. Only its whole grains are shared out.
pub data Spread { sharing: Sharing, spare: Number, gaps: Size, grain: Grain = 1 } where gaps > 0

fn Spread.grains(self) -> Number { @spare.floor_div(@grain) }

// The grains that are left once each gap has had an equal part.
pub fn Spread.remainder(self) -> Int { @grains().floor_mod(@gaps) }

// How far short of its margin the line ends.
pub fn Spread.unused_room(self) -> Int {
  proved require @gaps * @grain <= 1 << 55
  claim result == @spare - @sharing.given(@spare, @gaps, @grain, @gaps)
  claim 0 <= result < if @sharing is :unused { @gaps * @grain } else { @grain }

  @spare.floor_mod(@grain) + if @sharing is :unused { @remainder() * @grain } else { 0 }
}

// What's added to one gap, counting from zero.
pub fn Spread.share(self, gap: Size) -> Int {
  require gap < @gaps

  // No gap is more than one grain wider than another.
  claim 0 <= result - @grains().floor_div(@gaps) * @grain <= @grain
  claim result
    == @sharing.given(@spare, @gaps, @grain, gap + 1) - @sharing.given(@spare, @gaps, @grain, gap)
  claim result.abs() <= @spare.abs() + 2 * @grain

  grains = @grains_given(gap + 1) - @grains_given(gap)
  prove grains.abs() <= @grains().abs() + 1
  prove (@grains() * @grain).abs() <= @spare.abs() + @grain
  prove (grains * @grain).abs() <= @spare.abs() + 2 * @grain
  grains * @grain
}

// The grains that are added to the first `count` gaps together.
fn Spread.grains_given(self, count: Size) -> Int {
  require count <= @gaps

  claim result == @sharing.grains_given(@grains(), @gaps, count)
  claim if count == 0 { result == 0 }

  // Every grain is used, or all but less than one for each gap.
  claim if count == @gaps {
    result == @grains() - if @sharing is :unused { @remainder() } else { 0 }
  }

  remainder = @remainder()
  from_remainder = match @sharing {
    :first_gaps => min(count, remainder)
    :last_gaps => max(0, count - (@gaps - remainder))
    :rounded => Int((i128(remainder) * count + @gaps / 2) / @gaps)
    :rounded_down => Int(i128(remainder) * count / @gaps)
    :rounded_up => Int((i128(remainder) * count + @gaps - 1) / @gaps)
    :unused => 0
  }

  @grains().floor_div(@gaps) * count + from_remainder
}

// What's added to the first `count` gaps, in exact arithmetic, for claims about where a line's
// letters are.
pub spec fn Sharing.given(self, spare: Int, gaps: Int, grain: Grain, count: Int) -> Int {
  opaque

  claim if count == 0 { result == 0 }
  claim if 0 < gaps and 0 <= count <= gaps { result.abs() <= spare.abs() + 3 * gaps * grain }

  @grains_given(spare.floor_div(grain), gaps, count) * grain
}

spec fn Sharing.grains_given(self, spare: Int, gaps: Int, count: Int) -> Int {
  opaque

  claim if count == 0 { result == 0 }
  claim if 0 < gaps == count {
    result == spare - if self is :unused { spare.floor_mod(gaps) } else { 0 }
  }

  claim if 0 <= count <= gaps { result.abs() <= spare.abs() + 2 * gaps }

  if gaps <= 0 { return 0 }
  remainder = spare.floor_mod(gaps)
  spare.floor_div(gaps) * count + match self {
    :first_gaps => min(count, remainder)
    :last_gaps => max(0, count - (gaps - remainder))
    :rounded => (remainder * count + gaps / 2) / gaps
    :rounded_down => remainder * count / gaps
    :rounded_up => (remainder * count + gaps - 1) / gaps
    :unused => 0
  }
}
