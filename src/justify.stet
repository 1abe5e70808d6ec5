// Finds which lines were justified, to what margin, and how their spare room was shared out. Of the
// other lines, it finds which were centered or set flush right.
import ./layout { Align, Glyph, Justified, Line, Metrics }
import ./numbers { Length }
import ./sharing { Grain, Sharing, Spread }
import ./space_kerns
import ./tally { Tally }

// A line with at least one gap, and with each gap's stretch still among its adjustments. A
// stretch is what a gap has beyond the space and its letter's kern against the space.
data Stretched { number: Size, stretches: List<Length>, end: Length }

// One account of a line's stretches, and the number of gaps that it gets wrong.
data Fit { spread: Spread, misses: Size }

// Replaces the adjustments at a line's gaps with a margin, wherever that leaves fewer to store.
pub fn find_margins(edit lines: [Line], metrics: Metrics) {
  proved require every line in lines { line.is_as_measured(metrics) }
  claim every at, line in lines { line.stands_for((old lines)[at], metrics) }
  claim every line in lines { line.justified is not none or line.is_as_measured(metrics) }

  stretched = stretched_lines(lines, metrics)
  var ends = Tally()
  for line in stretched { ends.add(line.end) }
  grain = usual_grain(stretched)

  // Several sharings often fit a line, and sticking to the book's usual one is cheapest. A line
  // with no remainder says nothing about which that is.
  var votes = Tally()
  for line in stretched {
    for sharing in Sharing.all {
      found = fit(line, sharing, grain, ends) else continue
      if found.misses == 0 and found.spread.remainder() != 0 { votes.add(Int(sharing)) }
    }
  }

  preferred = Sharing.all.sorted_by(sharing => -votes.count(Int(sharing)))
  for done, line in stretched {
    // No letter has moved, and the lines that are still to come are as they were measured.
    invariant every at, each in lines {
      each.stands_for((old lines)[at], metrics)
        and (each.justified is not none or each.is_as_measured(metrics))
    }

    invariant every later in done..stretched.size {
      lines[stretched[later].number] == (old lines)[stretched[later].number]
    }

    prove lines[line.number] == (old lines)[line.number]
      and line.describes(lines[line.number], metrics)
    best = best_fit(line, preferred, grain, ends) else continue

    // A margin that no other line has costs about as much as a correction.
    margin = line.end + best.spread.unused_room()
    margin_cost = if ends.count(margin) > 1 { 0 } else { 1 }
    if best.misses + margin_cost < line.stretches.count(stretch => stretch != 0) {
      apply(edit lines[line.number], best.spread, margin, proof_only(metrics))
    }
  }
}

fn stretched_lines(lines: [Line], metrics: Metrics) -> List<Stretched> {
  proved require every line in lines { line.is_as_measured(metrics) }
  claim every each in result {
    each.number < lines.size and each.describes(lines[each.number], metrics)
  }

  claim every i, each in result {
    every j in 0..i { result[j].number < each.number }
  }

  kerns = space_kerns.find(lines, metrics.types.size)
  var found = List<Stretched>()
  for number, line in lines {
    invariant every each in found {
      each.number < number and each.describes(lines[each.number], metrics)
    }

    invariant every i, each in found {
      every j in 0..i { found[j].number < each.number }
    }

    stretches: List<Length> = line.glyphs
      .filter(glyph => glyph.has_space_after)
      .map(glyph => glyph.adjustment - kerns[glyph.type_id].after(glyph.symbol))
    if stretches.all(stretch => stretch == 0) { continue }
    found.push(Stretched { number, stretches, end: line.x + width_of(line, metrics) })
  }

  found
}

spec fn Stretched.describes(self, line: Line, metrics: Metrics) -> Bool {
  0 < @stretches.size == line.gaps_before(line.glyphs.size)
    and @end.abs() < 1 << 55
    and @end == line.x + line.exact_width(metrics)
}

fn width_of(line: Line, metrics: Metrics) -> Length {
  proved require line.can_be_set(metrics)
  claim result == line.exact_width(metrics)

  line.natural_width(metrics) catch _ { panic("a line ends a letter's width past a coordinate") }
}

// The lower median, since the gaps that stand out are mostly wider, as after a sentence.
fn Stretched.usual(self) -> Length {
  proved require @stretches.size > 0

  @stretches.sorted()[(@stretches.size - 1) / 2]
}

// Returns a length that nine in ten stretches are multiples of. The rest may have been set by hand.
fn usual_grain(lines: [Stretched]) -> Grain {
  proved require every line in lines { line.stretches.size > 0 }

  stretches = lines.filter(line => line.usual() != 0).flat_map(line => copy line.stretches)
  var grain: Length = 0
  while grain != 1 {
    var finer = Tally(), misfits = 0
    for stretch in stretches {
      divisor = grain.gcd(stretch)
      if divisor == grain { continue }
      finer.add(divisor)
      misfits += 1
    }

    if misfits <= stretches.size / 10 { break }
    grain = finer.commonest() else break
  }

  max(grain, 1)
}

// Of sharings that fit equally well, returns the first. A line may not have the usual grain.
fn best_fit(line: Stretched, sharings: [Sharing], grain: Grain, ends: Tally) -> Fit? {
  proved require line.stretches.size > 0
  claim if result is some(found) {
    found.spread.gaps == line.stretches.size and is_moderate(found.spread)
  }

  var fits = sharings.filter_map(sharing => fit(line, sharing, grain, ends))
  if grain > 1 {
    fits.append(sharings.filter_map(sharing => fit(line, sharing, 1, ends)))
  }

  fits.min_by(found => found.misses)
}

fn fit(line: Stretched, sharing: Sharing, grain: Grain, ends: Tally) -> Fit? {
  proved require line.stretches.size > 0
  claim if result is some(found) {
    found.spread.gaps == line.stretches.size and is_moderate(found.spread)
  }

  gaps = line.stretches.size
  usual = line.usual() - line.usual().floor_mod(grain)

  // No real line is stretched by this much, and the limit keeps every position a Length.
  if usual.abs() + 8 * grain > (1 << 54) / gaps { return none }

  if sharing is :unused {
    remainder = try room_to_margin(line, grain, ends)
    return score(line, Spread { sharing, spare: usual * gaps + remainder, gaps, grain })
  }

  // The usual stretch is either an equal part or a grain more. A few of the gaps that were given
  // more may be hidden among those that stand out.
  var best: Fit? = none
  for part in [usual, usual - grain] {
    wider = line.stretches.count(stretch => stretch == part + grain)
    odd = gaps - wider - line.stretches.count(stretch => stretch == part)
    for hidden in 0..min(odd, 3) + 1 {
      invariant if best is some(found) { found.spread.gaps == gaps and is_moderate(found.spread) }

      proof is_in_reach(usual, part, wider + hidden, gaps, grain)
      spare = part * gaps + (wider + hidden) * grain
      tried = score(line, Spread { sharing, spare, gaps, grain })
      if tried.misses == 0 { return tried }
      if best is not some(rival) or tried.misses < rival.misses { best = tried }
    }
  }

  best
}

spec fn is_moderate(spread: Spread) -> Bool {
  spread.spare.abs() + 3 * spread.gaps * spread.grain <= 1 << 55
}

proof fn is_in_reach(usual: Int, part: Int, extra: Int, gaps: Int, grain: Grain) {
  require gaps > 0, usual.abs() + 8 * grain <= (1 << 54) / gaps
  require usual - grain <= part <= usual, 0 <= extra <= gaps + 3
  claim (part * gaps).abs() <= 1 << 54 and 0 <= extra * grain <= 1 << 54
  claim (part * gaps + extra * grain).abs() + 3 * gaps * grain <= 1 << 55
}

// Where remainders go unused, lines end up to a grain for each gap short of the margin. So the
// margin is the furthest end within that reach that several lines have.
fn room_to_margin(line: Stretched, grain: Grain, ends: Tally) -> Int? {
  proved require line.stretches.size * grain <= 1 << 54
  claim if result is some(room) { 0 <= room < line.stretches.size * grain }

  for grains in reverse 0..line.stretches.size {
    if ends.count(line.end + grains * grain) > 1 { return grains * grain }
  }

  none
}

fn score(line: Stretched, spread: Spread) -> Fit {
  proved require spread.gaps == line.stretches.size
  claim result.spread == spread

  var misses = 0
  for gap, stretch in line.stretches { misses += Int(stretch != spread.share(gap)) }
  Fit { spread, misses }
}

fn apply(edit line: Line, spread: Spread, margin: Length, metrics: ProofOnly<Metrics>) {
  proved require line.is_as_measured(metrics) and is_moderate(spread)
  proved require spread.gaps == line.gaps_before(line.glyphs.size)
  proved require margin == line.x + line.exact_width(metrics) + spread.unused_room()
  claim line.stands_for(old line, metrics) and line.justified is not none

  spec was = line
  var gap = 0
  for at, edit glyph in line.glyphs {
    invariant gap == was.gaps_before(at)
      and line == Line { ..was, glyphs: line.glyphs }
      and line.glyphs.size == was.glyphs.size
    invariant every i, each in line.glyphs {
      if i < at { is_relieved(each, was, i, spread) } else { each == was.glyphs[i] }
    }

    if not glyph.has_space_after { continue }
    glyph.adjustment -= spread.share(gap)
    gap += 1
  }

  line.justified = Justified { margin, sharing: spread.sharing, grain: spread.grain }
  prove every count in 0..line.glyphs.size + 1 {
    line.gaps_before(count) == was.gaps_before(count)
      and 0 <= was.gaps_before(count) <= spread.gaps
      and line.advance(metrics, count)
        == was.advance(metrics, count)
          - spread.sharing.given(spread.spare, spread.gaps, spread.grain, was.gaps_before(count))
  }

  prove every at in 0..line.glyphs.size { line.pen(metrics, at) == was.pen(metrics, at) }
}

// Whether a glyph is the line's at an index, without its share of the spread.
spec fn is_relieved(glyph: Glyph, line: Line, at: Int, spread: Spread) -> Bool {
  was = line.glyphs.get(at) else return false
  share = spread.sharing.given(spread.spare, spread.gaps, spread.grain, line.gaps_before(at + 1))
    - spread.sharing.given(spread.spare, spread.gaps, spread.grain, line.gaps_before(at))
  glyph == Glyph { ..was, adjustment: glyph.adjustment }
    and glyph.adjustment == was.adjustment - share
}

// A line is placed by its center or its right end if far more lines share that than its left end.
pub fn find_alignments(edit lines: [Line], metrics: Metrics) {
  proved require every line in lines {
    line.can_be_set(metrics) and (line.justified is not none or line.is_as_measured(metrics))
  }

  claim every at, line in lines { line.stands_for((old lines)[at], metrics) }

  var anchors = List.filled(Align.all.size, Tally())
  for line in lines {
    if line.justified is not none { continue }
    width = width_of(line, metrics)
    for align in Align.all { anchors[Int(align)].add(line.x + align.offset(width)) }
  }

  for done, edit line in lines {
    invariant every at, each in lines {
      if at < done { each.stands_for((old lines)[at], metrics) } else { each == (old lines)[at] }
    }

    if line.justified is none { realign(edit line, anchors, metrics) }
  }
}

fn realign(edit line: Line, anchors: [Tally], metrics: Metrics) {
  proved require line.is_as_measured(metrics)
  claim line.stands_for(old line, metrics)

  spec was = line
  (left, width) = (line.x, width_of(line, metrics))
  var to_beat = 2 * anchors[Int(Align.left)].count(left)
  for align in [Align.center, :right] {
    invariant line == Line { ..was, align: line.align, x: line.x }
      and line.x == left + line.align.offset(width)

    x = left + align.offset(width)
    count = anchors[Int(align)].count(x)
    if count > to_beat { (line.align, line.x, to_beat) = (align, x, count) }
  }

  // The point that places the line moved by just the offset that typesetting takes off again.
  prove every count in 0..line.glyphs.size + 1 {
    line.advance(metrics, count) == was.advance(metrics, count)
  }

  prove every at in 0..line.glyphs.size { line.pen(metrics, at) == was.pen(metrics, at) }
}
