// Finds which lines were justified, to what margin, and how their spare room was shared out. Of the
// other lines, it finds which were centered or set flush right.
import ./layout { Align, Justified, Line, Metrics }
import ./numbers { Length }
import ./sharing { Sharing, Spread }
import ./tally { Tally }

// A line with at least one gap, and with each gap's stretch still among its adjustments.
data Stretched { number: Size, stretches: List<Length>, end: Length }

// One account of a line's stretches, and the number of gaps that it gets wrong.
data Fit { spread: Spread, misses: Int }

// Replaces the adjustments at a line's gaps with a margin, wherever that leaves fewer to store.
pub fn find_margins(edit lines: [Line], metrics: Metrics) {
  stretched = stretched_lines(lines, metrics)
  var ends = Tally()
  for line in stretched { ends.add(line.end) }

  // Several sharings often fit a line, and sticking to the book's usual one is cheapest. A line
  // with no remainder says nothing about which that is.
  var votes = Tally()
  for line in stretched {
    for sharing in Sharing.all {
      found = fit(line, sharing, ends) else continue
      if found.misses == 0 and found.spread.remainder() != 0 { votes.add(Int(sharing)) }
    }
  }

  preferred = Sharing.all.sorted_by(sharing => -votes.count(Int(sharing)))
  for line in stretched {
    best = preferred.filter_map(sharing => fit(line, sharing, ends)).min_by(found => found.misses)
      else continue

    // A margin that no other line has costs about as much as a correction.
    margin = line.end + unused_room(best.spread)
    margin_cost = if ends.count(margin) > 1 { 0 } else { 1 }
    if best.misses + margin_cost < line.stretches.count(stretch => stretch != 0) {
      apply(edit lines[line.number], best.spread, margin)
    }
  }
}

fn stretched_lines(lines: [Line], metrics: Metrics) -> List<Stretched> {
  var found = List<Stretched>()
  for number, line in lines {
    stretches = line.glyphs.filter(glyph => glyph.has_space_after).map(glyph => glyph.adjustment)
    if stretches.all(stretch => stretch == 0) { continue }
    found.push(Stretched { number, stretches, end: line.x + width_of(line, metrics) })
  }

  found
}

fn width_of(line: Line, metrics: Metrics) -> Length {
  line.natural_width(metrics) catch _ { panic("a line ends a letter's width past a coordinate") }
}

fn fit(line: Stretched, sharing: Sharing, ends: Tally) -> Fit? {
  gaps = line.stretches.size

  // The lower median, since the gaps that stand out are mostly wider, as after a sentence.
  usual = line.stretches.sorted()[(gaps - 1) / 2]

  // No real line is stretched by this much, and the limit keeps every position a Length.
  if usual.abs() > (1 << 54) / gaps { return none }

  if sharing is :unused {
    remainder = try room_to_margin(line, ends)
    return score(line, Spread { sharing, spare: usual * gaps + remainder, gaps })
  }

  // The usual stretch is either an equal part or one more. A few of the gaps that were given one
  // more may be hidden among those that stand out.
  var best: Fit? = none
  for part in [usual, usual - 1] {
    wider = line.stretches.count(stretch => stretch == part + 1)
    odd = gaps - wider - line.stretches.count(stretch => stretch == part)
    for hidden in 0..=min(odd, 3) {
      tried = score(line, Spread { sharing, spare: part * gaps + wider + hidden, gaps })
      if tried.misses == 0 { return tried }
      if best is not some(rival) or tried.misses < rival.misses { best = tried }
    }
  }

  best
}

// Where remainders go unused, lines end up to a unit for each gap short of the margin. So the
// margin is the furthest end within that reach that several lines have.
fn room_to_margin(line: Stretched, ends: Tally) -> Int? {
  for room in reverse 0..line.stretches.size {
    if ends.count(line.end + room) > 1 { return room }
  }

  none
}

fn score(line: Stretched, spread: Spread) -> Fit {
  var misses = 0
  for gap, stretch in line.stretches { misses += Int(stretch != spread.share(gap)) }
  Fit { spread, misses }
}

fn unused_room(spread: Spread) -> Int {
  if spread.sharing is :unused { spread.remainder() } else { 0 }
}

fn apply(edit line: Line, spread: Spread, margin: Length) {
  var gap = 0
  for edit glyph in line.glyphs {
    if not glyph.has_space_after { continue }
    glyph.adjustment -= spread.share(gap)
    gap += 1
  }

  line.justified = Justified { margin, sharing: spread.sharing }
}

// A line is placed by its center or its right end if far more lines share that than its left end.
pub fn find_alignments(edit lines: [Line], metrics: Metrics) {
  var anchors = List.filled(Align.all.size, Tally())
  for line in lines {
    if line.justified is not none { continue }
    width = width_of(line, metrics)
    for align in Align.all { anchors[Int(align)].add(line.x + align.offset(width)) }
  }

  for edit line in lines {
    if line.justified is not none { continue }
    (left, width) = (line.x, width_of(line, metrics))
    var to_beat = 2 * anchors[Int(Align.left)].count(left)
    for align in [Align.center, :right] {
      x = left + align.offset(width)
      count = anchors[Int(align)].count(x)
      if count > to_beat { (line.align, line.x, to_beat) = (align, x, count) }
    }
  }
}
