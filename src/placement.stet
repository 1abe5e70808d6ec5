// Stores where each line is on its page, how it was justified or letterspaced, how far its
// letters are from its baseline, and how they're adjusted where it changes type.
import ./coder { Coder, Damaged }
import ./layout { Align, Justified, Line, Metrics, Opening, can_be_stored, read_alike }
import ./numbers { Flag, Length, Recent, code_choice, distance_limit }
import ./sharing { Grain, Sharing }

// Without `has_grains`, every justified line has a grain of one unit.
pub fn code_lines<C: Coder>(edit coder: C, edit lines: [Line], metrics: Metrics, has_grains: Bool)
    fails Damaged {
  proved require every line in lines { line.is_sound(metrics) }
  claim every at, line in lines { line.is_sound(metrics) and line.page == (old lines)[at].page }
  claim if (old coder).is_writing() and can_be_stored(old lines, metrics) { succeeds }

  var baselines = Baselines {}, anchors = Anchors {}, margins = Margins { has_grains }
  var follows_justified = false
  for number in 0..lines.size {
    invariant every at, each in lines {
      each.is_sound(metrics) and each.page == (old lines)[at].page
    }

    invariant if coder.is_writing() and can_be_stored(old lines, metrics) {
      baselines.latest.abs() < distance_limit
    }

    ends_stanza = number + 1 == lines.size or lines[number + 1].opens is :stanza
    edit line = lines[number]
    line.baseline = baselines.code(edit coder, line, metrics.line_spacing)
    (line.align, line.x) = anchors.code(edit coder, line, follows_justified)
    if line.align is :left and line.gap_count() > 0 {
      line.justified = margins.code(edit coder, line, ends_stanza, metrics)
    }

    follows_justified = line.justified is not none
  }
}

const opening_count = Opening.all.size

type Baselines { errors: List<Recent> = List.filled(opening_count, Recent(1)), latest: Length = 0 }
  claim @errors.size == opening_count and every each in @errors { each.tells_apart(1) }

fn Baselines.code<C: Coder>(edit self, edit coder: C, line: Line, line_spacing: Length) -> Length
    fails Damaged {
  expected = match line.opens {
    :page => 0
    :stanza => @latest + 2 * line_spacing
    :line => @latest + line_spacing
  }

  wanted = Length.of(line.baseline - expected) else fail Damaged {}
  error = @errors[Int(line.opens)].code(edit coder, 0, wanted)
  @latest = Length.of(expected + error) else fail Damaged {}
  @latest
}

const align_count = Align.all.size

type Anchors {
  aligns: List<[Flag; align_count - 1]> =
    List.filled(opening_count * align_count, [Flag(); align_count - 1]),
  last_align: Align = :left,
  positions: List<Recent> = List.filled(align_count, Recent(2 * opening_count)),
}
  claim @aligns.size == opening_count * align_count and @positions.size == align_count
  claim every each in @positions { each.tells_apart(2 * opening_count) }

fn Anchors.code<C: Coder>(
  edit self,
  edit coder: C,
  line: Line,
  follows_justified: Bool,
) -> (Align, Length) fails Damaged {
  edit flags = @aligns[align_count * Int(line.opens) + Int(@last_align)]
  @last_align = Align.all[code_choice(edit coder, edit flags, Int(line.align))]

  // An indent usually comes after the short line that ends a paragraph.
  situation = 2 * Int(line.opens) + Int(follows_justified)
  (@last_align, @positions[Int(@last_align)].code(edit coder, situation, line.x))
}

const room_classes = 8
const sharing_count = Sharing.all.size

type Margins {
  recent: Recent = Recent(4),
  is_justified: [Flag; 4 * room_classes] = [Flag(); 4 * room_classes],
  was_justified: Bool = false,
  has_grains: Bool,
  grains: Recent = Recent(1),

  // Some typesetters take turns between two sharings. So each is predicted from the last that made
  // a difference, and from whether an odd number of lines have been justified since.
  sharings: List<[Flag; sharing_count - 1]> =
    List.filled(4 * sharing_count, [Flag(); sharing_count - 1]),
  last_sharing: Sharing = :first_gaps,
  is_odd_line: Bool = false,
}
  claim @recent.tells_apart(4) and @grains.tells_apart(1) and @sharings.size == 4 * sharing_count

fn Margins.code<C: Coder>(
  edit self,
  edit coder: C,
  line: Line,
  ends_stanza: Bool,
  metrics: Metrics,
) -> Justified? fails Damaged {
  proved require line.is_sound(metrics) and line.gap_count() > 0

  // The more spaces would fit before the latest margin, the less likely the line is to reach it.
  end = line.x + line.natural_width(metrics)
  last = line.glyphs[line.step_count()]
  room = (@recent.latest() - end).abs() / max(metrics.types[last.type_id].space, 1)
  room_class = min(u64(room).bit_width(), room_classes - 1)
  edit flag = @is_justified[4 * room_class + 2 * Int(ends_stanza) + Int(@was_justified)]
  @was_justified = flag.code(edit coder, line.justified is not none)
  if not @was_justified { return none }

  // A letter that's only ever last, such as a hyphen, has no width, and so a margin of its own.
  has_no_width = metrics.width(last.type_id, last.symbol) == 0
  wanted = line.justified else Justified { margin: 0, sharing: :first_gaps }
  situation = 2 * Int(line.opens is :page) + Int(has_no_width)
  margin = @recent.code(edit coder, situation, wanted.margin)
  grain = if @has_grains {
    Grain.of(@grains.code(edit coder, 0, wanted.grain)) else fail Damaged {}
  } else {
    1
  }

  @is_odd_line = not @is_odd_line
  if (margin - end).floor_div(grain) % line.gap_count() != 0 {
    @code_sharing(edit coder, wanted.sharing, margin < end)
  }

  Justified { margin, sharing: @last_sharing, grain }
}

fn Margins.code_sharing<C: Coder>(edit self, edit coder: C, sharing: Sharing, is_squeezed: Bool) {
  edit flags = @sharings[4 * Int(@last_sharing) + 2 * Int(@is_odd_line) + Int(is_squeezed)]
  @last_sharing = Sharing.all[code_choice(edit coder, edit flags, Int(sharing))]
  @is_odd_line = false
}

// No rule covers these steps, but the same few adjustments tend to come back, as when a gap has the
// space of the type after it.
pub fn code_steps_between_types<C: Coder>(edit coder: C, edit lines: [Line]) fails Damaged {
  claim read_alike(lines, old lines)
  claim if (old coder).is_writing() { succeeds and lines == old lines }

  var amounts = Recent(2)
  for edit line in lines {
    for at in 0..line.step_count() {
      if line.pair(at) is not none { continue }
      edit glyph = line.glyphs[at]
      glyph.adjustment = amounts.code(edit coder, Int(glyph.has_space_after), glyph.adjustment)
    }
  }
}

pub fn code_lifts<C: Coder>(edit coder: C, edit lines: [Line]) fails Damaged {
  claim read_alike(lines, old lines)
  claim if (old coder).is_writing() { succeeds and lines == old lines }

  var lifted_flags = [Flag(); 2], has_lifts = false, lifts = Recent(2)
  for edit line in lines {
    if line.glyphs.size == 1 { continue }  // A lone letter is its own baseline.
    any_lifted = line.glyphs.any(glyph => glyph.lift != 0)
    has_lifts = lifted_flags[Int(has_lifts)].code(edit coder, any_lifted)
    if not has_lifts { continue }
    for edit glyph in line.glyphs {
      glyph.lift = lifts.code(edit coder, Int(lifts.latest() == 0), glyph.lift)
    }
  }
}

pub fn code_tracking<C: Coder>(edit coder: C, edit lines: [Line]) fails Damaged {
  claim read_alike(lines, old lines)
  claim if (old coder).is_writing() { succeeds and lines == old lines }

  var amounts = Recent(opening_count)
  for edit line in lines {
    if line.step_count() == 0 { continue }
    line.tracking = amounts.code(edit coder, Int(line.opens), line.tracking)
  }
}
