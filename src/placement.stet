// Stores where each line is on its page, how it was justified, and how far its letters are from its
// baseline.
import ./coder { Coder, Damaged }
import ./layout { Justified, Line, Metrics, Opening }
import ./numbers { Flag, Length, Recent, code_choice }
import ./sharing { Sharing }

pub fn code_lines<C: Coder>(edit coder: C, edit lines: [Line], metrics: Metrics) fails Damaged {
  var drops = List.filled(Opening.all.size, Recent(1)), starts = Recent(2 * Opening.all.size)
  var margins = Margins {}, above: Length = 0, follows_justified = false
  for number in 0..lines.size {
    ends_stanza = number + 1 == lines.size or lines[number + 1].opens is :stanza
    edit line = lines[number]
    expected = match line.opens {
      :page => 0
      :stanza => above + 2 * metrics.line_spacing
      :line => above + metrics.line_spacing
    }

    wanted = Length.of(line.baseline - expected) else fail Damaged {}
    error = drops[Int(line.opens)].code(edit coder, 0, wanted)
    line.baseline = Length.of(expected + error) else fail Damaged {}

    // An indent usually comes after the short line that ends a paragraph.
    line.x = starts.code(edit coder, 2 * Int(line.opens) + Int(follows_justified), line.x)
    if line.gap_count() > 0 {
      line.justified = margins.code(edit coder, line, ends_stanza, metrics)
    }

    above = line.baseline
    follows_justified = line.justified is not none
  }
}

const room_classes = 8
const sharing_count = Sharing.all.size

type Margins {
  recent: Recent = Recent(4),
  is_justified: [Flag; 4 * room_classes] = [Flag(); 4 * room_classes],
  was_justified: Bool = false,

  // Some typesetters take turns between two sharings. So each is predicted from the last that made
  // a difference, and from whether an odd number of lines have been justified since.
  sharings: List<[Flag; sharing_count - 1]> =
    List.filled(4 * sharing_count, [Flag(); sharing_count - 1]),
  last_sharing: Sharing = :first_gaps,
  is_odd_line: Bool = false,
}

fn Margins.code<C: Coder>(
  edit self,
  edit coder: C,
  line: Line,
  ends_stanza: Bool,
  metrics: Metrics,
) -> Justified? fails Damaged {
  // The more spaces would fit before the latest margin, the less likely the line is to reach it.
  end = line.natural_end(metrics)
  room = (@recent.latest() - end).abs() / max(metrics.space, 1)
  room_class = min(u64(room).bit_width(), room_classes - 1)
  edit flag = @is_justified[4 * room_class + 2 * Int(ends_stanza) + Int(@was_justified)]
  @was_justified = flag.code(edit coder, line.justified is not none)
  if not @was_justified { return none }

  // A letter that's only ever last, such as a hyphen, has no width, and so a margin of its own.
  has_no_width = metrics.width(line.glyphs[line.step_count()].symbol) == 0
  wanted = line.justified else Justified { margin: 0, sharing: :first_gaps }
  situation = 2 * Int(line.opens is :page) + Int(has_no_width)
  margin = @recent.code(edit coder, situation, wanted.margin)

  @is_odd_line = not @is_odd_line
  if (margin - end) % line.gap_count() != 0 {
    @code_sharing(edit coder, wanted.sharing, margin < end)
  }

  Justified { margin, sharing: @last_sharing }
}

fn Margins.code_sharing<C: Coder>(edit self, edit coder: C, sharing: Sharing, is_squeezed: Bool) {
  edit flags = @sharings[4 * Int(@last_sharing) + 2 * Int(@is_odd_line) + Int(is_squeezed)]
  @last_sharing = Sharing.all[code_choice(edit coder, edit flags, Int(sharing))]
  @is_odd_line = false
}

pub fn code_lifts<C: Coder>(edit coder: C, edit lines: [Line]) fails Damaged {
  var lifted_flags = [Flag(); 2], has_lifts = false, lifts = Recent(2)
  for edit line in lines {
    if line.glyphs.size == 1 { continue }  // A lone letter is its own baseline.
    any_lifted = line.glyphs.any(glyph => glyph.lift != 0)
    has_lifts = lifted_flags[Int(has_lifts)].code(edit coder, any_lifted)
    if not has_lifts { continue }
    for edit glyph in line.glyphs {
      glyph.lift = lifts.code(edit coder, Int(lifts.latest() == 0), glyph.lift)
    }
  }
}
