// Stores where each line is on its page, and how far its letters are from its baseline.
import ./coder { Coder, Damaged }
import ./layout { Line, Metrics, Opening }
import ./numbers { Flag, Length, Recent }

pub fn code_lines<C: Coder>(edit coder: C, edit lines: [Line], metrics: Metrics) fails Damaged {
  var drops = List.filled(Opening.all.size, Recent(1)), starts = Recent(Opening.all.size)
  var above: Length = 0
  for edit line in lines {
    expected = match line.opens {
      :page => 0
      :stanza => above + 2 * metrics.line_spacing
      :line => above + metrics.line_spacing
    }

    wanted = Length.of(line.baseline - expected) else fail Damaged {}
    line.baseline = Length.of(expected + drops[Int(line.opens)].code(edit coder, 0, wanted))
      else fail Damaged {}
    line.x = starts.code(edit coder, Int(line.opens), line.x)
    above = line.baseline
  }
}

pub fn code_lifts<C: Coder>(edit coder: C, edit lines: [Line]) fails Damaged {
  var lifted_flags = [Flag(); 2], has_lifts = false, lifts = Recent(2)
  for edit line in lines {
    if line.glyphs.size == 1 { continue }  // A lone letter is its own baseline.
    any_lifted = line.glyphs.any(glyph => glyph.lift != 0)
    has_lifts = lifted_flags[Int(has_lifts)].code(edit coder, any_lifted)
    if not has_lifts { continue }
    for edit glyph in line.glyphs {
      glyph.lift = lifts.code(edit coder, Int(lifts.latest() == 0), glyph.lift)
    }
  }
}
