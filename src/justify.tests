import ./infer
import ./press { Leftover, Style }

table sharing_for(leftover: Leftover) -> Sharing? {
  :to_first    => :first_gaps
  :to_last     => :last_gaps
  :by_turns    => none
  :by_rounding => :rounded
  :dropped     => :unused
}

test "the margin and the way of sharing are found, and leave nothing to correct" {
  leftover = each(Leftover.all)
  book = press.set(press.prose(1200), Style { is_kerned: false, justified: leftover })
  layout = infer.layout_of(book)
  expect layout.typeset() == book
  expect layout.metrics.types[0].space == press.space
  expect layout.lines.all(line => line.glyphs.all(glyph => glyph.adjustment == 0))

  justified = layout.lines.filter_map(line => line.justified)
  expect justified.size > layout.lines.size / 2
  expect justified.all(line => line.margin == press.right_margin)
  if sharing_for(leftover) is some(sharing) {
    expect justified.all(line => line.sharing == sharing)
  }
}

fn adjustment_count(lines: [Line]) -> Int {
  lines.sum(line => line.glyphs.count(glyph => glyph.adjustment != 0))
}

type Times = Int where 1 <= it <= 1_000_000

test "the unit that a book is listed in doesn't change what's found" (
  seed: u64,
  leftover: Leftover,
  times: Times,
  origin: i16,
  nudge: (u16, u16)?,
) {
  as_set = press.set(press.prose(600, seed), Style { is_kerned: false, justified: leftover })
  var book = press.in_finer_unit(as_set, times)
  for edit page in book.pages {
    for edit letter in page { letter.x += origin }
  }

  // Moving one letter, by less than the typesetter's unit, changes the steps to it and from it.
  if nudge is some((at, amount)) { book.pages[0][at % 500].x += amount % times }
  nudges = Int(nudge is not none)

  (expected, found) = (infer.layout_of(as_set).lines, infer.layout_of(book).lines)
  expect adjustment_count(found) <= adjustment_count(expected) + 2 * nudges
  expect found.count(line => line.justified?.margin == press.right_margin * times + origin)
    >= expected.count(line => line.justified?.margin == press.right_margin) - nudges
}

test "a gap that was changed by hand leaves the rest of its line explained" {
  var book = press.set(press.prose(300), Style { is_kerned: false, justified: :to_first })
  first_word = infer.layout_of(book).lines[0].glyphs.find_where(glyph => glyph.has_space_after)
    else panic("the first line has a gap")
  for edit letter in book.pages[0][..first_word + 1] { letter.x -= 123 }

  line = infer.layout_of(book).lines[0]
  expect line.justified?.margin == press.right_margin
  expect line.glyphs.count(glyph => glyph.adjustment != 0) == 1
}

test "one wide gap in a ragged poem is a correction, and not a margin" {
  var book = press.set(press.poem())
  for edit letter in book.pages[0][..3] { letter.x -= 900 }
  expect infer.layout_of(book).lines.all(line => line.justified is none)
}

test "lines that are centered or flush right are placed by the point that they share" {
  (halves_before, align, x) = each((0, Align.left, 7200), (1, :center, 20_700), (2, :right, 34_200))

  // The last line shows how wide a full stop is.
  book = press.set(press.poem() + "Dr. Who", Style { is_kerned: false, halves_before })
  layout = infer.layout_of(book)
  expect layout.typeset() == book
  expect layout.lines.all(line => line.align == align and line.x == x)
}

test "squeezed lines are explained too" {
  var layout = infer.layout_of(press.set(press.prose(1200), Style { is_kerned: false }))
  margin = press.right_margin - 500
  sharing = each(Sharing.first_gaps, :last_gaps, :rounded, :rounded_down, :rounded_up)
  for edit line in layout.lines {
    if line.x + width_of(line, layout.metrics) > margin {
      line.justified = Justified { margin, sharing }
    }
  }

  found = infer.layout_of(layout.typeset())
  expect found.lines.count(line => line.justified is not none) > 10
  expect found.lines == layout.lines
}
