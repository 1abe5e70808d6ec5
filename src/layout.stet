// A book as its typesetter would describe it, and the typesetting that turns that into coordinates.
part proofs/layout

import ./book { Book, Coordinate, Letter, Places, Symbol }
import ./coder { Damaged }
import ./numbers { Length, distance_limit, length_limit }
import ./sharing { Grain, Sharing, Spread }
import ./types { Names, TypeId }

pub data Layout {
  places: Places = 0,
  page_count: Size = 0,
  lines: List<Line> = [],  // In drawing order.
  type_names: Names = Names {},
  metrics: Metrics = Metrics {},
}

pub data Metrics {
  types: List<TypeMetrics> = [TypeMetrics {}],  // For each of the book's names.
  line_spacing: Length = 0,
}

pub data TypeMetrics {
  widths: Map<Symbol, Length> = Map(),  // This has every symbol that's used in the type.
  space: Length = 0,                    // A gap has the space of the letter before it.
}

pub type Opening = page | stanza | line

pub type Align = left | center | right

// A run of letters that were drawn from left to right. It has at least one.
pub data Line {
  page: Size,
  opens: Opening,
  glyphs: List<Glyph>,
  align: Align = :left,
  x: Length = 0,  // Where its left end, its center or its right end is.
  baseline: Length = 0,
  tracking: Length = 0,  // What's added between all of its letters, as in a letterspaced title.
  justified: Justified? = none,  // Only a line with a gap that's aligned left can be.
}

// The room that's left between the line's natural end and the margin is spread across its gaps.
pub data Justified { margin: Length, sharing: Sharing, grain: Grain = 1 }

pub data Glyph {
  symbol: Symbol,
  type_id: TypeId = types.plain,
  has_space_after: Bool,

  // What's added to the step to the next letter, whether by a rule for the pair or by hand.
  adjustment: Length = 0,

  // How far the letter is from the baseline.
  lift: Length = 0,
}

// A letter and what follows it, which is another letter or a space, in one type.
pub type Pair = (TypeId, Char, Char)

pub fn Line.step_count(self) -> Int { @glyphs.size - 1 }

// Returns none for a step to a letter of another type, even across a space.
pub fn Line.pair(self, at: Int) -> Pair? {
  (glyph, next) = (@glyphs[at], @glyphs[at + 1])
  if next.type_id != glyph.type_id { return none }
  (glyph.type_id, glyph.symbol, if glyph.has_space_after { ' ' } else { next.symbol })
}

pub fn Metrics.width(self, type_id: TypeId, symbol: Symbol) -> Length {
  proved require @has(type_id, symbol)

  @types[type_id].width(symbol)
}

pub fn TypeMetrics.width(self, symbol: Symbol) -> Length {
  proved require @widths.has(symbol)

  @widths.get(symbol) else panic("every symbol in the book has a width")
}

// Has a width of zero for each symbol that the lines have in each type.
pub fn Metrics.blank(lines: [Line], type_count: Size) -> Metrics {
  proved require have_types(lines, type_count)
  claim result.types.size == type_count and every line in lines {
    every glyph in line.glyphs { result.has(glyph.type_id, glyph.symbol) }
  }

  var metrics = Metrics { types: List.filled(type_count, TypeMetrics {}) }
  for line in lines {
    for glyph in line.glyphs { metrics.types[glyph.type_id].widths[glyph.symbol] = 0 }
  }

  metrics
}

// How far the pen moves after drawing a glyph.
fn Metrics.step(self, glyph: Glyph) -> Int {
  proved require @has(glyph.type_id, glyph.symbol)

  space = if glyph.has_space_after { @types[glyph.type_id].space } else { 0 }
  @width(glyph.type_id, glyph.symbol) + glyph.adjustment + space
}

pub fn Line.gap_count(self) -> Size { @glyphs.count(glyph => glyph.has_space_after) }

// How wide the line would be if it weren't justified. This counts every adjustment, so a kern
// that's made by hand is one correction, and doesn't disturb the prediction of the line's gaps or
// its start.
pub fn Line.natural_width(self, metrics: Metrics) -> Length fails Damaged {
  proved require @is_sound(metrics)
  claim if succeeds { result == @exact_width(metrics) }
  claim if @is_within(metrics, length_limit) { succeeds }

  var width: Length = -@tracking  // There's none after the last letter.
  for at, glyph in @glyphs {
    invariant width == @advance(metrics, at) - @tracking

    width = Length.of(width + metrics.step(glyph) + @tracking) else fail Damaged {}
  }

  width
}

// How far a line's x is from its left end.
pub fn Align.offset(self, width: Length) -> Length {
  match self {
    :left => 0
    :center => width.ceil_div(2)
    :right => width
  }
}

fn Line.spread(self, natural_width: Length) -> Spread? {
  Justified { margin, sharing, grain } = try @justified
  Spread { sharing, spare: margin - @x - natural_width, gaps: @gap_count(), grain }
}

// Fails if a letter would be off the range of coordinates, as it never is in a book that was read.
pub fn Layout.typeset(self) -> Book fails Damaged {
  proved require @is_sound()
  claim never panics
  claim terminates
  claim if succeeds { result.is_sound() }
  claim if every line in @lines { line.can_be_set(@metrics) } {
    succeeds
      and result.places == @places
      and result.type_names == @type_names
      and result.pages.size == @page_count
      and every number, page in result.pages { page == letters_on(number, @lines, @metrics) }
  }

  var pages = List.filled(@page_count, List<Letter>())
  for done, line in @lines {
    invariant if every each in @lines { each.can_be_set(@metrics) } {
      every number, page in pages { page == letters_on(number, @lines[..done], @metrics) }
    }

    line.typeset(@metrics, edit pages[line.page])
  }

  Book { places: @places, pages, type_names: @type_names }
}

fn Line.typeset(self, metrics: Metrics, edit page: List<Letter>) fails Damaged {
  proved require @is_sound(metrics)
  claim if @can_be_set(metrics) { succeeds and page == old page + @letters(metrics) }

  width = @natural_width(metrics)
  spread = @spread(width)
  var pen = @x - @align.offset(width), gaps_done = 0
  for at, glyph in @glyphs {
    invariant if spread is not none { gaps_done == @gaps_before(at) }
    invariant pen == @pen(metrics, at)
    invariant page == old page + @letters(metrics)[..at]

    x = Coordinate.of(pen) else fail Damaged {}
    y = Coordinate.of(@baseline + glyph.lift) else fail Damaged {}
    page.push(Letter { symbol: glyph.symbol, x, y, type_id: glyph.type_id })
    pen = x + metrics.step(glyph) + @tracking
    if glyph.has_space_after and spread is some(spare) {
      pen += spare.share(gaps_done)
      gaps_done += 1
    }
  }
}

const page_end = '\u{c}'

// Returns the text as it would be typed, with a blank line before a stanza and a form feed after
// each page. If it shows types, `{NAME}` comes before each change, and the book's own `{` is
// doubled.
pub fn Layout.text(self, shows_types: Bool = false) -> Text {
  proved require @is_sound()
  claim never panics

  var text = "", pages_ended = 0, current = types.plain
  for line in @lines {
    for _ in pages_ended..line.page { text.push(page_end) }
    pages_ended = line.page
    if line.opens is :stanza { text.push('\n') }
    for glyph in line.glyphs {
      if shows_types {
        if glyph.type_id != current { text.add("\{{@type_names.of(glyph.type_id)}}") }
        if glyph.symbol == '{' { text.push('{') }
        current = glyph.type_id
      }

      text.push_char(glyph.symbol)
      if glyph.has_space_after { text.push(' ') }
    }

    text.push('\n')
  }

  for _ in pages_ended..@page_count { text.push(page_end) }
  text
}

// Undoes `text`. Every letter is plain and every length is zero, including each symbol's width.
pub fn Layout.from_text(text: Str) -> Layout fails Damaged {
  claim if succeeds { result.is_sound() }

  var layout = Layout {}, glyphs = List<Glyph>(), opens = Opening.page
  for char in text.chars {
    invariant every glyph in glyphs { layout.metrics.has(glyph.type_id, glyph.symbol) }
    invariant every line in layout.lines {
      line.is_sound(layout.metrics)
        and (line.page < layout.page_count or line.page == layout.page_count and opens is not :page)
    }

    match char {
      _ if char == page_end and glyphs.is_empty() => {
        layout.page_count += 1
        opens = :page
      }
      '\n' if glyphs.is_empty() and opens is :line => opens = :stanza
      '\n' if glyphs.last() is some(last) and not last.has_space_after => {
        layout.lines.push(Line { page: layout.page_count, opens, glyphs: copy glyphs })
        glyphs.clear()  // The copy has no spare room, which in a long book is a lot of memory.
        opens = :line
      }
      ' ' if not glyphs.is_empty() => glyphs[glyphs.size - 1].has_space_after = true
      else => {
        symbol = Symbol.of(char) else fail Damaged {}
        layout.metrics.types[types.plain].widths[symbol] = 0
        glyphs.push(Glyph { symbol, has_space_after: false })
      }
    }
  }

  if not glyphs.is_empty() or opens is not :page { fail Damaged {} }
  layout
}
