// Where a layout puts each letter, in exact arithmetic. Typesetting is proved to follow this, and
// each inference to leave it as it was.
part of layout

// What typesetting relies on, even in a layout that was read from a forged file.
pub spec fn Layout.is_sound(self) -> Bool {
  @metrics.types.size == @type_names.count()
    and every line in @lines { line.page < @page_count and line.is_sound(@metrics) }
}

pub spec fn Metrics.has(self, type_id: Int, symbol: Symbol) -> Bool {
  @types.get(type_id) is some(own) and own.widths.has(symbol)
}

// Whether no symbol has lost its entry.
pub spec fn Metrics.has_all_of(self, earlier: Metrics) -> Bool {
  every id, own in earlier.types {
    every symbol, _ in own.widths { @has(id, symbol) }
  }
}

pub spec fn Metrics.width_of(self, type_id: Int, symbol: Symbol) -> Int {
  own = @types.get(type_id) else return 0
  own.widths.get(symbol) else 0
}

pub spec fn Metrics.space_of(self, type_id: Int) -> Int { @types.get(type_id)?.space else 0 }

pub spec fn Line.is_sound(self, metrics: Metrics) -> Bool {
  @glyphs.size > 0
    and (every glyph in @glyphs { metrics.has(glyph.type_id, glyph.symbol) })
    and (@justified is none or @glyphs.any(glyph => glyph.has_space_after))
}

pub spec fn Line.has_types(self, type_count: Int) -> Bool {
  every glyph in @glyphs { glyph.type_id < type_count }
}

pub spec fn have_types(lines: [Line], type_count: Int) -> Bool {
  every line in lines { line.has_types(type_count) }
}

// Whether the lines have the same words and margins, whatever their other lengths.
pub spec fn read_alike(lines: [Line], others: [Line]) -> Bool {
  lines.size == others.size and every at, line in lines { line.reads_like(others[at]) }
}

pub spec fn Line.reads_like(self, other: Line) -> Bool {
  @page == other.page
    and @justified == other.justified
    and @glyphs.size == other.glyphs.size
    and every at, glyph in @glyphs {
      glyph.symbol == other.glyphs[at].symbol
        and glyph.type_id == other.glyphs[at].type_id
        and glyph.has_space_after == other.glyphs[at].has_space_after
    }
}

// How far the pen has moved after a line's first glyphs, if it isn't justified.
pub spec fn Line.advance(self, metrics: Metrics, count: Int) -> Int {
  if not (0 < count <= @glyphs.size) { return 0 }
  glyph = @glyphs[count - 1]
  space = if glyph.has_space_after { metrics.space_of(glyph.type_id) } else { 0 }
  @advance(metrics, count - 1)
    + metrics.width_of(glyph.type_id, glyph.symbol)
    + glyph.adjustment
    + space
    + @tracking
}

pub spec fn Line.exact_width(self, metrics: Metrics) -> Int {
  @advance(metrics, @glyphs.size) - @tracking
}

pub spec fn Line.gaps_before(self, at: Int) -> Int {
  @glyphs[..at.clamp(0, @glyphs.size)].count(glyph => glyph.has_space_after)
}

// The x of the glyph at an index.
pub spec fn Line.pen(self, metrics: Metrics, at: Int) -> Int {
  width = @exact_width(metrics)
  offset = match @align {
    :left => 0
    :center => width.ceil_div(2)
    :right => width
  }

  stretch = if @justified is some(justified) {
    justified.sharing.given(
      justified.margin - @x - width,
      @gaps_before(@glyphs.size),
      justified.grain,
      @gaps_before(at),
    )
  } else {
    0
  }

  @x - offset + @advance(metrics, at) + stretch
}

// Whether every start of the line is narrower than the limit.
pub spec fn Line.is_within(self, metrics: Metrics, limit: Int) -> Bool {
  every count in 0..=@glyphs.size { (@advance(metrics, count) - @tracking).abs() < limit }
}

// Whether the line's widths are all Lengths, and its letters' places are all Coordinates.
pub spec fn Line.can_be_set(self, metrics: Metrics) -> Bool {
  @is_sound(metrics) and @is_within(metrics, length_limit) and every at, glyph in @glyphs {
    is_coordinate(@pen(metrics, at)) and is_coordinate(@baseline + glyph.lift)
  }
}

spec fn is_coordinate(value: Int) -> Bool { value.abs() < book.coordinate_limit }

pub spec fn Line.letters(self, metrics: Metrics) -> [Letter] {
  range_list(0, @glyphs.size).map(at => {
    (x, y) = (@pen(metrics, at), @baseline + @glyphs[at].lift)
    Letter {
      symbol: @glyphs[at].symbol,
      x: if is_coordinate(x) { x } else { 0 },
      y: if is_coordinate(y) { y } else { 0 },
      type_id: @glyphs[at].type_id,
    }
  })
}

pub spec fn letters_on(page: Int, lines: [Line], metrics: Metrics) -> [Letter] {
  last = lines.last() else return []
  letters_on(page, lines[..lines.size - 1], metrics)
    + if last.page == page { last.letters(metrics) } else { [] }
}

// Whether the line can be typeset, and gives the same letters on the same page as the other.
pub spec fn Line.stands_for(self, other: Line, metrics: Metrics) -> Bool {
  @can_be_set(metrics)
    and @page == other.page
    and @baseline == other.baseline
    and @letters(metrics) == other.letters(metrics)
}

// A line that's placed by its left end, with every step as it was measured. It leaves half of a
// Length's range for justifying.
pub spec fn Line.is_as_measured(self, metrics: Metrics) -> Bool {
  @can_be_set(metrics)
    and @align is :left
    and @justified is none
    and @is_within(metrics, length_limit / 4)
    and is_coordinate(@x)
    and every glyph in @glyphs { glyph.adjustment.abs() < length_limit / 2 }
}

// Whether the differences between the lines' baselines are Lengths, as their widths are.
pub spec fn can_be_stored(lines: [Line], metrics: Metrics) -> Bool {
  metrics.line_spacing.abs() < distance_limit
    and every line in lines { line.can_be_set(metrics) and is_coordinate(line.baseline) }
}
