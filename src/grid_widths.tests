import ./infer { layout_of }
import ./press
import ./shapes { chinese_page, chinese_text, with_page }

test "beside English in the same type, full lines of Chinese need no spaces or corrections" {
  layout = layout_of(with_page(press.poem(), chinese_page()))
  expect layout.text().starts_with("{press.poem()}\u{c}")
  expect layout.text().replace(" ", "").ends_with("\u{c}{chinese_text().replace(" ", "")}\u{c}")
  for line in layout.lines {
    if line.page == 1 and line.glyphs.size > 2 {
      expect line.glyphs.all(glyph => glyph.adjustment == 0 and not glyph.has_space_after)
    }
  }
}
