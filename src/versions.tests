import ./archive { compress, decompress, read }
import ./archive_helpers { small_archive }
import ./framing { magic }
import ./layout { Align, Opening }
import ./press
import ./sharing { Sharing }

const example_pages: [u8] = embed "../examples/harbour.pages"
const example_packed: [u8] = embed "../examples/harbour.packed"

// If this fails, a change to a model has changed the format. The press's archives must stay
// readable.
test "a book that was compressed by the first version still comes back" {
  expect decompress(example_packed).to_text().bytes == example_pages
}

const layouts_packed: [u8] = embed "../examples/version1/layouts.packed"
const remainders_packed: [u8] = embed "../examples/version1/remainders.packed"

// test/versions.sh can only notice a change to a part of the format that its archives use.
test "the first version's archives have every kind of line" {
  contents = read(layouts_packed)
  lines = contents.layout.lines + read(remainders_packed).layout.lines
  for sharing in Sharing.all { expect lines.any(line => line.justified?.sharing == sharing) }
  for align in Align.all {
    for opens in Opening.all {
      expect lines.any(line => line.align == align and line.opens == opens)
    }
  }

  expect lines.any(line => line.tracking > 0) and lines.any(line => line.tracking < 0)
  expect lines.any(line => line.glyphs.any(glyph => glyph.lift != 0))
  expect contents.plan.is_rough.has(true) and contents.plan.rules.any((pair, _) => pair.2 == ' ')
  expect contents.layout.lines.any(line => {
    width = line.natural_width(contents.layout.metrics) catch _ { return false }
    line.justified is some(justified) and justified.margin < line.x + width
  })
}

const grains_packed: [u8] = embed "../examples/version2/grains.packed"

test "the second version's archive has lines of two grains" {
  lines = read(grains_packed).layout.lines
  for grain in [1, 10] { expect lines.any(line => line.justified?.grain == grain) }
}

test "the second version is only written for a book that needs it" {
  book = press.set(press.prose(300), press.Style { justified: :to_first })
  expect compress(book)[magic.size] == 1
  expect compress(press.in_finer_unit(book, 7))[magic.size] == 2
}

test "the third version is only written for a book that has types" {
  expect small_archive(has_types: false)[magic.size] == 1
  expect small_archive(has_types: true)[magic.size] == 3
}

test "the fourth version is only written for a book whose coordinates all end in zeros" {
  has_types = each(false, true)
  (plain, padded) = (small_archive(has_types), small_archive(has_types, added_zeros: 3))
  expect padded[magic.size..magic.size + 3] == [4, 3, plain[magic.size]]
}
