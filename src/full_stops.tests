import ./infer { layout_of }
import ./press
import ./shapes { Contents, FewWords, contents_page, with_page }

fn cut_from(xs: [Int]) -> List<Int> {
  cut_leaders(xs.map(x => Letter { symbol: '.', x, y: 0 })).map(letter => Int(letter.x))
}

test cut_from {
  [0, 5, 10]                => [0, 5, 10]
  [0, 5, 10, 15]            => [0]
  [0, 5, 10, 16]            => [0, 5, 10, 16]
  [0, 3, 8, 13, 18, 23, 30] => [0, 3, 30]
  [0, 2, 4, 6, 16, 26, 36]  => [0]
  [15, 10, 5, 0]            => [15, 10, 5, 0]
}

test "a book reads as it does with each leader cut to its first dot" (
  contents: Contents,
  word_count: FewWords,
  justified: press.Leftover?,
) {
  text = press.prose(word_count, contents.seed)
  whole = layout_of(with_page(text, contents_page(contents, contents.dots), justified))
  cut = layout_of(with_page(text, contents_page(contents, 1), justified))
  expect whole.lines.map(line => line.tracking) == cut.lines.map(line => line.tracking)

  var shortened = whole.text()
  for gap in ["", " "] {
    shortened = shortened.replace("." + "{gap}.".repeat(contents.dots - 1), ".")
  }

  expect shortened == cut.text()
}

test "a gap between a leader's dots is a space if it's wide enough, even with no other full stop" {
  text = each(press.poem(), press.poem().replace(".", ""))
  (step, gap) = each((250, ""), (278, ""), (444, " "), (500, " "), (1000, " "))
  is_numbered = each(false, true)
  contents = Contents {
    seed: 1,
    entries: 20,
    step,
    dots: each(4, 30),
    is_numbered,
    type_id: each(0, 1),
  }

  layout = layout_of(with_page(text, contents_page(contents, contents.dots)))

  titles = press.prose(80).replace(".", "")
  var expected = "{text}\u{c}"
  for number, title in titles.words().list().chunks(4).list() {
    folio = if is_numbered { " {number % 9 + 1}" } else { "" }
    expected.add("{title.join(" ")} .{"{gap}.".repeat(contents.dots - 1)}{folio}\n")
  }

  expect layout.text() == "{expected}\u{c}"
  expect layout.lines.all(line => line.tracking == 0)
}

test "the gap before a leader isn't taken for the stretch of a justified line" {
  text = "the tide goes out, the boats lean over\non the mud and wait along the wall\n"
  var page = List<Letter>()
  for number, title in ["tide, boats", "boats, mud", "mud, wall"] {
    y = 9000 + number * press.line_spacing
    page.append(press.set(title).pages[0].map(letter => Letter { ..letter, y }))
    for at in 0..4 { page.push(Letter { symbol: '.', x: 15_000 + at * 1000, y }) }
  }

  expect layout_of(with_page(text, page)).text()
    == "{text}\u{c}tide, boats . . . .\nboats, mud . . . .\nmud, wall . . . .\n\u{c}"
}
