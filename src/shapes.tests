// Pages for the tests that aren't plain verse or prose. Like the typesetter in press.tests, this
// shares nothing with the program's own code.
import random
import ./book { Book, Letter }
import ./press

// A text as the typesetter sets it, and then one more page.
pub fn with_page(text: Str, page: [Letter], justified: press.Leftover? = none) -> Book {
  var book = press.set(text, press.Style { justified, sizes: [100, 100] })
  book.pages.push(copy page)
  book
}

// Few enough that another page could outvote them.
pub type FewWords = Int where 20 <= it <= 400

pub data Contents {
  seed: u64,
  entries: Int where 1 <= it <= 20,
  step: Int where 100 <= it <= 1500,
  dots: Int where 4 <= it <= 60,
  is_numbered: Bool,
  type_id: Int where 0 <= it < 2,  // The dots' own.
}

// Each title has its dots from the next multiple of their step, and perhaps a number far beyond.
pub fn contents_page(contents: Contents, dots: Int) -> List<Letter> {
  words = press.prose(4 * contents.entries, contents.seed).replace(".", "")
  var page = List<Letter>()
  for number, title in words.words().list().chunks(4).list() {
    y = 9000 + number * press.line_spacing
    letters = press.set(title.join(" ")).pages[0]
    page.append(letters.map(letter => Letter { ..letter, y }))
    start = (letters[letters.size - 1].x + 1000).round_up(contents.step)
    for at in 0..dots {
      page.push(Letter { symbol: '.', x: start + at * contents.step, y, type_id: contents.type_id })
    }

    if contents.is_numbered {
      page.push(Letter { symbol: Char("123456789"[number % 9]), x: 120_000, y })
    }
  }

  page
}

pub data Grid {
  lines: Int where 3 <= it <= 40,
  columns: Int where 8 <= it <= 40,
  step: Int where 100 <= it <= 3000,
  drop: Int where 300 <= it <= 3000,
  alphabet: Int where 0 <= it < 4,
  type_id: Int where 0 <= it < 2,
}

pub fn grid_page(grid: Grid) -> List<Letter> {
  symbols = ["silence", "o", "THESEA.", "潮落港空船斜泥上"][grid.alphabet].char_list()
  List.filled_by(grid.lines * grid.columns, at => Letter {
    symbol: symbols[at % symbols.size],
    x: 7200 + at % grid.columns * grid.step,
    y: 9000 + at / grid.columns * grid.drop,
    type_id: grid.type_id,
  })
}

// Every letter is as wide as a space.
pub fn typewritten(text: Str) -> List<Letter> {
  var page = List<Letter>()
  for number, line in text.lines() {
    for at, symbol in line.char_list() {
      if symbol != ' ' {
        page.push(Letter { symbol, x: at * 600, y: number * press.line_spacing })
      }
    }
  }

  page
}

// Stanzas of full lines, each with a short one at its end, under a title with wide gaps.
pub fn chinese_text() -> Text {
  var rng = random.new(1), text = ""
  for _ in 0..20 {
    for length in [2, 0, 16, 16, 16, 16, 5, 0] {
      for at in 0..length {
        if length == 2 and at == 1 { text.push(' ') }
        text.push_char(Char.of(u32(0x4e00 + rng.below(40))) else panic("it's a character"))
      }

      text.push('\n')
    }
  }

  text.trim_suffix("\n")
}

pub fn chinese_page() -> List<Letter> {
  typewritten(chinese_text())
    .map(letter => Letter { ..letter, x: letter.x * 2, y: letter.y * 3 / 2 })
}
