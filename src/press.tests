// A small typesetter that makes books for the tests. It shares nothing with the program's own.
import random
import ./book { Book, Letter }
import ./types { Name, Names }

const poem_bytes: [u8] = embed "../examples/harbour.txt"

pub fn poem() -> Text { poem_bytes.utf8_lossy() }

// Paragraphs of the poem's words in a random order, with each on one line.
pub fn prose(word_count: Int, seed: u64 = 1) -> Text {
  source = poem()
  words = source.words().list()
  var rng = random.new(seed), text = ""
  for i in 1..=word_count {
    text.add(words[rng.below(words.size)])
    text.add(if i == word_count or rng.below(50) == 0 { "\n" } else { " " })
  }

  text
}

pub const space = 250
pub const line_spacing = 1200
const left_margin = 7200
pub const right_margin = 34_200
const lines_per_page = 30

pub fn width(char: Char) -> Int {
  match char {
    ',' | '.' => 250
    'i' | 'j' | 'l' | 't' => 278
    'f' | 'r' | 'I' | '-' => 333
    'a' | 'c' | 'e' | 's' | 'z' => 444
    'm' | 'w' | 'A'..='Z' => 722
    else => 500 + Int(char) % 7
  }
}

// The letters and digits of Times, whose proportions the program takes to be usual.
pub fn times_widths() -> Map<Char, Int> {
  var widths = Map<Char, Int>()
  for (thousandths, letters) in [
    (278, "ijlt"),
    (333, "frI"),
    (389, "sJ"),
    (444, "acez"),
    (500, "bdghknopquvxy0123456789"),
    (556, "FPS"),
    (611, "ELTZ"),
    (667, "BCR"),
    (722, "wADGHKNOQUVXY"),
    (778, "m"),
    (889, "M"),
    (944, "W"),
  ] {
    for char in letters.chars { widths[char] = thousandths }
  }

  widths
}

pub table kern(first: Char, second: Char) -> Int {
  'T' | 'o' => -80
  'a' | 'v' => -20
  'w' | 'a' => -10
  'r' | 'e' => 15
  'e' | ',' => -35
  _   | _   => 0
}

// What's done with the units of spare room that don't divide evenly among a line's gaps.
pub type Leftover = to_first | to_last | by_turns | by_rounding | dropped

pub data Style {
  is_kerned: Bool = true,
  justified: Leftover? = none,
  margin: Int = right_margin,
  line_spacing: Int = line_spacing,

  // Widths in place of the font's own.
  widths: Map<Char, Int> = Map(),

  // Kerns besides the usual ones. The second of a pair may be a space.
  more_kerns: Map<(Char, Char), Int> = Map(),

  // How many halves of a line's spare room go on its left: 1 centers it, and 2 sets it flush right.
  halves_before: Int = 0,

  // The size of each type, in hundredths of the font's own.
  sizes: List<Int> = [100],
}

const first_mark = 0xe000

// Put in a word, this sets the rest of that word in a type. Every word begins in plain.
pub fn mark(type_id: Int) -> Char {
  Char.of(u32(first_mark + type_id)) else panic("no such type")
}

fn type_marked_by(char: Char) -> Int? {
  if Int(char) >= first_mark { Int(char) - first_mark } else { none }
}

// Sets every word of a text in one type. The last line gets no line end.
pub fn in_type(type_id: Int, text: Str) -> Text {
  text.lines().map(line => line.words().map(word => "{mark(type_id)}{word}").join(" ")).join("\n")
}

// Sets three words in every twenty in type 1. The gap after them has its space, or else plain's.
pub fn with_phrases(text: Str, ends_before_gap: Bool) -> Text {
  ending = if ends_before_gap { "{mark(0)}" } else { "" }
  var marked = ""
  for line in text.lines() {
    for at, word in line.words().list() {
      marked.add(match at % 20 {
        5 | 6 => "{mark(1)}{word} "
        7 => "{mark(1)}{word}{ending} "
        else => "{word} "
      })
    }

    marked.add("\n")
  }

  marked
}

pub fn unmarked(text: Str) -> Text {
  text.char_list().filter(char => type_marked_by(char) is none).map(char => "{char}").join("")
}

pub fn Style.scaled(self, type_id: Int, length: Int) -> Int { length * @sizes[type_id] / 100 }

// No two types are in quite the same proportions.
pub fn Style.width(self, type_id: Int, char: Char) -> Int {
  @scaled(type_id, (@widths.get(char) else width(char)) + Int(char) * type_id % 23)
}

fn Style.kern(self, type_id: Int, first: Char, second: Char) -> Int {
  usual = if @is_kerned { kern(first, second) } else { 0 }
  @scaled(type_id, usual + (@more_kerns.get((first, second)) else 0))
}

data TypeLine { words: List<Text> = [], is_full: Bool = false }

// Sets each line of the text as a line of type, or as a paragraph if it's too long.
pub fn set(text: Str, style: Style = Style {}) -> Book {
  var book = Book { type_names: type_names(style.sizes.size) }, full_lines = 0
  for number, line in break_lines(text, style) {
    if number % lines_per_page == 0 { book.pages.push([]) }
    y = 9000 + number % lines_per_page * style.line_spacing
    spare = style.margin - left_margin - natural_width(line.words, style)
    gaps = line.words.size - 1
    var x = left_margin + spare * style.halves_before / 2
    for gap, word in line.words {
      x = set_word(edit book.pages[book.pages.size - 1], word, x, y, style) + gap_after(word, style)
      if line.is_full and gaps > 0 and style.justified is some(leftover) {
        x += stretch(leftover, spare, gaps, gap, full_lines)
      }
    }

    full_lines += Int(line.is_full)
  }

  book
}

fn stretch(leftover: Leftover, spare: Int, gaps: Int, gap: Int, line_number: Int) -> Int {
  if leftover is :by_turns {
    return stretch(if line_number % 2 == 0 { :to_first } else { :to_last }, spare, gaps, gap, 0)
  }

  if leftover is :by_rounding {
    return (2 * spare * (gap + 1) + gaps) / (2 * gaps) - (2 * spare * gap + gaps) / (2 * gaps)
  }

  gets_one_more = leftover is :to_first and gap < spare % gaps
    or leftover is :to_last and gaps - 1 - gap < spare % gaps
  spare / gaps + Int(gets_one_more)
}

fn break_lines(text: Str, style: Style) -> List<TypeLine> {
  var lines = List<TypeLine>()
  for paragraph in text.lines() {
    var words = List<Text>(), x = left_margin
    for word in paragraph.words() {
      if x + word_width(word, style) > style.margin {
        lines.push(TypeLine { words: replace(edit words, []), is_full: true })
        x = left_margin
      }

      words.push(word)
      x += word_width(word, style) + gap_after(word, style)
    }

    lines.push(TypeLine { words })
  }

  lines
}

fn natural_width(words: [Text], style: Style) -> Int {
  last = words.last() else return 0
  words.sum(word => word_width(word, style) + gap_after(word, style)) - gap_after(last, style)
}

fn gap_after(word: Str, style: Style) -> Int {
  last = word.char_list().last() else panic("a word has a letter")
  type_id = word.char_list().filter_map(char => type_marked_by(char)).last() else 0
  style.scaled(type_id, space) + style.kern(type_id, last, ' ')
}

fn word_width(word: Str, style: Style) -> Int {
  var scratch = List<Letter>()
  set_word(edit scratch, word, 0, 0, style)
}

// Returns where the word ends.
fn set_word(edit page: List<Letter>, word: Str, start: Int, y: Int, style: Style) -> Int {
  var x = start, last = ' ', type_id = 0
  for char in word.chars {
    if type_marked_by(char) is some(next) {
      (type_id, last) = (next, ' ')  // Letters of two types aren't kerned.
      continue
    }

    x += style.kern(type_id, last, char)
    page.push(Letter { symbol: char, x, y, type_id })
    x += style.width(type_id, char)
    last = char
  }

  x
}

// The same book, listed in a unit that's this many times finer than the one it was set in.
pub fn in_finer_unit(take book: Book, times: Int) -> Book {
  for edit page in book.pages {
    for edit letter in page { (letter.x, letter.y) = (letter.x * times, letter.y * times) }
  }

  book
}

// A generated book's letters have any numbers for their types, which no list could give them.
pub fn with_named_types(take book: Book) -> Book {
  for edit page in book.pages {
    for edit letter in page { letter.type_id %= book.type_names.count() }
  }

  book
}

// Names for this many types, of which the first is plain.
pub fn type_names(count: Int) -> Names {
  Names { after_plain: List.filled_by(count - 1, at => Name("type-{at + 1}")) }
}

// A poem whose letters are thrown anywhere on one page, in no order.
pub fn scattered(seed: u64) -> Book {
  var rng = random.new(seed), letters = List<Letter>()
  for char in poem().chars {
    if char.is_space() { continue }
    letters.push(Letter { symbol: char, x: rng.below(1 << 16), y: rng.below(1 << 16) })
  }

  Book { pages: [letters] }
}

// Letters of three kinds that are mostly close together, so that they form lines, words and ties.
pub data Stroke { kind: Int where 0 <= it < 3, dx: i8, dy: Int where -2 <= it <= 2 }

pub fn doodle(strokes: [Stroke]) -> Book {
  var x = 0, y = 0, letters = List<Letter>()
  for stroke in strokes {
    x = if stroke.dx < -2 { 0 } else { x + stroke.dx }
    y += stroke.dy * stroke.dy * stroke.dy
    letters.push(Letter { symbol: ['a', ',', 'é'][stroke.kind], x, y })
  }

  Book { pages: [letters] }
}

pub data TypedStroke { stroke: Stroke, type_id: Int where 0 <= it < 3 }

pub fn typed_doodle(strokes: [TypedStroke]) -> Book {
  var book = doodle(strokes.map(typed => typed.stroke))
  book.type_names = type_names(3)
  for at, edit letter in book.pages[0] { letter.type_id = strokes[at].type_id }
  book
}
