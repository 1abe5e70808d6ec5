import ./press

test "a file is read as pages of letters, in order" {
  letters: List<Letter> = [Letter { symbol: 'é', x: 9, y: -2 }, Letter { symbol: '7', x: 0, y: 4 }]
  expect parse("page\n9 -2 é\n0 4 7\npage\n") == Book { pages: [letters, []] }
  expect parse("") == Book {}
}

test "the file's own spacing isn't kept" {
  expect parse("\u{feff}page\r\n\n  007\t-0  a").to_text() == "page\n7 0 a\n"
}

test "every coordinate gets as many places as the most exact one" {
  expect parse("page\n1 -0.5 a\npage\n2.25 3 b\n").to_text()
    == "page\n1.00 -0.50 a\npage\n2.25 3.00 b\n"
}

test "fifteen digits are kept exactly" {
  text = each(
    "page\n999999999999999 -999999999999999 a\n",
    "page\n9.99999999999999 -0.00000000000001 a\n",
  )

  expect parse(text).to_text() == text
}

fn problem_in(line: Str) -> Problem? {
  _ = parse("page\n{line}") catch bad { return bad.problem }
  none
}

test problem_in {
  "1 2"                   => :bad_line
  "1 2 a b"               => :bad_line
  "page 2"                => :bad_line
  "type"                  => :bad_type
  "type Times Italic"     => :bad_type
  "type 1 a"              => :bad_type
  "type 10pt"             => :bad_type
  "Type a"                => :bad_line
  "type type"             => none
  "type page"             => none
  "1 2 ab"                => :bad_letter
  "1e3 2 a"               => :bad_number
  "1. 2 a"                => :bad_number
  "1 .5 a"                => :bad_number
  "--1 2 a"               => :bad_number
  "1000000000000000 2 a"  => :too_many_digits
  "0.000000000000001 0 a" => :too_many_digits
  "100000000000000 0.5 a" => :too_many_digits
}

test "a problem comes with its line's number" {
  expect parse("\n1 2 a") fails BadLine { number: 2, problem: :no_page }
  expect parse(concat(["page\n1 2 ", [0xff]])) fails BadLine { number: 2, problem: :not_utf8 }
  expect parse("page\n100000000000000 0 a\n0.5 0 b") fails BadLine {
    number: 3,
    problem: :too_many_digits,
  }
}

fn named_letters(book: Book) -> List<List<(Symbol, Int, Int, Text)>> {
  book.pages.map(
    page => page.map(
      letter => (
        letter.symbol,
        Int(letter.x),
        Int(letter.y),
        "{book.type_names.of(letter.type_id)}",
      )
    )
  )
}

test "any book can be written and read back" (generated: Book) {
  book = press.with_named_types(generated)
  read_back = parse(book.to_text())
  expect named_letters(read_back) == named_letters(book)
  if book.pages.any(page => not page.is_empty()) { expect read_back.places == book.places }
}

// A number as someone might write it, with zeros that it doesn't need.
data Spelled {
  is_negative: Bool,
  zeros: Int where 0 <= it < 20,
  whole: u16,
  decimals: List<Digit> where it.size <= 9,
}

type Digit = Int where 0 <= it <= 9

fn Spelled.text(self) -> Text {
  sign = if @is_negative { "-" } else { "" }
  point = if @decimals.is_empty() { "" } else { "." }
  "{sign}{"0".repeat(@zeros)}{@whole}{point}{@decimals.map(digit => "{digit}").join("")}"
}

fn Spelled.units(self, places: Int) -> Int {
  var units = Int(@whole)
  for place in 0..places { units = units * 10 + (@decimals.get(place) else 0) }
  if @is_negative { -units } else { units }
}

// What's proved of `parse` would also hold if it refused everything.
test "any list is accepted, however it's spaced and its numbers are written" (
  letters: List<(Spelled, Spelled, Symbol)>,
) {
  (gap, ending) = each((" ", "\n"), (" \t ", " \r\n\n"))
  lines = letters.map(((x, y, symbol)) => "{x.text()}{gap}{y.text()}{gap}{symbol}")
  places = letters.map(((x, y, _)) => max(x.decimals.size, y.decimals.size)).max() else 0
  page = letters.map(((x, y, symbol)) => Letter { symbol, x: x.units(places), y: y.units(places) })
  expect parse("page{ending}{lines.join(ending)}") == Book { places, pages: [page] }
}

test "a book whose letters are all plain has no trace of its type lines" {
  expect parse("type a\npage\ntype plain\n1 2 x\ntype b\npage\n") == parse("page\n1 2 x\npage\n")
}

type ListLine = page | letter | naming(NameIndex)
type NameIndex = Int where 0 <= it < 4

test "a type is named just before each letter that changes to it" (lines: List<ListLine>) {
  var listed = "", expected = "", named = "plain", last = "plain", used = Set<Text>()
  for line in lines {
    if line is :naming(which) {
      named = ["plain", "Plain", "italic", "Times-10.5_b"][which]
      listed.add("type {named}\n")
      continue
    }

    is_letter = line is :letter and not expected.is_empty()
    if is_letter and named != last {
      expected.add("type {named}\n")
      last = named
      if named != "plain" { used.add(named) }
    }

    listed.add(if is_letter { "1 2 a\n" } else { "page\n" })
    expected.add(if is_letter { "1 2 a\n" } else { "page\n" })
  }

  book = parse(listed)
  expect book.to_text() == expected and book.type_names.after_plain.size == used.size
}

fn joined(first: Str, more: Str) -> Text { parse(first).appended(more).to_text() }

test "appended pages come after the book's own, empty ones too" {
  expect joined("page\n1 2 a\npage\n", "page\npage\n3 4 b\npage\n")
    == "page\n1 2 a\npage\npage\npage\n3 4 b\npage\n"
  expect joined("page\n1.0 2.0 a\n", "") == "page\n1.0 2.0 a\n"
  expect joined("", "") == ""
}

test "what's appended is a list of its own" {
  first = "page\ntype title\n1 2 a\n"
  expect joined(first, "\u{feff}page\r\n3 4 b") == "{first}page\ntype plain\n3 4 b\n"
  expect joined(first, "type title\n\n3 4 b\n") fails BadLine { number: 3, problem: :no_page }
}

test "the longer book keeps its decimal places" {
  (earlier, written, kept) = each(
    ("1.000", "72", "72.000"),
    ("1.000", "-0.5", "-0.500"),
    ("1.000", "-82.1080", "-82.108"),
    ("1.000", "72.50000000000000000000", "72.500"),
    ("1.000", "999999999999", "999999999999.000"),
    ("1", "-70.00", "-70"),
    ("1", "999999999999999.0", "999999999999999"),
  )

  first = "page\n{earlier} {earlier} a\npage\n"
  expect joined(first, "page\n{written} {written} b\n") == "{first}page\n{kept} {kept} b\n"
}

test "a book with no letters takes the list's decimal places" {
  first = each("", "page\npage\n")
  expect joined(first, "page\n1 2.5 a\n3.250 4 b\n")
    == "{first}page\n1.000 2.500 a\n3.250 4.000 b\n"
}

test "a coordinate that the book's places can't hold is refused, and never rounded" {
  (earlier, written, problem) = each(
    ("1.000", "72.0005", Problem.too_exact),
    ("1.000", "-0.00010", Problem.too_exact),
    ("1.000", "72.00000000000000000001", Problem.too_exact),
    ("1", "0.5", Problem.too_exact),
    ("1.000", "1000000000000", Problem.too_many_digits),
    ("1.000", "1000000000000.0000", Problem.too_many_digits),
    ("1", "72.", Problem.bad_number),
    ("1", "72.0.0", Problem.bad_number),
    ("1.0", "72.x0", Problem.bad_number),
    ("1.0", "72.é", Problem.bad_number),
  )

  line = each("{written} 0 c", "0 {written} c")
  expect joined("page\n{earlier} 0 a\n", "page\n1 2 b\n{line}\n") fails BadLine {
    number: 3,
    problem,
  }
}

test "appending gives the book that the whole list does" (
  first: List<ListLine>,
  more: List<ListLine>,
) {
  earlier = list_of(first, "1.50 -2.00 a")
  later = list_of(more, "3.2500 4 b")
  as_joined = if first.has(:letter) { list_of(more, "3.25 4.00 b") } else { later }
  expect parse(earlier).appended(later) == parse("{earlier}type plain\n{as_joined}")
}

fn list_of(lines: [ListLine], letter_line: Str) -> Text {
  var listed = "page\n"
  for line in lines {
    listed.add(match line {
      :page => "page\n"
      :letter => "{letter_line}\n"
      :naming(which) => "type {["plain", "Plain", "italic", "title"][which]}\n"
    })
  }

  listed
}
