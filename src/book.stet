// A book as the press keeps it: pages of letters with exact coordinates, in drawing order.
//
// In a file, a line `page` begins each page, and each letter has a line such as `72.5 96 T`.

const max_digits = 15
pub const coordinate_limit = 1_000_000_000_000_000

// A whole number of the book's smallest unit. With two decimal places, 72.5 is 7250.
pub type Coordinate = Int where -coordinate_limit < it < coordinate_limit
pub type Places = Int where 0 <= it < max_digits

// White space isn't drawn, so the recovered text is free to use it between words and lines.
pub type Symbol = Char where it is not ' ' | '\t' | '\n' | '\r' | '\u{c}'

pub data Letter { symbol: Symbol, x: Coordinate, y: Coordinate }
pub data Book { places: Places = 0, pages: List<List<Letter>> = [] }

pub table Problem | message: Str {
  not_utf8        | "the line isn't UTF-8"
  bad_line        | "expected `page` or `X Y LETTER`"
  no_page         | "expected `page` before the first letter"
  bad_number      | "a coordinate has to be a decimal number, such as 72 or -3.25"
  too_many_digits | "a coordinate needs more than 15 digits, with the book's decimal places"
  bad_letter      | "a letter has to be one character"
}

pub data BadLine { number: Int, problem: Problem }

pub fn parse(input: [u8]) -> Book fails BadLine {
  var book = Book {}, number = 0
  for line in (input.strip_prefix("\u{feff}") else input).split('\n') {
    number += 1
    book.add_line(line) catch problem { fail BadLine { number, problem } }
  }

  book
}

fn Book.add_line(edit self, line: [u8]) fails Problem {
  text = line.utf8() else fail :not_utf8
  var fields = text.words()
  first = fields.next() else return
  match (fields.next(), fields.next(), fields.next()) {
    (none, _, _) if first == "page" => @pages.push([])
    (some(second), some(third), none) => @add_letter(first, second, third)
    else => fail :bad_line
  }
}

fn Book.add_letter(edit self, x_field: Str, y_field: Str, letter_field: Str) fails Problem {
  if @pages.is_empty() { fail :no_page }
  (x, x_places) = parse_decimal(x_field)
  (y, y_places) = parse_decimal(y_field)
  (symbol, size) = letter_field.bytes.decode_char(0) else fail :bad_letter
  if size != letter_field.size { fail :bad_letter }

  @require_places(max(x_places, y_places))
  letter = Letter { symbol, x: scale(x, @places - x_places), y: scale(y, @places - y_places) }
  @pages[@pages.size - 1].push(letter)
}

// Makes the book's unit small enough for a number with this many decimal places.
fn Book.require_places(edit self, places: Places) fails Problem {
  if places <= @places { return }
  added = places - @places
  for edit page in @pages {
    for edit letter in page {
      letter.x = scale(letter.x, added)
      letter.y = scale(letter.y, added)
    }
  }

  @places = places
}

fn scale(value: Coordinate, added_places: Places) -> Coordinate fails Problem {
  var scaled = value
  for _ in 0..added_places {
    scaled = Coordinate.of(scaled * 10) else fail :too_many_digits
  }

  scaled
}

// Returns the number without its point, and how many digits came after the point.
fn parse_decimal(field: Str) -> (Coordinate, Places) fails Problem {
  (whole, fraction) = field.trim_prefix("-").cut('.')
  value = append_digits(0, whole)
  sign = if field.starts_with("-") { -1 } else { 1 }
  digits = fraction else return (sign * value, 0)
  (sign * append_digits(value, digits), Places.of(digits.size) else fail :too_many_digits)
}

fn append_digits(start: Coordinate, digits: Str) -> Coordinate fails Problem {
  if digits.is_empty() { fail :bad_number }
  var value = start
  for byte in digits.bytes {
    digit = byte.to_digit(10) else fail :bad_number
    value = Coordinate.of(value * 10 + digit) else fail :too_many_digits
  }

  value
}

// Returns the book's file, in which every coordinate has all of the book's decimal places.
pub fn Book.to_text(self) -> Text {
  var text = ""
  for page in @pages {
    text.add("page\n")
    for letter in page {
      add_decimal(edit text, letter.x, @places)
      text.push(' ')
      add_decimal(edit text, letter.y, @places)
      text.add(" {letter.symbol}\n")
    }
  }

  text
}

pub fn decimal(value: Int, places: Places) -> Text {
  var text = ""
  add_decimal(edit text, value, places)
  text
}

fn add_decimal(edit text: Text, value: Int, places: Places) {
  if places == 0 { return text.add_int(value) }
  unit = Int(10).pow(places)
  if value < 0 { text.push('-') }
  text.add("{value.abs() / unit}.{(value.abs() % unit).zero_pad(places)}")
}
