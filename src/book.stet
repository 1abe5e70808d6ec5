// A book as the press keeps it: pages of letters with exact coordinates, in drawing order.
//
// In a file, a line `page` begins each page, and each letter has a line such as `72.5 96 T`. A
// line such as `type italic` gives the type of the letters after it.
part proofs/book, proofs/book_writing, proofs/book_appending

import ./numbers { Length }
import ./types { Name, Names, Selection, TypeId }

const max_digits = 15
pub const coordinate_limit = 1_000_000_000_000_000

// A whole number of the book's smallest unit. With two decimal places, 72.5 is 7250.
pub type Coordinate = Int where -coordinate_limit < it < coordinate_limit
pub type Places = Int where 0 <= it < max_digits

// White space isn't drawn, so the recovered text is free to use it between words and lines.
pub type Symbol = Char where it is not ' ' | '\t' | '\n' | '\r' | '\u{c}'

pub data Letter { symbol: Symbol, x: Coordinate, y: Coordinate, type_id: TypeId = types.plain }
pub data Book { places: Places = 0, pages: List<List<Letter>> = [], type_names: Names = Names {} }

// Whether every letter's type has a name.
pub spec fn Book.is_sound(self) -> Bool {
  every page in @pages {
    every letter in page { letter.type_id < @type_names.count() }
  }
}

pub table Problem | message: Str {
  not_utf8        | "the line isn't UTF-8"
  bad_line        | "expected `page`, `type NAME` or `X Y LETTER`"
  no_page         | "expected `page` before the first letter"
  bad_number      | "a coordinate has to be a decimal number, such as 72 or -3.25"
  too_many_digits | "a coordinate needs more than 15 digits, with the book's decimal places"
  too_exact       | "a coordinate needs more decimal places than the archive's book has"
  bad_letter      | "a letter has to be one character"
  bad_type        | "expected one name: an ASCII letter, and up to 39 more, digits, `-`, `.` or `_`"
}

pub data BadLine { number: Int, problem: Problem }

// A list that's to follow another book is given that book's names, and perhaps its decimal places.
pub fn parse(input: [u8], known: Names = Names {}, fixed_places: Places? = none) -> Book
    fails BadLine {
  // The book has just the letters that are listed, each in its type and with exactly the value that
  // was written.
  claim if succeeds {
    reads_as(input, result, drops_zeros: fixed_places is not none) and result.is_sound()
  }

  claim if succeeds { result.type_names.keep(known) }
  claim if succeeds and fixed_places is some(places) { result.places == places }
  claim never panics

  var book = Book { places: fixed_places else 0, type_names: known }
  var selection = Selection(known), number = 0
  spec lines = lines_of(input)
  for line in (input.strip_prefix("\u{feff}") else input).split('\n') {
    invariant 0 <= number <= lines.size and _rest.remaining() == lines[number..]
    invariant entries_in(lines[..number]) is some(listing)
      and book.has_read(listing, selection, fixed_places)

    spec listing = entries_in(lines[..number]) else Listing { pages: [], type_name: "plain" }
    number += 1
    book.add_line(line, fixed_places, edit selection, proof_only(listing)) catch problem {
      fail BadLine { number, problem }
    }
  }

  book
}

// Returns the book with a list's pages after its own.
pub fn Book.appended(take self, input: [u8]) -> Book fails BadLine {
  proved require @is_sound()
  claim if succeeds { result.is_joined_from(old self, input) and result.is_sound() }
  claim never panics

  more = parse(input, @type_names, fixed_places: if @has_letters() { @places } else { none })
  Book { ..more, pages: @pages + more.pages }
}

fn Book.has_letters(self) -> Bool { @pages.any(page => not page.is_empty()) }

fn Book.add_line(
  edit self,
  line: [u8],
  fixed_places: Places?,
  edit selection: Selection,
  listing: ProofOnly<Listing>,
) fails Problem {
  proved require @has_read(listing, selection, fixed_places)
  claim if succeeds {
    with_line(listing, line) is some(now) and @has_read(now, selection, fixed_places)
  }

  text = line.utf8() else fail :not_utf8
  var fields = text.words()
  first = fields.next() else return
  match (fields.next(), fields.next(), fields.next()) {
    (some(name), none, _) if first == "type" => selection.select(Name.of(name) else fail :bad_type)
    _ if first == "type" => fail :bad_type
    (none, _, _) if first == "page" => @pages.push([])
    (some(second), some(third), none) =>
      @add_letter(first, second, third, fixed_places, edit selection, listing)
    else => fail :bad_line
  }
}

fn Book.add_letter(
  edit self,
  x_field: Str,
  y_field: Str,
  letter_field: Str,
  fixed_places: Places?,
  edit selection: Selection,
  listing: ProofOnly<Listing>,
) fails Problem {
  proved require @has_read(listing, selection, fixed_places)
  claim if succeeds {
    with_letter(listing, x_field, y_field, letter_field) is some(now)
      and @has_read(now, selection, fixed_places)
  }

  if @pages.is_empty() { fail :no_page }
  (x, x_places) = parse_decimal(x_field, fixed_places)
  (y, y_places) = parse_decimal(y_field, fixed_places)
  symbol = parse_symbol(letter_field)
  type_id = selection.use(edit @type_names)

  spec was = self
  @require_places(max(x_places, y_places))
  prove if fixed_places is none { @has_just(listing.pages, false) } by {
    scaling_keeps_values(was, self, listing.pages)
  }

  letter = Letter {
    symbol,
    x: scale(x, @places - x_places),
    y: scale(y, @places - y_places),
    type_id,
  }

  @pages[@pages.size - 1].push(letter)
}

fn parse_symbol(field: Str) -> Symbol fails Problem {
  claim if succeeds { "{result}" == field }

  var rest = field
  char = rest.next_char() else fail :bad_letter
  if not rest.is_empty() { fail :bad_letter }
  Symbol.of(char) else fail :bad_letter
}

// Makes the book's unit small enough for a number with this many decimal places.
fn Book.require_places(edit self, places: Places) fails Problem {
  claim if succeeds {
    @places == max(places, old @places) and @pages.size == old @pages.size
  }

  claim if succeeds {
    every at, page in @pages { is_scaled(page, (old @pages)[at], @places - old @places) }
  }

  if places <= @places { return }
  added = places - @places
  for edit page in @pages { scale_page(edit page, added) }

  @places = places
}

fn scale_page(edit page: [Letter], added_places: Places) fails Problem {
  claim if succeeds { is_scaled(page, old page, added_places) }

  for edit letter in page {
    letter.x = scale(letter.x, added_places)
    letter.y = scale(letter.y, added_places)
  }
}

fn scale(value: Coordinate, added_places: Places) -> Coordinate fails Problem {
  claim if succeeds { result == shifted(value, added_places) }

  var scaled = value
  for done in 0..added_places {
    invariant scaled == shifted(value, done)

    scaled = Coordinate.of(scaled * 10) else fail :too_many_digits
  }

  scaled
}

// Returns the number without its point, and how many digits came after the point. Any beyond the
// fixed places are left out, and have to be zeros, since rounding would move a letter.
fn parse_decimal(field: Str, fixed_places: Places?) -> (Coordinate, Places) fails Problem {
  claim if succeeds {
    number_in(field) is some(written)
      and result.1 == min(written.places, fixed_places else written.places)
      and written.digits == shifted(result.0, written.places - result.1)
  }

  (whole, fraction) = field.trim_prefix("-").cut('.')
  value = append_digits(0, whole)
  sign = if field.starts_with("-") { -1 } else { 1 }
  digits = fraction else return (sign * value, 0)
  if fixed_places is some(places) and digits.size > places {
    require_zeros(digits.bytes[places..])
    proof last_zeros_shift(value, digits, places)
    if places == 0 { return (sign * value, 0) }
    return (sign * append_digits(value, digits.bytes[..places]), places)
  }

  (sign * append_digits(value, digits), Places.of(digits.size) else fail :too_many_digits)
}

fn require_zeros(digits: [u8]) fails Problem {
  if not digits.all(byte => byte.is_digit()) { fail :bad_number }
  if not digits.all(byte => byte == '0') { fail :too_exact }
}

fn append_digits(start: Coordinate, digits: [u8]) -> Coordinate fails Problem {
  claim if succeeds { are_digits(digits) and result == followed_by(start, digits) }

  if digits.is_empty() { fail :bad_number }
  var value = start
  for byte in digits {
    digit = byte.to_digit(10) else fail :bad_number
    value = Coordinate.of(value * 10 + digit) else fail :too_many_digits
  }

  value
}

// Returns the book's file, in which every coordinate has all of the book's decimal places, and a
// type is only named just before a letter that changes to it.
pub fn Book.to_text(self) -> Text {
  proved require @is_sound()

  // The list has just the book's letters, each in its type and with exactly its value.
  claim lists(result, self)
  claim result == @text_for(@pages)
  claim never panics

  var text = "", current = types.plain
  for done, page in @pages {
    // The text lists the pages that are done, and leaves its reader in the current type.
    invariant is_list_of(
      text,
      @pages[..done].map(each => @entries_for(each)),
      @type_names.spelling(current),
    )
    invariant text == @text_for(@pages[..done]) and current == last_type(@pages[..done])

    spec earlier = @pages[..done].map(each => @entries_for(each))
    spec first_type = current
    proof adds_page(text, earlier, @type_names.spelling(current))
    text.add("page\n")
    for at, letter in page {
      invariant is_list_of(
        text,
        earlier + [@entries_for(page[..at])],
        @type_names.spelling(current),
      )
      invariant text == @text_for(@pages[..done]) + @page_text(page[..at], first_type)
      invariant current == type_after(page[..at], first_type)

      if letter.type_id != current {
        proof adds_type(
          text,
          earlier + [@entries_for(page[..at])],
          @type_names.spelling(current),
          @type_names.of(letter.type_id),
        )
        current = letter.type_id
        text.add("type {@type_names.of(current)}\n")
      }

      proof adds_letter(
        text,
        earlier,
        @entries_for(page[..at]),
        letter,
        @places,
        @type_names.spelling(current),
      )
      add_letter_line(edit text, letter, @places)
    }
  }

  text
}

fn add_letter_line(edit text: Text, letter: Letter, places: Places) {
  claim text == old text + line_for(letter, places) + "\n"

  add_decimal(edit text, letter.x, places)
  text.push(' ')
  add_decimal(edit text, letter.y, places)
  text.add(" {letter.symbol}\n")
}

fn add_decimal(edit text: Text, value: Length, places: Places) {
  claim text == old text + decimal_for(value, places)

  if places == 0 { return text.add_int(value) }
  unit = Int(10).pow(places)
  if value < 0 { text.push('-') }
  text.add("{value.abs() / unit}.{(value.abs() % unit).zero_pad(places)}")
}
