// What a list of letters means, in exact arithmetic. Reading a list and writing one are both proved
// against this, so a list that's read and then written has the same letters at the same values.
part of book

// Whether the text is a list of just the book's letters, in their types, on their pages and in
// their order.
pub spec fn lists(text: [u8], book: Book) -> Bool { reads_as(text, book, drops_zeros: false) }

// If zeros are dropped, a number may have them beyond the book's decimal places.
pub spec fn reads_as(text: [u8], book: Book, drops_zeros: Bool) -> Bool {
  entries_in(lines_of(text)) is some(listing) and book.has_just(listing.pages, drops_zeros)
}

// Whether the book has the earlier one's pages, and then just those that the text lists.
pub spec fn Book.is_joined_from(self, earlier: Book, text: [u8]) -> Bool {
  @begins_with(earlier)
    and reads_as(text, Book { ..self, pages: @pages[earlier.pages.size..] }, earlier.has_letters())
}

spec fn Book.begins_with(self, earlier: Book) -> Bool {
  earlier.pages.size <= @pages.size
    and @pages[..earlier.pages.size] == earlier.pages
    and @type_names.keep(earlier.type_names)
    and (@places == earlier.places or every page in earlier.pages { page.size == 0 })
}

// A number as it's written. For -3.25, the digits are -325 and there are two places.
spec data Written { digits: Int, places: Int }

spec data Entry { x: Written, y: Written, letter: List<u8>, type_name: List<u8> }

// The entries on each page, and the type that the next would have.
spec data Listing { pages: List<List<Entry>>, type_name: List<u8> }

spec fn lines_of(text: [u8]) -> List<List<u8>> {
  (if text.starts_with("\u{feff}") { text[3..] } else { text }).parts('\n')
}

// Returns none if the lines aren't a list of letters.
spec fn entries_in(lines: [List<u8>]) -> Listing? {
  last = lines.last() else return Listing { pages: [], type_name: "plain" }
  with_line(try entries_in(lines[..lines.size - 1]), last)
}

spec fn with_line(listing: Listing, line: [u8]) -> Listing? {
  words = line.word_list()
  if words.size == 0 { return listing }
  if words.size == 1 and words[0] == "page" {
    return Listing { ..listing, pages: listing.pages + [[]] }
  }

  if words.size == 2 and words[0] == "type" { return Listing { ..listing, type_name: words[1] } }
  if words.size == 3 { with_letter(listing, words[0], words[1], words[2]) } else { none }
}

spec fn with_letter(listing: Listing, x: [u8], y: [u8], letter: [u8]) -> Listing? {
  page = try listing.pages.last()
  entry = Entry { x: try number_in(x), y: try number_in(y), letter, type_name: listing.type_name }
  Listing { ..listing, pages: listing.pages[..listing.pages.size - 1] + [page + [entry]] }
}

spec fn number_in(field: [u8]) -> Written? {
  (sign, unsigned) = if field.starts_with("-") { (-1, field[1..]) } else { (1, field) }
  (whole, fraction) = unsigned.cut('.')
  if not are_digits(whole) { return none }
  digits = fraction else return Written { digits: sign * followed_by(0, whole), places: 0 }
  if not are_digits(digits) { return none }
  Written { digits: sign * followed_by(followed_by(0, whole), digits), places: digits.size }
}

spec fn are_digits(text: [u8]) -> Bool {
  text.size > 0 and every byte in text { '0' <= byte <= '9' }
}

// The number that's made by writing more digits after another.
spec fn followed_by(start: Int, digits: [u8]) -> Int {
  last = digits.last() else return start
  followed_by(start, digits[..digits.size - 1]) * 10 + (Int(last) - 48)
}

// The number that's made by writing zeros after another.
spec fn shifted(value: Int, zeros: Int) -> Int {
  if zeros <= 0 { value } else { shifted(value, zeros - 1) * 10 }
}

spec fn Book.has_read(self, listing: Listing, selection: Selection, fixed_places: Places?) -> Bool {
  @has_just(listing.pages, fixed_places is not none)
    and (fixed_places is none or fixed_places == @places)
    and selection.is_among(@type_names)
    and selection.name(@type_names) == listing.type_name
}

spec fn Book.has_just(self, pages: List<List<Entry>>, drops_zeros: Bool) -> Bool {
  @pages.size == pages.size and every at, page in @pages {
    page_has_just(page, pages[at], @places, @type_names, drops_zeros)
  }
}

spec fn page_has_just(
  page: [Letter],
  entries: [Entry],
  places: Int,
  names: Names,
  drops_zeros: Bool,
) -> Bool {
  page.size == entries.size and every at, letter in page {
    entries[at].letter == "{letter.symbol}"
      and letter.type_id < names.count()
      and entries[at].type_name == names.spelling(letter.type_id)
      and entries[at].x.equals_units(letter.x, places, drops_zeros)
      and entries[at].y.equals_units(letter.y, places, drops_zeros)
  }
}

// Whether the number is exactly this many units, in a book with this many decimal places.
spec fn Written.equals_units(self, units: Int, places: Int, drops_zeros: Bool) -> Bool {
  if @places <= places { return units == shifted(@digits, places - @places) }
  drops_zeros and @digits == shifted(units, @places - places)
}

spec fn is_scaled(page: [Letter], was: [Letter], zeros: Int) -> Bool {
  page.size == was.size and every at, letter in page {
    letter.symbol == was[at].symbol
      and letter.type_id == was[at].type_id
      and letter.x == shifted(was[at].x, zeros)
      and letter.y == shifted(was[at].y, zeros)
  }
}

proof fn shifts_add_up(value: Int, first: Int, second: Int) {
  about shifted(shifted(value, first), second)

  require first >= 0, second >= 0

  claim shifted(shifted(value, first), second) == shifted(value, first + second)
}

proof fn scaling_keeps_values(was: Book, now: Book, entries: List<List<Entry>>) {
  require was.has_just(entries, false), now.places >= was.places, now.pages.size == was.pages.size
  require now.type_names == was.type_names
  require every at, page in now.pages { is_scaled(page, was.pages[at], now.places - was.places) }
  claim now.has_just(entries, false)
}

proof fn last_zeros_shift(start: Int, digits: [u8], kept: Int) {
  require 0 <= kept <= digits.size, every at in kept..digits.size { digits[at] == '0' }
  claim followed_by(start, digits)
    == shifted(followed_by(start, digits[..kept]), digits.size - kept)
  claim -followed_by(start, digits)
    == shifted(-followed_by(start, digits[..kept]), digits.size - kept)

  if kept < digits.size { last_zeros_shift(start, digits[..digits.size - 1], kept) }
}
