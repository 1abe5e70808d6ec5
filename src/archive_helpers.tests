// Makes and opens archives, for the tests of several modules.
import ./archive { compress, decompress }
import ./book { Book }
import ./framing { Refusal }
import ./press

// Expects the book to come back exactly, and returns the size of its archive.
pub fn round_trip(book: Book) -> Int {
  bytes = compress(book)
  expect decompress(bytes) == book
  bytes.size
}

pub fn refusal(bytes: [u8]) -> Refusal? {
  _ = decompress(bytes) catch reason { return reason }
  none
}

pub fn small_archive(has_types: Bool, added_zeros: Int = 0) -> List<u8> {
  var book = press.set("To the wall,\n\nto the tide")
  book.pages[0][3].y += 5
  if has_types {
    book.type_names = press.type_names(2)
    for edit letter in book.pages[0][5..12] { letter.type_id = 1 }
  }

  compress(with_more_places(book, added_zeros))
}

// The same list, with more zeros at the end of every coordinate.
pub fn with_more_places(book: Book, added: Int) -> Book {
  Book { ..press.in_finer_unit(book, Int(10).pow(added)), places: book.places + added }
}
