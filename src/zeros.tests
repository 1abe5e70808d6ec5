import ./archive { compress, decompress, read }
import ./archive_helpers { round_trip, with_more_places }
import ./press

test "the zeros are those that every x and y ends in" {
  (letters, expected) = each(
    ("", 0),
    ("0 0 a", 0),
    ("72.100 96.000 a\n-3.500 0 b", 2),
    ("72.100 96.010 a", 1),
    ("7200 9600 a\npage\n7200 9601 b", 0),
    ("0 -900000000000000 a", 14),
  )

  expect common_to(book.parse("page\n{letters}")) == expected
}

expect restored(book.parse("page\n10 0 a"), 14) fails Damaged {}
expect restored(book.parse("page\n0 -999999999999999 a"), 14) fails Damaged {}

const collection_packed: [u8] = embed "../examples/version3/collection.packed"

test "poems that were rounded to a tenth of a point cost no more with six places than with one" {
  var book = decompress(collection_packed)
  book.places = 1
  for edit page in book.pages {
    for edit letter in page {
      (letter.x, letter.y) = ((letter.x + 50) / 100, (letter.y + 50) / 100)
    }
  }

  expect round_trip(with_more_places(book, 5)) <= round_trip(book) + 8
}

type AddedZeros = Int where 1 <= it <= 9

// The zeros may come after the point or before it.
fn check_zeros(book: Book, added: AddedZeros) {
  padded = with_more_places(book, added)
  longer = if each(false, true) { padded } else { Book { ..padded, places: book.places } }
  expect round_trip(longer) <= round_trip(book) + 8
  expect read(compress(longer)).layout.text() == read(compress(book)).layout.text()
}

test "zeros that every coordinate ends in add at most 8 bytes to any doodle" (
  strokes: List<press.TypedStroke>,
  added: AddedZeros,
) {
  check_zeros(press.typed_doodle(strokes), added)
}

type Rounding = Int where 1 <= it <= 100

test "needless zeros add at most 8 bytes to a book, however it was set and rounded" (
  seed: u64,
  justified: press.Leftover?,
  rounding: Rounding,
  added: AddedZeros,
) {
  var book = press.set(press.prose(200, seed), press.Style { justified })
  for edit page in book.pages {
    for edit letter in page {
      (letter.x, letter.y) = (letter.x / rounding, letter.y / rounding)
    }
  }

  check_zeros(book, added)
}
