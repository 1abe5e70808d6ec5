// Takes off the zeros that every coordinate of a book ends in, and puts them back.
//
// The models store a length bit by bit, so they'd pay for those zeros in every correction.
import ./book { Book, Coordinate, Letter }
import ./coder { Damaged }

const max_zeros = 14

pub type Zeros = Int where 0 <= it <= max_zeros

type Unit = Int where 1 <= it < book.coordinate_limit

const units: List<Unit> = List.filled_by(max_zeros + 1, zeros => Unit(Int(10).pow(zeros)))

pub fn unit(zeros: Zeros) -> Unit { units[zeros] }

// A book whose coordinates are all 0 has nothing to save, and counts as having none.
pub fn common_to(book: Book) -> Zeros {
  claim all_end_in(book, result)

  if book.pages.all(page => page.all(letter => letter.x == 0 and letter.y == 0)) { return 0 }
  var zeros: Zeros = 0
  while zeros < max_zeros and all_end_in(book, zeros + 1) { zeros += 1 }
  zeros
}

pub fn all_end_in(book: Book, zeros: Zeros) -> Bool {
  book.pages.all(
    page => page.all(letter => letter.x % unit(zeros) == 0 and letter.y % unit(zeros) == 0)
  )
}

// The book keeps its number of decimal places, so its values are wrong until they're restored.
pub fn dropped(book: Book, zeros: Zeros) -> Book {
  proved require book.is_sound() and all_end_in(book, zeros)
  claim result.is_sound() and restored(result, zeros) returns again and again == book

  pages: List<List<Letter>> = book.pages.map(page => page.map(letter => Letter {
    ..letter,
    x: letter.x / unit(zeros),
    y: letter.y / unit(zeros),
  }))

  Book { places: book.places, pages, type_names: book.type_names }
}

// Fails if a letter would be off the range of coordinates, as it never is in a book that was read.
pub fn restored(take book: Book, zeros: Zeros) -> Book fails Damaged {
  proved require book.is_sound()
  claim if succeeds {
    result.is_sound()
      and result.places == old book.places
      and result.type_names == old book.type_names
      and result.pages.size == old book.pages.size
      and every at, page in result.pages { is_multiple(page, (old book.pages)[at], unit(zeros)) }
  }

  claim if every page in old book.pages { has_room(page, unit(zeros)) } { succeeds }

  if zeros == 0 { return book }
  for edit page in book.pages { multiply(edit page, unit(zeros)) }
  book
}

fn multiply(edit page: [Letter], factor: Unit) fails Damaged {
  claim if succeeds { is_multiple(page, old page, factor) }
  claim if has_room(old page, factor) { succeeds }

  for edit letter in page {
    letter.x = Coordinate.of(i128(letter.x) * factor) else fail Damaged {}
    letter.y = Coordinate.of(i128(letter.y) * factor) else fail Damaged {}
  }
}

spec fn is_multiple(page: [Letter], was: [Letter], factor: Int) -> Bool {
  page.size == was.size and every at, letter in page {
    letter.symbol == was[at].symbol
      and letter.type_id == was[at].type_id
      and letter.x == was[at].x * factor
      and letter.y == was[at].y * factor
  }
}

spec fn has_room(page: [Letter], factor: Int) -> Bool {
  every letter in page {
    max((letter.x * factor).abs(), (letter.y * factor).abs()) < book.coordinate_limit
  }
}
