// Why the list that's written for a book means that book.
part of book

spec fn decimal_for(value: Int, places: Places) -> [u8] {
  if places == 0 { return signed_decimal(value) }
  unit = Int(10).power(places)
  sign: [u8] = if value < 0 { "-" } else { "" }
  sign + signed_decimal(value.abs() / unit) + "." + zero_padded(value.abs() % unit, places)
}

spec fn line_for(letter: Letter, places: Places) -> [u8] {
  decimal_for(letter.x, places) + " " + decimal_for(letter.y, places) + " " + "{letter.symbol}"
}

spec fn entry_for(letter: Letter, places: Places, type_name: [u8]) -> Entry {
  Entry {
    x: Written { digits: letter.x, places },
    y: Written { digits: letter.y, places },
    letter: "{letter.symbol}",
    type_name,
  }
}

spec fn Book.entries_for(self, page: [Letter]) -> List<Entry> {
  page.map(letter => entry_for(letter, @places, @type_names.spelling(letter.type_id)))
}

// Whether the text is whole lines, which have these entries and end in this type.
spec fn is_list_of(text: [u8], pages: List<List<Entry>>, type_name: [u8]) -> Bool {
  (text.size == 0 or text[0] == 'p' and text[text.size - 1] == '\n')
    and entries_in(text.parts('\n')) == Listing { pages, type_name }
}

spec fn is_word(text: [u8]) -> Bool {
  text.size > 0 and every byte in text { not byte.is_space() }
}

proof fn adds_line(text: [u8], pages: List<List<Entry>>, type_name: [u8], line: [u8]) {
  require is_list_of(text, pages, type_name), not line.has('\n')
  claim entries_in((text + line + "\n").parts('\n'))
    == with_line(Listing { pages, type_name }, line)

  if text.size > 0 {
    parts_join(text[..text.size - 1], '\n', [])
    parts_join(text[..text.size - 1], '\n', line)
    prove text + line == text[..text.size - 1] + ['\n'] + line
  } else {
    parts_one(line, '\n')
  }

  prove entries_in((text + line).parts('\n')) == with_line(Listing { pages, type_name }, line)
}

proof fn adds_page(text: [u8], pages: List<List<Entry>>, type_name: [u8]) {
  require is_list_of(text, pages, type_name)
  claim is_list_of(text + "page\n", pages + [[]], type_name)

  adds_line(text, pages, type_name, "page")
}

proof fn adds_type(text: [u8], pages: List<List<Entry>>, type_name: [u8], next: [u8]) {
  require is_list_of(text, pages, type_name), text.size > 0, is_word(next)
  claim is_list_of(text + "type " + next + "\n", pages, next)

  splits_first_word("type", " " + next)
  splits_first_word(next, "")
  adds_line(text, pages, type_name, "type " + next)
}

proof fn adds_letter(
  text: [u8],
  earlier: List<List<Entry>>,
  page: List<Entry>,
  letter: Letter,
  places: Places,
  type_name: [u8],
) {
  require is_list_of(text, earlier + [page], type_name)
  claim is_list_of(
    text + line_for(letter, places) + "\n",
    earlier + [page + [entry_for(letter, places, type_name)]],
    type_name,
  )

  decimal_reads_back(letter.x, places)
  decimal_reads_back(letter.y, places)
  prove is_word("{letter.symbol}")
  splits_three_words(
    decimal_for(letter.x, places),
    decimal_for(letter.y, places),
    "{letter.symbol}",
  )
  adds_line(text, earlier + [page], type_name, line_for(letter, places))
}

proof fn splits_first_word(word: [u8], rest: [u8]) {
  require is_word(word), rest.size == 0 or rest[0] == ' '
  claim (word + rest).word_list() == [word] + rest.word_list()
  claim (" " + word + rest).word_list() == [word] + rest.word_list()
}

proof fn splits_three_words(first: [u8], second: [u8], third: [u8]) {
  require is_word(first), is_word(second), is_word(third)
  claim (first + " " + second + " " + third).word_list() == [first, second, third]

  splits_first_word(first, " " + second + " " + third)
  splits_first_word(second, " " + third)
  splits_first_word(third, "")
}

proof fn decimal_reads_back(value: Coordinate, places: Places) {
  claim number_in(decimal_for(value, places)) == Written { digits: value, places }
  claim is_word(decimal_for(value, places))

  unit = Int(10).power(places)
  (whole, fraction) = (value.abs() / unit, value.abs() % unit)
  digits_read_back(0, whole, 0)
  if places > 0 {
    digits_read_back(whole, fraction, places)
    fits_in_places(fraction, places)
    unsigned = signed_decimal(whole) + "." + zero_padded(fraction, places)
    prove unsigned.cut('.').0 == signed_decimal(whole)
      and unsigned.cut('.').1 == zero_padded(fraction, places)
  }
}

proof fn digits_read_back(start: Int, value: Int, width: Int) {
  require 0 <= value < coordinate_limit
  claim are_digits(zero_padded(value, width))
  claim zero_padded(value, width).size == max(width, signed_decimal(value).size)
  claim followed_by(start, zero_padded(value, width))
    == start * Int(10).power(zero_padded(value, width).size) + value

  number_reads_back(value, width)
  value_of_followed(start, zero_padded(value, width))
}

proof fn value_of_followed(start: Int, digits: [u8]) {
  require every byte in digits { '0' <= byte <= '9' }
  claim followed_by(start, digits)
    == start * Int(10).power(digits.size) + value_of_digits(digits, 10)
}

proof fn fits_in_places(value: Int, places: Int) {
  require places > 0, 0 <= value < Int(10).power(places)
  claim signed_decimal(value).size <= places

  if value >= 10 { fits_in_places(value / 10, places - 1) }
}
