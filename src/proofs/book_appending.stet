// Why a book's pages are written byte for byte as they were, once more have been appended.
part of book

// The very bytes that are written for these pages, with the book's decimal places and names.
spec fn Book.text_for(self, pages: [List<Letter>]) -> [u8] {
  last = pages.last() else return ""
  earlier = pages[..pages.size - 1]
  @text_for(earlier) + @page_text(last, last_type(earlier))
}

spec fn Book.page_text(self, letters: [Letter], first_type: Int) -> [u8] {
  last = letters.last() else return "page\n"
  earlier = letters[..letters.size - 1]
  is_change = last.type_id != type_after(earlier, first_type)
  naming: [u8] = if is_change { "type " + @type_names.spelling(last.type_id) + "\n" } else { "" }
  @page_text(earlier, first_type) + naming + line_for(last, @places) + "\n"
}

spec fn last_type(pages: [List<Letter>]) -> Int {
  last = pages.last() else return types.plain
  type_after(last, last_type(pages[..pages.size - 1]))
}

spec fn type_after(letters: [Letter], first_type: Int) -> Int {
  if letters.last() is some(last) { last.type_id } else { first_type }
}

pub proof fn keeps_earlier_text(earlier: Book, longer: Book, added: [u8]) {
  require earlier.is_sound(), longer.is_sound(), longer.is_joined_from(earlier, added)
  claim longer.to_text().starts_with(earlier.to_text())

  same_text(earlier, longer, earlier.pages.size)
  text_grows(longer, longer.pages, earlier.pages.size)
}

proof fn same_text(earlier: Book, longer: Book, count: Int) {
  require earlier.is_sound(), longer.begins_with(earlier), 0 <= count <= earlier.pages.size
  claim longer.text_for(earlier.pages[..count]) == earlier.text_for(earlier.pages[..count])

  if count > 0 { same_text(earlier, longer, count - 1) }
}

proof fn text_grows(book: Book, pages: [List<Letter>], count: Int) {
  require 0 <= count <= pages.size
  claim book.text_for(pages).starts_with(book.text_for(pages[..count]))

  if count < pages.size { text_grows(book, pages[..pages.size - 1], count) }
}
