// The types that a book is set in. A type is one font at one size, and is known only by its name.

// A type's place among a book's names.
pub type TypeId = Size

// Every book has this type, even if none of its letters is in it.
pub const plain: TypeId = 0

pub type Name = Text where is_name(it)

pub fn is_name(text: [u8]) -> Bool {
  1 <= text.size <= 40
    and text[0].is_letter()
    and text.all(byte => byte.is_letter() or byte.is_digit() or byte is '-' | '.' | '_')
}

pub data Names { after_plain: List<Name> = [] }

pub fn Names.count(self) -> Size { 1 + @after_plain.size }

pub fn Names.are_just_plain(self) -> Bool { @after_plain.is_empty() }

pub fn Names.of(self, id: TypeId) -> Str {
  proved require id < @count()

  if id == plain { "plain" } else { @after_plain[id - 1] }
}

test is_name {
  "a"                                        => true
  "Italic_10.5-pt"                           => true
  "No123456789o123456789o123456789abcdefghi" => true
  "No123456789o123456789o123456789abcdefghij" => false
  ""                                         => false
  "10pt"                                     => false
  "_a"                                       => false
  "a/b"                                      => false
  "café"                                     => false
}
