// The types that a book is set in. A type is one font at one size, and is known only by its name.

// A type's place among a book's names.
pub type TypeId = Size

// Every book has this type, even if none of its letters is in it.
pub const plain: TypeId = 0

pub type Name = Text where is_name(it)

pub fn is_name(text: [u8]) -> Bool {
  1 <= text.size <= 40
    and text[0].is_letter()
    and text.all(byte => byte.is_letter() or byte.is_digit() or byte is '-' | '.' | '_')
}

pub data Names { after_plain: List<Name> = [] }

pub fn Names.count(self) -> Size { 1 + @after_plain.size }

pub fn Names.are_just_plain(self) -> Bool { @after_plain.is_empty() }

pub fn Names.of(self, id: TypeId) -> Str {
  proved require id < @count()
  claim result == @spelling(id) and is_name(result)

  if id == plain { "plain" } else { @after_plain[id - 1] }
}

// The type that a list's next letter is in. It only gets a place among the book's names once a
// letter uses it.
pub type Selection { ids: Map<Text, TypeId>, latest: TypeId = plain, pending: Name? = none }

// A list begins in plain, and the names that are already known keep their places.
pub fn Selection.new(known: Names) -> Selection {
  claim result.is_among(known) and result.name(known) == "plain"

  var ids = Map<Text, TypeId>()
  for id in 0..known.count() { ids[known.of(id)] = id }
  Selection { ids }
}

pub fn Selection.select(edit self, take name: Name) { @pending = name }

// Returns the type for a letter, and adds its name if it's new.
pub fn Selection.use(edit self, edit names: Names) -> TypeId {
  if @pending.take() is some(name) {
    @latest = @ids.get_or_insert(name, names.count())
    if @latest == names.count() { names.after_plain.push(name) }
  }

  @latest
}

pub spec fn Selection.name(self, names: Names) -> [u8] {
  if @pending is some(name) { name } else { names.spelling(@latest) }
}

// Whether these are the names that it has given out.
pub spec fn Selection.is_among(self, names: Names) -> Bool {
  @latest < names.count()
    and every name, id in @ids { id < names.count() and names.spelling(id) == name }
}

// Whether the earlier names all have their places among these.
pub spec fn Names.keep(self, earlier: Names) -> Bool {
  earlier.count() <= @count()
    and every id in 0..earlier.count() { @spelling(id) == earlier.spelling(id) }
}

pub spec fn Names.spelling(self, id: Int) -> [u8] {
  if @after_plain.get(id - 1) is some(name) { name } else { "plain" }
}

test is_name {
  "a"                                        => true
  "Italic_10.5-pt"                           => true
  "No123456789o123456789o123456789abcdefghi" => true
  "No123456789o123456789o123456789abcdefghij" => false
  ""                                         => false
  "10pt"                                     => false
  "_a"                                       => false
  "a/b"                                      => false
  "café"                                     => false
}
