// The versions of the format, and what each has. Archives of all of them must stay readable.
import ./layout { Layout }

// These are the versions that have a body of their own. A justified line only has a grain other
// than one unit if the list is more exact than its typesetter was.
pub table Version | number: Number | has_grains: Bool | has_types: Bool {
  basic           | 1              | false            | false
  with_grains     | 2              | true             | false
  with_types      | 3              | true             | true
}

// This version is for a book whose coordinates all end in zeros. It has a count of those, and then
// another version's body, for the book without them.
pub const with_zeros = 4

pub type Number = u8 where 1 <= it <= with_zeros

pub fn Version.numbered(number: u8) -> Version? {
  Version.all.first_where(version => version.number == number)
}

// The earliest version that can hold the layout, so that as many programs as possible can read it.
pub fn Version.needed_for(layout: Layout) -> Version {
  if not layout.type_names.are_just_plain() { return :with_types }
  has_grains = layout.lines.any(line => line.justified is some(justified) and justified.grain > 1)
  if has_grains { :with_grains } else { :basic }
}
