// Stores the names of a book's types, and where its letters change from one to another.
import ./coder { Coder, Damaged, Decoder, Encoder }
import ./layout { Line, have_types }
import ./numbers { Flag, Length, Recent }
import ./text_model
import ./types { Name, Names, TypeId }

pub fn write_names(edit encoder: Encoder, names: Names) {
  text_model.write(edit encoder, names.after_plain.join(" "))
}

pub fn read_names(edit decoder: Decoder) -> Names fails Damaged {
  text = text_model.read(edit decoder).into_text() else fail Damaged {}
  var names = Names {}
  for word in text.split(' ') { names.after_plain.push(Name.of(word) else fail Damaged {}) }
  names
}

// The text is already known, and what comes before a letter says how likely a change is.
type Place = page | stanza | line | word | punctuation | inside_word

const place_count = Place.all.size

fn place_of(line: Line, at: Size) -> Place {
  proved require at < line.glyphs.size

  if at == 0 {
    return match line.opens {
      :page => :page
      :stanza => :stanza
      :line => :line
    }
  }

  (last, next) = (line.glyphs[at - 1], line.glyphs[at])
  if last.has_space_after { return :word }
  if is_in_words(last.symbol) and is_in_words(next.symbol) { :inside_word } else { :punctuation }
}

fn is_in_words(char: Char) -> Bool { char is 'a'..='z' | 'A'..='Z' | 'À'..='\u{1fff}' }

// Each type learns where it ends, since a title lasts for a line and an emphasis for a word or two.
data Habits {
  ends_at: [Flag; place_count] = [Flag(); place_count],
  ends_inside_line: Flag = Flag(),
}

type Changes { habits: List<Habits>, current: TypeId, recent: Recent = Recent(place_count) }
  claim @current < @habits.size and @recent.tells_apart(place_count)

fn Changes.code<C: Coder>(edit self, edit coder: C, place: Place, wanted: TypeId) fails Damaged {
  claim @habits.size == old @habits.size
  claim if (old coder).is_writing() and wanted < old @habits.size {
    succeeds and coder.is_writing() and @current == wanted
  }

  if not @habits[@current].ends_at[Int(place)].code(edit coder, wanted != @current) { return }
  next = @recent.code(edit coder, Int(place), Length.of(wanted) else fail Damaged {})
  if not (0 <= next < @habits.size) { fail Damaged {} }
  @current = next
}

fn Changes.code_line<C: Coder>(edit self, edit coder: C, edit line: Line) fails Damaged {
  proved require line.glyphs.size > 0
  claim @habits.size == old @habits.size
  claim if succeeds { line.has_types(@habits.size) and is_retyped(line, old line) }
  claim if (old coder).is_writing() and (old line).has_types(old @habits.size) {
    succeeds and coder.is_writing() and line == old line
  }

  @code(edit coder, place_of(line, 0), line.glyphs[0].type_id)
  any_other = line.glyphs.any(glyph => glyph.type_id != @current)
  is_mixed = @habits[@current].ends_inside_line.code(edit coder, any_other)
  for at in 0..line.glyphs.size {
    invariant every i in 0..at { line.glyphs[i].type_id < @habits.size }
    invariant if (old coder).is_writing() and (old line).has_types(@habits.size) {
      coder.is_writing()
        and line == old line
        and (is_mixed and at > 0 or @current == line.glyphs[0].type_id)
    }

    if is_mixed and at > 0 {
      @code(edit coder, place_of(line, at), line.glyphs[at].type_id)
    }

    line.glyphs[at].type_id = @current
  }
}

// Codes the type of every letter.
pub fn code<C: Coder>(edit coder: C, edit lines: [Line], names: Names) fails Damaged {
  proved require every line in lines { line.glyphs.size > 0 }
  claim if succeeds {
    have_types(lines, names.count())
      and every at, line in lines { is_retyped(line, (old lines)[at]) }
  }

  claim if (old coder).is_writing() and have_types(old lines, names.count()) {
    succeeds and lines == old lines
  }

  var changes = Changes { habits: List.filled(names.count(), Habits {}), current: types.plain }
  for edit line in lines { changes.code_line(edit coder, edit line) }
}

// Whether the line still has as many letters, the same gaps and the same place.
spec fn is_retyped(line: Line, was: Line) -> Bool {
  line == Line { ..was, glyphs: line.glyphs }
    and line.glyphs.size == was.glyphs.size
    and every at, glyph in line.glyphs { glyph.has_space_after == was.glyphs[at].has_space_after }
}
