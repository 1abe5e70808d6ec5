# Notes

## Rules that must always hold
1. Every letter comes back in the type that it was listed in, at its exact coordinates, on its page, in its original drawing order, however it was scattered.
2. A pair adjustment is stored as a rule only when that's cheaper than correcting each occurrence.
3. A plainly set book costs little more than its text, in one type or in several named ones.
4. A damaged file is refused. It never gives me a different book, and never crashes the program.
5. A run that fails leaves my files as they were.
6. The usual widths never change the width of a letter that already has a space after it, in that type, somewhere in the book. A gap in a grid that's left out of the measuring isn't a space for this rule.
7. A book whose letters are all `plain` gives the same archive and the same report as it did before a list could name types, except where the rules below on zeros, full stops and grids need a change.
8. After `append`, the earlier pages come back byte for byte as they did before.
9. Appending never changes ARCHIVE or BOOK.
10. An archive never replaces a list, nor a list an archive, when I name it as OUTPUT.

## Other rules
- The list of letters is the press's format, and its coordinates are exact. Rounded ones still come back exactly, but cost several bits more for each letter: one to nine in the books that were measured. The more digits a rounding error takes in the list, the more it costs. In 10-point Times, rounding to a tenth of a point added 1.1 bits. Rounding to 300 dots an inch added up to 2.7 bits if listed in points, 4.4 in millimeters with three places, and 8.8 with six.
- Zeros that every coordinate of a book ends in, before the point or after it, add at most 8 bytes. They come back, and `inspect` and `append` go by the list's own places. Zeros in only part of a book are paid for, as after appending a rounded list to an exact one: tenths of a point added up to 2.3 bits a letter in a book of three places, 4.3 in one of six, and 6.3 in one of nine.
- A line `type NAME` gives the type of the letters after it, across pages, and may stand anywhere. Letters before any are in `plain`. A name is 1 to 40 ASCII letters, digits, hyphens, dots or underscores, and begins with a letter. Case matters, a name says nothing about widths, and a book may have any number of types. Any other line that begins with the word `type` is refused.
- `decompress` writes a `type` line directly before each letter whose type differs from the previous letter's, or from `plain` for the first, and nowhere else. So a type that no letter uses isn't kept. `text --types` prints `{NAME}` directly before the same letters, and a `{` of the book's own as `{{`.
- Each type has its own widths, word space and pair rules, which are inferred from its own letters. Whether a gap is a space is judged by the size of the type before it. A change of type isn't itself a space or a new line, and its line can still be justified, centered or letterspaced.
- A pair rule holds only in its own type. At a change of type, the gap has the space of the type before it, and no pair rule applies, even across a space.
- A book has one line spacing, its commonest, whatever its types. So `text` may print blank lines between the lines of a more widely spaced type. Grids don't override the spacing of the book's prose, but a blank line in or after a grid goes by the commonest spacing with the grids counted.
- A letter that's raised or lowered at a change of type stays in its line if it's within about half an em: of the larger type if the two letters are close, and otherwise of the smaller. So a note's mark stays with its word, but a dropped capital can be a line of its own.
- At a change of type, a letter that's a whole line spacing or more above or below the one before it always begins a new line, unless the book has no line spacing. The line spacing is found before those lines are parted, so stars between couplets don't change it.
- With its five types named, a collection like the press's takes at most a fifth more than it does in one type. Other type that the list doesn't name comes back exactly, but is paid for as corrections: 14% more than the text with a tenth of the paragraphs in italic, and 60% with half.
- If any letter isn't `plain`, `inspect` gives `types: N`, and then each type in order of first use, with its name, number of letters, word space, widths and pair rules. Its parts of the bytes then have a line for the names and the changes of type, and there's no word space, widths or rules for the book as a whole. `plain` is only counted if a letter uses it.
- Lines run from left to right, and are justified between words only. Other books must come back exactly, and may cost more. One that's drawn from right to left or downward costs three to six times its text, and `text` prints a letter to a line. One that's also justified between letters costs twice its text.
- The press opens only its own archives. So there's no limit on memory, and `text` prints a book's characters as they are, even control characters.
- A coordinate is a plain decimal number. Written with as many places as the book's most exact one, it can have at most 15 digits, and a book with a longer one is refused.
- The letters and their values are kept, but not the list's spelling. It comes back with single spaces, LF line ends, no blank lines, and the same number of decimal places in every coordinate. A list that's already in that form comes back byte for byte.
- Empty pages are kept, and an empty file is a book with no pages.
- `append ARCHIVE BOOK OUTPUT` writes the archive that `compress` would make from ARCHIVE's pages and then BOOK's, empty ones too. ARCHIVE may be of any version. The whole book is inferred afresh, so `text` and `inspect` may read the earlier pages differently than they did.
- BOOK is a list of its own: its first letter needs a `page` line, its letters before any `type` line are `plain`, and a bad line has its number in BOOK. A name that both use is one type.
- The longer book has ARCHIVE's number of decimal places, or BOOK's if ARCHIVE has no letters. BOOK may write any number of zeros beyond ARCHIVE's places, but any other digit there is refused, with exit 1 and that line's number, and the limit of 15 digits is for a coordinate as the longer book writes it.
- Any of `append`'s files may be `-`, but `-` for both inputs is a wrong command line.
- An output file that exists is replaced, unless it's an input or of the other kind. An input is refused under any name, and through a redirection such as `< book` or `>> book`. It can't be seen behind a pipe, so `cat a | pagepress append - more a` replaces `a` with the longer archive. The shell's `> book` empties the file before the program starts.
- `compress` and `append` refuse an OUTPUT that's an ordinary file, isn't empty and doesn't begin with `PGP`, and `decompress` refuses one that does begin so. That's exit 2, even if the input would have been refused too. A link is followed, even `/dev/stdout`, but `-`, a device or a pipe is written whatever it holds. An OUTPUT that can't be read to tell its kind is left alone, with exit 3.
- A leader is four or more full stops in a row, on one baseline, at exactly equal steps. The book's words, titles included, read as they do with each leader cut to its first dot. So a letter that touches a leader's last dot begins a new word, and `wait....and` prints as `wait.... and`. A leader doesn't make its line letterspaced. A gap between its dots prints as a space if it's wide enough for one, and for that a dot is taken to be no wider than the word space.
- A step of more than about two ems from a full stop, as to a page number, says nothing about its width or the word space, and a type whose steps are mostly from full stops is taken to be the size of the commonest type. A line with a gap before a full stop and a plain word space isn't taken to be stretched when the widths are found.
- A grid is three or more lines in a row, each of eight or more letters on one baseline, with every step the same. The book's verse and prose read as they do without it, with their blank lines, whatever type it's in.
- A grid does count toward its type's widths and word space if that type has no prose, or two thirds of its prose's steps are the grid's, as in typewriter type or Chinese. Prose here is any other line of six or more letters whose steps differ. Beside English in the same type, Chinese keeps its widths, but a line of it that isn't in a grid may lose a space or gain a blank line.
- A grid's own gaps print as spaces if they're wide enough beside the widths that the rest of the book shows, as in `s i l e n c e`. `inspect` gives a width of 0 for a letter that's only in such a grid.
- A letter and the space after it count as a pair, so they can have a rule. A kern between a space and the next letter needs no rule, and `inspect` counts it as a hand adjustment.
- `inspect` and `text` show inferences, which can differ from the font's own values where the book doesn't settle them. A letter that never has another after it has a width of 0. One that's mostly kerned has the kern in its width. One that's nearly always last in a word, or is kerned into the space by a quarter of it, may have the space in it, and unless the next rule takes that out, `text` runs those words together.
- The letters a to z, A to Z and 0 to 9 have usual widths, which are listed in src/proportions.stet. This rule applies within each type. A type's scale is the median of found width ÷ usual width, over those whose found width is above zero, and of two middle values it's the lower. If one of them never has a space after it, and its found width exceeds its scaled usual width by two thirds of the word space or more, its width is one word space less, provided that this leaves it above zero. Its gaps are found from that width. Nothing is rounded, and the end of a line isn't a space.
- The usual widths don't give way where they make a book dearer. With Times's v made two fifths wider, a justified book cost 10% more than its text, and not 2%.
- That rule changes how no other character is read, nor any line's letterspacing. An archive that's already written keeps the text that it has.
- `text` prints a blank line for a gap of a line and a quarter or more, and a form feed after each page.
- The models are part of the format. A change to one needs a new version number, and archives of versions 1 to 4 must stay readable. Versions 1 and 2 open as all `plain`. Version 4 is only written for a book whose coordinates all end in zeros, version 3 for one with a letter that isn't `plain`, and version 2 for a justified book whose list is more exact than its typesetter was, so an earlier pagepress can read every other book.
