# Notes

## Open questions about the spec
- **What do the press's files look like?** The spec doesn't say, so a book is a text file with a line `X Y LETTER` for each letter and a line `page` before each page. If the press has another format, only src/book.stet has to change.
- **Does a letter have a font or a size?** The spec names neither, so a letter is one Unicode character and a book has one set of widths. Other type comes back exactly, but is paid for as corrections, and `text` may split or join its words. A book with a tenth of its paragraphs in italic cost 14% more than its text, and one that's half italic 60%. The alternative is several sets of widths, in a new version of the format.
- **Are the press's coordinates exact, or rounded from something finer?** The spec says exact, so widths are whole numbers of the book's smallest unit. Rounded coordinates still come back exactly, but cost about a bit more for each letter.
- **Is every line drawn from left to right?** I took it so. In a book that's drawn from right to left, as Hebrew may be, or downward, nearly every letter is a line of its own. It comes back exactly, but costs three to six times its text, and `text` prints a letter to a line. The alternative is to store a direction for each line.
- **Does the press justify only between words?** I took it so. If a line's spare room is also spread unevenly between its letters, the book costs twice its text. The alternative is another way of sharing.
- **Does the press's font kern a letter against the space before it?** A pair is a letter and what follows it, so a kern between a space and a T can't be a rule. Such kerns added 3% to a book in Times, and `inspect` counts them as hand adjustments. The alternative is a second kind of rule.
- **Will the press open archives from strangers?** I took it that it won't. Nothing limits the memory that an archive can ask for, and `text` prints any control characters in a book as they are. The alternatives are a limit on a book's size, which the spec doesn't give, and escaping them as `inspect` does.

## Rules that must always hold
1. Every letter comes back at its exact coordinates, on its page, in its original drawing order, however it was scattered.
2. A pair adjustment is stored as a rule only when that's cheaper than correcting each occurrence.
3. A plainly set book costs little more than its text.
4. A damaged file is refused. It never gives me a different book, and never crashes the program.
5. A run that fails leaves my files as they were.

## Other rules
- A coordinate is a plain decimal number. Written with as many places as the book's most exact one, it can have at most 15 digits, and a book with a longer one is refused.
- The letters and their values are kept, but not the list's spelling. It comes back with single spaces, LF line ends, no blank lines, and the same number of decimal places in every coordinate. A list that's already in that form comes back byte for byte.
- Empty pages are kept, and an empty file is a book with no pages.
- An output file that exists is replaced, unless it's the input. That's refused under any name, and through a redirection such as `< book` or `>> book`. It can't be seen behind a pipe, as in `cat book |`, and the shell's `> book` empties the file before the program starts.
- A letter and the space after it count as a pair, so they can have a rule.
- `inspect` and `text` show inferences, which can differ from the font's own values where the book doesn't settle them. A letter that never has another after it has a width of 0. One that's mostly kerned has the kern in its width, and one that's nearly always last in a word, or is kerned into the space by a quarter of it, may have the space in it. Then `text` runs those words together.
- `text` prints a blank line for a gap of a line and a quarter or more, and a form feed after each page.
- The models are part of the format. A change to one needs a new version number, and archives of versions 1 and 2 must stay readable. Version 2 is only written for a justified book whose list is more exact than its typesetter was, so an earlier pagepress can read every other book.
