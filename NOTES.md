# Notes

## Rules that must always hold
1. Every letter comes back in the type that it was listed in, at its exact coordinates, on its page, in its original drawing order, however it was scattered.
2. A pair adjustment is stored as a rule only when that's cheaper than correcting each occurrence.
3. A plainly set book costs little more than its text, in one type or in several named ones.
4. A damaged file is refused. It never gives me a different book, and never crashes the program.
5. A run that fails leaves my files as they were.
6. The usual widths never change the width of a letter that already has a space after it, in that type, somewhere in the book. A gap in a grid that's left out of the measuring isn't a space for this rule.
7. After `append`, the earlier pages come back byte for byte as they did before.
8. Appending never changes ARCHIVE or BOOK. An archive never replaces a list, nor a list an archive, when I name it as OUTPUT.

## Other rules
These are the ones that neither SPEC.md nor README.md gives.

### Lists and files
- **Spelling.** A list's letters and their values are kept, but not its spelling. It comes back with single spaces, LF line ends, no blank lines, and the same number of decimal places in every coordinate. A list that's already in that form comes back byte for byte. Empty pages are kept, by `append` too, and an empty file is a book with no pages.
- **Type lines.** One may stand anywhere. Case matters, a name says nothing about widths, and a book may have any number of types. Any other line that begins with the word `type` is refused. `decompress` writes one directly before each letter whose type differs from the previous letter's, or from `plain` for the first, and nowhere else. So a type that no letter uses isn't kept.
- **Zeros.** Those that every coordinate ends in may be before the point or after it. They come back, and `inspect` and `append` go by the list's own places.
- **Appending.** ARCHIVE may be of any version. A bad line has its number in BOOK. BOOK may write any number of zeros beyond ARCHIVE's places, but any other digit there is refused with exit 1. The limit of 15 digits is for a coordinate as the longer book writes it. `-` for both inputs is a wrong command line.
- **Outputs.** An input is refused as OUTPUT under any name, and through a redirection such as `< book` or `>> book`. An ordinary file that isn't empty is an archive if it begins with `PGP`, and otherwise a list. One of the other kind gives exit 2, even if the input would have been refused too, and one that can't be read to tell its kind is left alone, with exit 3. A link is followed, even `/dev/stdout`, but `-`, a device or a pipe is written whatever it holds.
- **Versions.** The models are part of the format, so a change to one needs a new version number, and archives of versions 1 to 4 must stay readable. Versions 1 and 2 open as all `plain`. Version 4 is only written for a book whose coordinates all end in zeros, version 3 for one with a letter that isn't `plain`, and version 2 for a justified book whose list is more exact than its typesetter was. So an earlier pagepress can read every other book.
- **Trust.** The press opens only its own archives. So there's no limit on memory, and `text` prints a book's characters as they are, even control characters.

### Reading a book
- **Changes of type.** A change isn't itself a space or a new line, and its line can still be justified, centered or letterspaced. Whether a gap there is a space is judged by the size of the type before it, and it has that type's space.
- **Raised letters.** A letter that's raised or lowered at a change of type stays in its line if it's within about half an em. That's an em of the larger type if the two letters are close, and otherwise of the smaller. But one that's a whole line spacing or more above or below the letter before it always begins a new line, unless the book has no line spacing.
- **Line spacing.** A book's is its commonest, whatever its types. It's found before it parts any lines, so stars between couplets don't change it, and grids don't override that of the book's prose. `text` prints a blank line for a gap of a line and a quarter or more. In or after a grid, that goes by the commonest spacing with the grids counted.
- **Pairs.** A pair rule holds only in its own type, and none applies at a change of type, even across a space. A letter and the space after it count as a pair, so they can have a rule. A kern between a space and the next letter needs no rule, and `inspect` counts it as a hand adjustment.
- **Usual widths.** The letters a to z, A to Z and 0 to 9 have them, as src/proportions.stet lists, and they apply within each type. A type's scale is the median of found width ÷ usual width, over those whose found width is above zero, and of two middle values it's the lower. If one of them never has a space after it, and its found width exceeds its scaled usual width by two thirds of the word space or more, its width is one word space less, provided that this leaves it above zero. Its gaps are found from that width, and a line's letterspacing from the found one. Nothing is rounded, and the end of a line isn't a space.
- **Leaders.** The book's words, titles included, read as they do with each leader cut to its first dot. So a letter that touches a leader's last dot begins a new word, and `wait....and` prints as `wait.... and`. A leader doesn't make its line letterspaced. A gap between its dots prints as a space if it's wide enough for one, and for that a dot is taken to be no wider than the word space.
- **Full stops,** even in a book with no leader. A step of more than about two ems from one, as to a page number, says nothing about its width or the word space. A type with half or more of its steps from full stops is taken to be the size of the commonest type. A line with a gap before a full stop and a plain word space isn't taken to be stretched when the widths are found.
- **Grids.** Verse and prose keep their words and their blank lines, whatever type a grid is in. It's left out of the measuring of its type's widths and word space, unless that type has no prose, or two thirds of its prose's steps are the grid's. Prose here is any other line of six or more letters whose steps differ. A grid that's left out prints its gaps as spaces if they're wide enough beside the widths that the rest of the book shows, as in `s i l e n c e`, and `inspect` gives a width of 0 for a letter that's only in such a spaced grid. Chinese keeps its widths, even beside English in the same type.

### What's printed
- **`text`** prints a form feed after each page. With `--types`, it prints `{NAME}` directly before the letters that `decompress` writes a `type` line for, and a `{` of the book's own as `{{`.
- **`inspect`** gives `types: N` if any letter isn't `plain`, and then each type in order of first use, with its name, number of letters, word space, widths and pair rules. Its parts of the bytes then have a line for the names and the changes of type, and there's no word space, widths or rules for the book as a whole. `plain` is only counted if a letter uses it.
