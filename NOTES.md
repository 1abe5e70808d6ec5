# Notes

## Open questions about the spec
- **What do the press's files look like?** The spec doesn't say, so a book is a text file with a line `X Y LETTER` for each letter and a line `page` before each page. If the press has another format, only src/book.stet has to change.
- **Does a letter have a font or a size?** The spec names neither, so a letter is one Unicode character and a book has one set of widths. A heading in other type comes back exactly, but is paid for as corrections.

## Rules that must always hold
1. Every letter comes back at its exact coordinates, on its page, in its original drawing order, however it was scattered.
2. A pair adjustment is stored as a rule only when that's cheaper than correcting each occurrence.
3. A plainly set book costs little more than its text.
4. A damaged file is refused. It never gives me a different book, and never crashes the program.
5. A run that fails leaves my files as they were.
