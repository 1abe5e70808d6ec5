# Reviews

## 2027-01-09, at 89978e8
One bug, in what `text` and `inspect` recover. No letter was ever lost or moved, and nothing crashed.

### Bug: a line in a type with widely spaced letters is joined to the line above
Three spaced stars, in a type of their own, stand two lines (24 points) under a 10-point poem:

    { cat examples/short/cloud.pages; printf 'type star\n200 72 *\n225 72 *\n250 72 *\n'; } |
      tmp/main compress - - | tmp/main text -

- **The right answer:** the stars are on a line of their own, after a blank line. NOTES.md keeps a letter in its line at a change of type only "within about half an em", and gives a blank line for a gap of a line and a quarter. Without the `type star` line, that's what is printed.
- **What it did:** the last line is `A host, of golden daffodils; ***`, with exit 0.
- It isn't only in short books. In 60 poems that groff set with such centered stars between the stanzas, 69 of the 120 rows of stars were joined to the verse above, and `inspect` gave 771 lines for 840, and 276 hand adjustments. With the type unnamed, none was joined, there were no hand adjustments, and the archive was smaller: 6,733 bytes, against 7,141.
- Page numbers do it too. Put `type folio\n300 96 1\npage\n72 12 2\ntype head\n190 12 O\n196 12 D\n202 12 E\n` in the `printf`, and the number four lines below comes out as `daffodils; 1`. So it did in pamphlets of 8 and 16 pages with such running heads, though not in one of 40.

### For the owner to decide
These follow the rules as they're written, but could hurt. I saw each one.
1. **A forgotten OUTPUT destroys a list.** `append book.packed p1.pages p2.pages`, as `*.pages` might give, replaces p2.pages with an archive that doesn't have its poems, and exits with 0. Should an OUTPUT that's a list of letters be refused?
2. **`append a more - > a` loses the archive.** It's a likely thing to try once `append a more a` has been refused. The shell empties `a` first, and the message, "the output would replace the input", reads as if it had been saved. And `cat more | pagepress append a - more` replaces `more`, with exit 0.
3. **Appending can spoil the `text` of the earlier pages,** though their list is the same. After three pages in Helvetica, also `plain`, were appended to a sonnet in Times, its first line read `Thetidegoesout and leavestheharbour bare,`. After three double-spaced pages, it lost the blank lines between its stanzas. Does "the earlier pages come back byte for byte" cover `text`?
4. **The usual widths split words in a typewriter type.** With one word in fifty in Courier, named as a type, among justified Times, `text` had about 100 false spaces, as in `recei ve` and `thi s`. That type has 1,257 letters.
5. **Numbers in a type of their own lose the space after them,** however wide it is: `5Your father` for a line number in the margin, and `2HARBOUR POEMS` for a running head.
6. **Justifying as TeX does costs 24% more than the text,** against 1 to 4% for even gaps. There, a gap after a comma or a full stop stretches further than the others. It's justified between words only, and neither README.md nor NOTES.md gives this cost. Is such a book "plainly set"?

### What else I tried, and found right
- 4,000 random pairs of lists, with several types, odd characters, extra zeros and coordinates at the limits. Each `append` gave the archive that `compress` makes from the joined list, and that list came back. A forged copy of each archive crashed neither `inspect` nor `append`.
- 10,000 words of prose and verse that groff set in twelve fonts, and in Times at several measures, alignments and letterspacings. Each cost at most 4% more than its text. With a second type, small capitals or the marks of notes, it was 5 to 14%, or 21% with many single words in Courier.
- An archive cut short at every byte, or with a bit flipped in any byte, was refused by `append`, which wrote nothing.
- Links, other spellings of an input's path, closed streams, outputs that can't be written, six runs that write one file at once, and `append` piped into itself.
- Ten awkward books, of a million letters or three million empty pages, such as one with a new type or a new character for every letter. No command took more than 19 s or 460 MB.
