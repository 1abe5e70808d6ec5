# Reviews

## 2027-01-09, at 89978e8
One bug, in what `text` and `inspect` recover. No letter was ever lost or moved, and nothing crashed.

### Bug: a line in a type with widely spaced letters is joined to the line above
Three spaced stars, in a type of their own, stand two lines (24 points) under a 10-point poem:

    { cat examples/short/cloud.pages; printf 'type star\n200 72 *\n225 72 *\n250 72 *\n'; } |
      tmp/main compress - - | tmp/main text -

- **The right answer:** the stars are on a line of their own, after a blank line. NOTES.md keeps a letter in its line at a change of type only "within about half an em", and gives a blank line for a gap of a line and a quarter. Without the `type star` line, that's what is printed.
- **What it did:** the last line is `A host, of golden daffodils; ***`, with exit 0.
- It isn't only in short books. In 60 poems that groff set with such centered stars between the stanzas, 69 of the 120 rows of stars were joined to the verse above, and `inspect` gave 771 lines for 840, and 276 hand adjustments. With the type unnamed, none was joined, there were no hand adjustments, and the archive was smaller: 6,733 bytes, against 7,141.
- Page numbers do it too. Put `type folio\n300 96 1\npage\n72 12 2\ntype head\n190 12 O\n196 12 D\n202 12 E\n` in the `printf`, and the number four lines below comes out as `daffodils; 1`. So it did in pamphlets of 8 and 16 pages with such running heads, though not in one of 40.

### For the owner to decide
These follow the rules as they're written, but could hurt. I saw each one.
1. **A forgotten OUTPUT destroys a list.** `append book.packed p1.pages p2.pages`, as `*.pages` might give, replaces p2.pages with an archive that doesn't have its poems, and exits with 0. Should an OUTPUT that's a list of letters be refused?
2. **`append a more - > a` loses the archive.** It's a likely thing to try once `append a more a` has been refused. The shell empties `a` first, and the message, "the output would replace the input", reads as if it had been saved. And `cat more | pagepress append a - more` replaces `more`, with exit 0.
3. **Appending can spoil the `text` of the earlier pages,** though their list is the same. After three pages in Helvetica, also `plain`, were appended to a sonnet in Times, its first line read `Thetidegoesout and leavestheharbour bare,`. After three double-spaced pages, it lost the blank lines between its stanzas. Does "the earlier pages come back byte for byte" cover `text`?
4. **The usual widths split words in a typewriter type.** With one word in fifty in Courier, named as a type, among justified Times, `text` had about 100 false spaces, as in `recei ve` and `thi s`. That type has 1,257 letters.
5. **Numbers in a type of their own lose the space after them,** however wide it is: `5Your father` for a line number in the margin, and `2HARBOUR POEMS` for a running head.
6. **Justifying as TeX does costs 24% more than the text,** against 1 to 4% for even gaps. There, a gap after a comma or a full stop stretches further than the others. It's justified between words only, and neither README.md nor NOTES.md gives this cost. Is such a book "plainly set"?

### What else I tried, and found right
- 4,000 random pairs of lists, with several types, odd characters, extra zeros and coordinates at the limits. Each `append` gave the archive that `compress` makes from the joined list, and that list came back. A forged copy of each archive crashed neither `inspect` nor `append`.
- 10,000 words of prose and verse that groff set in twelve fonts, and in Times at several measures, alignments and letterspacings. Each cost at most 4% more than its text. With a second type, small capitals or the marks of notes, it was 5 to 14%, or 21% with many single words in Courier.
- An archive cut short at every byte, or with a bit flipped in any byte, was refused by `append`, which wrote nothing.
- Links, other spellings of an input's path, closed streams, outputs that can't be written, six runs that write one file at once, and `append` piped into itself.
- Ten awkward books, of a million letters or three million empty pages, such as one with a new type or a new character for every letter. No command took more than 19 s or 460 MB.

## 2027-01-09, a second look, at 0d0d8e2
The code is as it was, so all of the above still stands. Three more bugs: two in what `text` recovers, and one in size. No letter was ever lost or moved, and nothing crashed.

### Bug 1: the spaced dots of a contents page run words together, there and on other pages
This adds a page with a title and a row of dots, an em apart, to the sixty poems. All of it is 10-point Times.

    { tmp/main decompress examples/version3/collection.packed -; echo type plain
      { head -24 examples/short/cloud.pages; seq -f '%g 12 .' 190 10 450; } |
        awk 'NF == 3 { $1 *= 1000; $2 *= 1000 } 1'
    } | tmp/main compress - - | tmp/main text - | grep wandered

- **The right answer:** `I wandered lonely as a cloud`, and then the dots. The title has the book's own widths and word space, and is read rightly without the `seq`. It's none of the cases in which README.md says that words may be joined.
- **What it did:** `Iwanderedlonelyasacloud...........................`, with exit 0. Dots 4.44 or 7.78 points apart do the same.
- With a contents page of 20 entries before 600 lines of verse, set by groff, I tried seven spacings of the dots. Five spoiled 8 to 20 of the titles. Six spoiled **the poems,** which were read without a fault before: up to 72 words were split, as in `T he` and `2 007`, or 106 were joined at a full stop. `inspect` gave up to 20 letterspaced lines where there were none.
- One row of dots is enough in a short book. Here the note under the sonnet becomes `were out.The last word`:

      { cat examples/harbour.pages; echo page; seq -f '%g 72 .' 72 10 300; } |
        tmp/main compress - - | tmp/main text -

### Bug 2: a poem set as a grid of letters takes the spaces out of the other poems
This adds a page of 30 rows of 28 letters, 12 points apart, in the same type as the sonnet.

    { cat examples/harbour.pages; awk 'BEGIN { print "page"; for (i = 0; i < 840; i++)
        print 72 + i % 28 * 12, 72 + int(i / 28) * 12, substr("silence", i % 7 + 1, 1) }'
    } | tmp/main compress - - | tmp/main text -

- **The right answer:** the sonnet begins `The tide goes out and leaves the harbour bare,`, as it does without that page. It's plainly set, its own coordinates settle its spaces, and there's no second font that should have been named.
- **What it did:** `Thetidegoesoutandleavestheharbourbare,`, and likewise the rest of it, with exit 0.
- It took a grid with more letters than the rest of the book: 700 did it, and 600 didn't. So it's a risk for pamphlets and books of concrete poetry. Giving the grid a type of its own avoids it. A poem of 250 letters set round a circle split 29 words of a sonnet too, as in `harbou r`.

### Bug 3: rounded coordinates cost up to four bits a letter, where NOTES.md says about one
This rounds the sixty poems, which have 40,619 letters and take 10,169 bytes, to a tenth of a point, and writes them with `%f`.

    tmp/main decompress examples/version3/collection.packed - |
      awk 'NF == 3 { printf "%f %f %s\n", int($1 / 100 + .5) / 10, int($2 / 100 + .5) / 10, $3; next } 1' |
      tmp/main compress - - | wc -c

- **The right answer:** near 15,722 bytes, which is what the very same values take when written with `%.1f`. That's the "about a bit more for each letter" of NOTES.md.
- **What it did:** 30,168 bytes, or 3.9 bits more for each letter, and three times the text.
- `append` brings it about with no zeros in BOOK: the `%.1f` list adds 21,367 bytes to examples/harbour.packed, which has three places. Justified prose cost 3.5 bits more a letter when rounded to 300 dots an inch and listed in points with three places, and 2.2 when listed in millimeters with six.

### For the owner to decide
These follow the rules as they're written, but could hurt. I saw each one.
1. **One poem that runs down the page can double-space the whole book's `text`.** A page of 300 letters falling in five columns, 9 points apart, gave the book its line spacing. Then 200 lines of verse, 12 points apart, each had a blank line after them. Should a line of one letter count toward the commonest spacing?
2. **An accent that's drawn before its letter breaks the line.** Where it's centered over the letter and drawn first, as TeX's `\'e` does it, the letter is a little to its left, so `text` begins a new line in the middle of the word. With 159 of those in 300 lines, `inspect` gave 459 lines, and the archive was 19% more than its text, against 4% with the accents drawn second. Is such a line drawn "from left to right"?
3. **`cat a | pagepress append - /dev/stdin out` appends nothing, and exits with 0.** Only `-` for both inputs is refused, so BOOK is read as empty.

### What else I tried, and found right
- 13,000 words that groff set with measures down to 1.2 inches, word spaces of a half to three times the usual, wider spaces after sentences, facing pages, all capitals, and verse of one to eight words a line, flush left, centered and flush right. Each cost at most 9% more than its text, and most 2%. Fewer than one word in 150 was split or joined, and mostly none.
- 875 short poems, of 3 to 120 lines, in seven fonts. None had more than three spaces wrong.
- Y measured from the foot, other units, Chinese characters, hand adjustments at up to one letter in twenty, and pages of randomly scattered letters or words, which left the other pages' text alone.
- Odd white space as a letter, byte order marks, CR and CRLF, malformed numbers, and a list cut short at 1,578 places. Each came back or was refused.
- Outputs that are a FIFO, a dangling link, a private file, `/dev/stdout` or a full device, or that pass the limit on a file's size. Names of 255 bytes, not in UTF-8, or that begin with `-`. A replaced file keeps its mode, and a failed write leaves the old one.
- Five more awkward books of 400,000 letters, such as one with every letter on one spot. None took over 4 s to compress.
