# pagepress
A small poetry press keeps each finished book as a list of letters with their exact places on the page. Such a list takes far more room than the words do. pagepress compresses it to little more than the size of the text, and gives every letter back in its type, at its exact coordinates and in its drawing order.

It does that by working out how the book was set. It finds the text, each letter's width, the adjustments between pairs of letters, the line spacing, and how lines were justified, centered or letterspaced. Then it stores those, with a correction wherever the typesetter did something else.

## Compressing a book and getting it back
Run these from the top of the project. The first builds pagepress as tmp/main.

    stet build
    tmp/main compress examples/harbour.pages tmp/harbour.packed
    tmp/main decompress tmp/harbour.packed tmp/harbour.pages
    cmp examples/harbour.pages tmp/harbour.pages

The list of 11,048 bytes becomes an archive of 577. `cmp` prints nothing, because the list has come back byte for byte.

You can also read an archive's text, see what was found in it, and add pages to it:

    tmp/main text tmp/harbour.packed
    tmp/main inspect tmp/harbour.packed
    tmp/main append tmp/harbour.packed examples/short/cloud.pages tmp/longer.packed

| Command | What it does |
|-|-|
| `compress BOOK OUTPUT` | It makes an archive from a list of letters. |
| `decompress ARCHIVE OUTPUT` | It writes the list again. |
| `text ARCHIVE` | It prints the text that was found. With `--types`, it prints `{NAME}` wherever the type changes. |
| `inspect ARCHIVE` | It shows the widths and rules that were found, and what each part of the archive costs. |
| `append ARCHIVE BOOK OUTPUT` | It writes the archive that `compress` would make from ARCHIVE's pages and then those of the list BOOK. |

Any file can be `-`, for standard input or output, though only one of `append`'s inputs can. The program exits with 1 if the input is refused, with 2 for a wrong command line or an input that can't be read, and with 3 if the output can't be written.

An OUTPUT that exists is replaced, unless it's an input or of the other kind, and then the program exits with 2. An archive never replaces a list, nor a list an archive, so a forgotten OUTPUT can't turn one into the other.

## The list of letters
A list is UTF-8 text. A line `page` begins each page, and each letter has a line `X Y LETTER`, in drawing order:

    page
    type title
    72.000 85.000 T
    type plain
    72.000 111.000 H
    79.220 111.000 e

X is where the letter starts, measured from the left. Y is its baseline, measured from the head or the foot of the page. Both are plain decimal numbers, in any unit. A letter is one Unicode character, and spaces aren't listed.

A line `type NAME` gives the type of the letters after it, across pages, until the next such line. A type is one font at one size, and each has its own widths, word space and pair rules. Letters before any such line are in the type `plain`. A name is 1 to 40 ASCII letters, digits, hyphens, dots or underscores, and begins with a letter.

The BOOK that you append is a list of its own, so it needs a `page` line before its first letter, and begins in `plain`. A name that it shares with ARCHIVE is one type. The longer book keeps ARCHIVE's number of decimal places, or takes BOOK's if ARCHIVE has no letters. So in a book of three places, `72` and `72.0000` come back as `72.000`. No coordinate is ever rounded, so `72.0005` is refused.

## What to expect
The first two of these books are English prose that groff justified, kerned and hyphenated. The sizes are in bytes, and the times are for a slow shared machine.

| Book | Its list | By `xz -9e` | Compressed | Of which text | Compress | Decompress |
|-|-:|-:|-:|-:|-:|-:|
| 10 pages | 452,958 | 85,944 | 9,342 | 9,022 | 0.1 s | 0.06 s |
| 146 pages | 5,791,727 | 916,824 | 75,792 | 74,119 | 1.1 s | 0.5 s |
| One sonnet | 7,158 | 1,696 | 421 | 330 | under 0.01 s | under 0.01 s |

Sixty poems that groff set in five types take 10,169 bytes with the types named, and 9,594 when they're set in one type. Each type costs about 100 to 200 bytes for its widths and rules, and each change of type costs less than a byte. Zeros that every coordinate ends in, as in `72.100000`, add at most 8 bytes.

The words are found by measuring the steps from each letter to the next. Three things would mislead that, and each has a rule of its own in NOTES.md:
- A letter that's only ever last in its word, like the I of "I wandered", seems to be a space wider than it is. So letters and digits are compared with their *usual widths*, which are those of Times.
- A *leader* is four or more full stops in a row, on one baseline, at equal steps, as on a contents page. It counts as just its first dot.
- A *grid* is three or more lines in a row, each of eight or more letters on one baseline, with every step the same. The book's verse and prose read as they do without it. Typewriter type and Chinese, whose letters really are equally wide, are still measured by their steps.

## Limits
### Files and memory
- **The shell's `> a` empties `a` before the program starts,** so never redirect the output to an input.
- An input can't be recognized behind a pipe, so `cat a | pagepress append - more a` replaces `a` with the longer archive.
- `cat a | pagepress append - /dev/stdin out` appends nothing, and exits with 0.
- A coordinate can have at most 15 digits, when it's written with as many places as the book's most exact one. A book with a longer one is refused.
- The whole book is held in memory. Compressing ten million letters took 25 s and up to 1.5 GB. `append` decompresses ARCHIVE and compresses the whole longer book, so it takes as long as those do.
- A forged archive, like a very repetitive book, can take a million times its own size in memory. One of 260 bytes took 250 MB.
- An archive's checksum is a CRC-32. It misses about one in four billion files that are damaged at random, and is no defense against a forgery.

### Books that cost more
These books still come back exactly.
- A letter that's scattered at random costs a little more than the bits of its coordinates.
- Coordinates that were rounded after the book was set cost one to nine more bits a letter, and more as the error takes more digits in the list. In 10-point Times, rounding to a tenth of a point added 1.1 bits. Rounding to 300 dots an inch added up to 2.7 bits in points, 4.4 in millimeters with three places, and 8.8 with six.
- Zeros that only part of a book ends in are paid for, as after appending a rounded list to an exact one. Tenths of a point added up to 2.3 bits a letter in a book of three places, 4.3 in one of six, and 6.3 in one of nine.
- A type that the list doesn't name is paid for as corrections. A book cost 14% more than its text with a tenth of its paragraphs in italic, and 60% more with half. The sixty poems take 32,182 bytes if their five types aren't named.
- Justifying as TeX does, with more stretch after punctuation, costs about a quarter more than the text.
- A book that's justified between letters, as well as between words, costs twice its text.
- A book that's drawn from right to left or downward costs three to six times its text, and `text` prints it a letter to a line.
- The usual widths don't give way where they make a book dearer. With Times's v made two fifths wider, a justified book cost 10% more than its text, and not 2%.

### Where `text` and `inspect` can be wrong
What these two print is inferred. A mistake in it never moves a letter of the list.

Words can be joined or split:
- That can happen in other scripts, in type of unusual proportions and in a book whose types aren't named. It can also happen after a mark such as a dash, and at a rare letter in justified lines.
- A type is measured by its own letters alone, so one with few letters may have its words joined or split. The raised marks of notes are such a type, since they're nearly always last in a word.
- In a short book, a number in a type of its own can lose the space after it.
- The usual widths can split typewriter words that stand among Times.
- A leader's steps have to be exactly equal, so dots that were rounded unevenly may spoil the words.
- Beside a grid, verse needs a line of six or more letters to be told from typewriter type or Chinese.
- A shaped poem that isn't a grid, such as a circle, needs a type of its own, or it may spoil the words of the other poems.
- Beside English in the same type, a line of Chinese that isn't in a grid may lose a space or gain a blank line.

Lines can be broken or set apart:
- A book has one line spacing, so `text` may print blank lines between the lines of a more widely spaced type, such as a large title of two lines.
- A poem that falls down the page a letter at a time can double-space the whole `text`.
- An accent that's drawn before its letter breaks the line.
- A mark in another type that's raised by a whole line spacing, as in a large title, is parted from its word. A dropped capital can be a line of its own too.

A width that `inspect` shows can differ from the font's. A letter that never has another after it has a width of 0, and one that's mostly kerned has the kern in its width. One that's nearly always last in a word, or is kerned into the space by a quarter of it, may have the space in its width. Unless the usual widths take that out, `text` runs those words together.

An archive keeps the text that it was written with, so decompress an older one and compress it again to mend its words. `append` infers the whole book afresh, so `text` and `inspect` may then read the earlier pages differently.

## What's proved and what's only tested
What's proved holds for every input, and `stet prove --thorough` checks it. What's only tested has been tried on examples and on generated books, which `stet test --thorough --scripts` does again.

The proofs follow a book from the bytes that were read to the bytes that are to be written. Reading those from your file, and writing them out unchanged, is only tested. The proofs don't cover running out of memory.

### Every letter comes back
**Proved:**
- A list that's accepted is read as just its letters, in their types, on their pages and in their order, with exactly the values that were written. The list that `decompress` writes has just the book's letters, in their types and with exactly their values.
- A wrong guess about widths, spaces or lines never moves a letter or changes its type. Typesetting the layout that was inferred gives any book back exactly. If all of a book's coordinates end in zeros, taking those off and putting them back does too.
- Any bits that the arithmetic coder writes are read back, if the reader gives each the chance that the writer did.
- Once a list has been read, compressing it can't crash, unless the check below fails or the book has hundreds of billions of letters.

**Checked on every run:** `compress` and `append` decompress their result and compare every letter with the book that they read. They're proved to write nothing until that has passed.

**Only tested:**
- Compressing always finishes, and that check passes for every book. The proofs leave out turning a layout's words into text and back, and whether the models for text, types and numbers read back what they wrote. Generated books and layouts test those, as do scattered, extreme and large books.
- Every well-formed list is accepted.
- `decompress` and `text --types` name a type only where it changes.

### Appending keeps the earlier pages
**Proved,** of any archive that `append` writes, with the help of the check on every run:
- The list that it decompresses to begins, byte for byte, with ARCHIVE's.
- Its other pages are just those of BOOK, read as a list of its own, with each letter in its type and at exactly the value that was written.
- It has ARCHIVE's number of decimal places, if ARCHIVE has a letter.

**Only tested:**
- It's the very archive that `compress` makes from the longer list, and a name that both use is one type.
- An ARCHIVE with no letters takes BOOK's decimal places.
- Every BOOK whose coordinates fit is accepted, and a line that's refused is given the right number.

### A rule is stored only if it's cheaper
**Proved:**
- Each pair rule costs less than correcting every occurrence of its pair in the book. Both are reckoned in bits, at the prices that the file uses. Those prices are fitted to the book, and aren't fitted again for the comparison.
- The file has just those rules. Each step from one letter to the next in the same type is stored as a correction to its pair's rule. A step between two types counts toward no rule.

**Only tested:**
- The reckoned costs match the bytes that are written, so a file is no smaller without one of its rules, to within a byte.
- The steps between two types are stored rightly.

### A plainly set book costs little more than its text
**Proved:** each way of sharing out a justified line's spare room keeps the gaps' shares within one grain of each other. A grain is the least that the typesetter adds to a gap. The shares use every whole grain of the spare room, or all but the remainder in the one way that leaves that unused.

**Only tested:**
- The archive is little larger than the text, and the right widths and spacing are found, in one type and in several. The books for this are set by groff and by a typesetter in the tests.
- A collection in five types takes at most a fifth more than it does in one.
- Zeros that every coordinate ends in add at most 8 bytes.

### The text has the words that were set
**Proved:**
- The usual widths never change the width of a letter if a space was found after it among the words that its type is measured by. Those words leave out a leader's later dots and most grids.
- They only change a letter that has a usual width, by just one of its type's word spaces, and never to zero or less.
- If the book has a line spacing, no line that's found has a change of type that's a whole line spacing or more up or down.

**Only tested:**
- The table of usual widths is right, and a type's scale and its overwide letters are those that a plain model of the rule gives.
- The spaces and the lines are found, so that `text` has the right words. This is tried on generated books in Times, on four short ones in examples/short/, and on books with types of several sizes.
- A book reads as it does with its leaders cut, and as it does without its grids.

### A damaged file is refused
**Proved:**
- A file is only decoded if it has the header of version 1, 2, 3 or 4 and its CRC-32 matches.
- No file, even a forged one, can crash the decoder or keep it going forever, short of counting 2^56 bytes. Nor can writing out its list or its text crash.

**Only tested:**
- A file with a flipped bit or a missing end is refused.
- A forged file doesn't crash `inspect`'s report.

### A run that fails leaves the files alone
**Proved:**
- A run writes at most one output, and none if it exits with 1 or 2.
- `append` writes nothing until it has checked that OUTPUT is neither ARCHIVE nor BOOK.
- No command writes until its check that OUTPUT isn't of the other kind has passed.

**Only tested:**
- The other commands check that their output isn't their input.
- An input is recognized through links and redirections, and an archive is told from a list.
- After a kill, a power cut or a failing disk, an output file is whole, and is the old one or the new one.

### Earlier archives stay readable
This is **only tested,** on the archives in examples/version1/ to version4/, which use every kind of line and both limits of the text model's tables. Pages are appended to each of them too. One in examples/short/ shows that an archive keeps its text. The books of versions 1 and 2 are also compressed again, and their archives and reports have to match examples/PLAIN_SHA256SUMS.

## The code
| In src/ | Job |
|-|-|
| main, report | The commands |
| book, types | The list of letters |
| zeros | The zeros that all of its coordinates end in |
| layout, sharing | A book as its typesetter would describe it, and typesetting that |
| infer, survey | From coordinates to a layout. Start here, since these call the next four rows |
| type_sizes, rows, line_spacing | Where the lines are |
| widths, word_space, slack, proportions | Each type's widths and space, letterspacing, and the usual widths |
| full_stops, grids, grid_widths | Leaders and grids, which would mislead the measuring |
| justify, space_kerns | Margins and alignments |
| kerning, price | Which pair adjustments are worth a rule |
| archive, versions, framing | The compressed format, its versions, and its header and checksum |
| type_changes, stored_metrics, corrections, placement | The parts of an archive's body |
| text_model, numbers, coder | The models and the arithmetic coder |
| tally | Counting, and medians |
| bounds, steps, proofs/ | Ranges, definitions and lemmas for the proofs |

The tests of x.stet are in x.tests. They share a typesetter in press.tests, pages of leaders and grids in shapes.tests, and a few helpers in archive_helpers.tests. The scripts in test/ try the built program.
