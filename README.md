# pagepress
Compresses pages of positioned letters. It recovers the text, each letter's width, the adjustments between pairs, the line spacing and the way that lines were justified, centered or letterspaced. It stores the text with a context model, and the positions as corrections to that layout. Every letter comes back in its type, at its exact coordinates, in its drawing order.

## Running it
`stet build` writes the program to tmp/main.

    tmp/main compress examples/harbour.pages tmp/harbour.packed   # 11,048 bytes become 577
    tmp/main decompress tmp/harbour.packed tmp/harbour.pages
    cmp examples/harbour.pages tmp/harbour.pages
    tmp/main append tmp/harbour.packed examples/short/cloud.pages tmp/longer.packed
    tmp/main inspect tmp/harbour.packed    # the rules that were found, and what each part costs
    tmp/main text tmp/harbour.packed       # the recovered text
    tmp/main text --types examples/version3/shepherd.packed  # with {NAME} where the type changes

A file can be `-`, for standard input or output. It exits with 1 if the input is refused, with 2 for a wrong command line or an input that can't be read, and with 3 if the output can't be written.

An archive never replaces a list, nor a list an archive, so a forgotten OUTPUT can't turn one into the other. `compress` and `append` only replace a file that's empty or begins with an archive's `PGP`, and `decompress` only one that doesn't begin so. Otherwise they exit with 2.

A book is UTF-8 text. A line `page` begins each page, and each letter has a line `X Y LETTER`, in drawing order:

    page
    154.480 72.000 L
    161.590 72.000 o

X is where the letter starts, measured from the left. Y is its baseline, measured from the head or the foot of the page. Any unit will do. A letter is one Unicode character. Spaces aren't listed.

A line `type NAME` gives the type of the letters after it, across pages, until the next such line. A type is one font at one size, and each has its own widths, word space and pair rules. Letters before any such line are in the type `plain`. A name is 1 to 40 ASCII letters, digits, hyphens, dots or underscores, and begins with a letter.

    page
    type title
    72.000 85.000 T
    type plain
    72.000 111.000 H

`append ARCHIVE BOOK OUTPUT` writes the archive that `compress` would make from ARCHIVE's pages and then those of the list BOOK. Only one of the two inputs can be `-`. BOOK is a list of its own, so it needs a `page` line before its first letter, and begins in `plain`. A name that both use is one type. The longer book keeps ARCHIVE's number of decimal places, or takes BOOK's if ARCHIVE has no letters. In a book of three places, `72` and `72.0000` come back as `72.000`, and **`72.0005` is refused,** since no coordinate is ever rounded.

## What to expect
The first two are English prose that groff justified, kerned and hyphenated. The times are for a slow shared machine.

| Book | Its list | By `xz -9e` | Compressed | Of which text | Compress | Decompress |
|-|-:|-:|-:|-:|-:|-:|
| 10 pages | 452,958 | 85,944 | 9,342 | 9,022 | 0.1 s | 0.06 s |
| 146 pages | 5,791,727 | 916,824 | 75,792 | 74,119 | 1.1 s | 0.5 s |
| One sonnet | 7,158 | 1,696 | 421 | 330 | under 0.01 s | under 0.01 s |

Sixty poems that groff set in five types take 10,169 bytes with the types named, 9,594 in one type, and 32,182 if the five aren't named. Each type costs about 100 to 200 bytes for its widths and rules, and each change of type less than a byte.

A letter that's scattered at random costs a little more than the bits of its coordinates. If a book's coordinates were rounded after it was set, the rounding has to be stored too, which took one to nine bits a letter in the cases that NOTES.md gives. Zeros that every coordinate ends in, as in `72.100000`, add at most 8 bytes. Types that the list doesn't name, lines that aren't drawn from left to right, and justifying between letters cost more too, as NOTES.md says. The whole book is held in memory: ten million letters took 25 s and up to 1.5 GB. `append` decompresses ARCHIVE and compresses the whole longer book, so it takes as long as those do.

Where a letter is only ever last in its word, like the I of "I wandered", the coordinates can't settle its width. So each of a to z, A to Z and 0 to 9 is compared with its usual width, by a rule that NOTES.md gives, and one that's far too wide is taken to have the space in it. Words may still be joined or split in other scripts, in type of unusual proportions, and in a book whose types aren't named. That can also happen after a mark such as a dash, and at a rare letter in justified lines. An archive keeps the text that it was written with, so decompress an older one and compress it again to mend its words.

A leader, which is four or more full stops in a row at equal steps, counts as just its first dot when the words are found. **The steps have to be exactly equal,** so dots that were rounded unevenly may still spoil the words.

A grid is three or more lines in a row, each of eight or more letters, with every step the same. The book's verse and prose read as they do without it, and typewriter type and Chinese, whose letters really are equally wide, are still measured by their steps. Verse needs a line of six or more letters to be told from those. **Another shaped poem, such as a circle, needs a type of its own,** or it may spoil the words of the others.

A type is inferred from its own letters alone, so **a type with few letters may have its words joined or split.** The raised marks of notes are one, since they're nearly always last in a word.

A book has one line spacing, its commonest, so **`text` may print blank lines between the lines of a more widely spaced type,** such as a large title of two lines. At a change of type, a letter that's a whole line spacing or more above or below the one before it begins a new line, as a row of stars or a page number should. So **a mark that's raised that far in a large title is parted from it.**

## What's proved, checked and tested
The proofs don't cover running out of memory. A forged archive, like a very repetitive book, can take a million times its own size in memory: one of 260 bytes took 250 MB.

The proofs follow a book from the bytes that were read to the bytes that are to be written. Reading those from your file, and writing them out unchanged, is only tested.

### Every letter comes back
**Proved:**
- A list that's accepted is read as just its letters, in their types, on their pages and in their order, with exactly the values that were written. The list that `decompress` writes has just the book's letters, in their types and with exactly their values.
- A wrong guess about widths, spaces or lines never moves a letter or changes its type. Typesetting the inferred layout gives any book back exactly, and so does putting back the zeros that were taken off its coordinates.
- Any bits that the arithmetic coder writes are read back, if the reader gives each the chance that the writer did.
- Once a list has been read, compressing it can't crash, unless the check below fails or the book has hundreds of billions of letters.

**Checked on every run:** `compress` and `append` decompress their result and compare every letter with the book that they read. They're proved to write nothing until that has passed.

**Only tested:** that compressing always finishes, and that this check passes for every book. What the proofs leave out is turning a layout's words into text and back, and that the models for text, types and numbers read back what they wrote. Generated books and layouts test those, as do scattered, extreme and large books. Also only tested are that every well-formed list is accepted, and that `decompress` and `text --types` name a type only where it changes.

### Appending keeps the earlier pages
**Proved,** of any archive that `append` writes, with the help of the check on every run:
- The list that it decompresses to begins, byte for byte, with ARCHIVE's.
- Its other pages are just those of BOOK, read as a list of its own, with each letter in its type and at exactly the value that was written.
- It has ARCHIVE's number of decimal places, if ARCHIVE has a letter.

That's about the list alone. The whole book is inferred afresh, so **`text` and `inspect` may read the earlier pages differently.**

**Only tested:** that it's the very archive that `compress` makes from the longer list, that a name which both use is one type, that an ARCHIVE with no letters takes BOOK's places, that every BOOK whose coordinates fit is accepted, and the number of a line that's refused.

### A rule is stored only if it's cheaper
**Proved:**
- Each pair rule costs less than correcting every occurrence of its pair in the book. Both are reckoned in bits, at the prices that the file uses. Those prices are fitted to the book, and aren't fitted again for the comparison.
- The file has just those rules. Each step from one letter to the next in the same type is stored as a correction to its pair's rule. A step between two types counts toward no rule.

**Only tested:** that the reckoned costs match the bytes that are written, so that a file is no smaller without one of its rules, to within a byte. So is how the steps between two types are stored.

### A plainly set book costs little more than its text
This is **only tested,** along with the inferences, in one type and in several, against a typesetter in the tests and against groff. So is that a collection in five types takes at most a fifth more than in one, and that needless zeros add at most 8 bytes. It's **proved** that each way of sharing out a justified line's spare room keeps the gaps' shares within one grain of each other. A grain is the least that the typesetter adds to a gap. The shares use every whole grain of the spare room, or all but the remainder in the one way that leaves that unused.

### The text has the words that were set
**Proved:** the rule of usual widths never changes the width of a letter if a space was found after it anywhere among the words that its type is measured by, which leave out a leader's later dots and most grids. It only changes a letter that has a usual width, by just one of its type's word spaces, and never to zero or less. No line that's found has a change of type that's a whole line spacing or more up or down, if the book has a line spacing.

**Only tested:** the table of usual widths, a type's scale and which letters are too wide, against a plain model of the rule. So is finding the spaces and the lines, and that `text` has the right words, on generated books in Times, on the four in examples/short/, and on books with types of several sizes. So is that a book reads as it does with its leaders cut, and as it does without its grids.

### A damaged file is refused
**Proved:**
- A file is only decoded if it has the header of version 1, 2, 3 or 4 and its CRC-32 matches.
- No file, even a forged one, can crash the decoder or keep it going forever, short of counting 2^56 bytes. Nor can writing out its list or its text crash.

**Only tested:** that a flipped bit or a missing end is refused, and that a forged file doesn't crash `inspect`'s report. A CRC-32 misses about one in four billion files that are damaged at random, and is no defense against a forgery.

### A run that fails leaves the files alone
**Proved:** a run writes at most one output, and none if it exits with 1 or 2. `append` writes nothing until it has checked that OUTPUT is neither ARCHIVE nor BOOK. No command writes until its check that OUTPUT isn't of the other kind has passed.

**Only tested:** that the other commands check their input too, that an input is recognized through links and redirections, and that a file's kind is told rightly. So is that after a kill, a power cut or a failing disk, an output file is whole, and is the old one or the new one.

An input can't be recognized behind a pipe, so `cat a | pagepress append - more a` replaces `a`. And **the shell's `> a` empties `a` before the program starts,** so never redirect the output to an input.

### Earlier archives stay readable
This is **only tested,** on the archives in examples/version1/ to version4/, which use every kind of line and both limits of the text model's tables. One in examples/short/ shows that an archive keeps its text. Pages are appended to each version's archives too. That a plain book gives the same archive and report as before there were types is tested on the books of versions 1 and 2, by examples/PLAIN_SHA256SUMS.

## The code
| In src/ | Job |
|-|-|
| book, types | The list of letters |
| zeros | The zeros that all of its coordinates end in |
| layout, sharing | A book as its typesetter would describe it, and typesetting that |
| infer, rows, widths, proportions, justify, space_kerns | From coordinates to a layout |
| survey, leaders, grids | Which letters are measured, and where a line's spaces are |
| kerning, price | Which pair adjustments are worth a rule |
| archive, type_changes, corrections, placement | The compressed format |
| text_model, numbers, coder | The models and the arithmetic coder |
| main, report | The commands |
| steps, proofs/ | Definitions and lemmas for the proofs, which the commands don't run |
