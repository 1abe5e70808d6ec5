# pagepress
Compresses pages of positioned letters. It recovers the text, each letter's width, the adjustments between pairs, the line spacing and the way that lines were justified, centered or letterspaced. It stores the text with a context model, and the positions as corrections to that layout. Every letter comes back at its exact coordinates, in its drawing order.

## Running it
`stet build` writes the program to tmp/main.

    tmp/main compress examples/harbour.pages tmp/harbour.packed   # 11,048 bytes become 577
    tmp/main decompress tmp/harbour.packed tmp/harbour.pages
    cmp examples/harbour.pages tmp/harbour.pages
    tmp/main inspect tmp/harbour.packed    # the rules that were found, and what each part costs
    tmp/main text tmp/harbour.packed       # the recovered text

A file can be `-`, for standard input or output. It exits with 1 if the input is refused, with 2 for a wrong command line or an input that can't be read, and with 3 if the output can't be written.

A book is UTF-8 text. A line `page` begins each page, and each letter has a line `X Y LETTER`, in drawing order:

    page
    154.480 72.000 L
    161.590 72.000 o

X is where the letter starts, and Y is its baseline, measured from either end of the page in any unit. A letter is one Unicode character. Spaces aren't listed.

## What to expect
The first two are English prose that groff justified, kerned and hyphenated. The times are for a slow shared machine.

| Book | Its list | By `xz -9e` | Compressed | Of which text | Compress | Decompress |
|-|-:|-:|-:|-:|-:|-:|
| 10 pages | 452,958 | 85,944 | 9,342 | 9,022 | 0.1 s | 0.06 s |
| 146 pages | 5,791,727 | 916,824 | 75,792 | 74,119 | 1.1 s | 0.5 s |
| One sonnet | 7,158 | 1,696 | 421 | 330 | under 0.01 s | under 0.01 s |

A letter that's scattered at random costs a little more than the bits of its coordinates. If a book's coordinates were rounded after it was set, the rounding has to be stored too, which added 40% to the first book. The whole book is held in memory: ten million letters took 30 s and 1.1 GB.

## What's proved, checked and tested
**Proved:**
- A pair adjustment becomes a rule only if the rule, with the corrections that remain, costs less than correcting each occurrence, at the prices that the file uses. Finding a pair's occurrences, and that a price matches the bits that are written, are only tested.
- Each way of sharing out a justified line's spare room keeps the gaps' shares within one unit of each other. The shares add up to exactly the spare room, or to all but the remainder in the one way that leaves that unused.
- The arithmetic coder always has room for either bit, however badly it was predicted.

**Checked on every run:** `compress` decompresses its result and compares every letter with the book that it read, before it writes anything. That this check passes for every book isn't proved. The other commands check a CRC-32 first.

**Only tested:**
- Reading and writing the list of letters, and the round trip of generated, scattered, extreme and large books.
- The inferences, against a typesetter in the tests and against groff, and that a plainly set book costs little more than its text.
- That a file with a flipped bit or a missing end is refused, and that a forged one doesn't crash the decoder.
- That a failed or interrupted run leaves the output file whole.

## The code
| In src/ | Job |
|-|-|
| book | The list of letters |
| layout, sharing | A book as its typesetter would describe it, and typesetting that |
| infer, rows, widths, justify | From coordinates to a layout |
| kerning, price | Which pair adjustments are worth a rule |
| archive, corrections, placement | The compressed format |
| text_model, numbers, coder | The models and the arithmetic coder |
| main, report | The commands |
