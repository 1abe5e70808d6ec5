# Archives of version 4
Version 4 is a count of the zeros that every coordinate ends in, and then the body of an earlier version, for the book without them. It's only written for a book that has such zeros.

As with ../version1, **never write these again.**

| Archive | What it pins |
|-|-|
| whole | A body of version 1, and zeros in a list with no decimal places |
| padded | A body of version 2 |
| stars | A body of version 3, from ../shapes/stars.pages |
