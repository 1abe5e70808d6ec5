# Archives of version 3
Version 3 is version 2 with types: their names, the changes between them, and each one's widths, word space and pair rules. It's only written for a book with a letter that isn't `plain`.

As with ../version1, **never write these again.**

| Archive | What it pins |
|-|-|
| shepherd | ../types/shepherd.pages, which changes type inside words and justified lines |
| collection | 60 poems that groff set in five types, with pair rules in each |
| many | More types than are remembered, changes in every kind of place, and steps between types that are adjusted |
