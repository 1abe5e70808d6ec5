# Archives of version 1
The first release of pagepress wrote these, and they stand for the press's own. **Never write them again.** If one stops coming back, the format has changed, and the change needs a new version number.

SHA256SUMS has the checksum of the list that each was made from, and test/versions.sh compares them.

| Archive | What it pins |
|-|-|
| empty | A book with no pages |
| couplet, stanza | The text model's smallest tables |
| layouts | Five of the sharings, squeezed, centered, flush right, letterspaced and rough lines, raised letters, pair rules, and more indents than are remembered |
| remainders | The sixth sharing, which leaves the remainder at the margin |
| index | Text that fills the model's tables, and enough lines for a flag to start forgetting |
| scattered | Coordinates of 15 digits, and letters of one to four bytes |
| long | The text model's largest tables. It has four million empty pages, which make its text long enough |
