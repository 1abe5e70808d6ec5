#!/bin/sh
# Sends a book through the built program, by files and by a pipe, and damages the result.
set -eu

printf 'page\n72.0 96.0 H\n79.2 96.0 i\npage\n-3.5 0.0 é\n' > book
"$PROGRAM" compress book packed
"$PROGRAM" decompress packed restored
cmp book restored
"$PROGRAM" compress - - < book | "$PROGRAM" decompress - - | cmp book -

printf 'x' >> packed
code=0
"$PROGRAM" decompress packed restored 2> err || code=$?
[ "$code" = 1 ]
grep -q 'damaged' err
cmp book restored
