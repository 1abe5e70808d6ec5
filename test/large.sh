#!/bin/sh
# Sends large books through the built program. Each has a shape that could make some step quadratic.
set -eu

letters=300000

# Takes awk expressions for the x and y of letter i, and for the number of its type if it has one.
round_trip() {
  awk -v n=$letters "BEGIN {
    srand(1)
    print \"page\"
    for (i = 0; i < n; i++) {
      if ((${3:-0}) != type) print \"type t\" (type = (${3:-0}))
      printf \"%d %d %c\\n\", $1, $2, 97 + int(rand() * rand() * 26)
    }
  }" > book
  timeout 120 "$PROGRAM" compress book packed
  timeout 120 "$PROGRAM" decompress packed restored
  cmp book restored
}

round_trip 'rand() * 600000' 'rand() * 800000'                 # scattered
round_trip 'i * 500 + int(i / 5) * 300 + (i % 35 == 0)' 0      # one line, with uneven gaps
round_trip '(i % 80) * 500' 'int(i / 80) * 1200 + 300 * sin(i / 7)'  # wavy lines
round_trip '(i % 60) * 500' 'int(i / 60) * 1200' 'i + 1'       # a type for each letter
round_trip 'i * 500 + int(i / 5) * 300' 0 '1 + int(i / 7) * 7919 % 5003'  # one line, whose types recur

# Appending that book to its own archive meets each of its thousands of names again.
cat book book | timeout 120 "$PROGRAM" compress - whole
timeout 120 "$PROGRAM" append packed book longer
cmp longer whole

# A page of prose, a huge grid, and one endless leader.
awk -v n=$letters 'BEGIN {
  print "page"
  for (i = 0; i < 600; i++) printf "%d %d %c\n", i % 60 * 500 + int(i % 60 / 6) * 250, int(i / 60) * 1200, 97 + i % 7
  print "page"
  for (i = 0; i < n; i++) printf "%d %d %c\n", i % 8 * 1200, int(i / 8) * 900, 97 + i % 11
  print "page"
  for (i = 0; i < n; i++) printf "%d 0 .\n", i * 1000
}' > book
timeout 120 "$PROGRAM" compress book packed
timeout 120 "$PROGRAM" decompress packed - | cmp book -
[ "$("$PROGRAM" text packed | head -c 13)" = 'abcdef gabcde' ]

# In plain lines, everything but the text fits in a few hundred bytes.
round_trip '(i % 60) * 500 + int(i % 60 / 6) * 250' 'int(i / 60) * 1200'
text_size=$("$PROGRAM" inspect packed | sed -n 's/^  text: //p')
[ "$(wc -c < packed)" -lt $((text_size + 300)) ]
