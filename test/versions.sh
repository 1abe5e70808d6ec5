#!/bin/sh
# Archives of each version still give back the very lists that they were made from.
set -eu

for archives in "$(dirname "$0")"/../examples/version*; do
  for archive in "$archives"/*.packed; do
    "$PROGRAM" decompress "$archive" "$(basename "$archive" .packed)"
  done

  sha256sum --check --quiet "$archives/SHA256SUMS"
done

# Pages can be appended to each. The new letters stand where the last one does, if there is one.
for archive in "$(dirname "$0")"/../examples/version*/*.packed; do
  book=$(basename "$archive" .packed)
  place=$(awk 'BEGIN { at = "1.5 2.0" } NF == 3 { at = $1 " " $2 } END { print at }' "$book")
  printf 'page\ntype appended\n%s a\ntype plain\n%s b\npage\n' "$place" "$place" > more
  "$PROGRAM" append - more - < "$archive" > longer
  "$PROGRAM" decompress longer restored
  cat "$book" more | cmp - restored
done

# Plain books give the same archives and reports as they did before a list could name types.
for archive in "$(dirname "$0")"/../examples/version[12]/*.packed; do
  book=$(basename "$archive" .packed)
  "$PROGRAM" compress "$book" "$book.packed"
  "$PROGRAM" inspect "$book.packed" > "$book.report"
done

sha256sum --check --quiet "$(dirname "$0")"/../examples/PLAIN_SHA256SUMS
