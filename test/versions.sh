#!/bin/sh
# Archives of each version still give back the very lists that they were made from.
set -eu

for archives in "$(dirname "$0")"/../examples/version*; do
  for archive in "$archives"/*.packed; do
    "$PROGRAM" decompress "$archive" "$(basename "$archive" .packed)"
  done

  sha256sum --check --quiet "$archives/SHA256SUMS"
done

# Plain books give the same archives and reports as they did before a list could name types.
for archive in "$(dirname "$0")"/../examples/version[12]/*.packed; do
  book=$(basename "$archive" .packed)
  "$PROGRAM" compress "$book" "$book.packed"
  "$PROGRAM" inspect "$book.packed" > "$book.report"
done

sha256sum --check --quiet "$(dirname "$0")"/../examples/PLAIN_SHA256SUMS
