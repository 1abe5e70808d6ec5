#!/bin/sh
# Archives of each version still give back the very lists that they were made from.
set -eu

for archives in "$(dirname "$0")"/../examples/version*; do
  for archive in "$archives"/*.packed; do
    "$PROGRAM" decompress "$archive" "$(basename "$archive" .packed)"
  done

  sha256sum --check --quiet "$archives/SHA256SUMS"
done
