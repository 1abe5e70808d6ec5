#!/bin/sh
# Archives that the first version wrote still give back the very lists that they were made from.
set -eu

archives=$(dirname "$0")/../examples/version1
for archive in "$archives"/*.packed; do
  "$PROGRAM" decompress "$archive" "$(basename "$archive" .packed)"
done

sha256sum --check --quiet "$archives/SHA256SUMS"
