#!/bin/sh
# An archive never replaces a list, nor a list an archive, however the output is named.
set -eu

printf 'page\n1 2 a\n' > book
printf 'page\n3 4 b\n' > list.kept
"$PROGRAM" compress book packed
"$PROGRAM" compress list.kept archive.kept
for file in list archive; do
  cp $file.kept $file
  ln -s $file $file.symbolic
  ln $file $file.hard
done

refused() {
  code=0
  cat list | "$PROGRAM" "$@" 2> err || code=$?
  [ "$code" = 2 ] || { echo "$*: exited with $code"; exit 1; }
  grep -q 'would replace' err
  cmp list list.kept
  cmp archive archive.kept
}

for link in '' .symbolic .hard; do
  refused compress book list$link
  refused compress - list$link
  refused append packed book list$link
  refused append packed - list$link
  refused decompress packed archive$link
done

# Standard output, a device and a pipe are written whatever they hold, and nothing is read from them.
"$PROGRAM" compress book - >> list
cat list.kept packed | cmp - list
"$PROGRAM" decompress packed - >> archive
cat archive.kept book | cmp - archive
"$PROGRAM" compress book /dev/null
"$PROGRAM" compress book /dev/stdout | cmp - packed
mkfifo pipe
timeout 60 cat pipe > piped &
timeout 60 "$PROGRAM" decompress packed pipe
wait $!
cmp piped book

# A link that leads nowhere yet has nothing to lose.
ln -s new dangling
"$PROGRAM" compress book dangling
cmp new packed
