#!/bin/sh
# However the shell connects them, the output never goes to the file that the input came from.
set -eu

printf 'page\n1 2 a\n' > book.kept
"$PROGRAM" compress book.kept packed.kept
cp book.kept book
cp packed.kept packed
ln -s book symbolic
ln book hard

refused() {
  code=0
  eval "\"\$PROGRAM\" $1" 2> err || code=$?
  [ "$code" = 2 ] || { echo "$1: exited with $code"; exit 1; }
  grep -q 'the output would replace the input' err
  cmp book book.kept
  cmp packed packed.kept
}

refused 'compress book symbolic'
refused 'compress book hard'
refused 'compress - book < book'
refused 'compress - book <> book'
refused 'compress - symbolic < hard'
refused 'compress /dev/stdin book < book'
refused 'compress book - >> book'
refused 'compress book - 1<> book'
refused 'compress - - < book >> book'
refused 'decompress - packed < packed'
refused 'append packed book symbolic'
refused 'append packed book hard'
refused 'append packed book ./packed'
refused 'append - book packed < packed'
refused 'append packed - book < book'
refused 'append packed book - >> packed'
refused 'append packed book - >> book'
refused 'inspect packed >> packed'
refused 'text - < packed >> packed'

# Other files may be redirected, and a device may be both the input and the output.
echo PGP > other
"$PROGRAM" compress - other < book
cmp other packed
"$PROGRAM" decompress - - < packed > other
cmp other book
"$PROGRAM" compress - - < /dev/null > /dev/null
