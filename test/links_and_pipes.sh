#!/bin/sh
# Checks that real links and pipes aren't part of the library.
set -eu
. "$(dirname "$0")/helpers.sh"

init_small_library

printf './\nPoetry/\nPoetry/odes.epub\t4\t%s\n' "$(printf odes | sha256sum | cut -d' ' -f1)" > expected
shelves scan | diff expected -

# Nothing goes through a link, or over a pipe.
mkdir outside
ln -s ../outside lib/out
code=0
printf 'add book out/a\nadd book pipe\n' | shelves keep --inbox inbox > replies || code=$?
[ $code = 3 ]
printf 'refused: the name out/ is taken\nrefused: the name pipe is taken\n' | diff - replies
