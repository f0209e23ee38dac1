#!/bin/sh
# Runs the built program, $PROGRAM, on a real disk. It starts in an empty folder.
set -eu

mkdir -p lib/Poetry
printf odes > lib/Poetry/odes.epub
mkfifo lib/pipe
ln -s /etc lib/link

printf './\nPoetry/\nPoetry/odes.epub\t4\t%s\n' "$(printf odes | sha256sum | cut -d' ' -f1)" > expected
"$PROGRAM" lib scan | diff expected -
