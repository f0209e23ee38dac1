#!/bin/sh
# Checks that a download that has paused isn't taken for a whole book.
set -eu
. "$(dirname "$0")/helpers.sh"

init_small_library

exec 3> inbox/download
printf half >&3
echo 'add download download' | shelves keep --inbox inbox 3>&- > replies || [ $? = 3 ]
echo 'refused: "inbox/download" is still open for writing' | diff - replies
exec 3>&-
echo 'add download download' | shelves keep --inbox inbox > /dev/null
