#!/bin/sh
# Checks that a book or folder may have any name that a real disk takes, and no other.
set -eu
. "$(dirname "$0")/helpers.sh"

init_small_library

# A name may hold any bytes, and what a listing prints can be given back in a request.
printf '%s\n' "add book \$'odd/two\\nlines'" "add book odd/caf$(printf '\351')" "add book odd/日本語" |
  shelves keep --inbox inbox > /dev/null
[ -f "lib/odd/caf$(printf '\351')" ]
expect_exact_catalog
grep -a 'odd/.*	' scanned | cut -f1 | sed 's/^/remove /' | shelves keep > /dev/null
[ -z "$(ls lib/odd)" ]

# So may the name of a folder to rescan.
for folder in "caf$(printf '\351')" "O'Brien, Flann" -x; do
  mkdir "lib/$folder"
  cp inbox/book "lib/$folder/"
  [ "$(shelves rescan -- "$folder")" = "scanned 1 book in 1 folder" ]
  expect_exact_catalog
done

# This disk won't take a name of 300 bytes.
long=$(printf '%0300d' 0)
printf 'add book New/%s\nadd book %s/a\n' "$long" "$long" |
  shelves keep --inbox inbox > replies || [ $? = 3 ]
printf "refused: this disk won't take a name in %s\n" "New/$long" "$long/a" | diff - replies
[ ! -e lib/New ]
[ ! -e lib/.shelves/trial ]
