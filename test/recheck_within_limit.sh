#!/bin/sh
# Kills a keeper of 100,000 books in 10,000 folders, and checks that its restart reads no more books
# than the limit allows.
set -eu
. "$(dirname "$0")/helpers.sh"

for author in $(seq 0 9999); do echo "genre$((author % 20))/author$author/"; done > authors
[ "$(init_large_library 10 < authors)" = "scanned 100,000 books in 10,021 folders" ]

for author in $(seq 0 499); do
  echo "move genre$((author % 20))/author$author/1.epub read/$author/series/1.epub"
done > requests
keep_and_kill requests

shelves recover > recovery
read -r verb books _ < recovery
[ "$verb" = rechecked ]
[ "$(echo "$books" | tr -d ,)" -le 1000 ]
expect_exact_catalog

# Another program changes one genre, and a rescan reads just that one.
rm -r lib/genre0/author0
echo new > lib/genre0/new.epub
[ "$(shelves rescan genre0)" = "scanned 4,967 books in 500 folders" ]
expect_exact_catalog
