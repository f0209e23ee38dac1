#!/bin/sh
# Kills a keeper of 100,000 books in one folder, and checks that its restart reads just those that
# it changed.
set -eu
. "$(dirname "$0")/helpers.sh"

for author in $(seq 0 99); do echo "docs/$author-"; done > authors
[ "$(init_large_library 1000 < authors)" = "scanned 100,000 books in 2 folders" ]

mkdir inbox
echo new > inbox/new
for author in $(seq 0 99); do
  echo "add new docs/$author-new"
  echo "move docs/$author-1.epub docs/$author-read"
  echo "remove docs/$author-2.epub"
done > requests
keep_and_kill requests --inbox inbox

[ "$(shelves marks | grep -c '^book docs/')" = 400 ]
[ "$(shelves recover)" = "rechecked 200 books in 1 folder" ]
expect_exact_catalog

# A rescan of that folder ignores the limit.
echo new > lib/docs/copied
[ "$(shelves rescan docs)" = "scanned 100,001 books in 1 folder" ]
