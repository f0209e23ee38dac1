#!/bin/sh
# Kills a keeper of 100,000 books in one folder, and checks that its restart reads just those that
# it changed.
set -eu

python3 - <<'PYTHON'
import os

os.makedirs("lib/docs")
for author in range(100):
    # Links to one file are much quicker to make, and to sync, than files of their own.
    with open(f"lib/docs/{author}-0.epub", "w") as book:
        book.write(str(author))
    for number in range(1, 1000):
        os.link(f"lib/docs/{author}-0.epub", f"lib/docs/{author}-{number}.epub")
PYTHON

# The limit is worth 1,000 books.
cat > costs.json <<'JSON'
{"write_marks": 30, "save_catalog": 60, "save_entry": 1, "scan_folder": 0, "scan_book": 5,
 "scan_kib": 0, "recheck_limit": 5000, "power_loss_percent": 5}
JSON
[ "$("$PROGRAM" lib init --costs costs.json)" = "scanned 100,000 books in 2 folders" ]

mkdir inbox
echo new > inbox/new
mkfifo requests replies
"$PROGRAM" lib keep --inbox inbox < requests > replies &
keeper=$!
exec 3> requests 4< replies
for author in $(seq 0 99); do
  for request in "add new docs/$author-new" "move docs/$author-1.epub docs/$author-read" \
      "remove docs/$author-2.epub"; do
    echo "$request" >&3
    read -r reply <&4
    [ "$reply" = ok ]
  done
done
kill -KILL $keeper
wait $keeper || [ $? = 137 ]

[ "$("$PROGRAM" lib marks | grep -c '^book docs/')" = 400 ]
[ "$("$PROGRAM" lib recover)" = "rechecked 200 books in 1 folder" ]

"$PROGRAM" lib scan > scanned
"$PROGRAM" lib list | cmp scanned -

echo new > lib/docs/copied
[ "$("$PROGRAM" lib rescan docs)" = "scanned 100,001 books in 1 folder" ]
