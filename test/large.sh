#!/bin/sh
# Kills a keeper of 100,000 books in 10,000 folders, and checks that its restart reads few of them.
set -eu

python3 - <<'PYTHON'
import os

for author in range(10_000):
    folder = f"lib/genre{author % 20}/author{author}"
    os.makedirs(folder)
    # Links to one file are much quicker to make, and to sync, than files of their own.
    with open(f"{folder}/0.epub", "w") as book:
        book.write(folder)
    for number in range(1, 10):
        os.link(f"{folder}/0.epub", f"{folder}/{number}.epub")
PYTHON

# The limit is worth 1,000 books.
cat > costs.json <<'JSON'
{"write_marks": 30, "save_catalog": 60, "save_entry": 1, "scan_folder": 0, "scan_book": 5,
 "scan_kib": 0, "recheck_limit": 5000, "power_loss_percent": 5}
JSON
[ "$("$PROGRAM" lib init --costs costs.json)" = "scanned 100,000 books in 10,021 folders" ]

mkfifo requests replies
"$PROGRAM" lib keep < requests > replies &
keeper=$!
exec 3> requests 4< replies
for author in $(seq 0 499); do
  echo "move genre$((author % 20))/author$author/1.epub read/$author/series/1.epub" >&3
  read -r reply <&4
  [ "$reply" = ok ]
done
kill -KILL $keeper
wait $keeper || [ $? = 137 ]

"$PROGRAM" lib recover > recovery
read -r verb books _ < recovery
[ "$verb" = rechecked ]
[ "$(echo "$books" | tr -d ,)" -le 1000 ]

"$PROGRAM" lib scan > scanned
"$PROGRAM" lib list | cmp scanned -

# Another program changes one genre, and a rescan reads just that one.
rm -r lib/genre0/author0
echo new > lib/genre0/new.epub
[ "$("$PROGRAM" lib rescan genre0)" = "scanned 4,967 books in 500 folders" ]
"$PROGRAM" lib scan > scanned
"$PROGRAM" lib list | cmp scanned -
