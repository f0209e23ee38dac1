# What the scripts here share. Each starts in an empty folder, with the built program in $PROGRAM,
# and keeps its library in lib.

shelves() { "$PROGRAM" lib "$@"; }

# Leaves the scan in the file `scanned`.
expect_exact_catalog() {
  shelves scan > scanned
  shelves list | cmp scanned -
  [ -z "$(shelves marks)" ]
}

# Sets up a library of one book, beside a pipe and a link that aren't part of it. The inbox has a
# file named book.
init_small_library() {
  mkdir -p lib/Poetry inbox
  printf odes > lib/Poetry/odes.epub
  mkfifo lib/pipe
  ln -s /etc lib/link
  head -c 20000 /dev/urandom > inbox/book
  cat > costs.json <<'JSON'
{"write_marks": 5, "save_catalog": 100, "save_entry": 1, "scan_folder": 1, "scan_book": 10,
 "scan_kib": 1, "recheck_limit": 400, "power_loss_percent": 5}
JSON
  shelves init --costs costs.json > /dev/null
}

# Makes $1 books for each beginning of a path on standard input, as PATH0.epub, PATH1.epub and so
# on. Then sets the library up with a limit that's worth 1,000 books, and prints what init does.
init_large_library() {
  python3 -c '
import os, sys

for start in sys.stdin.read().split():
    first = f"lib/{start}0.epub"
    os.makedirs(os.path.dirname(first), exist_ok=True)
    with open(first, "w") as book:
        book.write(start)
    # Links to one file are much quicker to make, and to sync, than files of their own.
    for number in range(1, int(sys.argv[1])):
        os.link(first, f"lib/{start}{number}.epub")
' "$1"
  cat > costs.json <<'JSON'
{"write_marks": 30, "save_catalog": 60, "save_entry": 1, "scan_folder": 0, "scan_book": 5,
 "scan_kib": 0, "recheck_limit": 5000, "power_loss_percent": 5}
JSON
  shelves init --costs costs.json
}

# Has a keeper do each request in the file $1, and then kills it before it can save. Any other
# arguments are the keeper's.
keep_and_kill() {
  todo=$1
  shift
  mkfifo to_keeper from_keeper
  "$PROGRAM" lib keep "$@" < to_keeper > from_keeper &
  keeper=$!
  exec 3> to_keeper 4< from_keeper
  while read -r request; do
    echo "$request" >&3
    read -r reply <&4
    [ "$reply" = ok ]
  done < "$todo"
  kill -KILL $keeper
  wait $keeper || [ $? = 137 ]
}
