#!/bin/sh
# Runs the built program, $PROGRAM, on a real disk. It starts in an empty folder.
set -eu

mkdir -p lib/Poetry
printf odes > lib/Poetry/odes.epub
mkfifo lib/pipe
ln -s /etc lib/link

printf './\nPoetry/\nPoetry/odes.epub\t4\t%s\n' "$(printf odes | sha256sum | cut -d' ' -f1)" > expected
"$PROGRAM" lib scan | diff expected -

cat > costs.json <<'JSON'
{"write_marks": 5, "save_catalog": 100, "save_entry": 1, "scan_folder": 1, "scan_book": 10,
 "scan_kib": 1, "recheck_limit": 400, "power_loss_percent": 5}
JSON
"$PROGRAM" lib init --costs costs.json > /dev/null
mkdir inbox
head -c 20000 /dev/urandom > inbox/book

expect_exact_catalog() {
  "$PROGRAM" lib scan > scanned
  "$PROGRAM" lib list | cmp scanned -
  [ -z "$("$PROGRAM" lib marks)" ]
}

# A name may hold any bytes, and what a listing prints can be given back in a request.
printf '%s\n' "add book \$'odd/two\\nlines'" "add book odd/caf$(printf '\351')" "add book odd/日本語" |
  "$PROGRAM" lib keep --inbox inbox > /dev/null
[ -f "lib/odd/caf$(printf '\351')" ]
expect_exact_catalog
grep -a 'odd/.*	' scanned | cut -f1 | sed 's/^/remove /' | "$PROGRAM" lib keep > /dev/null
[ -z "$(ls lib/odd)" ]

# So may the name of a folder to rescan.
for folder in "caf$(printf '\351')" "O'Brien, Flann" -x; do
  mkdir "lib/$folder"
  cp inbox/book "lib/$folder/"
  [ "$("$PROGRAM" lib rescan -- "$folder")" = "scanned 1 book in 1 folder" ]
  expect_exact_catalog
done

# Nothing goes through a link, or over a pipe.
mkdir outside
ln -s ../outside lib/out
code=0
printf 'add book out/a\nadd book pipe\n' | "$PROGRAM" lib keep --inbox inbox > replies || code=$?
[ $code = 3 ]
printf 'refused: the name out/ is taken\nrefused: the name pipe is taken\n' | diff - replies

# This disk won't take a name of 300 bytes.
long=$(printf '%0300d' 0)
printf 'add book New/%s\nadd book %s/a\n' "$long" "$long" |
  "$PROGRAM" lib keep --inbox inbox > replies || [ $? = 3 ]
printf "refused: this disk won't take a name in %s\n" "New/$long" "$long/a" | diff - replies
[ ! -e lib/New ]
[ ! -e lib/.shelves/trial ]

# A download that has paused isn't taken for a whole book.
exec 3> inbox/download
printf half >&3
echo 'add download download' | "$PROGRAM" lib keep --inbox inbox 3>&- > replies || [ $? = 3 ]
echo 'refused: "inbox/download" is still open for writing' | diff - replies
exec 3>&-
echo 'add download download' | "$PROGRAM" lib keep --inbox inbox > /dev/null

# A keeper saves even if its input ends with an error, as it does when a terminal is closed, or when
# a caller drops its socket with a reply unread.
python3 - <<'PYTHON'
import os, socket, subprocess

ours, theirs = socket.socketpair()
keeper = subprocess.Popen([os.environ["PROGRAM"], "lib", "keep"], stdin=theirs, stdout=theirs)
ours.sendall(b"move download renamed\n")
assert ours.recv(1) == b"o"
ours.close()
assert keeper.wait(30) == 1
PYTHON
[ -z "$("$PROGRAM" lib marks)" ]

# So does one that can't write its replies.
code=0
echo 'remove renamed' | "$PROGRAM" lib keep > /dev/full || code=$?
[ $code = 1 ]
[ -z "$("$PROGRAM" lib marks)" ]

# Kills a busy keeper at whatever point it has reached.
for round in $(seq 1 20); do
  for n in $(seq 1 200); do
    echo "add book r$round/a$((n % 7))/$n"
    echo "move r$round/a$((n % 7))/$n r$round/b$n/c/$n"
    [ $((n % 2)) = 0 ] || echo "remove r$round/b$n/c/$n"
  done > requests
  "$PROGRAM" lib keep --inbox inbox < requests > replies &
  keeper=$!
  sleep "0.0$((round + 10))"
  kill -KILL $keeper 2> /dev/null || true  # On a very fast disk it has finished.
  wait $keeper || [ $? = 137 ]
  [ -z "$(grep -vx ok replies)" ]
  expect_exact_catalog
done

# Every copy is whole.
[ -z "$(grep '^r.*	' scanned | grep -v "$(sha256sum < inbox/book | cut -d' ' -f1)")" ]
