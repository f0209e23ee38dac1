#!/bin/sh
# Checks that a keeper saves even if its input or its output breaks.
set -eu
. "$(dirname "$0")/helpers.sh"

init_small_library

# Its input ends with an error, as it does when a terminal is closed, or when a caller drops its
# socket with a reply unread.
python3 - <<'PYTHON'
import os, socket, subprocess

ours, theirs = socket.socketpair()
keeper = subprocess.Popen([os.environ["PROGRAM"], "lib", "keep"], stdin=theirs, stdout=theirs)
ours.sendall(b"move Poetry/odes.epub renamed\n")
assert ours.recv(1) == b"o"
ours.close()
assert keeper.wait(30) == 1
PYTHON
[ -z "$(shelves marks)" ]

# It can't write its replies.
code=0
echo 'remove renamed' | shelves keep > /dev/full || code=$?
[ $code = 1 ]
[ -z "$(shelves marks)" ]
