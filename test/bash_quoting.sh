#!/bin/bash
# Checks the quoting of paths against bash's own, on names that hold every kind of byte.
set -euo pipefail
export LC_ALL=C

cat > costs.json <<'JSON'
{"write_marks": 0, "save_catalog": 0, "save_entry": 0, "scan_folder": 0, "scan_book": 0,
 "scan_kib": 0, "recheck_limit": 0, "power_loss_percent": 0}
JSON

make_library() {
  mkdir -p lib
  python3 - <<'PYTHON'
import random

random.seed(1)
every_byte = [bytes([byte]) for byte in range(1, 256) if byte != ord("/")]
pieces = [b"'", b'"', b"\\", b"$", b"$'", b"\\xe9", b"\\351", b"7", b"\n", b"\xe9", b"\xc3"]
pieces += [char.encode() for char in "\u00e9\u202e\U0010fee9"]
for name in every_byte + [b"".join(random.choices(pieces, k=5)) for _ in range(300)]:
    open(b"lib/x" + name, "w").close()
PYTHON
  "$PROGRAM" lib init --costs costs.json > /dev/null
}

expect_requests_to_remove_all() {
  "$PROGRAM" lib keep < requests > /dev/null
  [ -z "$(ls lib)" ]
}

# Bash reads each path in a listing as its book's real name.
make_library
"$PROGRAM" lib list | tail -n +2 | cut -f1 > listed
eval "printf '%s\0' $(tr '\n' ' ' < listed)" | sort -z > named
(cd lib && printf '%s\0' *) | cmp named -

# A request may quote a path as a listing does, or as bash does.
sed 's/^/remove /' listed > requests
expect_requests_to_remove_all

make_library
(cd lib && printf 'remove %q\n' *) > requests
expect_requests_to_remove_all
