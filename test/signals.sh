#!/bin/sh
# Stops a keeper whose replies have filled a real pipe, with a reader that's late or never comes.
set -eu

cat > costs.json <<'JSON'
{"write_marks": 0, "save_catalog": 1, "save_entry": 0, "scan_folder": 0, "scan_book": 0,
 "scan_kib": 0, "recheck_limit": 0, "power_loss_percent": 0}
JSON
mkdir lib
"$PROGRAM" lib init --costs costs.json > /dev/null

python3 - <<'PYTHON'
import fcntl, os, signal, subprocess, time

program = os.environ["PROGRAM"]


def stop_keeper(name):
    """Signals a keeper that has made a change, and has no room for its reply."""
    reader, writer = os.pipe()
    filling = b"\n" * fcntl.fcntl(writer, fcntl.F_GETPIPE_SZ)
    os.write(writer, filling)
    command = [program, "lib", "keep", "--inbox", "."]
    keeper = subprocess.Popen(command, stdin=subprocess.PIPE, stdout=writer)
    os.close(writer)
    os.write(keeper.stdin.fileno(), f"add costs.json {name}\nadd costs.json later\n".encode())
    for _ in range(3000):
        if os.path.exists(f"lib/{name}"):
            break
        time.sleep(0.01)
    time.sleep(0.3)
    keeper.terminate()
    return keeper, os.fdopen(reader, "rb")


def expect_saved_and_stopped(keeper):
    # This is less than the 30 seconds after which the signal would kill it.
    assert keeper.wait(20) == -signal.SIGTERM
    assert subprocess.check_output([program, "lib", "marks"]) == b""
    assert not os.path.exists("lib/later")


keeper, replies = stop_keeper("unread")
expect_saved_and_stopped(keeper)

keeper, replies = stop_keeper("hung_up")
replies.close()
expect_saved_and_stopped(keeper)

keeper, replies = stop_keeper("late")
time.sleep(0.3)
assert replies.read().lstrip() == b"ok\n"
expect_saved_and_stopped(keeper)
PYTHON
