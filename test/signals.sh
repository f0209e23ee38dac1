#!/bin/sh
# Stops a keeper with real signals: one that's busy, and one whose replies have filled a real pipe.
set -eu

cat > costs.json <<'JSON'
{"write_marks": 0, "save_catalog": 1, "save_entry": 0, "scan_folder": 0, "scan_book": 0,
 "scan_kib": 0, "recheck_limit": 0, "power_loss_percent": 0}
JSON
mkdir lib
"$PROGRAM" lib init --costs costs.json > /dev/null

python3 - <<'PYTHON'
import fcntl, os, signal, subprocess, time

program = os.environ["PROGRAM"]


def stop_keeper(name):
    """Signals a keeper that has made a change, and has no room for its reply."""
    reader, writer = os.pipe()
    filling = b"\n" * fcntl.fcntl(writer, fcntl.F_GETPIPE_SZ)
    os.write(writer, filling)
    command = [program, "lib", "keep", "--inbox", "."]
    keeper = subprocess.Popen(command, stdin=subprocess.PIPE, stdout=writer)
    os.close(writer)
    os.write(keeper.stdin.fileno(), f"add costs.json {name}\nadd costs.json later\n".encode())
    for _ in range(3000):
        if os.path.exists(f"lib/{name}"):
            break
        time.sleep(0.01)
    time.sleep(0.3)
    keeper.terminate()
    return keeper, os.fdopen(reader, "rb")


def expect_saved_and_stopped(keeper):
    # This is less than the 30 seconds after which the signal would kill it.
    assert keeper.wait(20) == -signal.SIGTERM
    assert subprocess.check_output([program, "lib", "marks"]) == b""
    assert not os.path.exists("lib/later")


keeper, replies = stop_keeper("unread")
expect_saved_and_stopped(keeper)

keeper, replies = stop_keeper("hung_up")
replies.close()
expect_saved_and_stopped(keeper)

keeper, replies = stop_keeper("late")
time.sleep(0.3)
assert replies.read().lstrip() == b"ok\n"
expect_saved_and_stopped(keeper)


def start_busy_keeper(folder, count):
    with open("requests", "w") as requests:
        requests.writelines(f"add costs.json {folder}/{number}\n" for number in range(count))
    command = [program, "lib", "keep", "--inbox", "."]
    keeper = subprocess.Popen(command, stdin=open("requests"), stdout=subprocess.PIPE)
    assert os.read(keeper.stdout.fileno(), 3) == b"ok\n"
    return keeper


# The keeper is frozen while it's signaled, to see how far it had got.
for turn in range(60):
    keeper = start_busy_keeper(turn, 10_000)
    time.sleep(turn / 5000)
    keeper.send_signal(signal.SIGSTOP)
    os.waitid(os.P_PID, keeper.pid, os.WSTOPPED)
    made_by_then = len(os.listdir(f"lib/{turn}"))
    keeper.terminate()
    keeper.send_signal(signal.SIGCONT)
    answered = 1 + keeper.stdout.read().count(b"ok\n")
    assert answered == len(os.listdir(f"lib/{turn}")) <= made_by_then + 1
    expect_saved_and_stopped(keeper)

# A script's `&` starts a keeper like this.
signal.signal(signal.SIGINT, signal.SIG_IGN)
keeper = start_busy_keeper("deaf", 200)
keeper.send_signal(signal.SIGINT)
assert keeper.stdout.read() == b"ok\n" * 199 and keeper.wait(20) == 0
PYTHON
