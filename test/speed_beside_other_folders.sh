#!/bin/sh
# Makes the same changes in a small library, and beside 50,000 folders that they don't touch. Those
# folders mustn't slow any kind of change, under any kind of mark.
set -eu

python3 - <<'PYTHON'
import json, os, subprocess, tempfile

program = os.environ["PROGRAM"]
ram_disk = "/dev/shm" if os.access("/dev/shm", os.W_OK) else "."
with open("new", "w") as book:
    book.write("new")

# Free marks stay narrow, and dear ones are widened to a tree. No save is needed, since one has to
# take longer in a larger library.
costs = {"save_catalog": 10**9, "save_entry": 1, "scan_folder": 10, "scan_book": 10, "scan_kib": 1,
         "recheck_limit": 100_000, "power_loss_percent": 5}
requests = {
    "add": [f"add new {book % 50}/{book % 200}/{book}" for book in range(1000)],
    "move": [f"move {book % 50}/{book % 200}/{book} z/{book % 200}/{book}" for book in range(1000)],
    "remove": [f"remove z/{book % 200}/{book}" for book in range(1000)],
}


def seconds_used(keeper):
    with open(f"/proc/{keeper.pid}/stat") as stat:
        fields = stat.read().rpartition(")")[2].split()
    return (int(fields[11]) + int(fields[12])) / os.sysconf("SC_CLK_TCK")


def seconds_by_kind(other_folders, write_marks):
    with tempfile.TemporaryDirectory(dir=ram_disk) as library:
        for number in range(other_folders):
            os.makedirs(f"{library}/other/{number % 100}/{number}")
        with open("costs.json", "w") as file:
            json.dump({**costs, "write_marks": write_marks}, file)
        subprocess.check_output([program, library, "init", "--costs", "costs.json"])

        command = [program, library, "keep", "--inbox", "."]
        with subprocess.Popen(command, stdin=subprocess.PIPE, stdout=subprocess.PIPE) as keeper:
            def ask(request):
                os.write(keeper.stdin.fileno(), f"{request}\n".encode())
                assert keeper.stdout.readline() == b"ok\n"

            seconds = {}
            for kind, lines in requests.items():
                ask("save")
                start = seconds_used(keeper)
                for line in lines:
                    ask(line)
                seconds[kind] = seconds_used(keeper) - start
            return seconds


for write_marks in [0, 10**9]:
    small, large = seconds_by_kind(0, write_marks), seconds_by_kind(50_000, write_marks)
    for kind in requests:
        times = f"{kind}: {large[kind]:.1f} s against {small[kind]:.1f} s"
        assert large[kind] <= 3 * small[kind] + 0.5, times
PYTHON
