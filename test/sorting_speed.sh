#!/bin/sh
# Sorts BOOKS books into 26 folders, and then into a folder for each title, with the example costs.
# The second may take only MOST_TIMES the computing. That's about 2, but a short run beside other
# scripts is noisy, so it's slow/sorting_speed.sh that holds it to that.
set -eu

cp "$(dirname "$0")/../costs.example.json" costs.json

python3 - <<'PYTHON'
import os, resource, subprocess, tempfile

program = os.environ["PROGRAM"]
count = int(os.environ.get("BOOKS", 12_000))
most_times = float(os.environ.get("MOST_TIMES", 4))
ram_disk = "/dev/shm" if os.access("/dev/shm", os.W_OK) else "."


def seconds_used():
    usage = resource.getrusage(resource.RUSAGE_CHILDREN)
    return usage.ru_utime + usage.ru_stime


def seconds_to_sort(folder_for):
    with tempfile.TemporaryDirectory(dir=ram_disk) as library:
        def shelves(*arguments, **options):
            return subprocess.check_output([program, library, *arguments], text=True, **options)

        os.mkdir(f"{library}/Unsorted")
        books = range(1, count + 1)
        for book in books:
            with open(f"{library}/Unsorted/{book}", "w") as file:
                file.truncate(300 * 1024)
        shelves("init", "--costs", "costs.json")

        requests = "".join(f"move Unsorted/{book} {folder_for(book)}/{book}\n" for book in books)
        start = seconds_used()
        assert shelves("keep", input=requests) == "ok\n" * count
        seconds = seconds_used() - start
        print(shelves("report"))
        return seconds


few = seconds_to_sort(lambda book: f"Books/Author{book % 26}")
many = seconds_to_sort(lambda book: f"Books/Author{book % (count // 4)}/Title{book}")
print(f"{few:.1f} s and {many:.1f} s")
assert many <= most_times * few, f"it took {many:.1f} s, against {few:.1f} s for 26 folders"
PYTHON
