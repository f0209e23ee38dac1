#!/bin/sh
# Runs test/sorting_speed.sh with 40,000 books, which takes over a minute, and checks what was spent
# at the prices in costs.example.json. Run it with the built program's full path in PROGRAM.
set -eu

script=$(realpath "$(dirname "$0")/../test/sorting_speed.sh")
work=$(mktemp -d)
trap 'rm -r "$work"' EXIT
cd "$work"

BOOKS=40000 MOST_TIMES=2.2 "$script" > reports
grep -E '^(marks|saves|a save)' reports | tr -s ' ' > spent
diff - spent <<'REPORTS'
marks 40,001 1,200.030000 84.2%
saves 28 225.842400 15.8%
a save after each change 40,000 322,631.929600
marks 40,001 1,200.030000 77.4%
saves 25 350.334000 22.6%
a save after each change 40,000 552,418.999800
REPORTS
