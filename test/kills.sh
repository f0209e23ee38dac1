#!/bin/sh
# Kills a busy keeper at whatever point it has reached, and checks that each restart is exact.
set -eu
. "$(dirname "$0")/helpers.sh"

init_small_library

for round in $(seq 1 20); do
  for n in $(seq 1 200); do
    echo "add book r$round/a$((n % 7))/$n"
    echo "move r$round/a$((n % 7))/$n r$round/b$n/c/$n"
    [ $((n % 2)) = 0 ] || echo "remove r$round/b$n/c/$n"
  done > requests
  "$PROGRAM" lib keep --inbox inbox < requests > replies &
  keeper=$!
  sleep "0.0$((round + 10))"
  kill -KILL $keeper 2> /dev/null || true  # On a very fast disk it has finished.
  wait $keeper || [ $? = 137 ]
  [ -z "$(grep -vx ok replies)" ]
  expect_exact_catalog
done

# Every copy is whole.
[ -z "$(grep '^r.*	' scanned | grep -v "$(sha256sum < inbox/book | cut -d' ' -f1)")" ]
