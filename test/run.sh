#!/bin/sh
# Runs the built program, $PROGRAM, on a thousand matches. It starts in an empty folder.
set -eu

fail() {
  echo "$1"
  exit 1
}

"$PROGRAM" generate -n 1000 -o club.txt
[ "$(sort -u club.txt | wc -l)" -gt 990 ] || fail "the sample matches repeat themselves"
moves=$(tr -cd '<>' < club.txt | wc -c)
[ "$moves" -gt 50000 ] && [ "$moves" -lt 70000 ] || fail "expected about 60 moves a match: $moves"

STET_CORES=1 "$PROGRAM" generate -n 300 > first.txt
head -n 300 club.txt | cmp - first.txt
