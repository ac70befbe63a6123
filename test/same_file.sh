#!/bin/sh
# Checks that the built program, $PROGRAM, never writes to the file that it reads. It's a script
# because a scenario can't redirect a stream to a file.
set -eu

echo "Ada | Bram | 5> 3<" | "$PROGRAM" pack - -o club.hwa 2> /dev/null
cp club.hwa kept
"$PROGRAM" annotate - -o club.hwa < club.hwa || true
cmp club.hwa kept
