#!/bin/sh
# Runs the built program's add with real links, pipes, rivals and kills.
. "$(dirname "$0")/helpers.sh"

mkdir club
"$PROGRAM" generate -n 300 -o all.txt
"$PROGRAM" pack all.txt -o club/a.hwa 2> /dev/null
cp club/a.hwa before.hwa
ln -s club/a.hwa soft
ln -s nowhere dangling
ln club/a.hwa hard
mkfifo pipe

for operands in "dangling all.txt" "pipe all.txt" "/dev/null all.txt" "club all.txt" \
  "soft club/a.hwa" "club/a.hwa hard" "soft - < hard" "hard /dev/stdin < soft"; do
  attempt "add --again $operands" 2> /dev/null
  [ $code = 2 ] && [ ! -e nowhere ] && cmp -s soft before.hwa || fail "not refused: add $operands"
done

# Eight members add at once, by two names, while a ninth waits for its input.
timeout 60 "$PROGRAM" add soft - < pipe 2> said.9 &
slow=$!
exec 3> pipe
for member in 1 2 3 4 5 6 7 8 9; do "$PROGRAM" generate -n 30 --seed 1$member -o week.$member; done
jobs=
for member in 1 2 3 4 5 6 7 8; do
  [ $((member % 2)) = 0 ] && name=soft || name=club/a.hwa
  timeout 60 "$PROGRAM" add $name week.$member 2> said.$member &
  jobs="$jobs $!"
done
for job in $jobs; do wait "$job"; done
cat week.9 >&3
exec 3>&-
wait $slow

# Each one's matches are where it said they were.
for first in $(seq 301 30 541); do
  said=$(grep -lx "Added 30 matches, numbered $first-$((first + 29))\." said.*)
  cat "week.${said#said.}" >> all.txt
done
"$PROGRAM" pack all.txt -o - 2> /dev/null | cmp - club/a.hwa
[ -L soft ] || fail "the link was replaced"

# One is killed during its turn, which the hidden file beside the archive shows.
for _ in $(seq 50); do cat all.txt; done > large.txt
"$PROGRAM" add soft large.txt --again 2> killed &
victim=$!
while [ "$(ls -A club)" = a.hwa ] && [ ! -s killed ]; do sleep 0.01; done
kill -9 $victim 2> /dev/null || true
wait $victim 2> /dev/null || true

timeout 60 "$PROGRAM" add soft week.1 --again 2> /dev/null
"$PROGRAM" unpack soft > after.txt
cat all.txt week.1 | cmp -s - after.txt || cat all.txt large.txt week.1 | cmp - after.txt
[ "$(ls -A club)" = a.hwa ] || fail "a hidden file was left behind"
