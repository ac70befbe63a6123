#!/bin/sh
# Runs the built program on a thousand matches, and on several numbers of cores.
. "$(dirname "$0")/helpers.sh"

"$PROGRAM" generate -n 1000 -o club.txt
[ "$(sort -u club.txt | wc -l)" -gt 990 ] || fail "the sample matches repeat themselves"
moves=$(tr -cd '<>' < club.txt | wc -c)
[ "$moves" -gt 50000 ] && [ "$moves" -lt 70000 ] || fail "expected about 60 moves a match: $moves"

STET_CORES=1 "$PROGRAM" generate -n 300 > first.txt
head -n 300 club.txt | cmp - first.txt

# Packing takes seconds at most, and the whole archive is smaller than equal odds would make just
# its moves.
timeout 20 "$PROGRAM" pack club.txt -o club.hwa 2> summary
uniform=$(sed -n 's/.*against \([0-9]*\)\.\([0-9][0-9]\) .*/\1\2/p' summary)
[ $((800 * $(wc -c < club.hwa))) -lt $((uniform * moves)) ] || fail "too large: $(cat summary)"

# Several batches, on different numbers of cores, with the runs competing for them.
cat club.txt club.txt first.txt > large.txt
"$PROGRAM" pack large.txt -o large.hwa 2> /dev/null
jobs=
for cores in 1 2 3 8; do
  STET_CORES=$cores "$PROGRAM" pack large.txt -o "packed.$cores" 2> /dev/null &
  jobs="$jobs $!"
  STET_CORES=$cores "$PROGRAM" unpack large.hwa -o "unpacked.$cores" &
  jobs="$jobs $!"
done
for job in $jobs; do wait "$job"; done
for cores in 1 2 3 8; do
  cmp large.hwa "packed.$cores"
  cmp large.txt "unpacked.$cores"
done

mkfifo half
head -c 5000 club.hwa > half &
attempt "unpack - < half > out 2> err"
[ "$code" = 1 ] && [ ! -s out ] && grep -q checksum err || fail "half an archive wasn't refused"

"$PROGRAM" annotate first.txt > notes
STET_CORES=1 "$PROGRAM" annotate first.txt | cmp - notes
grep -q '!! A brilliancy' notes && grep -q '?? A blunder' notes || fail "nothing was memorable"
[ "$(grep -c '^  Move [12],' notes)" -lt 15 ] || fail "too many openings are blunders"
