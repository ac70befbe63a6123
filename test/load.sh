#!/bin/sh
# Runs the built program on a club's whole archive. Only a real build has the vector instructions
# and the threads, so this checks that they give the first release's output exactly. It then tries
# remarks, picking and add at that size.
#
# It needs the optimized build that `stet test --thorough --scripts` makes, or it times out.
. "$(dirname "$0")/helpers.sh"

expect_checksum() {
  [ "$(cksum < "$1")" = "$2" ] || fail "$1 isn't what the first release wrote"
}

"$PROGRAM" generate -n 5000 -o season.txt
expect_checksum season.txt "2963558609 1034263"

for _ in 1 2 3 4 5 6 7 8 9 10; do cat season.txt; done > club.txt
"$PROGRAM" pack club.txt -o club.hwa 2> /dev/null
expect_checksum club.hwa "2700238835 609853"
"$PROGRAM" unpack club.hwa | cmp - club.txt

"$PROGRAM" annotate season.txt -o notes.txt
expect_checksum notes.txt "1333954286 1639715"

# Remarks change neither the archive nor the commentary, even if they have names in them.
with_remarks() { awk '{ print "# Sheet " NR " | Wren | Ada | to check"; print }' "$1"; }
with_remarks club.txt | "$PROGRAM" pack - -o - 2> /dev/null | cmp - club.hwa
with_remarks season.txt | "$PROGRAM" annotate - | cmp - notes.txt

# Thirty matches, on both sides of a batch's end, have the commentary that the whole file gave them.
sed -n '/^Match 1041:/q; /^Match 1011:/,$p' notes.txt > part.txt
"$PROGRAM" annotate season.txt --match 1011-1040 | sed '$d' | cmp - part.txt
awk '/^Match /{ picked = /: Ada against | against Ada\. / } picked && !/^[0-9]/' \
  notes.txt > part.txt
[ -s part.txt ]
"$PROGRAM" annotate season.txt --player Ada | sed '$d' | cmp - part.txt

# Adding the last thirty matches gives the same archive as packing them all.
head -n 49970 club.txt | "$PROGRAM" pack - -o grown.hwa 2> /dev/null
"$PROGRAM" unpack club.hwa --match 49971- | "$PROGRAM" add grown.hwa - --again 2> /dev/null
cmp grown.hwa club.hwa

# Looking for 50,000 matches among 50,000 takes seconds, whether they're there or not.
"$PROGRAM" generate -n 5000 --seed 2 | sed 's/^/Young /' > other.txt
for copy in 0 1 2 3 4 5 6 7 8 9; do sed "s/^/$copy/" other.txt; done > others.txt
{ sed 1d others.txt; sed -n 21p club.txt; } | timeout 60 "$PROGRAM" add club.hwa - 2>&1 |
  grep -qx "headwind: already in the archive: 1 of 50,000, the first numbered 21"
timeout 60 "$PROGRAM" add club.hwa others.txt 2> /dev/null
"$PROGRAM" unpack club.hwa --match 50001- | cmp - others.txt
