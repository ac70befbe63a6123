#!/bin/sh
# Checks that no redirect gets the built program, $PROGRAM, to spoil an archive. It's a script
# because a scenario can't redirect a stream to a file.
set -eu

status=0
complain() {
  echo "$1"
  status=1
}

echo "Ada | Bram | 5> 3<" > club.txt
echo "Noor | Wren | 5>" > week.txt
"$PROGRAM" pack club.txt -o sound 2> /dev/null

for command in "pack week.txt -o -" "annotate week.txt"; do
  cp sound club.hwa
  code=0
  "$PROGRAM" $command >> club.hwa 2> err || code=$?
  [ $code = 2 ] && [ "$(cat err)" = "headwind: standard output is an archive" ] &&
    cmp -s club.hwa sound || complain "not refused: $command >> club.hwa"
done

"$PROGRAM" pack club.txt -o - > club.hwa 2>&1 && cmp -s club.hwa sound ||
  complain "more than the archive: pack club.txt -o - > club.hwa 2>&1"

exit $status
