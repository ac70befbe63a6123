#!/bin/sh
# Checks that the built program, $PROGRAM, never writes to the file that it reads. It's a script
# because a scenario can't redirect a stream to a file.
. "$(dirname "$0")/helpers.sh"

restore() {
  cp $original file
  ln -f file hard
}

echo "Ada | Bram | 5> 3<" > club.txt
"$PROGRAM" pack club.txt -o club.hwa 2> /dev/null
ln -s file soft

# Each command, with each way to read a file and each way to write one.
for command in pack unpack annotate; do
  case $command in
    pack) original=club.txt print="-o -" ;;
    *) original=club.hwa print= ;;
  esac

  "$PROGRAM" $command $original $print > expected 2> /dev/null
  for input in file soft hard "- < file" "- <> file" "/dev/stdin < file" "/dev/fd/3 3< file"; do
    for output in "-o" "$print >>" "$print 1<>" "-o /dev/stdout >>"; do
      line="$command $input $output"
      restore
      attempt "$line file" 2> err
      [ $code = 2 ] && grep -q "replace the input" err && cmp -s file $original ||
        complain "not refused: $line file"

      : > other
      restore
      eval "\"\$PROGRAM\" $line other" 2> err && cmp -s other expected ||
        complain "didn't work: $line other"
    done
  done
done

# A device, such as a terminal, has no contents to lose. So it's read, and this one is empty.
attempt "annotate - < /dev/null > /dev/null 2> err"
[ $code = 1 ] && [ "$(cat err)" = "headwind: it has no matches" ] ||
  complain "one device can't be both streams"

exit $status
