#!/bin/sh
# Checks that no redirect gets the built program, $PROGRAM, to spoil an archive. It's a script
# because a scenario can't redirect a stream to a file.
. "$(dirname "$0")/helpers.sh"

echo "Ada | Bram | 5> 3<" > club.txt
echo "Noor | Wren | 5>" > week.txt
"$PROGRAM" pack club.txt -o sound 2> /dev/null

# Runs a command line beside club.hwa, which has to stay as it was.
expect_kept() {
  cp $held club.hwa
  : > err
  attempt "$1"
  [ $code = $2 ] && [ "$(cat err)" = "${3:+headwind: $3}" ] && cmp -s club.hwa $held ||
    complain "with $held, exit code $code or a change: $1"
}

head -c 1 sound > cut
{ printf X; tail -c +2 sound; } > changed
ln -s club.hwa soft
ln -s /dev/stdout stream

for held in sound cut changed; do
  # Each command that prints, by each name for standard output and with each way to keep a file.
  for command in generate "pack week.txt" "unpack sound" "annotate week.txt"; do
    case $command in
      pack*) print="-o -" ;;
      *) print= ;;
    esac

    for output in "$print" "-o /dev/stdout" "-o /dev/fd/1" "-o stream" "$print --help"; do
      for rest in ">> club.hwa" "1<> club.hwa" "--replace >> soft"; do
        expect_kept "$command $output $rest 2> err" 2 "standard output is an archive"
        expect_kept "$command $output $rest 2>&1" 2
      done
    done

    for output in "soft" "/dev/fd/3 3>> club.hwa" "club.hwa >> club.hwa"; do
      expect_kept "$command -o $output 2> err" 2 \
        "the output is an archive: use add, or give --replace"
    done

    expect_kept "$command -o /dev/stderr 2>> club.hwa" 2
  done

  # No summary or complaint goes there either, and the command ends as it would have.
  for streams in "2>> club.hwa" "2<> club.hwa" ">> club.hwa 2>&1"; do
    cp sound other.hwa
    expect_kept "add other.hwa week.txt $streams" 0
    expect_kept "add other.hwa week.txt $streams" 1
    expect_kept "add club.hwa /dev/null $streams" 1
    expect_kept "pack week.txt -o other.hwa --replace $streams" 0
    expect_kept "pack /dev/null -o - $streams" 1
    expect_kept "unpack nowhere $streams" 2
    expect_kept "unpack --wrong $streams" 2
  done
done

# By whatever way the summary would join pack's archive, there's only the archive.
for output in "- > new 2>&1" "- > new 2> new" "- 2>&1 | cat > new" "/dev/stdout 2>&1 | cat > new" \
  "/dev/stderr 2> new" "/dev/stderr 2>&1 > /dev/null | cat > new" "new 2> new"; do
  rm -f new
  eval "\"\$PROGRAM\" pack club.txt -o $output" && cmp -s new sound ||
    complain "more than the archive: pack club.txt -o $output"
done

# Other streams get all that they did.
echo notes > log
"$PROGRAM" unpack sound >> log
"$PROGRAM" pack club.txt -o - 2>> log | cmp - sound
"$PROGRAM" pack club.txt -o fresh.hwa 2>&1 | cat >> log
[ "$(grep -c -e '^notes' -e '^Ada' -e '^Packed' log)" = 4 ] || complain "output was left out"
"$PROGRAM" pack week.txt -o club.hwa --replace >> club.hwa 2> /dev/null &&
  "$PROGRAM" unpack club.hwa | cmp -s - week.txt || complain "an unused redirect was in the way"

exit $status
