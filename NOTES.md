# Notes

## Open questions
- Should rule 8 also cover a sound archive of no matches? Today `unpack none.hwa -o club.hwa --replace` replaces the archive with an empty file, and `annotate` replaces it too, as the line on such archives below allows. No command makes such an archive any more.

## Rules that must always hold
1. Unpacking gives me back every match, in order, with its players and every move.
2. An archive is the same, and unpacks the same, on any number of cores and however busy the machine is.
3. An illegal move never gets into an archive, or out of one.
4. A damaged archive is refused, and never unpacked into wrong matches. If it's cut short anywhere, or has any one byte changed, `annotate` refuses it as well as `unpack`.
5. A forced move costs nothing, and sensible play takes fewer bits than treating all legal moves equally. That saving is for a file of sensible play as a whole, and not for each match.
6. A move is only called a brilliancy or a blunder if the deeper search finds it clearly better or worse than the favourite.
7. A command that fails leaves my files as they were. The exception is a disk that fails at the last step of a save, which gives exit code 2 with the whole new output in place.
8. No command but `add` changes an existing archive, unless I give `--replace`. Even with it, input with no matches in it never replaces my archive.
9. An archive from an earlier release still opens.
10. `add` never loses a match, even if it fails, is killed or runs beside other adds. The archive keeps its old matches and their numbers, and gains all of the new ones or none: all, if the exit code is 0.
11. Without `--again`, `add` never stores a match that the archive already had.
12. A match's line and commentary are the same whether I pick it out or ask for the whole file.
13. A match file gives the same archive, byte for byte, and the same commentary with its remarks as without them.
14. A line with exactly two `|` is stored or refused, and never passed over.

## Other rules
### Match files
- Unpacking doesn't restore a match file's layout. It writes single spaces and LF, with no blank lines or byte-order mark.
- One byte-order mark may begin any line, even a remark.
- One bad line refuses the whole file, and the message gives the first such line and move.
- A name is any UTF-8 text that isn't empty, has no `|`, no control or text-direction characters, no line or paragraph separator, nothing from U+10FE80 to U+10FEFF, and doesn't start with a byte-order mark. ASCII spaces and tabs around it are dropped, and names are compared byte for byte.
- A name has no greatest length. Unpacking may take time in proportion to the text that the archive stands for.

### Archives
- An archive of another version is refused. Any change to the rules, the engine, the model or the coder that alters an archive needs a new version.
- Without `--match` or `--player`, a sound archive of no matches unpacks and annotates, and `generate -n 0` writes an empty match file. Each replaces its output as usual.
- `annotate` and `add` refuse a file that begins with `#HWA` and the control character U+0001, though that could be a remark. It's how an archive begins if its first byte has changed to `#`, which rule 4 refuses. `pack` reads no archives, and takes it for a remark.

### Output
- An output file is replaced whole if it exists. If it isn't empty and can't be read, it could be an archive, so it needs `--replace` too. That's checked last, after "no match fits".
- An output counts as the input even by way of a link or a redirect. A terminal or a socket may be both.
- An `-o` that's a link to the file behind standard output, as /dev/stdout is, counts as standard output. A standard output that's a file with something in it, and can't be read, is refused with exit code 2. `--help` is refused if standard output is an archive.
- `pack` needs `-o`, and writes to standard output only with `-o -`.
- A `pack` to a name that's free takes a turn, as `add` does, so of several at once only one makes the archive. Other saves take no turn. They look at the output just before it's replaced, and can miss an archive that arrives in that instant.
- A command that's killed while it saves can leave a hidden file beside its output. The next save of that output, or add to it, removes it.

### Adding
- A file of no bytes is refused as `add`'s ARCHIVE, with exit code 1.
- `add` checks that ARCHIVE is a regular file and isn't FILE, then reads all of FILE, and only then waits for its turn and reads ARCHIVE. It reports the first fault in that order, and a slow pipe holds up nobody else.
- `add` replaces the archive with a new file, so it needs to write in the archive's folder, and another hard link keeps the old matches. A command that's to `--replace` an archive during an add's turn is usually refused as busy, with exit code 2.

### Messages
- If a message is left out because standard error is an archive, the exit code is the same as if it had been written. Only the runtime's own notices, as of a panic, can't be held back. A standard error that can't be read gets its messages.
- `pack`'s summary goes to standard error, unless that's the file, pipe or socket that the archive goes to. Its bits a move leave out names and headers.
- A count takes commas and a match's number doesn't, as in `1,030 of 2,000, the first numbered 1021`.
- In `add`'s messages about a file's contents, standard input is named `"-"`.

### Options
- A number in `--match` is any run of decimal digits, however large, and may begin with zeros.
- `--player` takes the next argument as it is, even if it starts with a dash or couldn't be a name.
- An option that takes a value and is given twice is named by its long name, and refused even if both values are the same. A flag may be repeated.
