# Reviews

## 2027-01-07, at c4e33dc
**No bug found.** But the gaps below can lose or double a match with no warning.

### For the owner to decide
Each of these follows from README.md or NOTES.md, and was seen on the built program. All exit with 0. The worst come first.

1. **A line that starts with `#` can go wrong both ways.** This is the open question in NOTES.md. Does any member's name start with `#`?
   - A remark can be stored as a match, though TICKET.md says that it's passed over. `# Ada | Bram | 5> 3< 1>` and `# Round 1 | Table 2 |` each add a match, and move up the numbers of those that follow.
   - Such a heading also gets past the check for repeats. Add week.txt, put `# Round 1 | Table 2 |` at its top and add it again, and the archive has the week twice.
   - Striking out with `#|` doesn't work on a line that lacks a bar. `#|Ada Bram | 5>` is stored as a match of "#" against "Ada Bram".
   - A match can be dropped as a remark. A file of `#1 Ada | Bram | 1> 1> 1>` and `Ada | Bram | 5>` gives "Added 1 match", and nothing about the illegal move. With `#1 Ada` in the second seat, it's refused.
2. **`-o` replaces an archive without asking.** `pack week.txt -o club.hwa`, typed in place of `add`, left 3 matches where there had been 20. `unpack club.hwa | annotate - -o club.hwa` left only commentary, since the check that the output isn't the input can't see through a pipe. Should replacing an archive need an option?
3. **`add` doubles a week that has been corrected or has grown.** Add a file of 3 matches, type a fourth at its end and add it again, and the first 3 are there twice. It's the same after adding a copy that was cut between moves, and then the whole file. Should `add` speak up when some of the matches are already there?
4. **A remark runs to the next LF.** So `cat` of a file that ends in `# end` with no newline, and one that starts with `Ada | Bram | 5>`, gives a match by "# endAda". Matches that follow a remark after only a CR or U+2028 are dropped with it, if the file has a match elsewhere.
5. **Two hard links to an archive part at the first `add`.** Two members who each added by their own link were both given number 21, and neither file had the other's matches.
6. **Names that look the same can differ.** A no-break space after "Ada" makes another player, whose matches `--player Ada` leaves out.

### What was tried
All of it was on the built program, on a processor with AVX-512. A power cut and a second user weren't tried.

- **Play.** 6,000 random, drawn-out, hoarding and losing matches, from a separate model of the rules, with up to 332 moves and 31 seeds in a pit. They gave the same archive and came back whole on 1 to 64 threads. Files that end on either side of a batch's end came back whole too.
- **Commentary.** Every result, and the board, mover and margin of 178,748 labels, agreed with that model. So did the scores of 1,500 endgame labels, by a separate search.
- **Text.** 4,000 mutated files against a separate parser, and odd names, spaces, line ends, byte-order marks and remarks.
- **Damage.** Every cut of a small archive, two changes to each byte, joined archives, and 3,000 forgeries with a good outer checksum. None panicked or gave other matches.
- **Files.** 600 adds, 24 at a time and partly through a link, with kills among them. 1,500 races of `add` with `pack -o`. An archive replaced or moved during an add, a limit on file size, closed and full streams, odd file names and options, and the program piped into itself. No match was lost, except to a `pack -o` that came after its add.
- **Size.** 2 million matches, 600,000 players, 300,000 copies of one match, 5 million matches with no moves and a name of 50 MB. All came back whole, and none was slow for its size.

## 2027-01-07, a second review, at 5cc50a0
**No bug found.** This one looked where the first didn't. The code hasn't changed, so the six gaps above are still open.

### For the owner to decide
These follow from NOTES.md too, and were seen on the built program. The worst come first.

1. **`pack -o -` can leave an archive that won't unpack, and exit with 0.** Nothing shows until the archive is next read. In both cases, cutting off the extra bytes would mend it, but no message says so.
   - `nohup headwind pack club.txt -o - > club.hwa`, from a terminal, puts the summary at the end of the archive, which then fails its checksum. So do `&>` and `2>&1`. Should `pack` leave out its summary when it would go into the archive?
   - `pack week.txt -o - >> club.hwa`, typed in place of `add`, left an archive of 1,000 matches that gave none of them back.
2. **A second `--match` or `--player` drops the first, with no message.** `unpack club.hwa --match 1-10 --match 21-30` gives 10 matches, and `--player Ada --player Bram` gives all of Bram's, whoever they were against. Someone who keeps that output as a copy has less than they think. Should a repeated option be refused?
3. **A small forged archive takes minutes to refuse.** One of 1.75 MB, with a name of 1 MB, 500,000 matches and a good outer checksum, kept `unpack --match 1` busy for 97 s before it was refused. It only matters if archives come from strangers.

### What was tried
A real power cut and a second user still weren't tried.

- **Which moves are labelled.** A separate model of the search and the odds agreed with all 5,384 labels on 5,260 sample, random, greedy and repeated matches, with `--top` 1, 2, 3 and 1000. That covers the choice of the costliest moves, their order, ranks, costs, depths and scores, and the bits in `pack`'s summary.
- **Small files.** Of 1,000 sample matches packed one at a time, two took slightly more bits than equal odds (2.49 against 2.45, and 2.59 against 2.56), which rule 5 allows. No file of 2, 3 or 5 did. Adding 30 matches to 1,000 took away 9 of their 920 labels and gave 5 new ones, as README.md warns.
- **Without AVX-512.** A build with `--no-avx512`, and the usual build on valgrind's processor, gave the same archives, matches and commentary. The first took four to six times as long, as README.md says.
- **Rule 10.** Builds of fd4c27d, 43a6654 and cf70de2 gave today's archives and commentary for 5,200 matches. The oldest also agreed on 1,234 small files with odd names and spaces.
- **Failing system calls.** 3,026 runs of the five commands, with an error, a Ctrl-C or a kill at nearly every call on a file, and with no locks or no threads. The output was always the old file or the whole new one, and the new one if the exit code was 0.
- **Waiting.** Pipes and named pipes that stalled for 70 s at either end, input that began a byte at a time, a terminal and its hanging up, and an add that was suspended for 70 s with two behind it. Nothing was cut short or doubled. Beside eight busy loops, 50,000 matches unpacked in 3.3 s.
- **Paths and options.** `..` through a link, a deleted working folder, file names of 255 bytes or not in UTF-8, /dev/fd, modes and attributes, few descriptors, a small stack, and the ends of the ranges of `--seed`, `-n` and `--top`.
