# headwind

Packs matches of Headwind, an invented seed-sowing game, and marks their brilliancies and blunders. A small search engine ranks the legal moves in each position, and an adaptive arithmetic coder stores the rank that was played. The moves that cost the most bits get a deeper search.

    stet build -o headwind
    ./headwind generate -n 1000 -o club.txt      # sample matches; --seed N gives others
    ./headwind pack club.txt -o club.hwa
    ./headwind unpack club.hwa | cmp - club.txt
    ./headwind annotate club.hwa -o notes.txt    # takes a match file too

Those 64,000 moves pack into 12 KB, at 1.42 bits a move, against 2.35 if all legal moves were equally likely.

On four cores with AVX-512, a club's 50,000 matches (3.2 million moves) pack in about 0.35 s and unpack in 0.6 s, and 5,000 are annotated in 0.5 s. Each takes under 10 MB. With only AVX2 they take four to six times as long, and give the same output.

An input named `-` is standard input. An option that takes a value may be given only once. The exit code is 1 for an illegal move, a bad line, a match file with no matches, a damaged archive, matches that are already in the archive or options that pick nothing, and 2 for a wrong command line, an output that's the input or an archive, or a file that can't be read or written.

`annotate` takes a file for an archive if its first byte is an archive's (0x89), or its next four are (`HWA` and the version byte), and refuses a damaged one in `unpack`'s words. Anything else is a match file. So an archive that's cut to nothing, or damaged in both of those places, is refused as a match file would be.

`generate`, `pack`, `unpack` and `annotate` refuse an `-o` that leads to a file that's an archive by that same test, sound or damaged, unless you give `--replace`. Even with it, they refuse to write to a standard output that's one, as after `>> club.hwa`. A message or a summary that would land in an archive is left out. **But `> club.hwa` empties the file before the program can look,** and the archive is lost. Nor can it stop another program, as in `| tee club.hwa`.

## Each week
Once `pack` has made an archive, add each week's matches to it, and pick them out by the numbers that `add` gives:

    ./headwind add club.hwa week.txt             # Added 30 matches, numbered 1001-1030.
    ./headwind annotate club.hwa --match 1001-1030 -o notes.txt
    ./headwind unpack club.hwa --match 1001- --player Ada

Adding matches can change the commentary on earlier ones, since the model learns from the whole file. Their numbers never change.

`add ARCHIVE FILE` leaves just the archive that `pack` would make of all the matches. FILE is a match file or an archive, told apart as `annotate` does, and has to have a match. ARCHIVE has to be an existing regular file, or a symbolic link to one. Several members can add at once, and take turns. An add that fails or is killed leaves the archive with all of the new matches or none.

If the archive already has any of FILE's matches, with the same players in the same seats and the same moves, `add` changes nothing, unless you give `--again`. It says where they are if they're all there in a row. Otherwise it says how many of FILE's matches are there, and where the first of those is: `already in the archive: 3 of 4, the first numbered 21`. Repeats within FILE alone are accepted. **`add` can't recognise a match that has itself been changed,** so one with a corrected name or move is new, and the old one stays.

`--match` takes `7`, `7-9` or `7-`, and counts the file's matches from 1. `--player` takes an exact name, in either seat. With both, a match has to meet both. A picked match has the same line and commentary as in the whole file. If they pick nothing, nothing is written.

With 50,000 matches in the archive, adding 30 or annotating 30 takes about as long as one `unpack` and one `pack`, and under 20 MB.

## The game
Each player has a row of seven pits, with three seeds in each, and a barn at its end. On your turn, lift all the seeds from one of your pits and sow them, one to a pit:

- **Downwind (`>`),** they go along your row, into your barn, along your opponent's row and round again.
- **Upwind (`<`),** the wind blows one seed into your opponent's barn, and the rest go round the other way, past both barns. A lone seed can't go upwind.

If your last seed makes a pair in one of your opponent's pits, the pair goes to your barn. When the player to move has no seeds, the other takes what's left, and the fuller barn wins.

A match file has a line for each match. Each player numbers their own pits from 1 to 7, towards their barn, and the first one named moves first:

    # Thursday 7 January, round 1
    Ada | Bram | 5> 3> 7< 1>

A line that starts with `#`, after any spaces or tabs, and doesn't have exactly two `|`, is a remark, and is passed over as a blank line is. It counts in the line numbers of messages, but not in match numbers. An archive doesn't keep remarks, so `unpack` writes none. A `#` later in a line starts no remark. A remark runs to the next LF, so a bare CR doesn't end it.

A name may start with `#` too, so a line with exactly two `|` is never a remark. It's a match or a bad line, like any other: `# Ada | Bram | 5>` is a match, played by "# Ada". `pack` and `add` point out the first such match that they store, at the end of their summary. To strike out a match, put `#|` before it. **A `#` line with a bar missing, or one too many, is still a remark,** so `#1 Ada Bram | 5>` is passed over with no message.

A match needn't be played out. So a match file that's cut between moves can't be told from a whole one, and is accepted. One that's empty, or has only blank lines and remarks, is refused, and nothing is written.

## Commentary
`annotate` takes the three costliest moves of each match (`--top N`), apart from the engine's favourites, and searches up to 12 moves ahead. A move that's at least two seeds better than the favourite is a brilliancy, and one that's at least two seeds worse is a blunder. Until a match ends, a seed in a player's row counts as a quarter of one in their barn. The board is shown before the move, with the mover's row below:

    Move 40, 3> !! A brilliancy by Ada.
    It was ranked 4 of 5, and cost 6.5 bits.
    Looking 10 moves ahead, it leaves Ada 9 seeds ahead.
    The favourite, 3<, would have left Ada 7 seeds ahead.
      [ 7]  0  1 15  0  0  0  0        Tomas
            1  0  3  1  0  0  1  [13]  Ada
                  >

## What's proved
These hold for the code that the commands run, vector search and all, on any input and any number of cores. They share two gaps, which are only tested:

- The proofs say what a step gives if it finishes. They don't say that it finishes, or that it never stops at a failed run-time check.
- They cover steps such as reading, packing and picking, and not a whole command. They mostly leave out how options and results get from one step to the next, and into the output.

The rules are:

- **The round trip.** Unpacking what was packed succeeds, and gives back every match, in order, with its players and every move. An archive is only unpacked if it passes its checksum, and changing any one byte always fails it.
- **The archive.** It has what its format lays down for those matches, and no byte more. Each move that isn't forced is coded once, by its rank and the model's odds. A forced move takes no room, and every legal move can be coded.
- **The game.** A move sows and captures as it would a seed at a time, and keeps all 42 seeds. Every match that's read, packed, unpacked or written is legal play, even from a forged archive.
- **Reading a match file.** If a file is accepted, each line is blank, a remark or a legal match, and it gives just those matches, of which there's at least one. No name has a control or text-direction character. Only a file of blank lines and remarks is refused for having no matches. A file is read in pieces, and a piece is refused just if it has a bad line, and for its first one. That a whole good file is accepted is only tested, as are the message's words and its line number in the whole file.
- **Writing a match file.** The text that's made has just the picked matches, once each and in order, with the same lines as when all are picked. If all are picked, it reads back as the same matches.
- **Remarks.** Taking them out leaves a file's matches the same, and its other lines as good or bad as they were. That the archive's bytes and the commentary are then the same is only tested. A line with exactly two `|` is never passed over: if the file is accepted, each such line gives one of its matches. The first match whose first player starts with `#` is always found, but the summary's line about it is only tested.
- **Archive or match file.** `annotate` never reads an archive as a match file, even after any one byte has changed, or any cut that leaves a byte. No good match file looks like an archive, unless it begins with `#HWA` and the version byte.
- **The search.** It goes as deep as its limits on depth and nodes allow, and its scores are plain minimax's at that depth. The vector search gives the same depth and scores as the plain engine. A ranking has every legal move once, best first, whether it was searched for or came from the book of openings.
- **Brilliancies and blunders.** A label is on a move that was played, and the deeper search puts that move at least two seeds above or below the favourite. In a picked match, each move that's chosen for the deeper search gets its label if it deserves one. That the chosen moves are the costliest is only tested, as is their order. So is all of the commentary's text, with its diagrams and who won each match.
- **Adding.** The archive that `add` makes is sound, and has the old matches in their old places, and then all of the new ones. It refuses the new ones as repeats just if the archive has one of them and there's no `--again`. If they're all there in a row it finds their earliest place, and otherwise how many are there and the earliest place of the first. It changes files only by one save, after FILE has been read, and succeeds only if that save did. That adds take turns, and that a save is all or nothing under a kill, a power cut or a failing disk, is only tested. So are `add`'s reading of FILE, its checks of ARCHIVE, its messages, and that its bytes are the same as `pack`'s.
- **Picking.** A match is picked just if its number and its players fit, and the options are refused just if no match does. A picked match has the same labelled moves, in the same order, with the same costs and scores, whatever else is picked.
- **Output.** `pack`, `unpack` and `annotate` write nothing until they've read and worked through their input, and checked that the output isn't the same file. They have no other way to change a file or write to standard output. `pack` never makes an archive of no matches, and `annotate` refuses input with no matches unless it's a sound archive. Replacing the output whole is only tested, and so is telling whether two files are one. That check can't see through a pipe, so `cat club.txt | annotate - -o club.txt` replaces the match file.
- **Keeping an archive.** Only `add` updates a file. The other commands write only to a name that's free, or to an output that their check found not to be an archive, unless it's named by `-o` and there's `--replace`. When that check reads a file, it goes by `annotate`'s test. Which files it reads is only tested, as are other names for standard output, commands that run at once, and keeping messages and the help out of an archive.

The compiler also checks that ranking, packing and unpacking read no clock, file or random source.

The claims are stated in plain definitions that are never run. They're what to read to see just what's promised:

| File | Defines |
|---|---|
| src/rules.stet | sowing and capturing |
| src/record.stet | legal play, and a name |
| src/grammar.stet | a match file |
| src/boards.stet | a board as the search sees it, and what it's worth |
| src/alpha_beta.stet | the search, and how it counts nodes |
| src/best_first.stet | a position's ranking |
| src/learning.stet | the model |
| src/coded_moves.stet | the order in which moves are coded |
| src/intervals.stet | an arithmetic-coded message |
| src/format.stet | an archive |
| src/selection.stet | which matches are picked |
| src/runs.stet | the earliest place of a run of matches |

The steps of the longer proofs are in src/proofs/.

## What's only tested or checked
- That a file of sensible play, as a whole, takes fewer bits than equal odds would, and the bits in `pack`'s summary, are only tested. So are `generate`, the command line, the exit codes and the speed.
- That wider damage fails the checksum is only tested, for every cut of a small archive. A checksum can't catch all damage, or a forger. Each unpack also checks the matches against a checksum of the originals, so a release that ranked differently would be caught.
- That this release reads and writes the first one's archives is tested, on a saved archive. The built program is tested to write the first release's archive for 50,000 matches, and its commentary for 5,000.
- The proofs don't cover the compiler or the processor. So the built program is tested to give the same archive and the same matches on 1, 2, 3 and 8 threads, while the runs compete for the machine. The search, the rankings, the model, the order of play and the reading of a match file are also compared with plain versions.
- Tests also cover forged archives, memory in proportion to the archive, the memory that a long bad line takes, the words in which `annotate` refuses a damaged archive, and a kill, a power cut or a failing disk during a write.

src/archive.stet describes the archive format, and src/lanes.stet the vector search. src/follow.stet and src/replay.stet say how packing and unpacking use all cores.
