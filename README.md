# headwind

headwind keeps a club's matches of Headwind, an invented seed-sowing game, in a small archive, and writes commentary that marks their brilliancies and blunders. A search engine ranks the legal moves in each position, and the archive stores the rank that was played, so an expected move takes little room. The moves that take the most room get a deeper search, to see whether they were good or bad.

## Running it
You write matches in a match file, one to a line. A line gives the player who moves first, the other player and the moves. Each move is a pit and a direction.

    # Thursday 7 January, round 1
    Ada | Bram | 5> 3> 7< 1>

This example builds the program, packs 1,000 sample matches, adds a week of 30 more and annotates that week:

    stet build -o headwind
    ./headwind generate -n 1000 -o club.txt
    ./headwind pack club.txt -o club.hwa
    ./headwind generate -n 30 --seed 2 -o week.txt
    ./headwind add club.hwa week.txt             # Added 30 matches, numbered 1001-1030.
    ./headwind annotate club.hwa --match 1001-1030 -o notes.txt
    ./headwind unpack club.hwa --match 1001- | cmp - week.txt

The first 1,000 matches pack into 12 KB. A move takes 1.42 bits, against 2.35 if all legal moves were equally likely. The commentary in notes.txt has entries like this one, which shows the board before the move, with the mover's row below:

    Move 58, 2> !! A brilliancy by Bram.
    It was ranked 4 of 6, and cost 5.2 bits.
    Looking 12 moves ahead, it leaves Bram 4 seeds ahead.
    The favourite, 3<, would have left Bram 2 seeds ahead.
      [18]  0  1  0  0  0  0  0        Ada
            0  2  2  0  0  0  2  [17]  Bram
               >

You run `pack` once, and `add` each week after that. The other commands refuse to replace an archive unless you give `--replace`. **But `> club.hwa` empties the file before the program can look,** and the archive is lost. Nor can it stop another program, as in `| tee club.hwa`.

## The game
Each player has a row of seven pits, with three seeds in each, and a barn at its end. Players number their own pits from 1 to 7, towards their barn. On your turn, lift all the seeds from one of your pits and sow them, one to a pit:

- **Downwind (`>`),** they go along your row, into your barn, along your opponent's row and round again.
- **Upwind (`<`),** the wind blows one seed into your opponent's barn, and the rest go round the other way, past both barns. A lone seed can't go upwind.

If your last seed makes a pair in one of your opponent's pits, the pair goes to your barn. When the player to move has no seeds, the other takes what's left, and the fuller barn wins.

## What's proved
These rules are proved of the code that the commands run, for any input and any number of cores.

- Unpacking gives back every match that was packed, in order, with its players and every move.
- An archive is only unpacked if it passes its checksum, and changing any one byte fails it. `annotate` never takes an archive for a match file, even after such a change, or a cut that leaves a byte.
- An archive holds just what its format lays down. Every legal move can be stored, and a forced move takes no room.
- Moves follow the game's rules, and every match that's read, packed, unpacked or written is legal play, even from a forged archive.
- A match file that's accepted gives just the matches on its lines, and has at least one. Remarks change none of them, a line with exactly two `|` is never passed over, and no name has a control or text-direction character.
- The search goes as deep as its limits allow, gives plain minimax's scores, and ranks every legal move once, best first.
- A move is only called a brilliancy or a blunder if the deeper search puts it at least two seeds above or below the favourite. Each move that's chosen for that search gets its label if it deserves one.
- `--match` and `--player` pick just the matches that fit. A picked match has the same line, and the same labelled moves, whatever else is picked. If all are picked, the text reads back as the same matches.
- `add` keeps the old matches in their places, and puts all of the new ones after them, in one save. It refuses them as repeats just if the archive has one of them and there's no `--again`, and it finds their count and earliest place correctly.
- `pack`, `unpack` and `annotate` write nothing until they've worked through their input, and checked that the output is another file. `pack` never makes an archive of no matches.
- Only `add` updates a file. The others write only to a free name, or to an output that their check found not to be an archive, unless it's named by `-o` and there's `--replace`.
- Ranking, packing and unpacking read no clock, file or random source.

The proofs say what a step gives if it finishes. They don't say that it finishes, or that it never stops at a failed run-time check. They also cover steps such as reading, packing and picking, and mostly leave out how a command passes options and results between them.

## What's only tested
- Tests show that sensible play takes fewer bits than equal odds would, and that the moves chosen for the deeper search are the costliest.
- They cover the command line, `generate`, the exit codes, speed and memory, and the words of every message and of the commentary, with its boards and winners.
- They show that a whole good match file is accepted, that a bad one's message has the right line number, and that remarks change neither the archive's bytes nor the commentary.
- They cover wider damage to an archive, and forgeries. A checksum can't catch all of those.
- They show that a save is all or nothing under a kill, a power cut or a failing disk, and that commands can run at once.
- They cover `add`'s reading and checks of its two files, and show that it makes the same bytes as `pack`.
- They cover how the checks tell that two files are one, which files they read to look for an archive, and keeping messages out of one.
- The proofs don't cover the compiler or the processor. So the built program is tested to give the first release's archive and commentary, and the same archive and matches on 1, 2, 3 and 8 threads.

## Finer points
### Match files
A match needn't be played out, so a file that's cut between moves is accepted. A file with no matches is refused, and nothing is written.

A line that starts with `#`, after any spaces or tabs, and doesn't have exactly two `|`, is a remark. It's passed over as a blank line is, though it counts in the line numbers of messages, and an archive doesn't keep it. A `#` later in a line starts no remark. A remark runs to the next LF, so a bare CR doesn't end it.

A name may start with `#` too, so `# Ada | Bram | 5>` is a match, played by "# Ada". `pack` and `add` point out the first such match that they store, at the end of their summary. To strike out a match, put `#|` before it. **A `#` line with a bar missing, or one too many, is still a remark,** so `#1 Ada Bram | 5>` is passed over with no message.

### Adding
`add ARCHIVE FILE` leaves the archive that `pack` would make of all the matches. FILE is a match file or another archive, and has to have a match. ARCHIVE has to be an existing regular file, or a symbolic link to one. Several members can add at once, and take turns. An add that fails or is killed leaves all of the new matches or none.

If the archive already has any of FILE's matches, with the same players in the same seats and the same moves, `add` changes nothing, unless you give `--again`. It says where they are if they're all there in a row, and otherwise how many are there and where the first is. Repeats within FILE alone are accepted. **`add` can't recognise a match that has itself been changed,** so one with a corrected name or move is new, and the old one stays.

### Picking and commentary
`unpack` and `annotate` can pick matches. `--match` takes `7`, `7-9` or `7-`, and counts from 1. `--player` takes an exact name, in either seat. With both, a match has to meet both. If they pick nothing, nothing is written.

`annotate` reads an archive or a match file. It takes the three costliest moves of each match (`--top N`), apart from the engine's favourites, and searches up to 12 moves ahead. Until a match ends, a seed in a player's row counts as a quarter of one in their barn. A move's cost depends on the whole file, so adding matches can change the commentary on earlier ones. Their numbers never change.

### Files and exit codes
An input named `-` is standard input. An option that takes a value may be given only once.

A file counts as an archive, sound or damaged, if its first byte is 0x89, or its next four are `HWA` and the version byte. A damaged one is refused in `unpack`'s words. Anything else that's to be annotated or added is read as a match file, even an archive that's cut to nothing. Even with `--replace`, no command writes to a standard output that's an archive, as after `>> club.hwa`, and a message that would land in one is left out.

A command refuses an output that's its own input. It can't see through a pipe, so `cat club.txt | annotate - -o club.txt` replaces the match file.

The exit code is 1 for an illegal move, a bad line, a file with no matches, a damaged archive, matches that are already in the archive or options that pick nothing. It's 2 for a wrong command line, an output that's the input or an archive, or a file that can't be read or written.

### Speed
On four cores with AVX-512, 50,000 matches pack in about 0.4 s and unpack in 0.6 s, and 5,000 are annotated in 0.6 s. Packing takes about 10 MB, and the other two take less. Adding 30 matches to 50,000, or annotating 30 of them, takes about a second and up to 20 MB. With only AVX2 the times are four to six times as long, and the output is the same.

## Working on it
`stet test` runs the tests in src/. Before a change lands, it has to pass both of these:

    stet prove --thorough
    stet test --thorough --scripts

The second also runs the scripts in test/ on the built program. test/load.sh needs `--thorough`, because it times out on the unoptimized build that's made without it.

NOTES.md has the rules that must always hold. src/main.stet and its parts in src/main/ are the command, and no other module reads or writes. src/archive.stet describes the archive format, src/lanes.stet the vector search, and src/follow.stet and src/replay.stet how packing and unpacking use all cores.

To see just what's proved, read the claims, which `stet prove --list-claims` prints. The steps of the longer proofs are in src/proofs/, and the claims' terms are defined in these files:

| File | Defines |
|---|---|
| src/rules.stet | sowing and capturing |
| src/record.stet | legal play, and a name |
| src/grammar.stet | a match file |
| src/boards.stet | a board as the search sees it, and what it's worth |
| src/alpha_beta.stet | the search, and how it counts nodes |
| src/best_first.stet | a position's ranking |
| src/learning.stet | the model |
| src/coded_moves.stet | the order in which moves are coded |
| src/intervals.stet | an arithmetic-coded message |
| src/format.stet | an archive |
| src/selection.stet | which matches are picked |
| src/runs.stet | the earliest place of a run of matches |
