# headwind

Packs matches of Headwind, an invented seed-sowing game, and marks their brilliancies and blunders. A small search engine ranks the legal moves in each position, and an adaptive arithmetic coder stores the rank that was played. The moves that cost the most bits get a deeper search.

    stet build -o headwind
    ./headwind generate -n 1000 -o club.txt      # sample matches; --seed N gives others
    ./headwind pack club.txt -o club.hwa
    ./headwind unpack club.hwa | cmp - club.txt
    ./headwind annotate club.hwa -o notes.txt    # takes a match file too

Those 64,000 moves pack into 12 KB, at 1.42 bits a move, against 2.35 if all legal moves were equally likely.

On four cores with AVX-512, a club's 50,000 matches (3.2 million moves) pack in about 0.35 s and unpack in 0.6 s, and 5,000 are annotated in 0.5 s. Each takes under 10 MB. With only AVX2 they take four to six times as long, and give the same output.

An input named `-` is standard input. The exit code is 1 for an illegal move, a bad line or a damaged archive, and 2 for a wrong command line or a file that can't be read or written.

## The game
Each player has a row of seven pits, with three seeds in each, and a barn at its end. On your turn, lift all the seeds from one of your pits and sow them, one to a pit:

- **Downwind (`>`),** they go along your row, into your barn, along your opponent's row and round again.
- **Upwind (`<`),** the wind blows one seed into your opponent's barn, and the rest go round the other way, past both barns. A lone seed can't go upwind.

If your last seed makes a pair in one of your opponent's pits, the pair goes to your barn. When the player to move has no seeds, the other takes what's left, and the fuller barn wins.

A match file has a line for each match. Each player numbers their own pits from 1 to 7, towards their barn, and the first one named moves first:

    Ada | Bram | 5> 3> 7< 1>

## Commentary
`annotate` takes the three costliest moves of each match (`--top N`), apart from the engine's favourites, and searches up to 12 moves ahead. A move that's at least two seeds better than the favourite is a brilliancy, and one that's at least two seeds worse is a blunder. The board is shown before the move, with the mover's row below:

    Move 40, 3> !! A brilliancy by Ada.
    It was ranked 4 of 5, and cost 6.5 bits.
    Looking 10 moves ahead, it leaves Ada 9 seeds ahead.
    The favourite, 3<, would have left Ada 7 seeds ahead.
      [ 7]  0  1 15  0  0  0  0        Tomas
            1  0  3  1  0  0  1  [13]  Ada
                  >

## What's proved
- A match that's being read or unpacked takes only legal moves, and a legal move is always accepted into one. Sowing and capturing, which lead from one position to the next, are only tested, against a plain version of the rules. So is storing the finished match in half a byte a move.
- The plain engine's ranking has every legal move and no other, best score first. That its scores are right is only tested, against plain minimax, as is the counting of nodes. `generate` uses that engine. The other commands use a vector version, which is only tested to give the same answers.
- An archive is only unpacked if its bytes pass their checksum, and `unpack` writes nothing until the whole archive has been decoded.
- The model gives every ranked move some probability, and a symbol that's certain leaves the coder unchanged. For one symbol, the encoder and the plain decoder divide the interval in the same way. That a forced move costs nothing is only tested, as is the quicker way in which moves are decoded.
- A costly move is only called a brilliancy or a blunder if the deeper search's scores put it at least two seeds above or below the favourite. Those scores, choosing the moves and wording the commentary are only tested.

The compiler also checks that ranking, packing and unpacking read no clock, file or random source.

## What's only tested or checked
- The vector search is compared with the plain engine on played and lopsided positions, down to the node at which a budget runs out. The rankings, the book of openings, the model and the order of play are compared with plain versions too, and so is the short cut that reads a match file.
- The whole round trip is tested on generated matches, and on an archive saved from the first release. Each unpack also checks the matches against a checksum of the originals, so an engine that ranked differently would be caught.
- The built program is tested to write the first release's archive for 50,000 matches, and its commentary for 5,000. It's also tested to give the same archive and the same matches on 1, 2, 3 and 8 threads, while the runs compete for the machine.
- Tests also cover the size of archives, damaged and forged ones, and a kill, a power cut or a failing disk during a write.

src/archive.stet describes the archive format, and src/lanes.stet the vector search. src/follow.stet and src/replay.stet say how packing and unpacking use all cores.
