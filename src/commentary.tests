import ./examples { alone, random_match }
import ./game { Move }
import ./notation
import ./review { Surprise, Verdict }

test standing {
  0  => "level"
  4  => "1 seed ahead"
  -3 => "0.75 seeds behind"
  10 => "2.5 seeds ahead"
}

test "the outcome gives each player their barn and their row" (seed: u32) {
  played = random_match(seed)
  moves = played.moves.size
  first = if moves % 2 == 0 { played.position.mover } else { played.position.opponent }
  seeds = first.le_bytes().sum(count => Int(count))
  expect outcome(alone(played).batch(0)[0], ["Ada", "Zoë"]) == match seeds {
    21 => "Drawn in {moves} moves."
    22..=42 => "Ada won {seeds}-{42 - seeds} in {moves} moves."
    else => "Zoë won {42 - seeds}-{seeds} in {moves} moves."
  }
}

test "a highlight shows the board from the mover's side" {
  matches = notation.parse("Ada | Bram | 6> 2<\nBram | Ada |")
  blunder = Highlight {
    surprise: Surprise {
      turn: 1,
      played: matches.batch(0)[0].move(1),
      favourite: Move { pit: 4, direction: :downwind },
      rank: 11,
      choices: 14,
      bits: 8.26,
    },
    position: matches.batch(0)[0].position_before(1),
    verdict: Verdict { played_score: -9, favourite_score: 0, depth: 9 },
    label: :blunder,
  }

  var text = List<u8>()
  write(matches, [true, true], [[blunder], []], piece => text.extend(piece))
  expect text.utf8() == """
    Match 1: Ada against Bram. Stopped after 2 moves.

      Move 2, 2< ?? A blunder by Bram.
      It was ranked 12 of 14, and cost 8.3 bits.
      Looking 9 moves ahead, it leaves Bram 2.25 seeds behind.
      The favourite, 5>, would have left Bram level.
        [ 1]  4  0  3  3  3  3  3        Ada
              4  3  3  3  3  3  3  [ 0]  Bram
                 <

    Match 2: Bram against Ada. Stopped after 0 moves.

    0 brilliancies and 1 blunder in 2 matches.

    """
}
