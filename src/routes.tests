import ./game { Position }

// Plays from a pit of `seeds`, when all other pits have `around`.
fn sown(move: Move, seeds: Int, around: Int) -> (Position, Position) {
  row = u64(around) * 0x0001_0101_0101_0101
  before = Position { mover: row + (u64(seeds - around) << (8 * Int(move.pit))), opponent: row }
  (before, before.after(move))
}

fn lead(mover: game.Side, opponent: game.Side) -> Int {
  4 * (game.seeds_in_barn(mover) - game.seeds_in_barn(opponent))
    + game.seeds_in_row(mover)
    - game.seeds_in_row(opponent)
}

fn gain_by(before: Position, after: Position) -> Int {
  lead(after.opponent, after.mover) - lead(before.mover, before.opponent)
}

test "the tables by pit give each move's gain, with a capture on either lap" {
  for move in game.start.legal_moves() {
    is_upwind = move.direction is :upwind
    gains_here = (if is_upwind { up_gains } else { down_gains })[move.pit]
    first = (if is_upwind { up_landings } else { down_landings })[move.pit]
    second = (if is_upwind { up_second_landings } else { down_second_landings })[move.pit]
    for seeds in 1 + Int(is_upwind)..=game.seed_count {
      for around in 0..=1 {
        (before, after) = sown(move, seeds, around)
        landing = if around == 0 { second[seeds] } else { first[seeds] & all_pits }
        expect gain_by(before, after) == gains_here[seeds] + if landing != 0 { 10 } else { 0 }
      }
    }
  }
}

test "the tables by ending give the opponent's row, the gain and the seeds that leave" {
  for move in game.start.legal_moves() {
    is_upwind = move.direction is :upwind
    start = (if is_upwind { up_starts } else { down_starts })[move_bits(move) & 63]
    for seeds in 1 + Int(is_upwind)..lap_seeds {
      for around in 0..=1 {
        (before, after) = sown(move, seeds, around)
        var ending = start + seeds
        if around == 1 and last_sown[ending] != 0 { ending += with_capture }
        expect gains[ending] == gain_by(before, after)
        expect pot_losses[ending]
          == 3 * (game.seeds_in_barn(after.mover) + game.seeds_in_barn(after.opponent))
        for pit in 0..pit_count {
          expect game.seeds_in_pit(after.mover, u8(pit)) == u8(around) +% other_changes[pit][ending]
        }
      }
    }
  }
}

test "a move's kind is within a limit just if its gain is" {
  for limit in Int(lowest_limit)..=highest_limit {
    for pit in 0..pit_count {
      for seeds in 0..=game.seed_count {
        down = down_kinds[pit][seeds]
        up = up_landings[pit][seeds]
        expect (down & down_kinds_within[limit & 63] != 0)
          == (down != 0 and down_gains[pit][seeds] <= limit)
        expect (up & up_kinds_within[limit & 63] != 0)
          == (up != 0 and up_gains[pit][seeds] <= limit)
      }
    }
  }
}
