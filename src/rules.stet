// The rules again, a seed at a time, for the claims in src/game.stet. None of this is ever run.
//
// A board lists the seeds in 16 places: the mover's pits and barn, and then the opponent's.
part of game

pub spec fn Position.board(self) -> [Int] {
  claim result.size == 16

  counts_in(@mover) + counts_in(@opponent)
}

spec fn counts_in(side: Side) -> [Int] {
  claim result.size == 8

  range_list(0, 8).map(place => Int((side >> (8 * place)) & 0xff))
}

pub spec fn Position.seed_total(self) -> Int { @board().sum() }

// The board after a move, as the next player sees it.
pub spec fn board_after(board: [Int], move: Move) -> [Int] {
  require board.size == 16

  var next = board, in_hand = board[move.pit]
  next[move.pit] = 0
  if move.direction is :upwind {
    next[15] += 1
    in_hand -= 1
  }

  next = sown(next, move, in_hand)
  last = place_after(move, in_hand)
  if last >= 8 and next[last] == 2 {
    next[last] = 0
    next[7] += 2
  }

  next[8..] + next[..8]
}

// The board once this many seeds have been dropped, one to a place.
pub spec fn sown(board: [Int], move: Move, count: Int) -> [Int] {
  require board.size == 16
  claim result.size == 16

  if count <= 0 { return board }
  var next = sown(board, move, count - 1)
  next[place_after(move, count)] += 1
  next
}

pub spec fn place_after(move: Move, steps: Int) -> Int {
  claim 0 <= result <= 14

  if steps <= 0 { return move.pit }
  place = place_after(move, steps - 1)
  match move.direction {
    :downwind => if place == 14 { 0 } else { place + 1 }
    :upwind => if place == 0 { 14 } else if place == 8 { 6 } else { place - 1 }
  }
}
