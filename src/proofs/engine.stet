// Why the engine's words of pits try the moves in the order that src/alpha_beta.stet gives.
part of engine

// What's left of some moves once this many directions are done.
spec fn untried(moves: Moves, done: Int) -> Moves {
  Moves {
    downwind: if done == 0 { moves.downwind } else { 0 },
    upwind: if done < 2 { moves.upwind } else { 0 },
  }
}

spec fn set_in(pits: u64) -> u8 {
  alpha_beta.set_of(
    pits & 1 != 0,
    (pits >> 8) & 1 != 0,
    (pits >> 16) & 1 != 0,
    (pits >> 24) & 1 != 0,
    (pits >> 32) & 1 != 0,
    (pits >> 40) & 1 != 0,
    (pits >> 48) & 1 != 0,
  )
}

spec fn are_next(pits: u64, direction: Direction, left: Moves) -> Bool {
  pits & ~0x0001_0101_0101_0101 == 0
    and if direction is :downwind {
      left.downwind == set_in(pits)
    } else {
      left.downwind == 0 and left.upwind == set_in(pits)
    }
}

proof fn killer_comes_first(position: Position, killer: Move) {
  require position.seed_total() <= game.seed_count

  spec all = legal(board_of(position))
  claim every move: Move { all.has(move_bits(move)) == position.allows(move) }
  claim not all.without(move_bits(killer)).has(move_bits(killer))
    and all.without(move_bits(killer)).is_within(all)
  claim if not position.allows(killer) { all.without(move_bits(killer)) == all }

  boards.board_is_possible(position)
  boards.bits_of_move(killer)
  alpha_beta.legal_moves_are_allowed(board_of(position))
  bits = move_bits(killer)
  prove if not all.has(bits) { all.without(bits) == all } by bits
}

proof fn one_try(
  board: boards.Board,
  moves: Moves,
  depth: Int,
  alpha: Int,
  beta: Int,
  tally: Tally,
  move: u8,
) {
  require 1 <= depth < 16, alpha < beta, moves.has(move), move == moves.first(tally.killers[depth])

  spec tried = try_move(board, move, depth - 1, alpha, beta, tally)
  spec rest = try_moves(
    board,
    moves.without(move),
    depth,
    max(alpha, tried.score),
    beta,
    tried.noted(move, depth, alpha),
  )
  claim try_moves(board, moves, depth, alpha, beta, tally) == rest
  claim if tried.score >= beta {
    rest == Outcome { score: beta, tally: tried.noted(move, depth, alpha) }
  }
}

proof fn playable_pits_are_legal(position: Position, direction: Direction, killer: Move) {
  spec all = position.playable_pits(direction)
  spec pits = if direction == killer.direction {
    all & ~(u64(1) << (8 * Int(killer.pit)))
  } else {
    all
  }

  spec moves = legal(board_of(position)).without(move_bits(killer))
  claim pits & ~0x0001_0101_0101_0101 == 0
  claim set_in(pits) == if direction is :downwind { moves.downwind } else { moves.upwind }

  board = board_of(position)
  fewest = if direction is :downwind { 1 } else { 2 }
  prove every pit in 0..7 { ((all >> (8 * pit)) & 1 != 0) == (board.pits[pit] >= fewest) }
}

proof fn highest_comes_first(pits: u64, direction: Direction, left: Moves, killer: u8) {
  require pits != 0, are_next(pits, direction, left), not left.has(killer)

  spec bit = pits.bit_width() - 1
  claim 0 <= bit < 56
  spec move = move_bits(Move { pit: u8(bit / 8), direction })
  claim left.has(move) and move == left.first(killer)
  claim are_next(pits ^ (u64(1) << bit), direction, left.without(move))
  claim if direction is :downwind { left.without(move).upwind == left.upwind }

  prove bit is 0 | 8 | 16 | 24 | 32 | 40 | 48 by bits
  cases bit / 8, direction
}
