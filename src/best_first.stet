// The ranking that archives depend on, for claims to use. None of this is ever run.
part of ranking

// The legal moves, best first by the shallow search. Equal ones are in the engine's order.
pub spec fn ranked(board: Board) -> [Move] { keys_of(board).map(move_with_key) }

// For each rank, how far its score is behind the favourite's.
pub spec fn gap_classes_of(board: Board) -> [Int] {
  claim result.size == ranked(board).size and every class in result { 0 <= class < gap_classes }

  keys_of(board)
    .map(key => class_for(max(score_with_key(keys_of(board)[0]) - score_with_key(key), 0)))
}

pub spec fn Ranking.is_of(self, board: Board) -> Bool {
  opaque

  @gaps.is_of(board) and every rank, move in ranked(board) { nibble(@moves, rank) == move.code() }
}

pub spec fn Gaps.is_of(self, board: Board) -> Bool {
  1 <= @size() <= max_moves and @listed() == gap_classes_of(board)
}

pub spec fn Gaps.listed(self) -> [Int] {
  range_list(0, @size()).map(rank => nibble(@classes(), rank))
}

pub spec fn nibble(bits: u64, rank: Int) -> Int {
  claim 0 <= result < 16

  if 0 <= rank < 16 { (bits >> (4 * rank)) & 15 } else { 0 }
}

// A ranking depends only on the pits, since the barns add the same to every score.
pub spec fn pits_of(position: Position) -> Board { board_of(position).without_barns() }

// The ranking has every legal move once and no other, and no move comes after a worse one. The
// scores are those of `engine.rank`, at the depth that it reaches within the budget.
pub proof fn ranked_best_first(position: Position) {
  require position.seed_total() <= game.seed_count

  spec moves = ranked(pits_of(position))
  spec depth = engine.depth_reached(position, position.legal_moves(), 4, 2000)
  claim moves.size == position.legal_moves().size
  claim every move: Move { moves.has(move) == position.allows(move) }
  claim every j in 0..moves.size {
    every i in 0..j {
      moves[i] != moves[j]
        and engine.minimax(position, moves[i], depth) >= engine.minimax(position, moves[j], depth)
    }
  }

  keys_are_the_engines(position)
  keys_are_moves(pits_of(position))
}

// Sorting these puts higher scores first, and equal ones in the order of their slots.
spec fn keys_of(board: Board) -> [Int] { moves_on(board).map(move => key_of(board, move)).sorted() }

spec fn moves_on(board: Board) -> [Move] {
  game.all_moves.filter(move => board.allows(move_bits(move)))
}

spec fn key_of(board: Board, move: Move) -> Int { key_for(shallow_score(board, move), move) }

spec fn key_for(score: Int, move: Move) -> Int {
  -slots * max(-168, min(score, 168)) - (slots - 1) + slot_of(move)
}

spec fn score_with_key(key: Int) -> Int { (-key).floor_div(slots) }

spec fn move_with_key(key: Int) -> Move {
  slot = slots - 1 - (-key).floor_mod(slots)
  Move { pit: u8(max(6 - slot % 8, 0)), direction: if slot < 8 { :downwind } else { :upwind } }
}

spec fn shallow_score(board: Board, move: Move) -> Int {
  opaque

  depth =
    alpha_beta.depth_within(board, moves_on(board).map(move_bits), limits.depth, limits.node_budget)
  alpha_beta.score_of(board, move_bits(move), depth - 1)
}

spec fn class_for(gap: Int) -> Int {
  if gap < 8 { gap } else { min(8 + (gap - 8) / 3, 15) }
}
