// What a search has to answer. The plain engine and the vector one are both proved to give this,
// and none of it is ever run.
//
// The scores are plain minimax. How deep they go depends on how many nodes alpha-beta visits, and
// so on the order in which it tries moves.
part proofs/alpha_beta

import ./boards { Board, goes_upwind, is_move }

pub const unbounded = 1 << 20

// A move's score for the player who makes it, looking `depth` more moves ahead.
pub spec fn score_of(board: Board, move: u8, depth: Int) -> Int {
  decreases (max(depth, 0), 257)

  next = board.after(move)
  if depth <= 0 or next.is_over() {
    -next.value()
  } else {
    -best_among(next, legal(next), depth, 256)
  }
}

// The best score of the moves that are numbered below `end`.
spec fn best_among(board: Board, moves: Moves, depth: Int, end: Int) -> Int {
  require depth >= 1, 0 <= end <= 256
  decreases (depth, end)

  if end == 0 { return -unbounded }
  others = best_among(board, moves, depth, end - 1)
  move = u8(end - 1)
  if moves.has(move) { max(others, score_of(board, move, depth - 1)) } else { others }
}

// The deepest search of these moves, up to `depth`, that ends within the budget. Each depth from 2
// on is searched in turn, and all their nodes count.
pub spec fn depth_within(board: Board, moves: [u8], depth: Int, budget: Int) -> Int {
  require 1 <= depth <= 16
  claim 1 <= result <= depth
  claim result == 1 or tally_at(board, moves, result, budget).nodes_left >= 0

  if depth == 1 or tally_at(board, moves, depth, budget).nodes_left >= 0 { return depth }
  depth_within(board, moves, depth - 1, budget)
}

// For each remaining depth, a killer is the move that last did well there. `nodes_left` carries on
// below 0.
pub spec data Tally { killers: List<u8>, nodes_left: Int } where killers.size == 16

pub const first_killer: u8 = 0x40

pub spec fn tally_at(board: Board, moves: [u8], depth: Int, budget: Int) -> Tally {
  require 1 <= depth <= 16
  claim result.nodes_left <= budget

  if depth == 1 {
    return Tally {
      killers: range_list(0, 16).map(_ => first_killer),
      nodes_left: budget - moves.size,
    }
  }

  tally_over(board, moves, depth, tally_at(board, moves, depth - 1, budget))
}

// At the root, each move gets an exact score.
pub spec fn tally_over(board: Board, moves: [u8], depth: Int, tally: Tally) -> Tally {
  require 1 <= depth <= 16
  decreases moves.size
  claim result.nodes_left <= tally.nodes_left

  move = moves.first() else return tally
  tally_over(
    board,
    moves[1..],
    depth,
    try_move(board, move, depth - 1, -unbounded, unbounded, tally).tally,
  )
}

pub spec data Outcome { score: Int, tally: Tally }

pub spec fn try_move(
  board: Board,
  move: u8,
  depth: Int,
  alpha: Int,
  beta: Int,
  tally: Tally,
) -> Outcome {
  require 0 <= depth < 16
  decreases (depth, 1024)
  claim result.tally.nodes_left < tally.nodes_left
  claim every above in depth + 1..16 { result.tally.killers[above] == tally.killers[above] }

  next = board.after(move)
  counted = Tally { ..tally, nodes_left: tally.nodes_left - 1 }
  if depth == 0 or next.is_over() { return Outcome { score: -next.value(), tally: counted } }
  reply = try_moves(next, legal(next), depth, -beta, -alpha, counted)
  Outcome { score: -reply.score, tally: reply.tally }
}

// The best score of these moves, held to the range from alpha to beta.
pub spec fn try_moves(
  board: Board,
  moves: Moves,
  depth: Int,
  alpha: Int,
  beta: Int,
  tally: Tally,
) -> Outcome {
  require 1 <= depth < 16
  decreases (depth, moves.downwind + moves.upwind)
  claim result.tally.nodes_left <= tally.nodes_left
  claim every above in depth + 1..16 { result.tally.killers[above] == tally.killers[above] }

  if alpha >= beta { return Outcome { score: beta, tally } }
  if moves.is_empty() { return Outcome { score: alpha, tally } }
  move = moves.first(tally.killers[depth])
  tried = try_move(board, move, depth - 1, alpha, beta, tally)
  try_moves(
    board,
    moves.without(move),
    depth,
    max(alpha, tried.score),
    beta,
    tried.noted(move, depth, alpha),
  )
}

// A move that beats alpha becomes its depth's killer.
pub spec fn Outcome.noted(self, move: u8, depth: Int, alpha: Int) -> Tally {
  require 0 <= depth < 16

  if @score > alpha {
    Tally { ..@tally, killers: @tally.killers.with_item_at(depth, move) }
  } else {
    @tally
  }
}

// For each direction, a set of pits.
pub spec data Moves { downwind: u8, upwind: u8 }

pub spec fn legal(board: Board) -> Moves {
  Moves { downwind: pits_with(board, 0, 1), upwind: pits_with(board, 0, 2) }
}

// The set of a row's pits that have at least this many seeds.
pub spec fn pits_with(board: Board, first: Int, fewest: Int) -> u8 {
  require first is 0 | 7

  set_of(
    board.pits[first] >= fewest,
    board.pits[first + 1] >= fewest,
    board.pits[first + 2] >= fewest,
    board.pits[first + 3] >= fewest,
    board.pits[first + 4] >= fewest,
    board.pits[first + 5] >= fewest,
    board.pits[first + 6] >= fewest,
  )
}

pub spec fn set_of(a: Bool, b: Bool, c: Bool, d: Bool, e: Bool, f: Bool, g: Bool) -> u8 {
  bit_if(a, 64)
    | bit_if(b, 32)
    | bit_if(c, 16)
    | bit_if(d, 8)
    | bit_if(e, 4)
    | bit_if(f, 2)
    | bit_if(g, 1)
}

spec fn bit_if(is_set: Bool, bit: u8) -> u8 {
  if is_set { bit } else { 0 }
}

pub spec fn Moves.is_empty(self) -> Bool { (@downwind | @upwind) & 0x7f == 0 }

pub spec fn Moves.size(self) -> Int { @downwind.count_ones() + @upwind.count_ones() }

pub spec fn Moves.has(self, move: u8) -> Bool {
  is_move(move) and (if goes_upwind(move) { @upwind } else { @downwind }) & move & 0x7f != 0
}

pub spec fn Moves.is_within(self, all: Moves) -> Bool {
  @downwind & ~all.downwind == 0 and @upwind & ~all.upwind == 0
}

pub spec fn Moves.without(self, move: u8) -> Moves {
  claim if @has(move) { result.downwind + result.upwind < @downwind + @upwind } by bits

  if goes_upwind(move) {
    Moves { ..self, upwind: @upwind & ~(move & 0x7f) }
  } else {
    Moves { ..self, downwind: @downwind & ~move }
  }
}

// The killer is tried first. Then it's downwind before upwind, and the pits nearest the barn first.
pub spec fn Moves.first(self, killer: u8) -> u8 {
  claim if not @is_empty() { @has(result) } by bits

  if @has(killer) { return killer }
  if @downwind & 0x7f != 0 {
    @downwind & (u8(0) -% @downwind)
  } else {
    (@upwind & (u8(0) -% @upwind)) | 0x80
  }
}

pub spec fn Moves.in_order(self, first: u8) -> [u8] {
  decreases @downwind + @upwind

  if @is_empty() { [] } else { [@first(first)] + @without(@first(first)).in_order(first) }
}
