// Pruning changes no score, and the seeds in the barns change nothing but the scores.
part of alpha_beta

pub proof fn legal_moves_are_allowed(board: Board) {
  require board.is_possible()
  claim every move: u8 { legal(board).has(move) == board.allows(move) } by {
    cases boards.pit_in(move)
  }

  claim legal(board).is_empty() == board.is_over()
  claim legal(board).downwind < 128 and legal(board).upwind < 128
}

pub proof fn taking_one(moves: Moves, all: Moves, move: u8) {
  require moves.has(move)
  claim every other: u8 {
    moves.without(move).has(other) == (moves.has(other) and other != move)
  } by bits

  claim if moves.is_within(all) { all.has(move) and moves.without(move).is_within(all) } by bits
  claim moves.without(move).size() == moves.size() - 1 by bits
}

proof fn best_without(board: Board, moves: Moves, move: u8, depth: Int, end: Int) {
  require depth >= 1, 0 <= end <= 256, moves.has(move)

  spec others = best_among(board, moves.without(move), depth, end)
  claim best_among(board, moves, depth, end)
    == if move < end { max(others, score_of(board, move, depth - 1)) } else { others }

  taking_one(moves, moves, move)
  if end > 0 { best_without(board, moves, move, depth, end - 1) }
}

proof fn best_of_none(board: Board, moves: Moves, depth: Int, end: Int) {
  require depth >= 1, 0 <= end <= 256, moves.is_empty()
  claim best_among(board, moves, depth, end) == -unbounded

  if end > 0 { best_of_none(board, moves, depth, end - 1) }
}

pub proof fn pruning_keeps_a_score(
  board: Board,
  move: u8,
  depth: Int,
  alpha: Int,
  beta: Int,
  tally: Tally,
) {
  require 0 <= depth < 16, -unbounded <= alpha < beta <= unbounded
  decreases (depth, 1024)
  claim min(beta, max(alpha, try_move(board, move, depth, alpha, beta, tally).score))
    == min(beta, max(alpha, score_of(board, move, depth)))

  next = board.after(move)
  if depth > 0 and not next.is_over() {
    pruning_keeps_the_best(next, legal(next), depth, -beta, -alpha, Tally {
      ..tally,
      nodes_left: tally.nodes_left - 1,
    })
  }
}

proof fn pruning_keeps_the_best(
  board: Board,
  moves: Moves,
  depth: Int,
  alpha: Int,
  beta: Int,
  tally: Tally,
) {
  require 1 <= depth < 16, -unbounded <= alpha, beta <= unbounded
  decreases (depth, moves.downwind + moves.upwind)
  claim try_moves(board, moves, depth, alpha, beta, tally).score
    == min(beta, max(alpha, best_among(board, moves, depth, 256)))

  if alpha >= beta { return }
  if moves.is_empty() {
    best_of_none(board, moves, depth, 256)
    return
  }

  move = moves.first(tally.killers[depth])
  tried = try_move(board, move, depth - 1, alpha, beta, tally)
  pruning_keeps_the_best(
    board,
    moves.without(move),
    depth,
    max(alpha, tried.score),
    beta,
    tried.noted(move, depth, alpha),
  )
  best_without(board, moves, move, depth, 256)
}

// Two boards that have the same pits, and may have different barns.
pub spec fn are_alike(one: Board, other: Board) -> Bool {
  one.is_possible() and other.is_possible() and one.pits == other.pits
}

proof fn alike_after(one: Board, other: Board, move: u8) {
  require are_alike(one, other), one.allows(move)
  claim are_alike(one.after(move), other.after(move))
  claim other.after(move).lead - one.after(move).lead == one.lead - other.lead

  boards.totals_after(one, move)
}

// No score is beyond 4 points for each of the 42 seeds.
pub proof fn barns_add_to_a_score(one: Board, other: Board, move: u8, depth: Int) {
  require are_alike(one, other), one.allows(move)
  decreases (max(depth, 0), 257)
  claim score_of(other, move, depth) == score_of(one, move, depth) + other.lead - one.lead
  claim -168 <= score_of(one, move, depth) <= 168

  alike_after(one, other, move)
  next = one.after(move)
  legal_moves_are_allowed(next)
  if depth > 0 and not next.is_over() {
    prove legal(next).has(legal(next).first(0))
    barns_add_to_the_best(next, other.after(move), depth, 256)
  }
}

proof fn barns_add_to_the_best(one: Board, other: Board, depth: Int, end: Int) {
  require are_alike(one, other), depth >= 1, 0 <= end <= 256
  decreases (depth, end)

  spec first = best_among(one, legal(one), depth, end)
  spec second = best_among(other, legal(one), depth, end)
  claim if first == -unbounded {
    second == -unbounded and every move: u8 { move >= end or not legal(one).has(move) }
  } else {
    -168 <= first <= 168 and -168 <= second <= 168 and second == first + other.lead - one.lead
  }

  if end == 0 { return }
  barns_add_to_the_best(one, other, depth, end - 1)
  legal_moves_are_allowed(one)
  if legal(one).has(u8(end - 1)) {
    barns_add_to_a_score(one, other, u8(end - 1), depth - 1)
    barns_add_to_a_score(other, one, u8(end - 1), depth - 1)
  }
}

pub proof fn root_score_is_exact(board: Board, move: u8, depth: Int, tally: Tally) {
  require board.is_possible(), board.allows(move), 0 <= depth < 16
  claim try_move(board, move, depth, -unbounded, unbounded, tally).score
    == score_of(board, move, depth)
  claim -168 <= score_of(board, move, depth) <= 168

  barns_add_to_a_score(board, board, move, depth)
  pruning_keeps_a_score(board, move, depth, -unbounded, unbounded, tally)
}

// A score or a bound on one board, and what stands for it on another.
spec fn corresponds(one: Int, other: Int, difference: Int) -> Bool {
  (one == other and one.abs() == unbounded)
    or (other == one + difference and one.abs() <= 168 and other.abs() <= 168)
}

proof fn barns_keep_a_try(
  one: Board,
  other: Board,
  move: u8,
  depth: Int,
  window: (Int, Int),
  shifted: (Int, Int),
  tally: Tally,
) {
  spec difference = other.lead - one.lead

  require are_alike(one, other), one.allows(move), 0 <= depth < 16
  require corresponds(window.0, shifted.0, difference), corresponds(window.1, shifted.1, difference)
  decreases (depth, 1024)

  spec first = try_move(one, move, depth, window.0, window.1, tally)
  spec second = try_move(other, move, depth, shifted.0, shifted.1, tally)
  claim first.tally == second.tally and corresponds(first.score, second.score, difference)

  alike_after(one, other, move)
  next = one.after(move)
  if depth > 0 and not next.is_over() {
    barns_keep_the_tries(
      next,
      other.after(move),
      legal(next),
      depth,
      (-window.1, -window.0),
      (-shifted.1, -shifted.0),
      Tally { ..tally, nodes_left: tally.nodes_left - 1 },
    )
  }
}

proof fn barns_keep_the_tries(
  one: Board,
  other: Board,
  moves: Moves,
  depth: Int,
  window: (Int, Int),
  shifted: (Int, Int),
  tally: Tally,
) {
  spec difference = other.lead - one.lead

  require are_alike(one, other), moves.is_within(legal(one)), 1 <= depth < 16
  require corresponds(window.0, shifted.0, difference), corresponds(window.1, shifted.1, difference)
  decreases (depth, moves.downwind + moves.upwind)

  spec first = try_moves(one, moves, depth, window.0, window.1, tally)
  spec second = try_moves(other, moves, depth, shifted.0, shifted.1, tally)
  claim first.tally == second.tally and corresponds(first.score, second.score, difference)

  if window.0 >= window.1 or moves.is_empty() { return }
  move = moves.first(tally.killers[depth])
  taking_one(moves, legal(one), move)
  legal_moves_are_allowed(one)
  barns_keep_a_try(one, other, move, depth - 1, window, shifted, tally)
  tried = try_move(one, move, depth - 1, window.0, window.1, tally)
  also = try_move(other, move, depth - 1, shifted.0, shifted.1, tally)
  prove tried.noted(move, depth, window.0) == also.noted(move, depth, shifted.0)
  barns_keep_the_tries(
    one,
    other,
    moves.without(move),
    depth,
    (max(window.0, tried.score), window.1),
    (max(shifted.0, also.score), shifted.1),
    tried.noted(move, depth, window.0),
  )
}

proof fn barns_keep_a_root(one: Board, other: Board, moves: [u8], depth: Int, tally: Tally) {
  require are_alike(one, other), 1 <= depth <= 16, every move in moves { one.allows(move) }
  decreases moves.size
  claim tally_over(one, moves, depth, tally) == tally_over(other, moves, depth, tally)

  if moves.first() is some(move) {
    barns_keep_a_try(
      one,
      other,
      move,
      depth - 1,
      (-unbounded, unbounded),
      (-unbounded, unbounded),
      tally,
    )
    barns_keep_a_root(
      one,
      other,
      moves[1..],
      depth,
      try_move(one, move, depth - 1, -unbounded, unbounded, tally).tally,
    )
  }
}

pub proof fn barns_keep_the_depth(one: Board, other: Board, moves: [u8], depth: Int, budget: Int) {
  require are_alike(one, other), 1 <= depth <= 16, every move in moves { one.allows(move) }
  claim tally_at(one, moves, depth, budget) == tally_at(other, moves, depth, budget)
  claim depth_within(one, moves, depth, budget) == depth_within(other, moves, depth, budget)

  if depth > 1 {
    barns_keep_the_depth(one, other, moves, depth - 1, budget)
    barns_keep_a_root(one, other, moves, depth, tally_at(one, moves, depth - 1, budget))
  }
}

// Once one depth has run out of nodes, no deeper one counts.
pub proof fn out_of_nodes(board: Board, moves: [u8], failed: Int, depth: Int, budget: Int) {
  require 2 <= failed <= depth <= 16, tally_at(board, moves, failed, budget).nodes_left < 0
  claim tally_at(board, moves, depth, budget).nodes_left < 0
  claim depth_within(board, moves, depth, budget) == depth_within(board, moves, failed - 1, budget)

  if depth > failed { out_of_nodes(board, moves, failed, depth - 1, budget) }
}
