// The search engine. It uses only integers and counts nodes instead of time, and each call starts
// from nothing, so a position gets the same answer on any thread and any machine.
//
// Archives depend on every detail here, even the order in which moves are tried, since that decides
// where the budget runs out. A change to any ranking needs a new archive version.
//
// src/lanes.stet does most of the searching, and is proved to give just the answers of this one.
part proofs/engine

import ./alpha_beta {
  Moves, Outcome, Tally, depth_within, legal, score_of, tally_at, tally_over, try_move, try_moves,
}
import ./boards { board_of }
import ./game { Direction, Move, Position }
import ./routes { move_bits }

// A score is the mover's lead, in quarters of a seed.
pub const points_per_seed = 4

// A seed that's still in a player's row may yet be lost, so it counts for less.
const points_per_seed_in_row = 1
const infinity = 1 << 20
const deepest = 16

// A depth counts both players' moves, starting with the one that's being scored.
pub type Depth = Int where 1 <= it <= deepest

// A node is a position that the search visits. Any budget is enough to look one move ahead.
pub data Effort { depth: Depth, node_budget: Size where it >= game.max_moves }

pub data ScoredMove { move: Move, score: Int }

// The scores come from the deepest search that was finished within the budget.
pub data Analysis { scored: List<ScoredMove>, depth: Depth, nodes: Int }

// How many moves ahead a search of these moves gets, before it runs out of depth or nodes.
pub spec fn depth_reached(position: Position, moves: [Move], depth: Int, node_budget: Int) -> Int {
  require 1 <= depth <= deepest

  depth_within(board_of(position), moves.map(move_bits), depth, node_budget)
}

// What a move is worth with best play on both sides, for this many moves.
pub spec fn minimax(position: Position, move: Move, depth: Int) -> Int {
  score_of(board_of(position), move_bits(move), depth - 1)
}

// Returns the legal moves, best first. Equal ones stay in the order of `legal_moves`.
pub fn rank(position: Position, effort: Effort) -> List<ScoredMove> uses nothing {
  proved require position.seed_total() <= game.seed_count
  claim every move: Move {
    result.any(each => each.move == move) == position.allows(move)
  }

  claim every i in 1..result.size { result[i - 1].score >= result[i].score }
  claim every each in result {
    each.score == minimax(
      position,
      each.move,
      depth_reached(position, position.legal_moves(), effort.depth, effort.node_budget),
    )
  }

  analyze(position, position.legal_moves(), effort).scored.sorted_by(each => -each.score)
}

// Gives each of these legal moves an exact score, all at the same depth.
pub fn analyze(position: Position, moves: [Move], effort: Effort) -> Analysis uses nothing {
  require moves.size <= game.max_moves
  proved require can_search(position, moves)
  claim result.nodes <= effort.node_budget
  claim result.scored.map(each => each.move) == moves
  claim result.depth == depth_reached(position, moves, effort.depth, effort.node_budget)
  claim every each in result.scored { each.score == minimax(position, each.move, result.depth) }

  var search = Search { nodes_left: effort.node_budget - moves.size }
  var scores = moves.map(move => first_score(position, move)), depth: Depth = 1
  spec board = board_of(position)
  spec order = moves.map(move_bits)
  while depth < effort.depth {
    invariant depth <= effort.depth
      and search.tally() == tally_at(board, order, depth, effort.node_budget)
    invariant scores == moves.map(move => minimax(position, move, depth))

    scores = search.score_each(position, moves, depth + 1) else {
      proof alpha_beta.out_of_nodes(board, order, depth + 1, effort.depth, effort.node_budget)
      break
    }

    depth += 1
  }

  Analysis {
    scored: List.filled_by(moves.size, i => ScoredMove { move: moves[i], score: scores[i] }),
    depth,
    nodes: effort.node_budget - search.nodes_left,
  }
}

pub spec fn can_search(position: Position, moves: [Move]) -> Bool {
  position.seed_total() <= game.seed_count and every move in moves { position.allows(move) }
}

inline fn first_score(position: Position, move: Move) -> Int {
  claim if can_search(position, [move]) { result == minimax(position, move, 1) }

  proof if can_search(position, [move]) { boards.same_move(position, move) }
  -evaluate(position.after(move))
}

inline fn evaluate(position: Position) -> Int {
  claim if position.seed_total() <= game.seed_count { result == board_of(position).value() }

  proof if position.seed_total() <= game.seed_count { boards.board_is_possible(position) }
  if position.is_over() { return points_per_seed * position.final_margin() }

  in_barns = game.seeds_in_barn(position.mover) - game.seeds_in_barn(position.opponent)
  in_rows = game.seeds_in_row(position.mover) - game.seeds_in_row(position.opponent)
  points_per_seed * in_barns + points_per_seed_in_row * in_rows
}

type Search {
  nodes_left: Size,

  // For each remaining depth, the move that last did well there. It's tried first.
  killers: [Move; deepest] = [Move { pit: 0, direction: :downwind }; deepest],
}

spec fn Search.tally(self) -> Tally {
  Tally { killers: @killers.map(move_bits), nodes_left: @nodes_left }
}

// A part of the search gives what it should, or none if that would take more nodes than are left.
spec fn Search.gave(self, score: Int?, expected: Outcome) -> Bool {
  if score is some(found) {
    found == expected.score and @tally() == expected.tally
  } else {
    expected.tally.nodes_left < 0
  }
}

// Returns none if the budget runs out.
fn Search.score_each(edit self, position: Position, moves: [Move], depth: Depth) -> List<Int>? {
  proved require can_search(position, moves)
  spec board = board_of(position)
  spec expected = tally_over(board, moves.map(move_bits), depth, (old self).tally())
  claim if result is some(scores) {
    scores == moves.map(move => minimax(position, move, depth)) and @tally() == expected
  } else {
    expected.nodes_left < 0
  }

  proof boards.board_is_possible(position)
  var scores = List<Int>()
  for i, move in moves {
    invariant scores == moves[..i].map(each => minimax(position, each, depth))
    invariant tally_over(board, moves.map(move_bits)[i..], depth, @tally()) == expected

    proof alpha_beta.root_score_is_exact(board, move_bits(move), depth - 1, @tally())
    prove moves.map(move_bits)[i..][1..] == moves.map(move_bits)[i + 1..]
    scores.push(try @score_move(position, move, depth - 1, -infinity, infinity))
  }

  scores
}

// Scores a move for the player who makes it, looking `depth` more moves ahead.
inline fn Search.score_move(
  edit self,
  position: Position,
  move: Move,
  depth: Int,
  alpha: Int,
  beta: Int,
) -> Int? {
  proved require can_search(position, [move]) and 0 <= depth < deepest and alpha < beta
  claim @gave(
    result,
    try_move(board_of(position), move_bits(move), depth, alpha, beta, (old self).tally()),
  )

  if @nodes_left == 0 { return none }
  @nodes_left -= 1

  next = position.after(move)
  proof boards.same_move(position, move)
  proof boards.board_is_possible(next)
  if depth == 0 or next.is_over() { return -evaluate(next) }
  -try @best_score(next, depth, -beta, -alpha)
}

// Alpha-beta: returns the best move's score, held to the range from alpha to beta.
fn Search.best_score(edit self, position: Position, depth: Int, alpha: Int, beta: Int) -> Int? {
  require 1 <= depth < deepest
  proved require position.seed_total() <= game.seed_count and alpha < beta
  spec board = board_of(position)
  spec expected = try_moves(board, legal(board), depth, alpha, beta, (old self).tally())
  claim @gave(result, expected)

  var best = alpha
  killer = @killers[depth]
  proof killer_comes_first(position, killer)
  if position.allows(killer) {
    proof one_try(board, legal(board), depth, alpha, beta, @tally(), move_bits(killer))
    best = max(best, try @score_move(position, killer, depth - 1, best, beta))
    if best >= beta { return beta }
  }

  spec var left = legal(board).without(move_bits(killer))
  for done, direction in [Direction.downwind, Direction.upwind] {
    invariant best < beta and not left.has(move_bits(@killers[depth]))
    invariant try_moves(board, left, depth, best, beta, @tally()) == expected
    invariant left == untried(legal(board).without(move_bits(killer)), done)

    var pits = position.playable_pits(direction)
    if direction == killer.direction { pits &= ~(u64(1) << (8 * Int(killer.pit))) }
    proof playable_pits_are_legal(position, direction, killer)
    while pits != 0 {
      invariant best < beta and not left.has(move_bits(@killers[depth]))
      invariant left.is_within(legal(board)) and are_next(pits, direction, left)
      invariant if direction is :downwind {
        left.upwind == legal(board).without(move_bits(killer)).upwind
      }

      bit = pits.bit_width() - 1
      proof highest_comes_first(pits, direction, left, move_bits(@killers[depth]))
      pits ^= u64(1) << bit
      move = Move { pit: u8(bit / 8), direction }
      proof alpha_beta.taking_one(left, legal(board), move_bits(move))
      proof one_try(board, left, depth, best, beta, @tally(), move_bits(move))
      spec left = left.without(move_bits(move))
      score = try @score_move(position, move, depth - 1, best, beta)
      if score > best {
        spec before = @tally()
        @killers[depth] = move
        prove @tally().killers == before.killers.with_item_at(depth, move_bits(move))
        if score >= beta { return beta }
        best = score
      }
    }
  }

  best
}
