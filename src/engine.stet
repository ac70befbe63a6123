// The search engine. It uses only integers and counts nodes instead of time, and each call starts
// from nothing, so a position gets the same answer on any thread and any machine.
//
// Archives depend on every detail here, even the order in which moves are tried, since that decides
// where the budget runs out. A change to any ranking needs a new archive version.
//
// src/lanes.stet does most of the searching, and is tested to give just the answers of this one.
import ./game { Direction, Move, Position }

// A score is the mover's lead, in quarters of a seed.
pub const points_per_seed = 4

// A seed that's still in a player's row may yet be lost, so it counts for less.
const points_per_seed_in_row = 1
const infinity = 1 << 20
const deepest = 16

// A depth counts both players' moves, starting with the one that's being scored.
pub type Depth = Int where 1 <= it <= deepest

// A node is a position that the search visits. Any budget is enough to look one move ahead.
pub data Effort { depth: Depth, node_budget: Size where it >= game.max_moves }

pub data ScoredMove { move: Move, score: Int }

// The scores come from the deepest search that was finished within the budget.
pub data Analysis { scored: List<ScoredMove>, depth: Depth, nodes: Int }

// Returns the legal moves, best first. Equal ones stay in the order of `legal_moves`.
pub fn rank(position: Position, effort: Effort) -> List<ScoredMove> uses nothing {
  claim every move: Move {
    result.any(each => each.move == move) == position.allows(move)
  }

  claim every i in 1..result.size { result[i - 1].score >= result[i].score }

  analyze(position, position.legal_moves(), effort).scored.sorted_by(each => -each.score)
}

// Gives each of these legal moves an exact score, all at the same depth.
pub fn analyze(position: Position, moves: [Move], effort: Effort) -> Analysis uses nothing {
  require moves.size <= game.max_moves
  claim result.nodes <= effort.node_budget
  claim result.scored.map(each => each.move) == moves

  var search = Search { nodes_left: effort.node_budget - moves.size }
  var scores = moves.map(move => -evaluate(position.after(move))), depth: Depth = 1
  while depth < effort.depth {
    scores = search.score_each(position, moves, depth + 1) else break
    depth += 1
  }

  Analysis {
    scored: List.filled_by(moves.size, i => ScoredMove { move: moves[i], score: scores[i] }),
    depth,
    nodes: effort.node_budget - search.nodes_left,
  }
}

inline fn evaluate(position: Position) -> Int {
  if position.is_over() { return points_per_seed * position.final_margin() }

  in_barns = game.seeds_in_barn(position.mover) - game.seeds_in_barn(position.opponent)
  in_rows = game.seeds_in_row(position.mover) - game.seeds_in_row(position.opponent)
  points_per_seed * in_barns + points_per_seed_in_row * in_rows
}

type Search {
  nodes_left: Size,

  // For each remaining depth, the move that last did well there. It's tried first.
  killers: [Move; deepest] = [Move { pit: 0, direction: :downwind }; deepest],
}

// Returns none if the budget runs out.
fn Search.score_each(edit self, position: Position, moves: [Move], depth: Depth) -> List<Int>? {
  var scores = List<Int>()
  for move in moves {
    scores.push(try @score_move(position, move, depth - 1, -infinity, infinity))
  }

  scores
}

// Scores a move for the player who makes it, looking `depth` more moves ahead.
inline fn Search.score_move(
  edit self,
  position: Position,
  move: Move,
  depth: Int,
  alpha: Int,
  beta: Int,
) -> Int? {
  if @nodes_left == 0 { return none }
  @nodes_left -= 1

  next = position.after(move)
  if depth == 0 or next.is_over() { return -evaluate(next) }
  -try @best_score(next, depth, -beta, -alpha)
}

// Alpha-beta: returns the best move's score, held to the range from alpha to beta.
fn Search.best_score(edit self, position: Position, depth: Int, alpha: Int, beta: Int) -> Int? {
  require 1 <= depth < deepest

  var best = alpha
  killer = @killers[depth]
  if position.allows(killer) {
    best = max(best, try @score_move(position, killer, depth - 1, best, beta))
    if best >= beta { return beta }
  }

  for direction in [Direction.downwind, Direction.upwind] {
    var pits = position.playable_pits(direction)
    if direction == killer.direction { pits &= ~(u64(1) << (8 * Int(killer.pit))) }
    while pits != 0 {
      bit = pits.bit_width() - 1
      pits ^= u64(1) << bit
      move = Move { pit: u8(bit / 8), direction }
      score = try @score_move(position, move, depth - 1, best, beta)
      if score > best {
        @killers[depth] = move
        if score >= beta { return beta }
        best = score
      }
    }
  }

  best
}
