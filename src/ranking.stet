// A position's legal moves, best first, in two words.
import ./engine { ScoredMove }
import ./game { Move, Position, max_moves }
import ./lanes { Search }

// How far a move's score is behind the best one's is put in one of this many classes.
pub const gap_classes = 16

// All that the model needs of a ranking. There are four bits for each rank's class, apart from the
// favourite's, which is always 0. Its bits have the number of moves instead.
pub data Gaps { bits: u64 }

pub inline fn Gaps.size(self) -> Int { Int(@bits & 15) }

pub inline fn Gaps.classes(self) -> u64 { @bits & ~15 }

pub inline fn Gaps.class(self, rank: Int) -> Int { Int(@classes() >> (4 * rank) & 15) }

// `moves` has four bits for each rank, with its move's code.
pub data Ranking { gaps: Gaps, moves: u64 }

pub inline fn Ranking.move(self, rank: Int) -> Move { Move.of_code(u8(@moves >> (4 * rank) & 15)) }

pub fn Ranking.rank_of(self, move: Move) -> Int {
  // The lowest four bits that match are the lowest that borrow.
  differences = @moves ^ (u64(move.code()) * each_rank)
  rank = ((differences -% each_rank) & ~differences & (8 * each_rank)).trailing_zeros() / 4
  if rank >= @gaps.size() { panic("the engine ranks every legal move") }
  rank
}

const each_rank: u64 = 0x1111_1111_1111_1111

// Small gaps have a class each, and larger ones share.
fn class_of(gap: Int) -> Int {
  if gap < 8 { gap } else { min(8 + (gap - 8) / 3, gap_classes - 1) }
}

// Packs what `engine.rank` returns.
pub fn Ranking.of_sorted(scored: [ScoredMove]) -> Ranking {
  require 1 <= scored.size <= max_moves

  var gaps = u64(scored.size), moves = u64(0)
  for rank, each in scored {
    gaps |= u64(class_of(scored[0].score - each.score)) << (4 * rank)
    moves |= u64(each.move.code()) << (4 * rank)
  }

  Ranking { gaps: Gaps { bits: gaps }, moves }
}

// The ranking of a forced move, which needs no search, or none if there's a choice.
pub inline fn Ranking.if_forced(position: Position) -> Ranking? {
  if not position.is_forced() { return none }
  move = Move { pit: u8(position.mover.trailing_zeros() / 8), direction: :downwind }
  Ranking { gaps: Gaps { bits: 1 }, moves: move.code() }
}

// Searches are sorted this many at a time, with one in each lane.
const sort_lanes = 32

// A move's key is its score, and then its slot reversed, so that ties keep the engine's order. No
// score is beyond 168, so a slot with no move comes after them all.
const slots = 16
const no_move: i16 = -10_000

// Gives each finished search its ranking.
pub simd fn rank_all(searches: [Search], edit rankings: [Ranking]) {
  require rankings.size == searches.size

  var keys = [[i16(0); sort_lanes]; max_moves], legal = [u16(0); sort_lanes]
  for first in 0..searches.size by sort_lanes {
    some_searches = searches[first..].first_items(sort_lanes)
    for k, search in some_searches {
      for i in 0..max_moves { keys[i][k] = search.scores[i + i / 7] }
      legal[k] = u16(search.downwind) | (u16(search.upwind) << 8)
    }

    // Lanes past the last search have keys from before, which may wrap. They aren't used.
    for i in 0..max_moves {
      slot = i + i / 7
      for k in 0..sort_lanes {
        key = keys[i][k] *% slots +% i16(slots - 1 - slot)
        keys[i][k] = if legal[k] & (u16(1) << slot) != 0 { key } else { no_move }
      }
    }

    for sorted in 1..max_moves {
      for i in reverse 0..sorted {
        for k in 0..sort_lanes {
          higher = max(keys[i][k], keys[i + 1][k])
          keys[i + 1][k] = min(keys[i][k], keys[i + 1][k])
          keys[i][k] = higher
        }
      }
    }

    // Four ranks go in each row.
    var gaps = [[u16(0); sort_lanes]; 4], moves = [[u16(0); sort_lanes]; 4]
    for rank in 0..max_moves {
      for k in 0..sort_lanes {
        key = keys[rank][k]
        gap = u16.wrap((keys[0][k] >> 4) -% (key >> 4))
        class = if gap < 8 { gap } else { min(8 +% (gap -% 8) / 3, gap_classes - 1) }
        reversed = u16.wrap(key) & (slots - 1)
        code = ((reversed -% 1) & 7) * 2 + (1 - reversed / 8)
        gaps[rank / 4][k] |= if key == no_move { 0 } else { class << (4 * (rank % 4)) }
        moves[rank / 4][k] |= if key == no_move { 0 } else { code << (4 * (rank % 4)) }
      }
    }

    for k in 0..some_searches.size {
      bits = joined(gaps, k) | u64(legal[k].count_ones())
      rankings[first + k] = Ranking { gaps: Gaps { bits }, moves: joined(moves, k) }
    }
  }
}

inline fn joined(rows: [[u16; sort_lanes]; 4], k: Int) -> u64 {
  u64(rows[0][k]) | (u64(rows[1][k]) << 16) | (u64(rows[2][k]) << 32) | (u64(rows[3][k]) << 48)
}
