// A position's legal moves, best first, in two words.
part best_first, proofs/ranking

import ./alpha_beta
import ./boards { Board, board_of }
import ./engine { ScoredMove }
import ./game { Move, Position, max_moves }
import ./lanes { Limits, Search, slot_of }
import ./routes { move_bits }

// The shallow search's limits, which are part of the archive format.
pub const limits = Limits { depth: 4, node_budget: 2000 }

// How far a move's score is behind the best one's is put in one of this many classes.
pub const gap_classes = 16

// All that the model needs of a ranking. There are four bits for each rank's class, apart from the
// favourite's, which is always 0. Its bits have the number of moves instead.
pub data Gaps { bits: u64 }

pub inline fn Gaps.size(self) -> Int { Int(@bits & 15) }

pub inline fn Gaps.classes(self) -> u64 { @bits & ~15 }

pub inline fn Gaps.class(self, rank: Int) -> Int { Int(@classes() >> (4 * rank) & 15) }

// `moves` has four bits for each rank, with its move's code.
pub data Ranking { gaps: Gaps, moves: u64 }

pub inline fn Ranking.move(self, rank: Int) -> Move {
  claim result.code() == nibble(@moves, rank)

  Move.of_code(u8(@moves >> (4 * rank) & 15))
}

pub fn Ranking.rank_of(self, move: Move) -> Int {
  claim 0 <= result < @gaps.size() and nibble(@moves, result) == move.code()

  proof first_borrow_matches(@moves, move.code())

  // The lowest four bits that match are the lowest that borrow.
  differences = @moves ^ (u64(move.code()) * each_rank)
  rank = ((differences -% each_rank) & ~differences & (8 * each_rank)).trailing_zeros() / 4
  if rank >= @gaps.size() { panic("the engine ranks every legal move") }
  rank
}

const each_rank: u64 = 0x1111_1111_1111_1111

// Small gaps have a class each, and larger ones share.
fn class_of(gap: Int) -> Int {
  if gap < 8 { gap } else { min(8 + (gap - 8) / 3, gap_classes - 1) }
}

// Packs what `engine.rank` returns. Only tests call this, as the plain version of `rank_all`.
pub fn Ranking.of_sorted(scored: [ScoredMove]) -> Ranking {
  require 1 <= scored.size <= max_moves

  var gaps = u64(scored.size), moves = u64(0)
  for rank, each in scored {
    gaps |= u64(class_of(scored[0].score - each.score)) << (4 * rank)
    moves |= u64(each.move.code()) << (4 * rank)
  }

  Ranking { gaps: Gaps { bits: gaps }, moves }
}

// The ranking of a forced move, which needs no search, or none if there's a choice.
pub inline fn Ranking.if_forced(position: Position) -> Ranking? {
  proved require position.seed_total() <= game.seed_count and not position.is_over()
  claim if result is some(forced) { forced.is_of(pits_of(position)) }

  if not position.is_forced() { return none }
  proof forced_is_one_move(position)
  move = Move { pit: u8(position.mover.trailing_zeros() / 8), direction: :downwind }
  Ranking { gaps: Gaps { bits: 1 }, moves: move.code() }
}

// Searches are sorted this many at a time, with one in each lane.
const sort_lanes = 32

// A move's key is its score, and then its slot reversed, so that ties keep the engine's order. No
// score is beyond 168, so a slot with no move comes after them all.
const slots = 16
const no_move: i16 = -10_000

type Keys = [[i16; sort_lanes]; max_moves]

// Four ranks go in each row.
type Rows = [[u16; sort_lanes]; 4]

// Gives each finished search its ranking.
pub simd fn rank_all(searches: [Search], edit rankings: [Ranking]) {
  require rankings.size == searches.size
  proved require every search in searches { is_ready(search) }
  claim every i, search in searches { rankings[i].is_of(pits_of(search.position)) }

  var keys = [[i16(0); sort_lanes]; max_moves], legal = [u16(0); sort_lanes]
  for first in 0..searches.size by sort_lanes {
    some_searches = searches[first..].first_items(sort_lanes)
    load_keys(some_searches, edit keys, edit legal)
    sort_keys(edit keys)
    var gaps = [[u16(0); sort_lanes]; 4], moves = [[u16(0); sort_lanes]; 4]
    pack_keys(keys, edit gaps, edit moves)
    for k in 0..some_searches.size {
      invariant every i in 0..first + k { rankings[i].is_of(pits_of(searches[i].position)) }

      proof ranking_is_right(some_searches[k], keys, gaps, moves, k)
      bits = joined(gaps, k) | u64(legal[k].count_ones())
      rankings[first + k] = Ranking { gaps: Gaps { bits }, moves: joined(moves, k) }
    }
  }
}

inline fn load_keys(searches: [Search], edit keys: Keys, edit legal: [u16; sort_lanes]) {
  require searches.size <= sort_lanes
  claim every k, search in searches {
    column(keys, k) == raw_keys(search) and legal[k] == legal_slots(search)
  }

  for k, search in searches {
    invariant every j in 0..k {
      legal[j] == legal_slots(searches[j])
        and every i in 0..max_moves { keys[i][j] == searches[j].scores[i + i / 7] }
    }

    for i in 0..max_moves { keys[i][k] = search.scores[i + i / 7] }
    legal[k] = u16(search.downwind) | (u16(search.upwind) << 8)
  }

  // Lanes past the last search have keys from before, which may wrap. They aren't used.
  spec scores = keys
  for i in 0..max_moves {
    invariant are_keyed(scores, keys, legal, i, 0)

    slot = i + i / 7
    for k in 0..sort_lanes {
      invariant are_keyed(scores, keys, legal, i, k)

      key = keys[i][k] *% slots +% i16(slots - 1 - slot)
      keys[i][k] = if legal[k] & (u16(1) << slot) != 0 { key } else { no_move }
    }
  }
}

// An insertion sort that never stops early, so that every lane takes the same steps.
inline fn sort_keys(edit keys: Keys) {
  claim every k in 0..sort_lanes {
    is_descending(column(keys, k)) and is_permutation(column(keys, k), column(old keys, k))
  }

  for sorted in 1..max_moves {
    invariant every k in 0..sort_lanes {
      is_inserting(column(keys, k), column(old keys, k), sorted - 1, 0)
    }

    for i in reverse 0..sorted {
      invariant every k in 0..sort_lanes {
        is_inserting(column(keys, k), column(old keys, k), sorted, i)
      }

      spec before = keys
      exchange(edit keys, i)
      prove every k in 0..sort_lanes {
        is_inserting(column(keys, k), column(old keys, k), sorted, i)
      } by {
        exchanging(column(before, k), column(old keys, k), sorted, i)
      }
    }
  }
}

inline fn exchange(edit keys: Keys, i: Int) {
  require 0 <= i < max_moves - 1
  claim every k in 0..sort_lanes { column(keys, k) == exchanged(column(old keys, k), i) }

  for k in 0..sort_lanes {
    higher = max(keys[i][k], keys[i + 1][k])
    keys[i + 1][k] = min(keys[i][k], keys[i + 1][k])
    keys[i][k] = higher
  }
}

inline fn pack_keys(keys: Keys, edit gaps: Rows, edit moves: Rows) {
  proved require are_packed(keys, gaps, moves, 0, 0)
  claim are_packed(keys, gaps, moves, max_moves, 0)

  for rank in 0..max_moves {
    for k in 0..sort_lanes {
      invariant are_packed(keys, gaps, moves, rank, k)

      key = keys[rank][k]
      gap = u16.wrap((keys[0][k] >> 4) -% (key >> 4))
      class = if gap < 8 { gap } else { min(8 +% (gap -% 8) / 3, gap_classes - 1) }
      reversed = u16.wrap(key) & (slots - 1)
      code = ((reversed -% 1) & 7) * 2 + (1 - reversed / 8)
      put_in_rows(edit gaps, k, rank, if key == no_move { 0 } else { class })
      put_in_rows(edit moves, k, rank, if key == no_move { 0 } else { code })
    }
  }
}

inline fn put_in_rows(edit rows: Rows, k: Int, rank: Int, bits: u16) {
  require 0 <= k < sort_lanes, 0 <= rank < 16
  proved require bits < 16 and in_rows(rows, k, rank) == 0
  claim every j in 0..sort_lanes {
    every other in 0..16 {
      in_rows(rows, j, other)
        == if j == k and other == rank { bits } else { in_rows(old rows, j, other) }
    }
  }

  proof one_nibble_is_set(rows[rank / 4][k], rank % 4, bits)
  rows[rank / 4][k] |= bits <<% (4 * (rank % 4))
}

inline fn joined(rows: Rows, k: Int) -> u64 {
  require 0 <= k < sort_lanes
  claim every rank in 0..16 { nibble(result, rank) == in_rows(rows, k, rank) }

  u64(rows[0][k]) | (u64(rows[1][k]) << 16) | (u64(rows[2][k]) << 32) | (u64(rows[3][k]) << 48)
}
