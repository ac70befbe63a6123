// A position's legal moves, best first, in two words.
import ./engine { ScoredMove }
import ./game { Move, Position, max_moves }
import ./lanes { Search }

// How far a move's score is behind the best one's is put in one of this many classes.
pub const gap_classes = 16

// All that the model needs of a ranking. There are four bits for each rank's class, apart from the
// favourite's, which is always 0. Its bits have the number of moves instead.
pub data Gaps { bits: u64 }

pub inline fn Gaps.size(self) -> Int { Int(@bits & 15) }

pub inline fn Gaps.classes(self) -> u64 { @bits & ~15 }

pub inline fn Gaps.class(self, rank: Int) -> Int { Int(@classes() >> (4 * rank) & 15) }

// `moves` has four bits for each rank, with its move's code.
pub data Ranking { gaps: Gaps, moves: u64 }

pub inline fn Ranking.move(self, rank: Int) -> Move { Move.of_code(u8(@moves >> (4 * rank) & 15)) }

pub fn Ranking.rank_of(self, move: Move) -> Int {
  // The lowest four bits that match are the lowest that borrow.
  differences = @moves ^ (u64(move.code()) * each_rank)
  rank = ((differences -% each_rank) & ~differences & (8 * each_rank)).trailing_zeros() / 4
  if rank >= @gaps.size() { panic("the engine ranks every legal move") }
  rank
}

const each_rank: u64 = 0x1111_1111_1111_1111

// Small gaps have a class each, and larger ones share.
fn class_of(gap: Int) -> Int {
  if gap < 8 { gap } else { min(8 + (gap - 8) / 3, gap_classes - 1) }
}

// Packs what `engine.rank` returns.
pub fn Ranking.of_sorted(scored: [ScoredMove]) -> Ranking {
  require 1 <= scored.size <= max_moves

  var gaps = u64(scored.size), moves = u64(0)
  for rank, each in scored {
    gaps |= u64(class_of(scored[0].score - each.score)) << (4 * rank)
    moves |= u64(each.move.code()) << (4 * rank)
  }

  Ranking { gaps: Gaps { bits: gaps }, moves }
}

// The ranking of a forced move, which needs no search, or none if there's a choice.
pub inline fn Ranking.if_forced(position: Position) -> Ranking? {
  if not position.is_forced() { return none }
  move = Move { pit: u8(position.mover.trailing_zeros() / 8), direction: :downwind }
  Ranking { gaps: Gaps { bits: 1 }, moves: move.code() }
}

const slots = 16
const slot_codes = by_slot(slot => if slot % 8 == 7 { 0 } else { lanes.move_in(slot).code() })
const slot_bits = by_slot(slot => 1 << slot)

fn by_slot(entry: fn(Int) -> Int) -> [u16; slots] {
  var all = [u16(0); slots]
  for slot in 0..slots { all[slot] = u16(entry(slot)) }
  all
}

// Gives each finished search its ranking. It sorts by counting the moves that come before each one,
// which takes no branches.
pub simd fn rank_all(searches: [Search], edit rankings: [Ranking]) {
  require rankings.size == searches.size

  for i, search in searches {
    legal = u16(search.downwind) | (u16(search.upwind) << 8)

    // No score is beyond 168, and equal ones are ordered by their slots.
    var keys = [i16(0); slots], best = i16.min_value()
    for slot in 0..slots {
      key = search.scores[slot] *% slots -% i16(slot)
      keys[slot] = if legal & slot_bits[slot] != 0 { key } else { i16.min_value() }
    }

    for slot in 0..slots { best = max(best, keys[slot]) }

    var shifts = [u16(0); slots]
    for other in 0..slots {
      if other % 8 == 7 { continue }
      key = keys[other]
      for slot in 0..slots {
        shifts[slot] +%= if key > keys[slot] { 4 } else { 0 }
      }
    }

    var entries = [u16(0); slots]
    for slot in 0..slots {
      gap = u16.wrap(((best +% (slots - 1)) >> 4) -% search.scores[slot])
      class = if gap < 8 { gap } else { min(8 +% (gap -% 8) / 3, gap_classes - 1) }
      entries[slot] = if legal & slot_bits[slot] != 0 { class | (slot_codes[slot] << 4) } else { 0 }
    }

    // Rows of 64 bytes, so that this has a version for AVX-512.
    var classes = [u64(0); 8], codes = [u64(0); 8], gaps = u64(legal.count_ones()), moves = u64(0)
    for half in 0..2 {
      for k in 0..8 {
        entry = u64(entries[8 * half + k])
        shift = Int(shifts[8 * half + k] & 63)
        classes[k] |= (entry & 15) <<% shift
        codes[k] |= (entry >> 4) <<% shift
      }
    }

    for k in 0..8 {
      gaps |= classes[k]
      moves |= codes[k]
    }

    rankings[i] = Ranking { gaps: Gaps { bits: gaps }, moves }
  }
}
