// Why one addition to each side sows a whole handful.
part of game

// The side that has these counts, if each fits in a byte.
spec fn side_with(counts: [Int], from: Int) -> Int {
  require 0 <= from <= counts.size - 8

  counts[from]
    + 0x100 * counts[from + 1]
    + 0x1_0000 * counts[from + 2]
    + 0x100_0000 * counts[from + 3]
    + 0x1_0000_0000 * counts[from + 4]
    + 0x100_0000_0000 * counts[from + 5]
    + 0x1_0000_0000_0000 * counts[from + 6]
    + 0x100_0000_0000_0000 * counts[from + 7]
}

spec fn one_in(place: Int) -> Int {
  if 0 <= place < 8 { 1 << (8 * place) } else { 0 }
}

// What the first `count` seeds add to the side whose places begin at `from`.
spec fn dropped(move: Move, count: Int, from: Int) -> Int {
  claim result >= 0

  if count <= 0 {
    0
  } else {
    dropped(move, count - 1, from) + one_in(place_after(move, count) - from)
  }
}

spec fn Sowing.is_of(self, move: Move, seeds: Int) -> Bool {
  blown = Int(move.direction is :upwind)
  count = seeds - blown
  (@mover - dropped(move, count, 0) + seeds * one_in(move.pit)) % (1 << 64) == 0
    and @opponent == dropped(move, count, 8) + blown * one_in(7)
    and @last == one_in(place_after(move, count) - 8)
}

proof fn sowing_adds(board: [Int], move: Move, count: Int) {
  require board.size == 16, count >= 0
  claim side_with(sown(board, move, count), 0) == side_with(board, 0) + dropped(move, count, 0)
  claim side_with(sown(board, move, count), 8) == side_with(board, 8) + dropped(move, count, 8)
  claim sown(board, move, count).sum() == board.sum() + count
  claim every place in 0..16 { sown(board, move, count)[place] >= board[place] }

  if count > 0 { sowing_adds(board, move, count - 1) }
}

proof fn side_has_counts(side: Side) { claim side == side_with(counts_in(side), 0) }

proof fn counts_of_side(side: Side, counts: [Int], from: Int) {
  require 0 <= from <= counts.size - 8, side == side_with(counts, from)
  require every count in counts { 0 <= count <= 255 }
  claim counts_in(side) == counts[from..from + 8]
}

proof fn pair_test(side: Side, pit: Int) {
  require 0 <= pit < 7

  spec seed = u64(one_in(pit))
  claim (side & (seed *% 0xff) == seed *% 2) == (counts_in(side)[pit] == 2)

  cases pit
}

proof fn no_count_passes_the_total(counts: [Int]) {
  require every count in counts { count >= 0 }
  claim every count in counts { count <= counts.sum() }
}

// The board once the seeds are sown, before any capture.
pub spec fn after_sowing(board: [Int], move: Move) -> [Int] {
  require board.size == 16
  claim result.size == 16

  blown = Int(move.direction is :upwind)
  sown(
    board.with_item_at(move.pit, 0).with_item_at(15, board[15] + blown),
    move,
    board[move.pit] - blown,
  )
}

proof fn sums_sow(position: Position, move: Move, sowing: Sowing) {
  require position.allows(move), position.seed_total() <= seed_count
  require sowing.is_of(move, seeds_in_pit(position.mover, move.pit))

  spec next = after_sowing(position.board(), move)
  claim position.mover +% sowing.mover == side_with(next, 0)
  claim position.opponent +% sowing.opponent == side_with(next, 8)
  claim next.sum() == position.seed_total()
  claim every count in next { 0 <= count <= seed_count }

  board = position.board()
  blown = Int(move.direction is :upwind)
  lifted = board.with_item_at(move.pit, 0).with_item_at(15, board[15] + blown)
  prove board[move.pit] == seeds_in_pit(position.mover, move.pit)
  side_has_counts(position.mover)
  side_has_counts(position.opponent)
  prove side_with(lifted, 0) == position.mover - board[move.pit] * one_in(move.pit)

  prove side_with(lifted, 8) == position.opponent + blown * one_in(7)
  sowing_adds(lifted, move, board[move.pit] - blown)
  no_count_passes_the_total(next)
  prove 0 <= side_with(next, 0) < 1 << 64
  prove 0 <= side_with(next, 8) < 1 << 64
}

proof fn sums_are_the_rules(position: Position, move: Move, sowing: Sowing, next: Position) {
  require position.allows(move), position.seed_total() <= seed_count
  require sowing.is_of(move, seeds_in_pit(position.mover, move.pit))

  spec opponent = position.opponent +% sowing.opponent
  spec taken = if opponent & (sowing.last *% 0xff) == sowing.last *% 2 { sowing.last } else { 0 }

  require next.mover == opponent -% taken *% 2
  require next.opponent
    == position.mover +% sowing.mover +% if taken != 0 { 2 * one_in_barn } else { 0 }

  claim next.board() == board_after(position.board(), move)
  claim next.seed_total() == position.seed_total()

  board = position.board()
  prove board[move.pit] == seeds_in_pit(position.mover, move.pit)
  sums_sow(position, move, sowing)
  before = after_sowing(board, move)
  last = place_after(move, board[move.pit] - Int(move.direction is :upwind))
  counts_of_side(opponent, before, 8)
  if last >= 8 { pair_test(opponent, last - 8) }
  captures = last >= 8 and before[last] == 2
  prove taken == if captures { one_in(last - 8) } else { 0 }
  final = if captures {
    before.with_item_at(last, 0).with_item_at(7, before[7] + 2)
  } else {
    before
  }

  prove board_after(board, move) == final[8..] + final[..8]
  prove next.mover == side_with(final, 8) by { cases last }
  counts_of_side(next.mover, final, 8)
  counts_of_side(next.opponent, final, 0)
  prove final.sum() == before.sum()
}

proof fn row_total(side: Side) {
  spec total = counts_in(side)[..pit_count].sum()
  claim if total <= 255 { ((side *% each_pit) >> 48) & 0xff == total }

  counts = counts_in(side)
  prove total == counts[0] + counts[1] + counts[2] + counts[3] + counts[4] + counts[5] + counts[6]
}

// The board's sums, in terms of the functions that read a side.
pub proof fn sums_of_board(position: Position) {
  require position.seed_total() <= seed_count

  spec board = position.board()
  claim seeds_in_row(position.mover)
    == board[0] + board[1] + board[2] + board[3] + board[4] + board[5] + board[6]
  claim seeds_in_row(position.opponent)
    == board[8] + board[9] + board[10] + board[11] + board[12] + board[13] + board[14]
  claim seeds_in_barn(position.mover) == board[7] and seeds_in_barn(position.opponent) == board[15]
  claim board[..8].sum() == seeds_in_row(position.mover) + board[7]
  claim board[8..].sum() == seeds_in_row(position.opponent) + board[15]
  claim position.seed_total() == board[..8].sum() + board[8..].sum()
  claim position.is_over() == (seeds_in_row(position.mover) == 0)

  prove board[..8].sum()
    == board[0] + board[1] + board[2] + board[3] + board[4] + board[5] + board[6] + board[7]
  prove board[8..].sum()
    == board[8] + board[9] + board[10] + board[11] + board[12] + board[13] + board[14] + board[15]
  prove counts_in(position.mover)[..7].sum()
    == board[0] + board[1] + board[2] + board[3] + board[4] + board[5] + board[6]
  prove counts_in(position.opponent)[..7].sum()
    == board[8] + board[9] + board[10] + board[11] + board[12] + board[13] + board[14]
  prove every pit in 0..7 { board[pit] == seeds_in_pit(position.mover, u8(pit)) }
}
