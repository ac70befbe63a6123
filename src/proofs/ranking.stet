// Why sorting keys in lanes gives each position's ranking.
part of ranking

proof fn key_has_both(score: Int, move: Move) {
  claim move_with_key(key_for(score, move)) == move
  claim score_with_key(key_for(score, move)) == max(-168, min(score, 168))
}

proof fn keys_are_the_engines(position: Position) {
  require position.seed_total() <= game.seed_count

  spec board = pits_of(position)
  spec depth =
    engine.depth_reached(position, position.legal_moves(), limits.depth, limits.node_budget)
  claim moves_on(board) == position.legal_moves()
  claim every move: Move { board.allows(move_bits(move)) == position.allows(move) }
  claim every move: Move {
    if position.allows(move) {
      -168 <= shallow_score(board, move) <= 168
        and engine.minimax(position, move, depth)
          == shallow_score(board, move) + board_of(position).lead - board.lead
    }
  }

  boards.board_is_possible(position)
  prove moves_on(board) == position.legal_moves()
  alpha_beta.barns_keep_the_depth(
    board,
    board_of(position),
    moves_on(board).map(move_bits),
    limits.depth,
    limits.node_budget,
  )
  prove every move: Move {
    if position.allows(move) {
      -168 <= shallow_score(board, move) <= 168
        and engine.minimax(position, move, depth)
          == shallow_score(board, move) + board_of(position).lead - board.lead
    }
  } by {
    unfold shallow_score(board, move)
    alpha_beta.barns_add_to_a_score(board, board_of(position), move_bits(move), depth - 1)
  }
}

proof fn keys_are_moves(board: Board) {
  spec keys = keys_of(board)
  claim keys.size == moves_on(board).size
  claim every key in keys {
    board.allows(move_bits(move_with_key(key))) and key == key_of(board, move_with_key(key))
  }

  claim every move: Move {
    if board.allows(move_bits(move)) { ranked(board).has(move) }
  }

  claim every j in 0..keys.size {
    every i in 0..j { keys[i] < keys[j] }
  }

  unsorted = moves_on(board).map(move => key_of(board, move))
  prove every move: Move { move_with_key(key_of(board, move)) == move } by {
    key_has_both(shallow_score(board, move), move)
  }

  prove every move: Move { game.all_moves.has(move) }
  prove unsorted.map(move_with_key) == moves_on(board)
  permutation_map(keys, unsorted, move_with_key)
  prove every j in 0..moves_on(board).size {
    every i in 0..j { moves_on(board)[i] != moves_on(board)[j] }
  }

  prove every j in 0..unsorted.size {
    every i in 0..j { unsorted[i] != unsorted[j] }
  }
}

// It's a finished shallow search of all of its position's moves.
pub spec fn is_ready(search: Search) -> Bool {
  search.is_finished(limits) and search.listed() == search.position.legal_moves()
}

spec fn column(keys: Keys, k: Int) -> [Int] {
  require 0 <= k < sort_lanes

  range_list(0, max_moves).map(i => Int(keys[i][k]))
}

// The key that `load_keys` makes for one of a search's moves.
spec fn raw_key(score: i16, legal: u16, i: Int) -> i16 {
  require 0 <= i < max_moves

  slot = i + i / 7
  if legal & (u16(1) << slot) != 0 { score *% slots +% i16(slots - 1 - slot) } else { no_move }
}

spec fn legal_slots(search: Search) -> u16 { u16(search.downwind) | (u16(search.upwind) << 8) }

spec fn raw_keys(search: Search) -> [Int] {
  range_list(0, max_moves).map(i => Int(raw_key(search.scores[i + i / 7], legal_slots(search), i)))
}

spec fn is_descending(keys: [Int]) -> Bool {
  every j in 0..keys.size {
    every i in 0..j { keys[i] >= keys[j] }
  }
}

// The keys up to `last` are in order, except that the one at `at` may have further to go.
spec fn is_inserting(keys: [Int], given: [Int], last: Int, at: Int) -> Bool {
  opaque

  last < keys.size and is_permutation(keys, given) and every j in 0..=last {
    every i in 0..j { j == at or keys[i] >= keys[j] }
  }
}

spec fn exchanged(keys: [Int], i: Int) -> [Int] {
  require 0 <= i < keys.size - 1

  keys.with_item_at(i, max(keys[i], keys[i + 1])).with_item_at(i + 1, min(keys[i], keys[i + 1]))
}

proof fn exchanging(keys: [Int], given: [Int], last: Int, i: Int) {
  require 0 <= i < last < keys.size, is_inserting(keys, given, last, i + 1)
  claim is_inserting(exchanged(keys, i), given, last, i)
}

proof fn one_key_is_right(search: Search, i: Int) {
  require is_ready(search), 0 <= i < max_moves

  spec move = game.all_moves[i]
  spec board = pits_of(search.position)
  claim raw_keys(search)[i]
    == if board.allows(move_bits(move)) { -key_of(board, move) } else { no_move }

  keys_are_the_engines(search.position)
  lanes.slots_of_search(search, move)
  prove slot_of(move) == i + i / 7
  prove if search.position.allows(move) { search.scores[i + i / 7] == shallow_score(board, move) }
}

proof fn real_keys(search: Search, count: Int) {
  require is_ready(search), 0 <= count <= max_moves

  spec board = pits_of(search.position)
  claim raw_keys(search)[..count].filter(key => key != no_move).map(key => -key)
    == game.all_moves[..count]
      .filter(move => board.allows(move_bits(move)))
      .map(move => key_of(board, move))
  claim every key in raw_keys(search)[..count] { no_move <= key <= 2703 }

  if count > 0 {
    real_keys(search, count - 1)
    one_key_is_right(search, count - 1)
    prove raw_keys(search)[..count] == raw_keys(search)[..count - 1] + [raw_keys(search)[count - 1]]
    prove game.all_moves[..count] == game.all_moves[..count - 1] + [game.all_moves[count - 1]]
  }
}

proof fn real_keys_come_first(keys: [Int]) {
  require is_descending(keys), every key in keys { key >= no_move }
  decreases keys.size

  spec real = keys.filter(key => key != no_move)
  claim real == keys[..real.size]

  if keys.last() is some(last) {
    if last == no_move { real_keys_come_first(keys[..keys.size - 1]) }
  }
}

proof fn sorted_keys_are_right(search: Search, keys: [Int]) {
  require is_ready(search), is_descending(keys), is_permutation(keys, raw_keys(search))

  spec expected = keys_of(pits_of(search.position))
  claim 1 <= expected.size <= max_moves
    and expected.size == legal_slots(search).count_ones()
    and keys.size == max_moves
  claim every rank, key in expected { keys[rank] == -key and -2703 <= key <= 2703 }

  board = pits_of(search.position)
  real = keys.filter(key => key != no_move)
  raw = raw_keys(search).filter(key => key != no_move)
  real_keys(search, max_moves)
  permutation_size(keys, raw_keys(search))
  prove every key in keys { key >= no_move }
  real_keys_come_first(keys)
  permutation_filter(keys, raw_keys(search), key => key != no_move)
  permutation_map(real, raw, key => -key)
  prove raw.map(key => -key) == moves_on(board).map(move => key_of(board, move))
  prove every j in 0..real.size {
    every i in 0..j { real[i] >= real[j] }
  }

  prove is_permutation(real.map(key => -key), moves_on(board).map(move => key_of(board, move)))
  prove is_permutation(real.map(key => -key), expected)
  prove real.map(key => -key) == expected by {
    permutation_sorted(real.map(key => -key), expected, (a, b) => a < b)
  }

  keys_are_the_engines(search.position)
  keys_are_moves(board)
  lanes.slots_of_search(search, game.all_moves[0])
}

// What `pack_keys` makes of one key.

spec fn class_in(first: i16, key: i16) -> u16 {
  claim result < 16

  gap = u16.wrap((first >> 4) -% (key >> 4))
  if key == no_move { 0 } else if gap < 8 { gap } else { min(8 +% (gap -% 8) / 3, gap_classes - 1) }
}

spec fn code_in(key: i16) -> u16 {
  claim result < 16

  reversed = u16.wrap(key) & (slots - 1)
  if key == no_move { 0 } else { ((reversed -% 1) & 7) * 2 + (1 - reversed / 8) }
}

spec fn in_rows(rows: Rows, k: Int, rank: Int) -> u16 {
  require 0 <= k < sort_lanes, 0 <= rank < 16

  (rows[rank / 4][k] >> (4 * (rank % 4))) & 15
}

// The rows have the ranks before this one, and this one in the first few lanes.
spec fn are_packed(keys: Keys, gaps: Rows, moves: Rows, ranks: Int, lane: Int) -> Bool {
  every k in 0..sort_lanes {
    every rank in 0..16 {
      is_done = rank < max_moves and (rank < ranks or (rank == ranks and k < lane))
      in_rows(gaps, k, rank) == (if is_done { class_in(keys[0][k], keys[rank][k]) } else { 0 })
        and in_rows(moves, k, rank) == if is_done { code_in(keys[rank][k]) } else { 0 }
    }
  }
}

proof fn one_nibble_is_set(row: u16, at: Int, bits: u16) {
  require 0 <= at < 4, bits < 16, (row >> (4 * at)) & 15 == 0
  claim every other in 0..4 {
    ((row | (bits <<% (4 * at))) >> (4 * other)) & 15
      == if other == at { bits } else { (row >> (4 * other)) & 15 }
  } by bits
}

proof fn key_is_unpacked(first: i16, key: i16, score: Int, move: Move) {
  require -2703 <= key <= first <= 2703, key == -key_for(score, move)
  claim code_in(key) == move.code()
  claim class_in(first, key) == class_for(score_with_key(-first) - score_with_key(-key))
}

proof fn size_goes_first(bits: u64, size: u64) {
  require size < 16, bits & 15 == 0
  claim (bits | size) & 15 == size and (bits | size) & ~15 == bits by bits
}

proof fn ranking_is_right(search: Search, keys: Keys, gaps: Rows, moves: Rows, k: Int) {
  require 0 <= k < sort_lanes, is_ready(search), are_packed(keys, gaps, moves, max_moves, 0)
  require is_descending(column(keys, k)), is_permutation(column(keys, k), raw_keys(search))

  spec bits = joined(gaps, k) | u64(legal_slots(search).count_ones())
  claim Ranking { gaps: Gaps { bits }, moves: joined(moves, k) }.is_of(pits_of(search.position))

  board = pits_of(search.position)
  expected = keys_of(board)
  sorted_keys_are_right(search, column(keys, k))
  keys_are_moves(board)
  prove every rank in 0..expected.size {
    nibble(joined(moves, k), rank) == ranked(board)[rank].code()
      and nibble(joined(gaps, k), rank) == gap_classes_of(board)[rank]
  } by {
    prove keys[rank][k] == column(keys, k)[rank] and keys[0][k] == column(keys, k)[0]
    key_is_unpacked(
      keys[0][k],
      keys[rank][k],
      shallow_score(board, ranked(board)[rank]),
      ranked(board)[rank],
    )
  }

  prove nibble(joined(gaps, k), 0) == 0
  size_goes_first(joined(gaps, k), u64(expected.size))
  prove Gaps { bits }.listed() == gap_classes_of(board)
}

// A position with one seed to play has one move, and any other has more, unless it's over.
pub proof fn forced_is_one_move(position: Position) {
  require position.seed_total() <= game.seed_count, not position.is_over()
  claim ranked(pits_of(position)).size >= 1
  claim (ranked(pits_of(position)).size == 1) == position.is_forced()
  claim if position.is_forced() {
    0 <= position.mover.trailing_zeros() < 56
      and ranked(pits_of(position))
        == [Move { pit: u8(position.mover.trailing_zeros() / 8), direction: :downwind }]
  }

  ranked_best_first(position)
  game.sums_of_board(position)
  moves = ranked(pits_of(position))
  pit = u8(position.mover.trailing_zeros() / 8)
  prove pit < 7 and game.seeds_in_pit(position.mover, pit) > 0 by bits
  first = Move { pit, direction: :downwind }
  prove moves.has(first)
  if position.is_forced() {
    prove every move: Move {
      if position.allows(move) { move == first }
    } by {
      cases pit, move.pit
    }

    prove moves.size == 1 by {
      if moves.size > 1 { prove moves.has(moves[0]) and moves.has(moves[1]) }
    }
  } else {
    prove position.allows(Move { pit, direction: :upwind })
        or any other in 0..7 { other != pit and position.board()[other] > 0 } by {
      cases pit
    }

    prove every other in 0..7 {
      if position.board()[other] > 0 { moves.has(Move { pit: u8(other), direction: :downwind }) }
    }
  }
}

// The keys before this row have been made, and this row's in the first few lanes.
spec fn are_keyed(
  scores: Keys,
  keys: Keys,
  legal: [u16; sort_lanes],
  rows: Int,
  lane: Int,
) -> Bool {
  every i in 0..max_moves {
    every k in 0..sort_lanes {
      keys[i][k]
        == if i < rows or (i == rows and k < lane) {
          raw_key(scores[i][k], legal[k], i)
        } else {
          scores[i][k]
        }
    }
  }
}

proof fn first_borrow_matches(moves: u64, code: u8) {
  require code < 16

  spec differences = moves ^ (u64(code) * each_rank)
  spec rank = ((differences -% each_rank) & ~differences & (8 * each_rank)).trailing_zeros() / 4
  claim if rank < 16 { nibble(moves, rank) == code } by { cases code }
}
