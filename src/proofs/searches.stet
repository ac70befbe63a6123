// How a search's sets of pits stand for the engine's lists of moves.
part of lanes

spec fn Search.chosen(self) -> Moves { Moves { downwind: @downwind, upwind: @upwind } }

spec fn Search.order(self) -> [u8] { @chosen().in_order(@first) }

// They're of the same moves in the same position, whatever their answers.
pub spec fn Search.asks_as(self, other: Search) -> Bool {
  @position == other.position and @chosen() == other.chosen() and @first == other.first
}

spec fn pits_of(side: game.Side, fewest: Int) -> u8 {
  alpha_beta.set_of(
    game.seeds_in_pit(side, 0) >= fewest,
    game.seeds_in_pit(side, 1) >= fewest,
    game.seeds_in_pit(side, 2) >= fewest,
    game.seeds_in_pit(side, 3) >= fewest,
    game.seeds_in_pit(side, 4) >= fewest,
    game.seeds_in_pit(side, 5) >= fewest,
    game.seeds_in_pit(side, 6) >= fewest,
  )
}

proof fn sets_of_position(position: Position) {
  require position.seed_total() <= game.seed_count

  spec board = board_of(position)
  claim every pit in 0..pit_count {
    game.seeds_in_pit(position.mover, u8(pit)) == board.pits[pit] <= 42
      and game.seeds_in_pit(position.opponent, u8(pit)) == board.pits[pit + 7] <= 42
  } by {
    boards.board_is_possible(position)
    cases pit
  }

  claim every fewest in 1..=2 {
    pits_with(position.mover, u64(fewest)) == alpha_beta.pits_with(board, 0, fewest)
      and pits_with(position.opponent, u64(fewest)) == alpha_beta.pits_with(board, 7, fewest)
  }

  claim legal(board).downwind < 128 and legal(board).upwind < 128
  claim legal(board).is_empty() == position.is_over()
  claim every move: Move { legal(board).has(move_bits(move)) == position.allows(move) }

  boards.board_is_possible(position)
  alpha_beta.legal_moves_are_allowed(board)
}

proof fn taking_the_first(downwind: u8, upwind: u8, killer: u8) {
  require downwind < 128, upwind < 128, downwind | upwind != 0, killer == 0 or is_move(killer)

  spec moves = Moves { downwind, upwind }
  spec move = first_of(downwind, upwind, killer)
  claim not moves.is_empty() and move == moves.first(killer) and moves.has(move) by bits
  claim is_upwind(move) == boards.goes_upwind(move)
    and 6 - move.trailing_zeros() == boards.pit_in(move) by bits
  claim moves.without(move).downwind
    == if is_upwind(move) { downwind } else { downwind -% move } by bits
  claim moves.without(move).upwind
    == if is_upwind(move) { upwind -% (move & all_pits) } else { upwind } by bits
}

proof fn order_has_each(moves: Moves, first: u8) {
  decreases moves.downwind + moves.upwind
  claim every move: u8 { moves.in_order(first).has(move) == moves.has(move) }
  claim moves.in_order(first).size <= moves.size()
  claim if moves.downwind < 128 and moves.upwind < 128 {
    moves.in_order(first).size == moves.size()
  }

  if not moves.is_empty() {
    alpha_beta.taking_one(moves, moves, moves.first(first))
    order_has_each(moves.without(moves.first(first)), first)
  }
}

pub proof fn listed_moves(search: Search) {
  claim engine.can_search(search.position, search.listed())
  claim search.listed().map(move_bits) == search.order()
  claim every move: Move {
    search.listed().has(move) == search.chosen().has(move_bits(move))
  } by {
    boards.bits_of_move(move)
  }

  sets_of_position(search.position)
  order_has_each(search.chosen(), search.first)
  prove every move in search.order() {
    move_bits(move_in(move)) == move and search.position.allows(move_in(move))
  } by {
    alpha_beta.taking_one(search.chosen(), legal(board_of(search.position)), move)
    boards.move_of_bits(move)
  }
}

// The moves that come at or after this index of `game.all_moves`.
spec fn from_index(moves: Moves, index: Int) -> Moves {
  require 0 <= index <= 14

  kept = u16(0x3fff) & (u16(0x3fff) <<% index)
  Moves {
    downwind: moves.downwind & u8.wrap(kept) & 0x7f,
    upwind: moves.upwind & u8.wrap(kept >> 7),
  }
}

spec fn nth_move(index: Int) -> u8 {
  require 0 <= index < 14

  if index < 7 { u8(1) << index } else { (u8(1) << (index - 7)) | 0x80 }
}

proof fn next_in_order(moves: Moves, index: Int) {
  require 0 <= index < 14

  spec here = from_index(moves, index)
  spec later = from_index(moves, index + 1)
  spec move = nth_move(index)
  claim if moves.has(move) {
    not here.is_empty() and here.first(0) == move and here.without(move) == later
  } else {
    here == later
  } by bits
}

proof fn rest_in_order(moves: Moves, index: Int) {
  require 0 <= index <= 14
  decreases 14 - index
  claim from_index(moves, index).in_order(0).map(move_in)
    == game.all_moves[index..].filter(move => moves.has(move_bits(move)))

  if index == 14 { return }
  rest_in_order(moves, index + 1)
  move = game.all_moves[index]
  bits = move_bits(move)
  boards.bits_of_move(move)
  prove bits == nth_move(index)
  next_in_order(moves, index)
}

proof fn all_in_order(position: Position) {
  require position.seed_total() <= game.seed_count
  claim legal(board_of(position)).in_order(0).map(move_in) == position.legal_moves()

  moves = legal(board_of(position))
  sets_of_position(position)
  rest_in_order(moves, 0)
  prove from_index(moves, 0) == moves
}

proof fn two_in_order(position: Position, first: Move, second: Move) {
  require position.seed_total() <= game.seed_count
  require position.allows(first), position.allows(second), first != second

  spec moves = Moves {
    downwind: bit_towards(first, :downwind) | bit_towards(second, :downwind),
    upwind: bit_towards(first, :upwind) | bit_towards(second, :upwind),
  }

  claim moves.in_order(move_bits(first)).map(move_in) == [first, second]
  claim moves.is_within(legal(board_of(position))) and is_move(move_bits(first))

  sets_of_position(position)
  boards.bits_of_move(first)
  boards.bits_of_move(second)
  one = move_bits(first)
  two = move_bits(second)
  two_are_within(legal(board_of(position)), first, second)
  prove not moves.is_empty() and moves.first(one) == one
  prove not moves.without(one).is_empty() and moves.without(one).first(one) == two
  prove moves.without(one).without(two).is_empty()
  prove moves.in_order(one) == [one, two] by { unfold moves.in_order(one) 3 }
}

proof fn two_are_within(all: Moves, first: Move, second: Move) {
  require all.has(move_bits(first)), all.has(move_bits(second))
  claim (bit_towards(first, :downwind) | bit_towards(second, :downwind)) & ~all.downwind
    == 0 by bits
  claim (bit_towards(first, :upwind) | bit_towards(second, :upwind)) & ~all.upwind == 0 by bits
}

pub proof fn slots_of_search(search: Search, move: Move) {
  spec slots = u16(search.downwind) | (u16(search.upwind) << 8)
  claim (slots & (u16(1) << slot_of(move)) != 0) == search.listed().has(move)
  claim slots.count_ones() == search.listed().size >= 1
  claim search.score(move)
    == search.scores[slot_of(move)]
      + board_of(search.position).lead
      - board_of(search.position).without_barns().lead

  listed_moves(search)
  boards.board_is_possible(search.position)
  task_is_valid(search, Limits { depth: 4, node_budget: 14 })
  order_has_each(search.chosen(), search.first)
  slots_of_moves(search.chosen(), move)
}

proof fn slots_of_moves(moves: Moves, move: Move) {
  spec slots = u16(moves.downwind) | (u16(moves.upwind) << 8)
  claim (slots & (u16(1) << slot_of(move)) != 0) == moves.has(move_bits(move))

  claim slots.count_ones() == moves.size() by bits
}
