// A position as a search sees it, with a whole sowing worked out at once. Only proofs use this, and
// `same_move` shows that it follows the rules.
//
// A move is written as in src/routes.stet: a bit for its pit, and the top bit if it's upwind.
import ./game { Move, Position }
import ./routes { move_bits }

// Places 0 to 6 are the mover's pits, and 7 to 13 the opponent's. The mover's `lead` counts 4 for
// a seed in a barn, and 1 for a seed in a pit.
pub spec data Board { pits: List<Int>, lead: Int } where pits.size == 14

pub spec fn board_of(position: Position) -> Board {
  places = position.board()
  unscored = Board { pits: places[..7] + places[8..15], lead: 0 }
  Board { ..unscored, lead: 4 * (places[7] - places[15]) + unscored.own() - unscored.other() }
}

pub spec fn Board.own(self) -> Int {
  @pits[0] + @pits[1] + @pits[2] + @pits[3] + @pits[4] + @pits[5] + @pits[6]
}

pub spec fn Board.other(self) -> Int {
  @pits[7] + @pits[8] + @pits[9] + @pits[10] + @pits[11] + @pits[12] + @pits[13]
}

// No more than 42 seeds could give these pits and this lead.
pub spec fn Board.is_possible(self) -> Bool {
  (every seeds in @pits { seeds >= 0 })
    and (@lead - @own() + @other()).abs() + 4 * (@own() + @other()) <= 168
}

pub spec fn Board.without_barns(self) -> Board { Board { pits: @pits, lead: @own() - @other() } }

pub spec fn Board.is_over(self) -> Bool { @own() == 0 }

// When the match is over, what's left goes to the opponent's barn.
pub spec fn Board.value(self) -> Int {
  if @is_over() { @lead - 3 * @other() } else { @lead }
}

pub spec fn is_move(move: u8) -> Bool { move & 0x7f is 1 | 2 | 4 | 8 | 16 | 32 | 64 }

pub spec fn goes_upwind(move: u8) -> Bool { move >= 0x80 }

pub spec fn pit_in(move: u8) -> Int {
  claim 0 <= result < 7

  match move & 0x7f {
    64 => 0
    32 => 1
    16 => 2
    8 => 3
    4 => 4
    2 => 5
    else => 6
  }
}

pub spec fn move_in(move: u8) -> Move {
  Move { pit: u8(pit_in(move)), direction: if goes_upwind(move) { :upwind } else { :downwind } }
}

pub spec fn Board.allows(self, move: u8) -> Bool {
  is_move(move) and @pits[pit_in(move)] > Int(goes_upwind(move))
}

// A direction's route begins at the first of the mover's pits that it passes. Downwind it has 15
// stops, of which 7 is the barn, and upwind it has 14.
pub spec fn stop_of(place: Int, is_upwind: Bool) -> Int {
  if is_upwind {
    if place < 7 { 6 - place } else { 20 - place }
  } else if place < 7 {
    place
  } else {
    place + 1
  }
}

// How many stops along its route a sowing ends.
pub spec fn end_of(move: u8, seeds: Int) -> Int {
  stop_of(pit_in(move), goes_upwind(move)) + seeds - Int(goes_upwind(move))
}

// How often the route has come to a stop, from its beginning up to `end`.
pub spec fn visits(stop: Int, end: Int, is_upwind: Bool) -> Int {
  if is_upwind { (end + 14 - stop) / 14 } else { (end + 15 - stop) / 15 }
}

pub spec fn received(move: u8, seeds: Int, place: Int) -> Int {
  stop = stop_of(place, goes_upwind(move))
  visits(stop, end_of(move, seeds), goes_upwind(move))
    - Int(stop <= stop_of(pit_in(move), goes_upwind(move)))
}

// The opponent's place in which a sowing ends, or 0 if it ends elsewhere.
pub spec fn landing(move: u8, seeds: Int) -> Int {
  claim result == 0 or 7 <= result < 14

  end = max(end_of(move, seeds), 0)
  if goes_upwind(move) {
    if end % 14 >= 7 { 20 - end % 14 } else { 0 }
  } else if end % 15 >= 8 {
    end % 15 - 1
  } else {
    0
  }
}

// The seeds that a sowing puts in either barn.
pub spec fn banked(move: u8, seeds: Int) -> Int {
  if goes_upwind(move) { 1 } else { visits(7, end_of(move, seeds), false) }
}

// The seeds that it puts in the opponent's pits.
pub spec fn given(move: u8, seeds: Int) -> Int {
  end = end_of(move, seeds)
  if goes_upwind(move) {
    end / 14 * 7 + max(end % 14 - 6, 0)
  } else {
    end / 15 * 7 + max(end % 15 - 7, 0)
  }
}

// What it adds to the mover's lead, if it captures nothing.
pub spec fn gain_of(move: u8, seeds: Int) -> Int {
  (if goes_upwind(move) { -5 } else { 3 * banked(move, seeds) }) - 2 * given(move, seeds)
}

pub spec fn Board.seeds(self, move: u8) -> Int { @pits[pit_in(move)] }

pub spec fn Board.captures(self, move: u8) -> Bool {
  place = landing(move, @seeds(move))
  place != 0 and @pits[place] + received(move, @seeds(move), place) == 2
}

pub spec fn Board.left_in(self, move: u8, place: Int) -> Int {
  require 0 <= place < 14

  if @captures(move) and place == landing(move, @seeds(move)) { return 0 }
  (if place == pit_in(move) { 0 } else { @pits[place] }) + received(move, @seeds(move), place)
}

// The board as the next player sees it.
pub spec fn Board.after(self, move: u8) -> Board {
  opaque

  Board {
    pits: range_list(0, 14)
      .map(place => @left_in(move, if place < 7 { place + 7 } else { place - 7 })),
    lead: -(@lead + gain_of(move, @seeds(move)) + if @captures(move) { 10 } else { 0 }),
  }
}

pub proof fn pits_after(board: Board, move: u8) {
  spec next = board.after(move)
  claim every pit in 0..7 {
    next.pits[pit] == board.left_in(move, pit + 7)
      and next.pits[pit + 7] == board.left_in(move, pit)
  }

  claim next.lead
    == -(board.lead + gain_of(move, board.seeds(move)) + if board.captures(move) { 10 } else { 0 })
}

proof fn every_seed_is_sown(move: u8, seeds: Int) {
  require Int(goes_upwind(move)) < seeds <= 42
  claim every place in 0..14 { received(move, seeds, place) >= 0 }
  claim given(move, seeds)
    == received(move, seeds, 7)
      + received(move, seeds, 8)
      + received(move, seeds, 9)
      + received(move, seeds, 10)
      + received(move, seeds, 11)
      + received(move, seeds, 12)
      + received(move, seeds, 13)
  claim seeds - banked(move, seeds) - given(move, seeds)
    == received(move, seeds, 0)
      + received(move, seeds, 1)
      + received(move, seeds, 2)
      + received(move, seeds, 3)
      + received(move, seeds, 4)
      + received(move, seeds, 5)
      + received(move, seeds, 6)
}

pub proof fn totals_after(board: Board, move: u8) {
  require board.is_possible(), board.allows(move)

  spec next = board.after(move)
  spec seeds = board.seeds(move)
  claim next.is_possible()
  claim next.own() == board.other() + given(move, seeds) - 2 * Int(board.captures(move))
  claim next.other() == board.own() - given(move, seeds) - banked(move, seeds)

  pits_after(board, move)
  every_seed_is_sown(move, seeds)
  prove next.own() == board.other() + given(move, seeds) - 2 * Int(board.captures(move))

  prove next.other() == board.own() - given(move, seeds) - banked(move, seeds)

  prove every place in 0..14 { next.pits[place] >= 0 }
}

pub proof fn bits_of_move(move: Move) {
  claim is_move(move_bits(move)) and move_in(move_bits(move)) == move
}

pub proof fn move_of_bits(move: u8) {
  require is_move(move)
  claim move_bits(move_in(move)) == move
}

// The rules number the barns among the places.
spec fn stop_in_rules(place: Int, is_upwind: Bool) -> Int {
  if not is_upwind { place } else if place < 7 { 6 - place } else { 21 - place }
}

proof fn whole_sowing(places: [Int], move: Move, count: Int) {
  require places.size == 16, count >= 0

  spec is_upwind = move.direction is :upwind
  spec start = stop_in_rules(move.pit, is_upwind)
  spec last = game.place_after(move, count)
  claim stop_in_rules(last, is_upwind)
    == if is_upwind { (start + count) % 14 } else { (start + count) % 15 }
  claim if is_upwind { last != 7 }
  claim every place in 0..16 {
    stop = stop_in_rules(place, is_upwind)
    game.sown(places, move, count)[place]
      == places[place]
        + if place == 15 or (place == 7 and is_upwind) {
          0
        } else {
          visits(stop, start + count, is_upwind) - Int(stop <= start)
        }
  }

  if count > 0 { whole_sowing(places, move, count - 1) }
}

pub proof fn board_is_possible(position: Position) {
  require position.seed_total() <= 42

  spec board = board_of(position)
  claim board.is_possible() and board.without_barns().is_possible()
  claim board.own() == game.seeds_in_row(position.mover)
    and board.other() == game.seeds_in_row(position.opponent)
  claim board.lead
    == 4 * (game.seeds_in_barn(position.mover) - game.seeds_in_barn(position.opponent))
      + board.own()
      - board.other()
  claim board.is_over() == position.is_over()
  claim every move: Move { board.allows(move_bits(move)) == position.allows(move) } by {
    bits_of_move(move)
  }

  game.sums_of_board(position)
}

pub proof fn same_move(position: Position, move: Move) {
  require position.seed_total() <= 42, position.allows(move)
  claim board_of(position.after(move)) == board_of(position).after(move_bits(move))

  board = board_of(position)
  bits = move_bits(move)
  bits_of_move(move)
  board_is_possible(position)
  places = position.board()
  seeds = places[move.pit]
  prove seeds == board.seeds(bits)
  blown = Int(move.direction is :upwind)
  whole_sowing(
    places.with_item_at(move.pit, 0).with_item_at(15, places[15] + blown),
    move,
    seeds - blown,
  )
  sown = game.after_sowing(places, move)
  last = game.place_after(move, seeds - blown)
  prove every pit in 0..7 {
    sown[pit] == (if pit == move.pit { 0 } else { places[pit] }) + received(bits, seeds, pit)
  }

  prove every pit in 0..7 {
    sown[pit + 8] == places[pit + 8] + received(bits, seeds, pit + 7)
  }

  prove sown[7] - sown[15]
    == places[7] - places[15] + if blown == 1 { -1 } else { banked(bits, seeds) }
  prove landing(bits, seeds) == if last >= 8 { last - 1 } else { 0 }
  captures = last >= 8 and sown[last] == 2
  prove board.captures(bits) == captures
  final = if captures { sown.with_item_at(last, 0).with_item_at(7, sown[7] + 2) } else { sown }
  prove position.after(move).board() == final[8..] + final[..8]
  prove every pit in 0..7 {
    final[pit] == board.left_in(bits, pit) and final[pit + 8] == board.left_in(bits, pit + 7)
  }

  pits_after(board, bits)
  totals_after(board, bits)
  next = board_of(position.after(move))
  prove next.pits == final[8..15] + final[..7]
  prove every place in 0..14 { next.pits[place] == board.after(bits).pits[place] }

  prove next.pits == board.after(bits).pits
}
