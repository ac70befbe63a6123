// The rules of Headwind.
//
// Each player has a row of seven pits, with three seeds in each, and a barn at the row's end. A
// move lifts all the seeds from one of the mover's pits, and sows them one to a pit:
//
// - Downwind, they go along the mover's row, into the mover's barn, along the other row and round
//   again.
// - Upwind, the wind blows one seed into the opponent's barn, and the rest go round the other way,
//   past both barns. That takes at least two seeds.
//
// If the last seed makes a pair in one of the opponent's pits, the mover takes the pair. The match
// ends when the player to move has no seeds, and the other then takes what's left.
part rules, proofs/game

pub const pit_count = 7
pub const max_moves = 2 * pit_count
const seeds_per_pit = 3
pub const seed_count = 2 * pit_count * seeds_per_pit
const barn = pit_count

// Pit 0 is the farthest from its owner's barn.
pub type Pit = u8 where it < pit_count

pub table Direction | symbol: Str {
  downwind          | ">"
  upwind            | "<"
}

pub data Move { pit: Pit, direction: Direction }

Move is Shown {
  fn text(self) -> Text { "{@pit + 1}{@direction.symbol}" }
}

// A move as a number from 0 to 13.
pub inline fn Move.code(self) -> u8 { 2 * @pit + u8(Int(@direction)) }

pub inline fn Move.of_code(code: u8) -> Move {
  Move { pit: code / 2, direction: if code % 2 == 0 { :downwind } else { :upwind } }
}

// One player's half of the board. Bytes 0 to 6 count the seeds in the pits, and byte 7 those in the
// barn. No count passes `seed_count`, so adding two sides never carries between bytes.
pub type Side = u64

const each_pit: u64 = 0x0001_0101_0101_0101
const one_in_barn: u64 = 1 << (8 * barn)

pub fn seeds_in_pit(side: Side, pit: Pit) -> Int { Int((side >> (8 * Int(pit))) & 0xff) }

pub fn seeds_in_barn(side: Side) -> Int { Int(side >> (8 * barn)) }

// The product gathers the sum of the seven pits in byte 6.
pub fn seeds_in_row(side: Side) -> Int {
  claim if counts_in(side)[..pit_count].sum() <= 255 {
    result == counts_in(side)[..pit_count].sum()
  }

  proof row_total(side)
  Int(((side *% each_pit) >> 48) & 0xff)
}

// The board, as the player to move sees it.
pub data Position { mover: Side, opponent: Side }

pub const start = Position { mover: seeds_per_pit * each_pit, opponent: seeds_per_pit * each_pit }

claim start.board() == [3, 3, 3, 3, 3, 3, 3, 0, 3, 3, 3, 3, 3, 3, 3, 0]

pub fn Position.is_over(self) -> Bool {
  claim result == every pit in 0..pit_count { seeds_in_pit(@mover, u8(pit)) == 0 } by bits

  @mover & (one_in_barn - 1) == 0
}

// How many seeds the player to move has won by, once the match is over.
pub fn Position.final_margin(self) -> Int {
  claim if @is_over() and @seed_total() <= seed_count {
    result == @board()[..8].sum() - @board()[8..].sum()
  }

  proof if @seed_total() <= seed_count { sums_of_board(self) }
  seeds_in_barn(@mover) - seeds_in_barn(@opponent) - seeds_in_row(@opponent)
}

pub fn Position.allows(self, move: Move) -> Bool {
  claim result
    == (@board()[move.pit] >= 2 or (@board()[move.pit] == 1 and move.direction is :downwind))

  seeds_in_pit(@mover, move.pit) >= if move.direction is :upwind { 2 } else { 1 }
}

// A player who has one seed can only sow it downwind. Any more give them a choice.
pub inline fn Position.is_forced(self) -> Bool { seeds_in_row(@mover) == 1 }

// Sets bit 8 * pit for each pit that may be sown in this direction.
pub inline fn Position.playable_pits(self, direction: Direction) -> u64 {
  claim every bit in 0..64 {
    ((result >> bit) & 1 == 1)
      == (bit % 8 == 0 and bit < 56 and @allows(Move { pit: u8(bit / 8), direction }))
  } by bits

  // The sum sets a byte's top bit if its other bits count enough seeds.
  shortfall = if direction is :upwind { 0x7e * each_pit } else { 0x7f * each_pit }
  ((((@mover & (0x7f * each_pit)) + shortfall) | @mover) >> 7) & each_pit
}

// Every move there is: downwind before upwind, and the pits nearest the barn first.
pub const all_moves: List<Move> = Direction.all.flat_map(direction => {
  List.filled_by(pit_count, i => Move { pit: u8(pit_count - 1 - i), direction })
})

pub fn Position.legal_moves(self) -> List<Move> {
  claim every move: Move { result.has(move) == @allows(move) }

  all_moves.filter(move => @allows(move))
}

// Returns the position after a legal move, as the next player sees it.
pub inline fn Position.after(self, move: Move) -> Position {
  spec is_possible = @allows(move) and @seed_total() <= seed_count
  claim if is_possible { result.board() == board_after(@board(), move) }

  // No seed is ever lost or made.
  claim if is_possible { result.seed_total() == @seed_total() }

  seeds = seeds_in_pit(@mover, move.pit)
  sowing = sowings.all[seeds][Int(move.direction)][move.pit]
  mover = @mover +% sowing.mover
  opponent = @opponent +% sowing.opponent

  // Without a branch, since the search can't predict captures.
  is_pair = opponent & (sowing.last *% 0xff) == sowing.last *% 2
  taken = if is_pair { sowing.last } else { 0 }
  next = Position {
    mover: opponent -% taken *% 2,
    opponent: mover +% if taken != 0 { 2 * one_in_barn } else { 0 },
  }

  proof if @allows(move) and @seed_total() <= seed_count {
    sums_are_the_rules(self, move, sowing, next)
  }

  next
}

// What one move adds to each side, modulo 2^64, as it also empties a pit. `last` is one seed in the
// opponent's pit where the sowing ends, or 0 if it ends elsewhere.
data Sowing { mover: u64 = 0, opponent: u64 = 0, last: u64 = 0 }

// Indexed by the number of seeds, the direction and the pit. It has a row for every value of a
// byte, so that a lookup needs no test.
type Sowings { all: [[[Sowing; pit_count]; 2]; 256] }
  claim every seeds in 1..256 {
    every move: Move {
      @all[seeds][Int(move.direction)][move.pit].is_of(move, seeds)
    }
  }

const sowings = all_sowings()

fn all_sowings() -> Sowings {
  var all = [[[Sowing {}; pit_count]; 2]; 256]
  for seeds in 1..256 {
    for move in all_moves { all[seeds][Int(move.direction)][move.pit] = sow(move, seeds) }
  }

  Sowings { all }
}

fn sow(move: Move, seeds: Int) -> Sowing {
  require 1 <= seeds < 256
  claim result.is_of(move, seeds)

  var sowing = Sowing { mover: u64(0) -% (u64(seeds) << (8 * Int(move.pit))) }, in_hand = seeds
  if move.direction is :upwind {
    sowing.opponent = one_in_barn
    in_hand -= 1
  }

  // Places 0 to 7 are the mover's pits and barn, and 8 to 14 are the opponent's pits.
  var place = Int(move.pit)
  for count in 0..in_hand {
    invariant place == place_after(move, count)
    invariant sowing.last == one_in(place - 8)
    invariant (sowing.mover - dropped(move, count, 0) + seeds * one_in(move.pit)) % (1 << 64) == 0
    invariant sowing.opponent == dropped(move, count, 8) + (seeds - in_hand) * one_in(7)

    place = match move.direction {
      :downwind => (place + 1) % 15
      :upwind => if place == barn + 1 { barn - 1 } else { (place + 14) % 15 }
    }

    seed = u64(1) << (8 * (place % 8))
    if place <= barn { sowing.mover = sowing.mover +% seed } else { sowing.opponent += seed }
    sowing.last = if place <= barn { 0 } else { seed }
  }

  sowing
}
