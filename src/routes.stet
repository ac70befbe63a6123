// The rules and the evaluation as tables of 64 bytes, which is what one vector instruction can look
// up for 64 lanes at once. Only src/lanes.stet uses them, and its proofs tie them to src/game.stet.
//
// A set of pits has a bit for each, and a move is a set of one pit, with `upwind_flag` if it goes
// that way. The pit nearest the barn has the lowest bit, since the engine tries it first.
import ./game { Direction, Move, pit_count }

pub const all_pits: u8 = 0x7f
pub const upwind_flag: u8 = 0x80

// In a set of landing places, this stands for any that's short of the opponent's row.
pub const at_home: u8 = 0x80

// What the engine's evaluation gains by a capture.
pub const capture_gain: i8 = 10

// With this many seeds, a sowing gets back to its own pit.
pub const lap_seeds: u8 = 15

pub inline fn bit_of(pit: Int) -> u8 { u8(0x40) >> pit }

pub fn move_bits(move: Move) -> u8 {
  bit_of(move.pit) | if move.direction is :upwind { upwind_flag } else { 0 }
}

// What a sowing does if it captures nothing. `own` and `other` are the pits that get an odd number
// of seeds, `last` is where it lands or 0 if that's beyond the opponent's row, and `laps` is how
// many times it had been along that row before.
data Walk {
  own: u8 = 0,
  other: u8 = 0,
  last: u8 = at_home,
  laps: Int = 0,
  gain: Int = 0,
  banked: Int = 0,
}

// Each direction has one route, from the first of the mover's pits that it passes. Sowing within
// the mover's row gains nothing, so a move's gain depends only on how far along the route it ends.
fn walk(direction: Direction, steps: Int) -> Walk {
  is_upwind = direction is :upwind
  places = if is_upwind { 14 } else { 15 }
  var walked = if is_upwind { Walk { gain: -5, banked: 1 } } else { Walk {} }
  for step in 1..=steps {
    place = step % places
    if place < pit_count {
      walked.own ^= bit_of(if is_upwind { 6 - place } else { place })
      if step >= places { walked.last = 0 }
    } else if place == pit_count and not is_upwind {
      walked.gain += 3
      walked.banked += 1
    } else {
      walked.last = bit_of(if is_upwind { 13 - place } else { place - 8 })
      walked.other ^= walked.last
      walked.laps = step / places
      walked.gain -= 2
    }
  }

  walked
}

fn downwind(pit: Int, seeds: Int) -> Walk { walk(:downwind, pit + seeds) }
fn upwind(pit: Int, seeds: Int) -> Walk { walk(:upwind, 6 - pit + seeds - 1) }

fn table_of<T: Plain>(zero: T, entry: fn(Int) -> T) -> [T; 64] {
  var all = [zero; 64]
  for i in 0..64 { all[i] = entry(i) }
  all
}

fn tables_of<T: Plain>(zero: T, entry: fn(Int, Int) -> T) -> [[T; 64]; pit_count] {
  var all = [[zero; 64]; pit_count]
  for pit in 0..pit_count { all[pit] = table_of(zero, i => entry(pit, i)) }
  all
}

// These are indexed by a move's low six bits, which are enough to tell its pit.

fn pit_of(bits: Int) -> Int {
  if bits == 0 { 0 } else { 6 - bits.trailing_zeros() }
}

// Add the number of seeds, less any whole laps, to get the move's ending.
pub const down_starts = table_of(u8(0), bits => u8(pit_of(bits)))
pub const up_starts = table_of(u8(0), bits => u8(first_upwind + 6 - pit_of(bits) - 1))

// The kinds of sowing that put a seed in this pit of the opponent's.
pub const down_reaching = table_of(u8(0), bits => (2 * bit_of(pit_of(bits)) - 1) & ~in_barn)
pub const up_reaching = table_of(u8(0), bits => all_pits & ~(bit_of(pit_of(bits)) - 1))

// These are indexed by an ending, which is a number of steps downwind, or `first_upwind` and a
// number of steps upwind, and has `with_capture` added if the move captures.

const first_upwind = 32
pub const with_capture: u8 = 13

fn captures(ending: Int) -> Bool { 21 <= ending < first_upwind or ending >= first_upwind + 20 }

fn walk_to(ending: Int) -> Walk {
  steps = ending % first_upwind - if captures(ending) { with_capture } else { 0 }
  walk(if ending < first_upwind { :downwind } else { :upwind }, steps)
}

pub const own_passed = table_of(u8(0), ending => walk_to(ending).own)
pub const other_sown = table_of(u8(0), ending => walk_to(ending).other)
pub const last_sown = table_of(u8(0), ending => walk_to(ending).last & all_pits)

pub const gains = table_of(i8(0), ending => {
  i8(walk_to(ending).gain + if captures(ending) { capture_gain } else { 0 })
})

// Three points for each seed that leaves the pits.
pub const pot_losses = table_of(i8(0), ending => {
  i8(3 * (walk_to(ending).banked + if captures(ending) { 2 } else { 0 }))
})

// What to add to each of the opponent's pits, modulo 256.
pub const other_changes = tables_of(u8(0), (pit, ending) => {
  if captures(ending) and walk_to(ending).last == bit_of(pit) { return u8.wrap(-1) }
  u8(Int(walk_to(ending).other & bit_of(pit) != 0))
})

// These are indexed by a pit and its seeds.

// An illegal move's gain is below any legal one's.
pub const down_gains = tables_of(i8(0), (pit, seeds) => {
  if seeds < 1 { i8.min_value() } else { i8(downwind(pit, seeds).gain) }
})

pub const up_gains = tables_of(i8(0), (pit, seeds) => {
  if seeds < 2 { i8.min_value() } else { i8(upwind(pit, seeds).gain) }
})

// Where a legal move lands on its first lap, and so captures if that pit has one seed.
pub const down_landings = tables_of(u8(0), (pit, seeds) => {
  if 1 <= seeds < lap_seeds { downwind(pit, seeds).last } else { 0 }
})

pub const up_landings = tables_of(u8(0), (pit, seeds) => {
  if 2 <= seeds < lap_seeds { upwind(pit, seeds).last } else { 0 }
})

// Where it lands on its second lap, and so captures if that pit is empty.
pub const down_second_landings = tables_of(u8(0), (pit, seeds) => {
  if downwind(pit, seeds).laps == 1 { downwind(pit, seeds).last } else { 0 }
})

pub const up_second_landings = tables_of(u8(0), (pit, seeds) => {
  if upwind(pit, seeds).laps == 1 { upwind(pit, seeds).last } else { 0 }
})

// Moves of one kind have the same gain, unless they capture. An upwind move's kind is its landing.
// So is a downwind move's, except that the barn takes the bit of the opponent's farthest pit. A
// long sowing has no kind.
pub const in_barn: u8 = 1

pub const down_kinds = tables_of(u8(0), (pit, seeds) => {
  if seeds < 1 or pit + seeds > 13 { return 0 }
  if pit + seeds == pit_count { in_barn } else { downwind(pit, seeds).last }
})

// These are indexed by the low six bits of a limit from -32 to 31, and give the kinds that gain no
// more than that.

pub const lowest_limit: i8 = -32
pub const highest_limit: i8 = 31

pub const down_kinds_within = table_of(u8(0), bits => within(bits, down_kinds[0], down_gains[0]))
pub const up_kinds_within = table_of(u8(0), bits => within(bits, up_landings[6], up_gains[6]))

fn within(bits: Int, kinds: [u8; 64], gains_by_seeds: [i8; 64]) -> u8 {
  limit = if bits <= highest_limit { bits } else { bits - 64 }
  var found = u8(0)
  for seeds, kind in kinds {
    if gains_by_seeds[seeds] <= limit { found |= kind }
  }

  found
}

// Indexed by a pit other than the first, and the low six bits of a set: 1 if it's in the set.
pub const is_in_set = tables_of(u8(0), (pit, bits) => u8(Int(u8(bits) & bit_of(pit) != 0)))
