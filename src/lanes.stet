// The engine's search again, for 64 positions at once, with one in each lane of a vector.
//
// It gives just the answers of `engine.analyze`. So it has to count the same nodes, and find the
// same killers, though it visits far fewer positions. A search that a lane can't hold goes to that
// engine, as do searches that are too few to be worth a vector.
//
// The lanes don't keep in step. Each waits at a level of its own stack, and a round serves the
// lanes at the lowest few levels. Most of the work is there, so higher levels are served less
// often.
part lane_steps, proofs/searches, proofs/lane_moves, proofs/lane_replies, proofs/lane_refuted
part proofs/lane_machine, proofs/lane_stack, proofs/lane_course, proofs/lane_queue

import masks
import ./alpha_beta {
  Moves, Outcome, Tally, depth_within, legal, score_of, tally_at, tally_over, try_move, try_moves,
  unbounded,
}
import ./boards { Board, board_of, is_move, move_in }
import ./engine { Depth, Effort }
import ./game { Move, Position, pit_count }
import ./routes { all_pits, bit_of, capture_gain, lap_seeds, move_bits, upwind_flag }

const lane_count = 64
type Lane = Int where 0 <= it < lane_count
type Row = [u8; lane_count]
type Scores = [i8; lane_count]
const zeros: Row = [0; lane_count]
const no_scores: Scores = [0; lane_count]

const infinity: i8 = 127
const first_killer = bit_of(0)

// This alpha marks the root of a search, where every move gets an exact score. A lane starts with
// its root at every level, so each depth's search begins as the one before it rises.
const at_root: i8 = -128

// The level of a lane that has no search.
const idle: u8 = 0

// Searches seldom run out of nodes before this depth, so scores are only kept from here on.
const first_kept_depth = 4

// A lane's count of nodes has to be collected before it can pass a byte. A round adds at most 55.
const rounds_per_count = 2

// A vector of fewer searches than this is no faster than running them one by one.
const fewest_for_lanes = 6

pub data Limits { depth: Int where first_kept_depth <= it <= 14, node_budget: i32 where it >= 14 }

// Some of a position's legal moves, and their scores once they're known.
pub type Search {
  pub readonly position: Position,
  pub readonly downwind: u8,
  pub readonly upwind: u8,
  first: u8 = 0,

  // This is 0 until there are scores.
  pub readonly depth: u8 = 0,

  // They're in the order of `slot_of`, and leave out the seeds that are already in the barns.
  pub readonly scores: [i16; 16] = [0; 16],
}
  // A lane has a byte for each count, which is enough as the board has no more than its 42 seeds.
  claim @position.seed_total() <= game.seed_count
  claim Moves { downwind: @downwind, upwind: @upwind }.is_within(legal(board_of(@position)))
  claim @downwind | @upwind != 0 and (@first == 0 or is_move(@first))

// Its moves, in the order that they're searched.
pub spec fn Search.listed(self) -> [Move] { @order().map(move_in) }

// It has the depth and the scores that `engine.analyze` claims for its moves.
pub spec fn Search.is_finished(self, limits: Limits) -> Bool {
  opaque

  @depth == engine.depth_reached(@position, @listed(), limits.depth, limits.node_budget)
    and every move in @listed() { @score(move) == engine.minimax(@position, move, @depth) }
}

// Downwind moves have slots 0 to 6 and upwind ones 8 to 14, in the engine's order.
pub fn slot_of(move: Move) -> Int { 8 * Int(move.direction) + 6 - move.pit }

// The set of a side's pits that have at least this many seeds.
inline fn pits_with(side: game.Side, fewest: u64) -> u8 {
  claim if 1 <= fewest <= 2
      and every pit in 0..pit_count { game.seeds_in_pit(side, u8(pit)) <= 42 } {
    result == pits_of(side, Int(fewest))
  } by bits

  each_pit: u64 = 0x0001_0101_0101_0101
  flags = ((side +% (128 - fewest) * each_pit) >> 7) & each_pit
  u8((flags *% 0x4020_1008_0402_0100) >> 56)
}

pub fn Search.of_all(position: Position) -> Search {
  require not position.is_over()
  proved require position.seed_total() <= game.seed_count
  claim result.position == position
    and result.listed() == position.legal_moves()
    and result.depth == 0
  claim Moves { downwind: result.downwind, upwind: result.upwind } == legal(board_of(position))

  proof sets_of_position(position)
  proof all_in_order(position)
  Search { position, downwind: pits_with(position.mover, 1), upwind: pits_with(position.mover, 2) }
}

pub fn Search.of_two(position: Position, first: Move, second: Move) -> Search {
  require position.allows(first), position.allows(second), first != second
  proved require position.seed_total() <= game.seed_count
  claim result.position == position and result.listed() == [first, second] and result.depth == 0

  proof two_in_order(position, first, second)
  Search {
    position,
    downwind: bit_towards(first, :downwind) | bit_towards(second, :downwind),
    upwind: bit_towards(first, :upwind) | bit_towards(second, :upwind),
    first: move_bits(first),
  }
}

fn bit_towards(move: Move, direction: game.Direction) -> u8 {
  if move.direction == direction { bit_of(move.pit) } else { 0 }
}

pub fn Search.score(self, move: Move) -> Int { @scores[slot_of(move)] + @barn_lead() }

fn Search.barn_lead(self) -> Int {
  engine.points_per_seed
    * (game.seeds_in_barn(@position.mover) - game.seeds_in_barn(@position.opponent))
}

fn Search.moves(self) -> List<Move> {
  claim result == @listed()

  var moves = List<Move>(), downwind = @downwind, upwind = @upwind
  proof sets_of_position(@position)
  while downwind | upwind != 0 {
    invariant downwind < 128 and upwind < 128
    invariant moves + Moves { downwind, upwind }.in_order(@first).map(move_in) == @listed()

    proof taking_the_first(downwind, upwind, @first)
    move = first_of(downwind, upwind, @first)
    direction: game.Direction = if is_upwind(move) { :upwind } else { :downwind }
    moves.push(Move { pit: u8(6 - move.trailing_zeros()), direction })
    if is_upwind(move) { upwind -= move & all_pits } else { downwind -= move }
  }

  moves
}

fn Search.run_alone(edit self, limits: Limits) {
  claim @is_finished(limits) and @asks_as(old self)

  proof listed_moves(self)
  effort = Effort { depth: limits.depth, node_budget: limits.node_budget }
  analysis = engine.analyze(@position, @moves(), effort)
  var scores = @scores
  for i, each in analysis.scored {
    invariant every earlier in analysis.scored[..i] {
      scores[slot_of(earlier.move)] + @barn_lead() == earlier.score
    }

    scores[slot_of(each.move)] = i16(each.score - @barn_lead())
  }

  (@depth, @scores) = (u8(analysis.depth), scores)
  proof unfold @is_finished(limits)
}

// A queue of searches, which are started in order.
pub type Lanes {
  control: Control = Control {},
  frames: List<Frame>,
  limits: Limits,
  searches: List<Search> = [],
  started: Size = 0,
  round: u64 = 0,

  // For each lane, the index of its search, and the scores of the depth that it's at.
  indexes: [Int; lane_count] = [0; lane_count],
  scores: [[i16; 16]; lane_count] = [[0; 16]; lane_count],

  // Sets of lanes. A shallow one ran out of nodes before it kept any scores, and is starting again.
  busy: u64 = 0,
  shallow: u64 = 0,
}

pub fn Lanes.new(limits: Limits) -> Lanes {
  Lanes { frames: List.filled(limits.depth + 2, Frame {}), limits }
}

pub fn Lanes.add(edit self, search: Search) { @searches.push(search) }

// Works for about this many rounds, unless it runs out of searches first. A round takes about a
// quarter of a microsecond. It then passes the oldest searches to `receive` as they leave the
// queue, up to the first that's unfinished.
pub fn Lanes.advance(edit self, rounds: Int, receive: fn([Search])) {
  if @busy == 0 and @searches.size - @started < fewest_for_lanes {
    @started = @searches.size
  } else {
    @run(rounds)
  }

  var count = @started
  for k, index in @indexes {
    count = if (@busy >> k) & 1 == 1 { min(count, index) } else { count }
  }

  for edit search in @searches[..count] {
    if search.depth == 0 { search.run_alone(@limits) }
  }

  receive(@searches[..count])
  @searches.remove_range(0, count)
  @started -= count
  for edit index in @indexes { index -= count }
}

// Enough rounds to finish any queue.
pub const all_rounds = Int.max_value()

simd fn Lanes.run(edit self, rounds: Int) {
  depth = @limits.depth
  for _ in 0..rounds.ceil_div(rounds_per_count) {
    while ~@busy != 0 and @started < @searches.size {
      @start(masks.first_set_bit(~@busy), @started)
      @started += 1
    }

    if @busy == 0 { return }
    for _ in 0..rounds_per_count {
      @round +%= 1
      height = min(depth, @round.trailing_zeros() + if depth > 4 { 4 } else { 3 })
      if @shallow != 0 { @keep_scores(3, @shallow) }
      rise(edit @control, @frames[4], edit @frames[3], 3)
      for level in 4..=height {
        @keep_scores(level, ~u64(0))
        rise(edit @control, @frames[level + 1], edit @frames[level], u8(level))
      }

      for level in reverse 4..=height { @descend(level) }
      @descend(3)
      @search_lowest()
    }

    var ended = @count_nodes()
    while ended != 0 {
      k = masks.first_set_bit(ended)
      ended = masks.clear_first_set_bit(ended)
      @release(k)
    }
  }
}

inline fn Lanes.start(edit self, k: Lane, index: Int) {
  search = @searches[index]
  Position { mover, opponent } = search.position
  own_filled = pits_with(mover, 1)
  own_single = own_filled ^ pits_with(mover, 2)
  other_filled = pits_with(opponent, 1)
  other_single = other_filled ^ pits_with(opponent, 2)
  lead = i8(game.seeds_in_row(mover) - game.seeds_in_row(opponent))
  pot = i8(3 * (game.seeds_in_row(mover) + game.seeds_in_row(opponent)))
  for edit frame in @frames[2..=@limits.depth] {
    for pit in 0..pit_count {
      frame.own[pit][k] = u8(game.seeds_in_pit(mover, u8(pit)))
      frame.other[pit][k] = u8(game.seeds_in_pit(opponent, u8(pit)))
    }

    frame.own_filled[k] = own_filled
    frame.own_single[k] = own_single
    frame.other_filled[k] = other_filled
    frame.other_single[k] = other_single
    frame.lead[k] = lead
    frame.pot[k] = pot
    frame.alpha[k] = at_root
    frame.downwind[k] = search.downwind
    frame.upwind[k] = search.upwind
    frame.move[k] = 0
    frame.killer[k] = search.first
  }

  @control.level[k] = 2
  @control.extreme[k] = 0
  @control.killer[k] = first_killer
  @control.nodes_left[k] =
    @limits.node_budget - i32(size_of(search.downwind) + size_of(search.upwind))
  @indexes[k] = index
  @busy |= u64(1) << k
}

// Frees a lane whose search has ended, unless that has to start again.
inline fn Lanes.release(edit self, k: Lane) {
  lane = u64(1) << k
  edit search = @searches[@indexes[k]]
  if @control.extreme[k] <= -infinity {
    search.depth = 0
  } else if search.depth == 0 and @shallow & lane == 0 {
    @start(k, @indexes[k])
    @shallow |= lane
    for edit frame in @frames[first_kept_depth..] {
      frame.downwind[k] = 0
      frame.upwind[k] = 0
    }

    return
  }

  @control.level[k] = idle
  @busy &= ~lane
  @shallow &= ~lane
}

// Returns the lanes whose searches have finished, or run out of nodes.
inline fn Lanes.count_nodes(edit self) -> u64 {
  for k in 0..lane_count { @control.nodes_left[k] -%= i32(@control.nodes[k]) }
  @control.nodes = zeros
  last_level = u8(@limits.depth)
  spent = masks.bitmask_x64(k => @control.nodes_left[k] < 0)
  @busy & (spent | masks.bitmask_x64(k => @control.level[k] > last_level))
}

// Notes the scores that have come up to a root at this level. A search gets them once it has them
// all, if it's still within its budget.
inline fn Lanes.keep_scores(edit self, level: Int, among: u64) {
  frame = @frames[level]
  here = u8(level)
  var scored = among & masks.bitmask_x64(k => {
    (@control.level[k] == here) & (frame.alpha[k] == at_root) & (frame.move[k] != 0)
  })

  var complete = scored & masks.bitmask_x64(k => frame.downwind[k] | frame.upwind[k] == 0)
  while scored != 0 {
    k = masks.first_set_bit(scored)
    scored = masks.clear_first_set_bit(scored)
    move = frame.move[k]
    @scores[k][move.trailing_zeros() + 8 * Int(move >> 7)] = @control.value[k]
  }

  while complete != 0 {
    k = masks.first_set_bit(complete)
    complete = masks.clear_first_set_bit(complete)
    if @control.nodes_left[k] < @control.nodes[k] { continue }
    edit search = @searches[@indexes[k]]
    search.depth = here
    search.scores = @scores[k]
  }
}

// Makes the next move of each lane at this level.
inline fn Lanes.descend(edit self, level: Int) {
  proved require 3 <= level <= 14 and level + 1 < @frames.size
  claim @has_only_stepped(old self)
  claim @has_descended(old self, level, false) or @has_descended(old self, level, true)

  here = u8(level)
  edit frames = @frames[level - 1..level + 2]
  var step = Step {}
  step.choose(@control, edit frames[1], here)
  if masks.bitmask_x64(k => (@control.level[k] == here) & (step.seeds[k] >= lap_seeds)) == 0 {
    prove every k in 0..lane_count { @control.level[k] != here or step.seeds[k] < lap_seeds }
    step.sow(frames[1], false)
    step.enter(edit @control, frames[2], edit frames[1], edit frames[0], here)
    prove every k in 0..lane_count {
      @machine(k) == (old self).machine(k).descended(level, false)
    } by {
      machine_is(@control, @frames, k, (old self).machine(k).descended(level, false))
    }

    prove @has_descended(old self, level, false)
  } else {
    step.sow(frames[1], true)
    step.enter(edit @control, frames[2], edit frames[1], edit frames[0], here)
    prove every k in 0..lane_count {
      @machine(k) == (old self).machine(k).descended(level, true)
    } by {
      machine_is(@control, @frames, k, (old self).machine(k).descended(level, true))
    }

    prove @has_descended(old self, level, true)
  }
}

// Makes the next move of each lane at level 2, and searches all the replies to it.
inline fn Lanes.search_lowest(edit self) {
  proved require @frames.size >= 4
  claim @has_only_stepped(old self)
  claim @has_searched(old self, false) or @has_searched(old self, true)

  edit frames = @frames[2..4]
  var step = Step {}, replies = Replies {}
  step.choose(@control, edit frames[0], 2)

  var largest = copy step.seeds
  for pit in 0..pit_count {
    invariant covers(largest, step.seeds, frames[0].other, pit, 0)

    for k in 0..lane_count {
      invariant covers(largest, step.seeds, frames[0].other, pit, k)

      largest[k] = max(largest[k], frames[0].other[pit][k])
    }
  }

  has_laps = masks.bitmask_x64(k => (@control.level[k] == 2) & (largest[k] >= lap_seeds)) != 0
  prove every k in 0..lane_count { has_laps or @control.level[k] != 2 or largest[k] < lap_seeds }
  prove every k in 0..lane_count { (old self).machine(k).may_search(has_laps) }
  if not has_laps {
    step.sow(frames[0], false)
    replies.weigh(step, frames[0], false)
  } else {
    step.sow(frames[0], true)
    replies.weigh(step, frames[0], true)
  }

  replies.settle(step, edit @control, frames[1], edit frames[0])
  prove every k in 0..lane_count {
    was = (old self).machine(k)
    expected = if was.registers.level == 2 { was.settled(has_laps) } else { was }
    view(@control, frames[0], k) == View { registers: expected.registers, cell: expected.cells[2] }
  }

  pass_refuted(edit @control, frames[1], edit frames[0])
  prove every k in 0..lane_count { @machine(k) == (old self).machine(k).searched(has_laps) } by {
    machine_is(@control, @frames, k, (old self).machine(k).searched(has_laps))
  }

  prove @has_searched(old self, has_laps) by { unfold @has_searched(old self, has_laps) }
}
