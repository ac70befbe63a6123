// The engine's search again, for 64 positions at once, with one in each lane of a vector.
//
// It's proved to give just the answers of `engine.analyze`. So it has to count the same nodes, and
// find the same killers, though it visits far fewer positions. A search that a lane can't hold goes
// to that engine, as do searches that are too few to be worth a vector.
//
// The lanes don't keep in step. Each waits at a level of its own stack, and a round serves the
// lanes at the lowest few levels. Most of the work is there, so higher levels are served less
// often.
part lane_steps, proofs/searches, proofs/lane_moves, proofs/lane_replies, proofs/lane_refuted
part proofs/lane_machine, proofs/lane_stack, proofs/lane_course, proofs/lane_queue

import masks
import ./alpha_beta {
  Moves, Outcome, Tally, depth_within, legal, score_of, tally_at, tally_over, try_move, try_moves,
  unbounded,
}
import ./boards { Board, board_of, is_move, move_in }
import ./engine { Depth, Effort }
import ./game { Move, Position, pit_count }
import ./routes { all_pits, bit_of, capture_gain, lap_seeds, move_bits, upwind_flag }

const lane_count = 64
type Lane = Int where 0 <= it < lane_count
type Row = [u8; lane_count]
type Scores = [i8; lane_count]
const zeros: Row = [0; lane_count]
const no_scores: Scores = [0; lane_count]

const infinity: i8 = 127
const first_killer = bit_of(0)

// This alpha marks the root of a search, where every move gets an exact score. A lane starts with
// its root at every level, so each depth's search begins as the one before it rises.
const at_root: i8 = -128

// The level of a lane that has no search.
const idle: u8 = 0

// Searches seldom run out of nodes before this depth, so scores are only kept from here on.
const first_kept_depth = 4

// A lane's count of nodes has to be collected before it can pass a byte. A round adds at most 55.
const rounds_per_count = 2

// A vector of fewer searches than this is no faster than running them one by one.
const fewest_for_lanes = 6

pub data Limits { depth: Int where first_kept_depth <= it <= 14, node_budget: i32 where it >= 14 }

// Some of a position's legal moves, and their scores once they're known.
pub type Search {
  pub readonly position: Position,
  pub readonly downwind: u8,
  pub readonly upwind: u8,
  first: u8 = 0,

  // This is 0 until there are scores.
  pub readonly depth: u8 = 0,

  // They're in the order of `slot_of`, and leave out the seeds that are already in the barns.
  pub readonly scores: [i16; 16] = [0; 16],
}
  // A lane has a byte for each count, which is enough as the board has no more than its 42 seeds.
  claim @position.seed_total() <= game.seed_count
  claim Moves { downwind: @downwind, upwind: @upwind }.is_within(legal(board_of(@position)))
  claim @downwind | @upwind != 0 and (@first == 0 or is_move(@first))

// Its moves, in the order that they're searched.
pub spec fn Search.listed(self) -> [Move] { @order().map(move_in) }

pub spec data Question { position: Position, moves: List<Move> }

pub spec fn Search.question(self) -> Question { Question { position: @position, moves: @listed() } }

// It has the depth and the scores that `engine.analyze` claims for its moves.
pub spec fn Search.is_finished(self, limits: Limits) -> Bool {
  opaque

  @depth == engine.depth_reached(@position, @listed(), limits.depth, limits.node_budget)
    and every move in @listed() { @score(move) == engine.minimax(@position, move, @depth) }
}

// Downwind moves have slots 0 to 6 and upwind ones 8 to 14, in the engine's order.
pub fn slot_of(move: Move) -> Int { 8 * Int(move.direction) + 6 - move.pit }

// The set of a side's pits that have at least this many seeds.
inline fn pits_with(side: game.Side, fewest: u64) -> u8 {
  require 1 <= fewest <= 2
  claim never panics
  claim if 1 <= fewest <= 2
      and every pit in 0..pit_count { game.seeds_in_pit(side, u8(pit)) <= 42 } {
    result == pits_of(side, Int(fewest))
  } by bits

  each_pit: u64 = 0x0001_0101_0101_0101
  flags = ((side +% (128 - fewest) * each_pit) >> 7) & each_pit
  u8((flags *% 0x4020_1008_0402_0100) >> 56)
}

pub fn Search.of_all(position: Position) -> Search {
  require not position.is_over()
  proved require position.seed_total() <= game.seed_count
  claim result.position == position
    and result.listed() == position.legal_moves()
    and result.depth == 0
  claim Moves { downwind: result.downwind, upwind: result.upwind } == legal(board_of(position))

  proof sets_of_position(position)
  proof all_in_order(position)
  Search { position, downwind: pits_with(position.mover, 1), upwind: pits_with(position.mover, 2) }
}

pub fn Search.of_two(position: Position, first: Move, second: Move) -> Search {
  require position.allows(first), position.allows(second), first != second
  proved require position.seed_total() <= game.seed_count
  claim result.position == position and result.listed() == [first, second] and result.depth == 0

  proof two_in_order(position, first, second)
  Search {
    position,
    downwind: bit_towards(first, :downwind) | bit_towards(second, :downwind),
    upwind: bit_towards(first, :upwind) | bit_towards(second, :upwind),
    first: move_bits(first),
  }
}

fn bit_towards(move: Move, direction: game.Direction) -> u8 {
  if move.direction == direction { bit_of(move.pit) } else { 0 }
}

pub fn Search.score(self, move: Move) -> Int { @scores[slot_of(move)] + @barn_lead() }

fn Search.barn_lead(self) -> Int {
  engine.points_per_seed
    * (game.seeds_in_barn(@position.mover) - game.seeds_in_barn(@position.opponent))
}

fn Search.moves(self) -> List<Move> {
  claim result == @listed()

  var moves = List<Move>(), downwind = @downwind, upwind = @upwind
  proof sets_of_position(@position)
  while downwind | upwind != 0 {
    invariant downwind < 128 and upwind < 128
    invariant moves + Moves { downwind, upwind }.in_order(@first).map(move_in) == @listed()

    proof taking_the_first(downwind, upwind, @first)
    move = first_of(downwind, upwind, @first)
    direction: game.Direction = if is_upwind(move) { :upwind } else { :downwind }
    moves.push(Move { pit: u8(6 - move.trailing_zeros()), direction })
    if is_upwind(move) { upwind -= move & all_pits } else { downwind -= move }
  }

  moves
}

fn Search.run_alone(edit self, limits: Limits) {
  claim @is_finished(limits) and @asks_as(old self)

  proof listed_moves(self)
  effort = Effort { depth: limits.depth, node_budget: limits.node_budget }
  analysis = engine.analyze(@position, @moves(), effort)
  var scores = @scores
  for i, each in analysis.scored {
    invariant every earlier in analysis.scored[..i] {
      scores[slot_of(earlier.move)] + @barn_lead() == earlier.score
    }

    scores[slot_of(each.move)] = i16(each.score - @barn_lead())
  }

  (@depth, @scores) = (u8(analysis.depth), scores)
}

// A queue of searches, which are started in order.
pub type Lanes {
  control: Control = Control {},
  frames: List<Frame>,
  pub readonly limits: Limits,
  pub readonly searches: List<Search> = [],
  started: Size = 0,
  round: u64 = 0,

  // For each lane, the index of its search, and the scores of the depth that it's at.
  indexes: [Int; lane_count] = [0; lane_count],
  scores: [[i16; 16]; lane_count] = [[0; 16]; lane_count],

  // Sets of lanes. A shallow one ran out of nodes before it kept any scores, and is starting again.
  busy: u64 = 0,
  shallow: u64 = 0,
}

// What each search in the queue is of, oldest first.
pub spec fn Lanes.questions(self) -> [Question] { @searches.map(search => search.question()) }

pub fn Lanes.new(limits: Limits) -> Lanes {
  claim result.is_sound() and result.limits == limits and result.searches == []

  lanes = Lanes { frames: List.filled(limits.depth + 2, Frame {}), limits }
  lanes
}

pub fn Lanes.add(edit self, search: Search) {
  proved require @is_sound() and search.depth == 0
  claim @is_sound() and @limits == old @limits and @searches == old @searches + [search]

  @searches.push(search)
  proof others_run_on(old self, self, 0, 0, -1)
}

// Works for about this many rounds, unless it runs out of searches first. A round takes about a
// quarter of a microsecond. It returns how many searches come before the first that's unfinished.
pub fn Lanes.work(edit self, rounds: Int) -> Size {
  proved require @is_sound()
  claim @is_sound() and @limits == old @limits and @questions() == (old self).questions()
  claim @may_remove(result) and every search in @searches[..result] { search.is_finished(@limits) }

  if @busy == 0 and @searches.size - @started < fewest_for_lanes {
    @started = @searches.size
    proof others_run_on(old self, self, 0, 0, -1)
  } else {
    @run(rounds)
  }

  spec ran = self
  proof running_is_queued(self, 2, 0, 0)
  var count = @started
  for k, index in @indexes {
    invariant 0 <= count <= @started and every j in 0..k {
      if has_lane(@busy, j) { count <= @indexes[j] }
    }

    count = if (@busy >> k) & 1 == 1 { min(count, index) } else { count }
  }

  finish_alone(edit @searches, count, @limits)
  proof others_run_on(ran, self, 0, 0, -1)
  count
}

fn finish_alone(edit searches: [Search], count: Int, limits: Limits) {
  proved require 0 <= count <= searches.size
  proved require every i in 0..count { searches[i].depth == 0 or searches[i].is_finished(limits) }
  claim every i, search in searches {
    if i < count {
      search.is_finished(limits) and search.asks_as((old searches)[i])
    } else {
      search == (old searches)[i]
    }
  }

  for i in 0..count {
    if searches[i].depth == 0 { searches[i].run_alone(limits) }
  }
}

// Takes finished searches from the front of the queue.
pub fn Lanes.remove(edit self, count: Size) {
  proved require @is_sound() and @may_remove(count)
  claim @is_sound() and @limits == old @limits and @searches == (old @searches)[count..]

  @searches.remove_range(0, count)
  @started -= count
  for edit index in @indexes { index -= count }
  prove every i in 0..@searches.size {
    if (old self).is_searching(i + count) { @is_searching(i) }
  }

  proof others_run_on(old self, self, 0, 0, -1)
}

// Enough rounds to finish any queue.
pub const all_rounds = Int.max_value()

simd fn Lanes.run(edit self, rounds: Int) {
  proved require @is_sound()
  claim @is_sound() and @asks_as(old self)

  depth = @limits.depth
  for _ in 0..rounds.ceil_div(rounds_per_count) {
    invariant @is_sound() and @asks_as(old self)

    while ~@busy != 0 and @started < @searches.size { @start_next() }

    if @busy == 0 { return }
    for done in 0..rounds_per_count {
      invariant @is_running(2, 64 * done, 0) and @asks_as(old self)

      @play_round(depth, proof_only(64 * done))
    }

    var ended = @count_nodes()
    while ended != 0 {
      invariant @is_running(2, 0, ended) and @asks_as(old self)

      ended = @release_first(ended)
    }
  }
}

inline fn Lanes.play_round(edit self, depth: Int, nodes: ProofOnly<Int>) {
  proved require @is_running(2, nodes, 0) and depth == @limits.depth and 0 <= nodes <= 64
  claim @is_running(2, nodes + 64, 0) and @asks_as(old self)

  @round +%= 1
  proof round_is_idle(old self, self, nodes)
  height = min(depth, @round.trailing_zeros() + if depth > 4 { 4 } else { 3 })
  @ascend(3, nodes)
  for level in 4..height + 1 {
    invariant @is_running(level - 1, nodes, 0) and @asks_as(old self)

    @ascend(level, nodes)
  }

  for level in reverse 4..height + 1 {
    spec before = self
    @descend(level)
    proof all_descend(
      before,
      self,
      level,
      nodes + height - level,
      not @has_descended(before, level, false),
    )
  }

  proof running_is_queued(self, 3, nodes + height - 3, 0)
  @descend(3)
  spec at_2 = self
  @search_lowest()
  proof all_search(at_2, self, nodes + height - 2, not @has_searched(at_2, false))
  proof fewer_nodes(self, nodes + height + 47, nodes + 64)
}

// Takes in the scores that have come up to this level.
inline fn Lanes.ascend(edit self, level: Int, nodes: ProofOnly<Int>) {
  proved require 3 <= level <= @limits.depth and @is_running(level - 1, nodes, 0)
  claim @is_running(level, nodes, 0) and @asks_as(old self)

  if level >= first_kept_depth {
    @keep_scores(level, ~u64(0))
  } else if @shallow != 0 {
    @keep_scores(level, @shallow)
  }

  spec noted = self
  rise(edit @control, @frames[level + 1], edit @frames[level], u8(level))
  prove every k in 0..lane_count { @machine(k) == (old self).machine(k).risen(level) }

  proof all_rise(old self, noted, self, level, nodes)
}

inline fn Lanes.start_next(edit self) {
  proved require @is_sound() and ~@busy != 0 and @started < @searches.size
  claim @is_sound() and @asks_as(old self)

  k = masks.first_set_bit(~@busy)
  proof running_is_queued(self, 2, 0, 0)
  @start(k, @started)
  spec begun = self
  @started += 1
  proof next_is_started(old self, begun, self, k)
}

inline fn Lanes.start(edit self, k: Lane, index: Int) {
  proved require @frames.size == @limits.depth + 2 and 0 <= index < @searches.size
  proved require @frames[@limits.depth + 1].alpha[k] == at_root
    and @control.nodes[k] == 0
    and not has_lane(@shallow, k)
  claim @has_started(old self, k, index, false)

  search = @searches[index]
  plant_root(edit @frames, @limits.depth, k, search)
  @control.level[k] = 2
  @control.extreme[k] = 0
  @control.killer[k] = first_killer
  @control.nodes_left[k] =
    @limits.node_budget - i32(size_of(search.downwind) + size_of(search.upwind))
  @indexes[k] = index
  @busy |= u64(1) << k
  proof {
    root_fits_in_bytes(search, @limits)
    one_lane_changes(old @busy, k)
    prove every j in 0..lane_count { j == k or @machine(j) == (old self).machine(j) } by {
      machine_is(@control, @frames, j, (old self).machine(j))
    }

    prove @machine(k).is_at_start(search.task(@limits, false))
  }
}

// Puts a search's root in one lane, at every level up to `depth`.
inline fn plant_root(edit frames: [Frame], depth: Int, k: Lane, search: Search) {
  proved require 2 <= depth < frames.size
  claim have_cell(old frames, frames, k, 2, depth + 1, search.root_cell())

  Position { mover, opponent } = search.position
  own_filled = pits_with(mover, 1)
  own_single = own_filled ^ pits_with(mover, 2)
  other_filled = pits_with(opponent, 1)
  other_single = other_filled ^ pits_with(opponent, 2)
  lead = i8(game.seeds_in_row(mover) - game.seeds_in_row(opponent))
  pot = i8(3 * (game.seeds_in_row(mover) + game.seeds_in_row(opponent)))
  for level in 2..depth + 1 {
    invariant have_cell(old frames, frames, k, 2, level, search.root_cell())

    edit frame = frames[level]
    frame.set_pits(k, mover, opponent)
    frame.own_filled[k] = own_filled
    frame.own_single[k] = own_single
    frame.other_filled[k] = other_filled
    frame.other_single[k] = other_single
    frame.lead[k] = lead
    frame.pot[k] = pot
    frame.alpha[k] = at_root
    frame.downwind[k] = search.downwind
    frame.upwind[k] = search.upwind
    frame.move[k] = 0
    frame.killer[k] = search.first
  }
}

inline fn Frame.set_pits(edit self, k: Lane, mover: game.Side, opponent: game.Side) {
  claim identical(self, Frame { ..old self, own: @own, other: @other })
  claim every j in 0..lane_count {
    column(@own, j) == (if j == k { row_of(mover) } else { column(old @own, j) })
      and column(@other, j) == if j == k { row_of(opponent) } else { column(old @other, j) }
  }

  for pit in 0..pit_count {
    @own[pit][k] = u8(game.seeds_in_pit(mover, u8(pit)))
    @other[pit][k] = u8(game.seeds_in_pit(opponent, u8(pit)))
  }
}

// Frees the first of these lanes, unless its search has to start again, and returns the others.
inline fn Lanes.release_first(edit self, ended: u64) -> u64 {
  proved require ended != 0 and @is_running(2, 0, ended)
  claim @is_running(2, 0, result) and @asks_as(old self)

  k = masks.first_set_bit(ended)
  others = masks.clear_first_set_bit(ended)
  lane = u64(1) << k
  proof running_is_queued(self, 2, 0, ended)
  proof ended_lane_has_answer(self, k, ended)
  edit search = @searches[@indexes[k]]
  if @control.extreme[k] <= -infinity {
    search.depth = 0
  } else if search.depth == 0 and @shallow & lane == 0 {
    @start_shallow(k)
    proof shallow_is_started(old self, self, k, ended, others)
    return others
  }

  @control.level[k] = idle
  @busy &= ~lane
  @shallow &= ~lane
  proof lane_is_freed(old self, self, k, ended, others)
  others
}

inline fn Lanes.start_shallow(edit self, k: Lane) {
  proved require @frames.size == @limits.depth + 2 and @holds(k)
  proved require @frames[@limits.depth + 1].alpha[k] == at_root
    and @control.nodes[k] == 0
    and not has_lane(@shallow, k)
  claim @has_started(old self, k, (old @indexes)[k], true)

  @start(k, @indexes[k])
  spec begun = self
  proof one_lane_changes(@shallow, k)
  @shallow |= u64(1) << k
  for level in first_kept_depth..@frames.size {
    @frames[level].downwind[k] = 0
    @frames[level].upwind[k] = 0
  }

  proof {
    prove every j in 0..lane_count { j == k or @machine(j) == begun.machine(j) } by {
      machine_is(@control, @frames, j, begun.machine(j))
    }

    prove @machine(k).is_at_start(@task(k))
  }
}

// Returns the lanes whose searches have finished, or run out of nodes.
inline fn Lanes.count_nodes(edit self) -> u64 {
  proved require @is_running(2, 128, 0)
  claim @is_running(2, 0, result) and @asks_as(old self)

  for k in 0..lane_count { @control.nodes_left[k] -%= i32(@control.nodes[k]) }
  @control.nodes = zeros
  last_level = u8(@limits.depth)
  spent = masks.bitmask_x64(k => @control.nodes_left[k] < 0)
  ended = @busy & (spent | masks.bitmask_x64(k => @control.level[k] > last_level))

  proof all_count(old self, self, 128, ended)
  ended
}

// Notes the scores that have come up to a root at this level. A search gets them once it has them
// all, if it's still within its budget.
inline fn Lanes.keep_scores(edit self, level: Int, among: u64) {
  proved require 3 <= level <= @limits.depth and @is_queued()
  proved require every k in 0..lane_count { has_lane(@busy, k) or @control.level[k] == idle }
  claim @has_kept(old self, level, among)

  frame = @frames[level]
  here = u8(level)
  var scored = among & masks.bitmask_x64(k => {
    (@control.level[k] == here) & (frame.alpha[k] == at_root) & (frame.move[k] != 0)
  })

  var complete = scored & masks.bitmask_x64(k => frame.downwind[k] | frame.upwind[k] == 0)
  spec all_scored = scored
  spec all_complete = complete
  prove every k in 0..lane_count {
    has_lane(scored, k)
        == (has_lane(among, k)
          and @control.level[k] == here
          and frame.alpha[k] == at_root
          and frame.move[k] != 0)
      and has_lane(complete, k)
        == (has_lane(scored, k) and frame.downwind[k] | frame.upwind[k] == 0)
  }

  while scored != 0 {
    invariant every j in 0..lane_count {
      (has_lane(all_scored, j) or not has_lane(scored, j))
        and @scores[j]
          == if has_lane(all_scored, j) and not has_lane(scored, j) {
            noting((old @scores)[j], frame.move[j], @control.value[j])
          } else {
            (old @scores)[j]
          }
    }

    k = masks.first_set_bit(scored)
    scored = masks.clear_first_set_bit(scored)
    move = frame.move[k]
    @scores[k][move.trailing_zeros() + 8 * Int(move >> 7)] = @control.value[k]
  }

  while complete != 0 {
    invariant @asks_as(old self)
    invariant every j in 0..lane_count {
      (has_lane(all_complete, j) or not has_lane(complete, j))
        and if @holds(j) {
          is_kept = has_lane(all_complete, j)
            and not has_lane(complete, j)
            and @control.nodes_left[j] >= @control.nodes[j]
          @notes(j)
            == if is_kept {
              Notes { scores: @scores[j], depth: here, kept: @scores[j] }
            } else {
              Notes { ..(old self).notes(j), scores: @scores[j] }
            }
        }
    }

    k = masks.first_set_bit(complete)
    complete = masks.clear_first_set_bit(complete)
    if @control.nodes_left[k] < @control.nodes[k] { continue }
    prove @holds(k) and @is_searching(@indexes[k])
    edit search = @searches[@indexes[k]]
    search.depth = here
    search.scores = @scores[k]
  }

  prove @is_queued()
  prove every k in 0..lane_count { (old self).machine(k).cells[level] == frame.cell(k) }
}

// Makes the next move of each lane at this level.
inline fn Lanes.descend(edit self, level: Int) {
  proved require 3 <= level <= 14 and level + 1 < @frames.size
  claim @has_only_stepped(old self)
  claim @has_descended(old self, level, false) or @has_descended(old self, level, true)

  here = u8(level)
  edit frames = @frames[level - 1..level + 2]
  var step = Step {}
  step.choose(@control, edit frames[1], here)
  if masks.bitmask_x64(k => (@control.level[k] == here) & (step.seeds[k] >= lap_seeds)) == 0 {
    prove every k in 0..lane_count { @control.level[k] != here or step.seeds[k] < lap_seeds }
    step.sow(frames[1], false)
    step.enter(edit @control, frames[2], edit frames[1], edit frames[0], here)
    prove every k in 0..lane_count {
      @machine(k) == (old self).machine(k).descended(level, false)
    } by {
      machine_is(@control, @frames, k, (old self).machine(k).descended(level, false))
    }

    prove @has_descended(old self, level, false)
  } else {
    step.sow(frames[1], true)
    step.enter(edit @control, frames[2], edit frames[1], edit frames[0], here)
    prove every k in 0..lane_count {
      @machine(k) == (old self).machine(k).descended(level, true)
    } by {
      machine_is(@control, @frames, k, (old self).machine(k).descended(level, true))
    }
  }
}

// Makes the next move of each lane at level 2, and searches all the replies to it.
inline fn Lanes.search_lowest(edit self) {
  proved require @frames.size >= 4
  claim @has_only_stepped(old self)
  claim @has_searched(old self, false) or @has_searched(old self, true)

  edit frames = @frames[2..4]
  var step = Step {}, replies = Replies {}
  step.choose(@control, edit frames[0], 2)

  var largest = copy step.seeds
  for pit in 0..pit_count {
    invariant covers(largest, step.seeds, frames[0].other, pit, 0)

    for k in 0..lane_count { largest[k] = max(largest[k], frames[0].other[pit][k]) }
  }

  has_laps = masks.bitmask_x64(k => (@control.level[k] == 2) & (largest[k] >= lap_seeds)) != 0
  prove every k in 0..lane_count { (old self).machine(k).may_search(has_laps) }
  if not has_laps {
    step.sow(frames[0], false)
    replies.weigh(step, frames[0], false)
  } else {
    step.sow(frames[0], true)
    replies.weigh(step, frames[0], true)
  }

  replies.settle(step, edit @control, frames[1], edit frames[0])
  prove every k in 0..lane_count {
    was = (old self).machine(k)
    expected = if was.registers.level == 2 { was.settled(has_laps) } else { was }
    view(@control, frames[0], k) == View { registers: expected.registers, cell: expected.cells[2] }
  }

  pass_refuted(edit @control, frames[1], edit frames[0])
  prove every k in 0..lane_count { @machine(k) == (old self).machine(k).searched(has_laps) } by {
    machine_is(@control, @frames, k, (old self).machine(k).searched(has_laps))
  }
}
