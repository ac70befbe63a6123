// All 64 lanes together, and the queue that feeds them.
part of lanes

spec fn has_lane(set: u64, k: Lane) -> Bool { (set >> k) & 1 == 1 }

spec fn Search.task(self, limits: Limits, is_shallow: Bool) -> Task {
  Task {
    board: board_of(@position).without_barns(),
    moves: @chosen(),
    first: @first,
    depth: limits.depth,
    budget: limits.node_budget,
    is_shallow,
  }
}

spec fn Lanes.holds(self, k: Lane) -> Bool {
  has_lane(@busy, k) and 0 <= @indexes[k] < @searches.size
}

spec fn Lanes.task(self, k: Lane) -> Task {
  require @holds(k)

  @searches[@indexes[k]].task(@limits, has_lane(@shallow, k))
}

spec fn Lanes.notes(self, k: Lane) -> Notes {
  require @holds(k)

  search = @searches[@indexes[k]]
  Notes { scores: @scores[k], depth: search.depth, kept: search.scores }
}

// Each busy lane has a search of its own, and any other search has no answer or the right one.
spec fn Lanes.is_queued(self) -> Bool {
  @frames.size == @limits.depth + 2
    and @started <= @searches.size
    and (every k in 0..lane_count {
      if has_lane(@busy, k) { 0 <= @indexes[k] < @started } else { not has_lane(@shallow, k) }
    })
    and (every k in 0..lane_count {
      every j in 0..lane_count {
        if j != k and has_lane(@busy, j) and has_lane(@busy, k) { @indexes[j] != @indexes[k] }
      }
    })
    and every i, search in @searches {
      search.depth == 0 or (i < @started and (search.is_finished(@limits) or @is_searching(i)))
    }
}

spec fn Lanes.is_searching(self, index: Int) -> Bool {
  any k in 0..lane_count { has_lane(@busy, k) and @indexes[k] == index }
}

// No lane has more than `nodes` to be counted, and those in `ended` are waiting to be released.
spec fn Lanes.is_right_in(self, k: Lane, ready: Int, nodes: Int, ended: u64) -> Bool {
  opaque

  machine = @machine(k)
  machine.cells[@limits.depth + 1].alpha == at_root
    and machine.registers.nodes <= nodes
    and if has_lane(@busy, k) {
      @holds(k)
        and machine.is_right(@task(k), @notes(k), ready)
        and if has_lane(ended, k) {
          machine.has_ended(@limits.depth)
        } else {
          machine.registers.nodes_left >= 0
        }
    } else {
      machine.registers.level == idle and not has_lane(ended, k)
    }
}

spec fn Lanes.is_running(self, ready: Int, nodes: Int, ended: u64) -> Bool {
  opaque

  @is_queued() and every k in 0..lane_count { @is_right_in(k, ready, nodes, ended) }
}

// What holds between calls.
pub spec fn Lanes.is_sound(self) -> Bool { @is_running(2, 0, 0) }

// It has the same searches, though they may have got further.
spec fn Lanes.asks_as(self, other: Lanes) -> Bool {
  @limits == other.limits
    and @searches.size == other.searches.size
    and every i, search in @searches { search.asks_as(other.searches[i]) }
}

proof fn running_is_queued(lanes: Lanes, ready: Int, nodes: Int, ended: u64) {
  require lanes.is_running(ready, nodes, ended)
  claim lanes.is_queued()
  claim every k in 0..lane_count {
    lanes.control.nodes[k] <= nodes
      and lanes.frames[lanes.limits.depth + 1].alpha[k] == at_root
      and (has_lane(lanes.busy, k) or (lanes.control.level[k] == idle and not has_lane(ended, k)))
  } by {
    unfold lanes.is_right_in(k, ready, nodes, ended)
  }
}

proof fn all_descend(before: Lanes, after: Lanes, level: Int, nodes: Int, has_laps: Bool) {
  require 3 <= level <= before.limits.depth, nodes < 200, before.is_running(level, nodes, 0)
  require after.has_only_stepped(before), after.has_descended(before, level, has_laps)
  claim after.is_running(level - 1, nodes + 1, 0)

  prove every k in 0..lane_count { after.is_right_in(k, level - 1, nodes + 1, 0) } by {
    if before.holds(k) {
      descending(before.machine(k), before.task(k), before.notes(k), level, has_laps)
    }
  }
}

proof fn all_search(before: Lanes, after: Lanes, nodes: Int, has_laps: Bool) {
  require nodes < 200, before.is_running(2, nodes, 0)
  require after.has_only_stepped(before), after.has_searched(before, has_laps)
  claim after.is_running(2, nodes + 49, 0)

  prove every k in 0..lane_count { after.is_right_in(k, 2, nodes + 49, 0) } by {
    unfold before.is_right_in(k, 2, nodes, 0)
    unfold after.is_right_in(k, 2, nodes + 49, 0)
    if before.holds(k) {
      searching(before.machine(k), before.task(k), before.notes(k), has_laps)
    }
  }
}

proof fn fewer_nodes(lanes: Lanes, nodes: Int, most: Int) {
  require nodes <= most, lanes.is_running(2, nodes, 0)
  claim lanes.is_running(2, most, 0)
}

spec fn Lanes.has_only_noted(self, before: Lanes) -> Bool {
  identical(self, Lanes { ..before, scores: @scores, searches: @searches })
    and @asks_as(before)
    and @is_queued()
}

spec fn Lanes.has_kept(self, before: Lanes, level: Int, among: u64) -> Bool {
  require 3 <= level <= 14

  @has_only_noted(before) and every k in 0..lane_count {
    if before.holds(k) {
      @notes(k)
        == if has_lane(among, k) {
          before.notes(k).keeping(before.machine(k), level)
        } else {
          before.notes(k)
        }
    }
  }
}

proof fn all_rise(before: Lanes, noted: Lanes, after: Lanes, level: Int, nodes: Int) {
  require 3 <= level <= before.limits.depth, before.is_running(level - 1, nodes, 0)
  require noted.has_kept(before, level, if level == 3 { before.shallow } else { u64.max_value() })
  require after.has_only_stepped(noted),
    every k in 0..lane_count { after.machine(k) == before.machine(k).risen(level) }
  claim after.is_running(level, nodes, 0)

  prove every k in 0..lane_count { after.is_right_in(k, level, nodes, 0) } by {
    prove has_lane(u64.max_value(), k) by bits
    if before.holds(k) {
      prove after.task(k) == before.task(k)
      rising(before.machine(k), before.task(k), before.notes(k), level)
    }
  }
}

proof fn all_count(before: Lanes, after: Lanes, nodes: Int, ended: u64) {
  require before.is_running(2, nodes, 0), after.has_only_stepped(before)
  require every k in 0..lane_count {
    after.machine(k) == before.machine(k).counted()
      and has_lane(ended, k)
        == (has_lane(after.busy, k) and after.machine(k).has_ended(after.limits.depth))
  }

  claim after.is_running(2, 0, ended)

  prove every k in 0..lane_count { after.is_right_in(k, 2, 0, ended) } by {
    if before.holds(k) { counting(before.machine(k), before.task(k), before.notes(k)) }
  }
}

// Nothing about this lane differs.
spec fn Lanes.agrees_in(self, other: Lanes, k: Lane) -> Bool {
  @limits == other.limits
    and @machine(k) == other.machine(k)
    and has_lane(@busy, k) == has_lane(other.busy, k)
    and if other.holds(k) {
      @holds(k) and @task(k) == other.task(k) and @notes(k) == other.notes(k)
    }
}

// Only the lane `changed` needs a proof of its own. It's none of them if that's -1.
proof fn others_run_on(before: Lanes, after: Lanes, ended: u64, still_ended: u64, changed: Int) {
  require before.is_running(2, 0, ended), after.is_queued()
  require every k in 0..lane_count {
    if k == changed {
      after.is_right_in(k, 2, 0, still_ended)
    } else {
      after.agrees_in(before, k) and has_lane(still_ended, k) == has_lane(ended, k)
    }
  }

  claim after.is_running(2, 0, still_ended)
}

proof fn task_is_valid(search: Search, limits: Limits) {
  claim search.task(limits, false).is_valid() and search.chosen().size() <= 14

  boards.board_is_possible(search.position)
  within_is_transitive(
    search.chosen(),
    legal(board_of(search.position)),
    legal(board_of(search.position)),
  )
  few_pits(search.chosen())
}

proof fn few_pits(moves: Moves) {
  require are_pits(moves)
  claim moves.downwind.count_ones() <= 7 and moves.upwind.count_ones() <= 7 by bits
  claim moves.is_empty() == (moves.downwind | moves.upwind == 0) by bits
}

// A lane's answer leaves out the barns, which add the same to every score.
proof fn answer_is_the_engines(search: Search, limits: Limits) {
  spec task = search.task(limits, false)

  require search.depth == task.depth_within(limits.depth),
    task.has_scores(search.scores, search.depth)

  claim search.is_finished(limits)

  board = board_of(search.position)
  boards.board_is_possible(search.position)
  listed_moves(search)
  prove every i in 0..search.order().size { task.board.allows(search.order()[i]) }

  alpha_beta.barns_keep_the_depth(
    task.board,
    board,
    search.order(),
    limits.depth,
    limits.node_budget,
  )
  prove every move in search.listed() {
    search.score(move) == engine.minimax(search.position, move, search.depth)
  } by {
    boards.bits_of_move(move)
    alpha_beta.barns_add_to_a_score(task.board, board, move_bits(move), search.depth - 1)
  }
}

spec fn Search.root_cell(self) -> Cell {
  Position { mover, opponent } = @position
  Cell {
    spot: Spot {
      own: row_of(mover),
      other: row_of(opponent),
      own_filled: pits_with(mover, 1),
      own_single: pits_with(mover, 1) ^ pits_with(mover, 2),
      other_filled: pits_with(opponent, 1),
      other_single: pits_with(opponent, 1) ^ pits_with(opponent, 2),
      lead: i8.wrap(game.seeds_in_row(mover) - game.seeds_in_row(opponent)),
      pot: i8.wrap(3 * (game.seeds_in_row(mover) + game.seeds_in_row(opponent))),
    },
    alpha: at_root,
    downwind: @downwind,
    upwind: @upwind,
    move: 0,
    killer: @first,
  }
}

spec fn row_of(side: game.Side) -> [u8; pit_count] {
  claim every pit in 0..pit_count { result[pit] == game.seeds_in_pit(side, u8(pit)) } by {
    cases pit
  }

  [
    u8.wrap(side),
    u8.wrap(side >> 8),
    u8.wrap(side >> 16),
    u8.wrap(side >> 24),
    u8.wrap(side >> 32),
    u8.wrap(side >> 40),
    u8.wrap(side >> 48),
  ]
}

proof fn singles_of_side(side: game.Side) {
  claim pits_of(side, 1) == filled_in(row_of(side))
    and pits_of(side, 1) ^ pits_of(side, 2) == single_in(row_of(side)) by bits
}

// The 42 seeds are what lets a byte hold each count, the lead and the pot.
proof fn root_fits_in_bytes(search: Search, limits: Limits) {
  claim search.task(limits, false).has_root(search.root_cell())

  spot = search.root_cell().spot
  boards.board_is_possible(search.position)
  sets_of_position(search.position)
  singles_of_side(search.position.mover)
  singles_of_side(search.position.opponent)
  prove every place in 0..14 {
    spot.board().pits[place] == board_of(search.position).pits[place]
  }

  prove spot.board() == board_of(search.position).without_barns()
}

// In lane k, the frames from `from` up to `to` have this cell. Nothing else has changed.
spec fn have_cell(
  before: [Frame],
  after: [Frame],
  k: Lane,
  from: Int,
  to: Int,
  cell: Cell,
) -> Bool {
  after.size == before.size and every level, frame in after {
    every j in 0..lane_count {
      frame.cell(j) == if j == k and from <= level < to { cell } else { before[level].cell(j) }
    }
  }
}

spec fn Lanes.has_started(self, before: Lanes, k: Lane, index: Int, is_shallow: Bool) -> Bool {
  opaque

  identical(self, Lanes {
    ..before,
    control: @control,
    frames: @frames,
    indexes: @indexes,
    busy: @busy,
    shallow: @shallow,
  })
    and @frames.size == before.frames.size
    and 0 <= index < @searches.size
    and @machine(k).is_at_start(@searches[index].task(@limits, is_shallow))
    and @indexes[k] == index
    and has_lane(@busy, k)
    and has_lane(@shallow, k) == is_shallow
    and every j in 0..lane_count {
      j == k
        or (@machine(j) == before.machine(j)
          and @indexes[j] == before.indexes[j]
          and has_lane(@busy, j) == has_lane(before.busy, j)
          and has_lane(@shallow, j) == has_lane(before.shallow, j))
    }
}

proof fn started_lane_is_right(lanes: Lanes, k: Lane, ended: u64) {
  require lanes.holds(k), lanes.task(k).is_valid(), lanes.machine(k).is_at_start(lanes.task(k))
  require lanes.notes(k).depth == 0, not has_lane(ended, k)
  claim lanes.is_right_in(k, 2, 0, ended)

  starting(lanes.machine(k), lanes.task(k), lanes.notes(k))
  few_pits(lanes.task(k).moves)
}

proof fn one_lane_changes(set: u64, k: Lane) {
  claim every j in 0..lane_count {
    has_lane(set | (u64(1) << k), j) == (j == k or has_lane(set, j))
      and has_lane(set & ~(u64(1) << k), j) == (j != k and has_lane(set, j))
  }

  claim (set & (u64(1) << k) != 0) == has_lane(set, k)
}

// No lane has any of the first `count` searches.
pub spec fn Lanes.may_remove(self, count: Int) -> Bool {
  0 <= count <= @started <= @searches.size and every k in 0..lane_count {
    if has_lane(@busy, k) { count <= @indexes[k] }
  }
}

proof fn round_is_idle(before: Lanes, after: Lanes, nodes: Int) {
  require before.is_running(2, nodes, 0), identical(after, Lanes { ..before, round: after.round })
  claim after.is_running(2, nodes, 0)

  prove every k in 0..lane_count { after.is_right_in(k, 2, nodes, 0) } by {
    unfold before.is_right_in(k, 2, nodes, 0)
  }
}

proof fn next_is_started(before: Lanes, begun: Lanes, after: Lanes, k: Lane) {
  require before.is_sound(),
    not has_lane(before.busy, k),
    begun.has_started(before, k, before.started, false)
  require after.started == before.started + 1,
    identical(after, Lanes { ..begun, started: after.started })
  claim after.is_sound() and after.asks_as(before)

  running_is_queued(before, 2, 0, 0)
  unfold begun.has_started(before, k, before.started, false)
  prove every i in 0..before.searches.size {
    if before.is_searching(i) { after.is_searching(i) }
  }

  task_is_valid(before.searches[before.started], before.limits)
  started_lane_is_right(after, k, 0)
  others_run_on(before, after, 0, 0, k)
}

proof fn ended_lane_has_answer(lanes: Lanes, k: Lane, ended: u64) {
  require lanes.is_running(2, 0, ended), has_lane(ended, k)
  claim lanes.holds(k)

  spec search = lanes.searches[lanes.indexes[k]]
  claim if lanes.control.extreme[k] > -infinity {
    if search.depth != 0 {
      search.is_finished(lanes.limits)
    } else {
      lanes.task(k).depth_within(lanes.limits.depth) < first_kept_depth
    }
  }

  if lanes.control.extreme[k] > -infinity {
    ending(lanes.machine(k), lanes.task(k), lanes.notes(k))
    if search.depth != 0 { answer_is_the_engines(search, lanes.limits) }
  }
}

spec fn are_the_rest(others: u64, ended: u64, k: Lane) -> Bool {
  every j in 0..lane_count { has_lane(others, j) == (j != k and has_lane(ended, j)) }
}

proof fn shallow_is_started(before: Lanes, after: Lanes, k: Lane, ended: u64, others: u64) {
  require before.is_running(2, 0, ended),
    before.holds(k),
    before.notes(k).depth == 0,
    are_the_rest(others, ended, k)
  require before.task(k).depth_within(before.limits.depth) < first_kept_depth
  require after.has_started(before, k, before.indexes[k], true)
  claim after.is_running(2, 0, others) and after.asks_as(before)

  running_is_queued(before, 2, 0, ended)
  unfold after.has_started(before, k, before.indexes[k], true)
  prove every i in 0..before.searches.size {
    if before.is_searching(i) { after.is_searching(i) }
  }

  task_is_valid(before.searches[before.indexes[k]], before.limits)
  started_lane_is_right(after, k, others)
  others_run_on(before, after, ended, others, k)
}

proof fn lane_is_freed(before: Lanes, after: Lanes, k: Lane, ended: u64, others: u64) {
  require before.is_running(2, 0, ended),
    before.holds(k),
    are_the_rest(others, ended, k),
    after.asks_as(before)

  spec index = before.indexes[k]

  require identical(after, Lanes {
    ..before,
    control: after.control,
    searches: after.searches,
    busy: after.busy,
    shallow: after.shallow,
  })

  require are_the_rest(after.busy, before.busy, k), are_the_rest(after.shallow, before.shallow, k)
  require every j in 0..lane_count {
    after.control.at(j)
      == if j == k {
        Registers { ..before.control.at(j), level: idle }
      } else {
        before.control.at(j)
      }
  }

  require every i, search in after.searches {
    if i == index {
      search.depth == 0 or search.is_finished(after.limits)
    } else {
      search == before.searches[i]
    }
  }

  claim after.is_running(2, 0, others)

  prove every i in 0..before.searches.size {
    if i != index and before.is_searching(i) { after.is_searching(i) }
  }

  others_run_on(before, after, ended, others, k)
}
