// Every step keeps a lane on course for the right answer, or else marks it as out of range.
part of lanes

// A lane's scores at the depth that it's searching, and what its search has been given so far.
spec data Notes { scores: [i16; 16], depth: u8, kept: [i16; 16] }

// What `Lanes.keep_scores` does.
spec fn Notes.keeping(self, machine: Machine, level: Int) -> Notes {
  require 2 <= level <= 14

  cell = machine.cells[level]
  registers = machine.registers
  if registers.level != level or cell.alpha != at_root or cell.move == 0 { return self }
  scores = noting(@scores, cell.move, registers.value)
  if cell.downwind | cell.upwind != 0 or registers.nodes_left < registers.nodes {
    return Notes { ..self, scores }
  }

  Notes { scores, depth: u8(level), kept: scores }
}

// They have the answer for a search that goes no deeper than this, unless it's too shallow to keep.
spec fn Notes.have_answer(self, task: Task, depth: Int) -> Bool {
  require 1 <= depth <= 16

  reached = task.depth_within(depth)
  if reached < task.first_kept() {
    @depth == 0
  } else {
    @depth == reached and task.has_scores(@kept, reached)
  }
}

spec fn Machine.tally(self, root: Int) -> Tally {
  Tally {
    killers: range_list(0, 16).map(level => {
      if level == 1 {
        @registers.killer
      } else if 2 <= level < root {
        @cells[level].killer
      } else {
        first_killer
      }
    }),
    nodes_left: @registers.nodes_left - @registers.nodes,
  }
}

spec fn Machine.has_killers(self, root: Int) -> Bool {
  is_move(@registers.killer) and every level in 2..min(root, 16) { is_move(@cells[level].killer) }
}

spec fn Machine.is_going(self, goal: Goal, level: Int) -> Bool {
  require 2 <= level <= 14

  goal.is_valid()
    and @registers.level == level
    and @has_killers(goal.root)
    and goal.is_going(@cells[level], @cells[level + 1..], level, @tally(goal.root))
}

spec fn Machine.is_waiting(self, goal: Goal, level: Int) -> Bool {
  require 2 <= level <= 14

  outcome = Outcome { score: lifted(@registers.value), tally: @tally(goal.root) }
  goal.is_valid()
    and @registers.level == level
    and @has_killers(goal.root)
    and goal.is_waiting(@cells[level], @cells[level + 1..], level, outcome)
}

// A lane at a level up to `ready` is about to make a move. One that's higher has just come up, with
// a score or to a new root.
spec fn Machine.is_at(self, task: Task, notes: Notes, root: Int, ready: Int) -> Bool {
  opaque

  level = Int(@registers.level)
  if not (task.is_valid() and 2 <= root <= task.top() + 1 and notes.have_answer(task, root - 1)) {
    return false
  }

  if root > task.top() {
    return max(task.top(), ready) < level <= task.depth + 1
      and task.are_fresh(@cells[level..], level)
  }

  if not (2 <= level <= root) { return false }
  goal = Goal { task, root, scores: notes.scores }
  cell = @cells[level]
  if level <= ready or (level == root and cell.move == 0) {
    @is_going(goal, level) and not cell.is_done(@cells[level + 1].alpha)
  } else {
    @is_waiting(goal, level)
  }
}

spec fn Machine.is_right(self, task: Task, notes: Notes, ready: Int) -> Bool {
  opaque

  @registers.extreme <= -infinity or any root in 2..16 { @is_at(task, notes, root, ready) }
}

proof fn is_right_at(machine: Machine, task: Task, notes: Notes, root: Int, ready: Int) {
  require machine.is_at(task, notes, root, ready)
  claim machine.is_right(task, notes, ready)
}

// The root that a lane is searching, if it's in range.
spec fn Machine.root(self, task: Task, notes: Notes, ready: Int) -> Int {
  opaque

  require @is_right(task, notes, ready)
  claim 2 <= result < 16 and (@registers.extreme <= -infinity or @is_at(task, notes, result, ready))

  proof unfold @is_right(task, notes, ready)

  @root_below(task, notes, ready, 16)
}

spec fn Machine.root_below(self, task: Task, notes: Notes, ready: Int, end: Int) -> Int {
  claim 2 <= result < max(end, 3)
  claim every root in 2..end {
    if @is_at(task, notes, root, ready) { @is_at(task, notes, result, ready) }
  }

  if end <= 2 {
    2
  } else if @is_at(task, notes, end - 1, ready) {
    end - 1
  } else {
    @root_below(task, notes, ready, end - 1)
  }
}

proof fn sending_on(machine: Machine, task: Task, notes: Notes, root: Int, level: Int) {
  require 2 <= level <= root <= 14

  spec cell = machine.cells[level]
  spec is_done = cell.is_done(machine.cells[level + 1].alpha)

  require machine.is_going(Goal { task, root, scores: notes.scores }, level)
  require notes.have_answer(task, if is_done and level == root { root } else { root - 1 })

  claim machine.sent_on(level).is_right(task, notes, level)

  goal = Goal { task, root, scores: notes.scores }
  above = machine.cells[level + 1..]
  next = machine.sent_on(level)
  what_goes(goal, cell, above, level, machine.tally(root))
  prove next.cells[level + 1..] == above and next.cells[level + 2..] == above[1..]
  if not is_done {
    prove next == machine
    unfold next.is_at(task, notes, root, level)
  } else if level < root {
    going_up(goal, cell, above, level, machine.tally(root))
    what_waits(goal, above[0], above[1..], level + 1, Outcome {
      score: lifted(negated(cell.alpha)),
      tally: machine.tally(root),
    })

    prove next.is_waiting(goal, level + 1)
    unfold next.is_at(task, notes, root, level)
  } else {
    ending_a_root(goal, cell, above, machine.tally(root))
    if root < task.top() {
      beginning_a_root(Goal { ..goal, root: root + 1 }, above)
      prove next.tally(root + 1) == machine.tally(root)
      prove next.is_going(Goal { ..goal, root: root + 1 }, root + 1)
    }

    unfold next.is_at(task, notes, root + 1, level)
  }
}

proof fn rising_with_a_score(machine: Machine, task: Task, notes: Notes, root: Int, level: Int) {
  require 3 <= level <= root <= 14, notes.have_answer(task, root - 1)
  require machine.is_waiting(Goal { task, root, scores: notes.scores }, level)

  spec kept = if level >= task.first_kept() { notes.keeping(machine, level) } else { notes }
  claim machine.risen(level).is_right(task, kept, level)

  goal = Goal { task, root, scores: notes.scores }
  cell = machine.cells[level]
  above = machine.cells[level + 1..]
  tally = machine.tally(root)
  outcome = Outcome { score: lifted(machine.registers.value), tally }
  what_waits(goal, cell, above, level, outcome)
  taking_a_score(goal, cell, above, level, tally, machine.registers.value)
  next = machine.scored(level)
  noted = Goal { ..goal, scores: kept.scores }
  prove next.tally(root)
    == if level < root { outcome.noted(cell.move, level, lifted(cell.alpha)) } else { tally }
  if level == root and cell.downwind | cell.upwind == 0 { ending_a_root(noted, cell, above, tally) }

  sending_on(next, task, kept, root, level)
}

proof fn rising(machine: Machine, task: Task, notes: Notes, level: Int) {
  require 3 <= level <= task.depth, machine.is_right(task, notes, level - 1)

  spec kept = if level >= task.first_kept() { notes.keeping(machine, level) } else { notes }
  claim machine.risen(level).is_right(task, kept, level)

  next = machine.risen(level)
  if machine.registers.extreme <= -infinity { return }
  if machine.registers.level != level { return }

  root = machine.root(task, notes, level - 1)
  cell = machine.cells[level]
  if root > task.top() {
    is_right_at(next, task, notes, root, level)
  } else if level == root and cell.move == 0 {
    what_goes(
      Goal { task, root, scores: notes.scores },
      cell,
      machine.cells[level + 1..],
      level,
      machine.tally(root),
    )
    sending_on(machine, task, notes, root, level)
  } else {
    rising_with_a_score(machine, task, notes, root, level)
  }
}

proof fn descending_from(
  machine: Machine,
  task: Task,
  notes: Notes,
  root: Int,
  level: Int,
  has_laps: Bool,
) {
  require 3 <= level <= root <= 14, notes.have_answer(task, root - 1), machine.registers.nodes < 255
  require machine.is_going(Goal { task, root, scores: notes.scores }, level),
    machine.may_descend(level, has_laps)
  require not machine.cells[level].is_done(machine.cells[level + 1].alpha)

  spec next = machine.descended(level, has_laps)

  require next.registers.extreme > -infinity

  claim next.is_at(task, notes, root, level - 1)

  goal = Goal { task, root, scores: notes.scores }
  cell = machine.cells[level]
  above = machine.cells[level + 1..]
  tally = machine.tally(root)
  move = cell.next_move()
  step = cell.sow(has_laps)
  spot = cell.spot.next(step)
  taking_a_move(goal, cell, above, level, tally)
  step_makes_the_move(cell.spot, move, seeds_in(cell.spot.own, move), has_laps)
  prove spot.is_sound() and spot.board() == cell.spot.board().after(move)
  sound_spot(spot)
  waiting = next.cells[level]
  tried = cell.trying(above[0], level, tally)
  prove waiting == Cell { ..cell.taken(), move } and next.cells[level + 1..] == above
  prove next.tally(root) == Tally { ..tally, nodes_left: tally.nodes_left - 1 }
  prove next.has_killers(root)
  if step.own_filled == 0 {
    prove tried == Outcome { score: -spot.board().value(), tally: next.tally(root) }
    waits_alike(goal, waiting, above, level, tried, lifted(next.registers.value))
  } else {
    going_down(goal, waiting, above, level, tally, next.cells[level - 1])
  }
}

proof fn descending(machine: Machine, task: Task, notes: Notes, level: Int, has_laps: Bool) {
  require 3 <= level <= task.depth, machine.is_right(task, notes, level)
  require machine.may_descend(level, has_laps), machine.registers.nodes < 255
  claim machine.descended(level, has_laps).is_right(task, notes, level - 1)

  next = machine.descended(level, has_laps)
  if next.registers.extreme <= -infinity { return }
  if machine.registers.level != level { return }

  root = machine.root(task, notes, level)
  descending_from(machine, task, notes, root, level, has_laps)
}

proof fn few_seeds_follow(spot: Spot, move: u8, seeds: u8) {
  require spot.can_sow(move, seeds),
    seeds < lap_seeds,
    every pit in 0..pit_count { spot.other[pit] < lap_seeds }
  claim every pit in 0..pit_count { spot.board().after(move).pits[pit] <= lap_seeds }

  boards.pits_after(spot.board(), move)
}

proof fn settling(machine: Machine, goal: Goal, has_laps: Bool) {
  require machine.is_going(goal, 2), machine.may_search(has_laps), machine.registers.nodes < 200
  require not machine.cells[2].is_done(machine.cells[3].alpha)

  spec next = machine.settled(has_laps)

  require next.registers.extreme > -infinity

  claim next.is_going(goal, 2)
  claim if goal.root > 2 {
    next.cells[2].alpha > -infinity and not next.cells[2].moves().has(next.cells[2].killer)
  }

  cell = machine.cells[2]
  above = machine.cells[3..]
  tally = machine.tally(goal.root)
  move = cell.next_move()
  seeds = seeds_in(cell.spot.own, move)
  spot = cell.spot.next(cell.sow(has_laps))
  what_goes(goal, cell, above, 2, tally)
  taking_a_move(goal, cell, above, 2, tally)
  step_makes_the_move(cell.spot, move, seeds, has_laps)
  prove spot.is_sound() and spot.board() == cell.spot.board().after(move)
  if not has_laps {
    few_seeds_follow(cell.spot, move, seeds)
    spot_by_pit(spot)
    prove spot.has_few_seeds()
  }

  waiting = Cell { ..cell.taken(), move }
  tried = cell.trying(above[0], 2, tally)
  score = negated(spot.answer(cell.alpha, has_laps).best)
  what_waits(goal, waiting, above, 2, tried)
  answer_is_right(cell.spot.board(), move, spot, cell.alpha, above[0].alpha, has_laps, tally)
  waits_alike(goal, waiting, above, 2, tried, lifted(score))
  taking_a_score(goal, waiting, above, 2, tried.tally, score)
  noted = if goal.root > 2 {
    Outcome { ..tried, score: lifted(score) }.noted(move, 2, lifted(cell.alpha))
  } else {
    tried.tally
  }

  last_move_is_idle(goal, waiting.scored(move, score), above, 2, noted, cell.move)
  prove next.cells[2] == Cell { ..waiting.scored(move, score), move: cell.move }
    and next.cells[3..] == above
  prove next.tally(goal.root) == noted
  prove next.has_killers(goal.root)
}

proof fn searching(machine: Machine, task: Task, notes: Notes, has_laps: Bool) {
  require machine.is_right(task, notes, 2),
    machine.may_search(has_laps),
    machine.registers.nodes < 200
  claim machine.searched(has_laps).is_right(task, notes, 2)

  if machine.registers.level != 2 or machine.searched(has_laps).registers.extreme <= -infinity {
    return
  }

  root = machine.root(task, notes, 2)
  goal = Goal { task, root, scores: notes.scores }
  settling(machine, goal, has_laps)
  settled = machine.settled(has_laps)
  tally = settled.tally(root)
  passing_moves(goal, settled.cells[2], settled.cells[3..], tally)
  moves = settled.cells[2].passes(settled.registers.killer, settled.cells[3].alpha)
  next = settled.passing()
  prove next.cells[3..] == settled.cells[3..]
  prove next.tally(root) == Tally { ..tally, nodes_left: tally.nodes_left - 2 * moves.size() }
  prove next.is_going(goal, 2)
  sending_on(next, task, notes, root, 2)
}

// What `Lanes.count_nodes` does.
spec fn Machine.counted(self) -> Machine {
  Machine {
    ..self,
    registers: Registers {
      ..@registers,
      nodes: 0,
      nodes_left: @registers.nodes_left -% i32(@registers.nodes),
    },
  }
}

proof fn counting(machine: Machine, task: Task, notes: Notes) {
  require machine.is_right(task, notes, 2), machine.registers.nodes_left >= 0
  claim machine.counted().is_right(task, notes, 2)

  next = machine.counted()
  if machine.registers.extreme <= -infinity { return }
  root = machine.root(task, notes, 2)
  prove next.tally(root) == machine.tally(root)
}

spec fn Machine.has_ended(self, depth: Int) -> Bool {
  @registers.nodes_left < 0 or @registers.level > depth
}

proof fn shallow_is_enough(task: Task, depth: Int) {
  require 3 <= depth <= 16, task.depth_within(depth) < first_kept_depth
  claim task.depth_within(3) == task.depth_within(depth)

  if depth > 3 { shallow_is_enough(task, depth - 1) }
}

proof fn ending(machine: Machine, task: Task, notes: Notes) {
  require machine.is_right(task, notes, 2),
    machine.has_ended(task.depth),
    machine.registers.extreme > -infinity
  claim notes.have_answer(task, task.depth)

  root = machine.root(task, notes, 2)
  if task.is_shallow { shallow_is_enough(task, task.depth) }
  if root > task.top() { return }
  level = Int(machine.registers.level)
  goal = Goal { task, root, scores: notes.scores }
  if machine.is_going(goal, level) {
    what_goes(goal, machine.cells[level], machine.cells[level + 1..], level, machine.tally(root))
  } else {
    what_waits(goal, machine.cells[level], machine.cells[level + 1..], level, Outcome {
      score: lifted(machine.registers.value),
      tally: machine.tally(root),
    })
  }

  alpha_beta.out_of_nodes(task.board, task.order(), root, task.depth, task.budget)
}

spec fn Machine.is_at_start(self, task: Task) -> Bool {
  task.are_fresh(@cells[2..], 2)
    and @registers.level == 2
    and @registers.killer == first_killer
    and @registers.nodes == 0
    and @registers.nodes_left == task.budget - task.moves.size()
}

proof fn starting(machine: Machine, task: Task, notes: Notes) {
  require task.is_valid(), machine.is_at_start(task), notes.depth == 0
  claim machine.is_right(task, notes, 2)

  goal = Goal { task, root: 2, scores: notes.scores }
  order_has_each(task.moves, task.first)
  beginning_a_root(goal, machine.cells[2..])
  prove machine.tally(2) == task.tally_at(1)
  is_right_at(machine, task, notes, 2, 2)
}
