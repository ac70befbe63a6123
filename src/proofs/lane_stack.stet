// A lane's stack stands for a search by src/alpha_beta.stet that's under way. However far it has
// got, finishing it as that file says would give the score and the tally that the root should get.
part of lanes

// What a lane has been asked. Its board leaves out the barns.
spec data Task { board: Board, moves: Moves, first: u8, depth: Int, budget: Int, is_shallow: Bool }
  where 4 <= depth <= 14

spec fn Task.order(self) -> [u8] { @moves.in_order(@first) }

// The deepest root that it searches, and the first whose scores it keeps.
spec fn Task.top(self) -> Int {
  if @is_shallow { 3 } else { @depth }
}

spec fn Task.first_kept(self) -> Int {
  if @is_shallow { 3 } else { first_kept_depth }
}

spec fn Task.depth_within(self, depth: Int) -> Int {
  require 1 <= depth <= 16

  depth_within(@board, @order(), depth, @budget)
}

spec fn Task.tally_at(self, depth: Int) -> Tally {
  require 1 <= depth <= 16

  tally_at(@board, @order(), depth, @budget)
}

spec fn Task.is_valid(self) -> Bool {
  @board.is_possible()
    and @moves.is_within(legal(@board))
    and are_pits(@moves)
    and not @moves.is_empty()
    and (@first == 0 or is_move(@first))
    and if @is_shallow { @depth_within(@depth) < first_kept_depth }
}

spec fn Task.has_root(self, cell: Cell) -> Bool {
  cell.spot.is_sound()
    and cell.spot.board() == @board
    and cell.alpha == at_root
    and cell.killer == @first
}

// The cells from this level up are roots that haven't been begun.
spec fn Task.are_fresh(self, cells: [Cell], from: Int) -> Bool {
  cells.size == 16 - from and every level in from..=@depth + 1 {
    cell = cells[level - from]
    cell.alpha == at_root
      and if level <= @depth {
        cell.move == 0
          and if level <= @top() {
            @has_root(cell) and cell.moves() == @moves
          } else {
            cell.downwind | cell.upwind == 0
          }
      }
  }
}

spec fn slot_in(move: u8) -> Int { 8 * Int(boards.goes_upwind(move)) + 6 - boards.pit_in(move) }

// The root that's being searched, and the scores that it has so far.
spec data Goal { task: Task, root: Int, scores: [i16; 16] } where 2 <= root <= 14

// `pending` is the move that the root is waiting for, or 0. The tally is what that move will leave.
spec fn Goal.is_root(self, cell: Cell, above: [Cell], pending: u8, tally: Tally) -> Bool {
  @task.has_root(cell)
    and cell.moves().is_within(@task.moves)
    and @task.are_fresh(above, @root + 1)
    and tally_over(@task.board, cell.moves().in_order(@task.first), @root, tally)
      == @task.tally_at(@root)
    and if @root >= @task.first_kept() {
      every move: u8 {
        if @task.moves.has(move) and not cell.moves().has(move) and move != pending {
          @scores[slot_in(move)] == score_of(@task.board, move, @root - 1)
        }
      }
    }
}

spec fn Cell.is_below_root(self) -> Bool {
  @spot.is_sound() and @alpha != at_root and @moves().is_within(legal(@spot.board()))
}

// What comes up from a cell when the rest of its moves have been tried.
spec fn Cell.ending(self, level: Int, alpha: Int, alpha_above: i8, tally: Tally) -> Outcome {
  require 1 <= level < 16

  rest = try_moves(@spot.board(), @moves(), level, alpha, -lifted(alpha_above), tally)
  Outcome { score: -rest.score, tally: rest.tally }
}

// The cell is waiting for its move's outcome, and with this one the root will end as it should.
spec fn Goal.is_waiting(self, cell: Cell, above: [Cell], level: Int, outcome: Outcome) -> Bool {
  opaque

  decreases above.size

  if not (2 <= level <= @root and above.size == 15 - level and is_move(cell.move)) { return false }
  if level == @root {
    return @is_root(cell, above, cell.move, outcome.tally)
      and @task.moves.has(cell.move)
      and max(-unbounded, min(outcome.score, unbounded))
        == score_of(@task.board, cell.move, @root - 1)
  }

  alpha = lifted(cell.alpha)
  ending = cell.ending(
    level,
    max(alpha, outcome.score),
    above[0].alpha,
    outcome.noted(cell.move, level, alpha),
  )
  cell.is_below_root()
    and alpha < -lifted(above[0].alpha)
    and @is_waiting(above[0], above[1..], level + 1, ending)
}

// The cell is between moves, and from this tally the root will end as it should.
spec fn Goal.is_going(self, cell: Cell, above: [Cell], level: Int, tally: Tally) -> Bool {
  opaque

  if not (2 <= level <= @root and above.size == 15 - level) { return false }
  if level == @root { return @is_root(cell, above, 0, tally) }
  ending = cell.ending(level, lifted(cell.alpha), above[0].alpha, tally)
  cell.is_below_root() and @is_waiting(above[0], above[1..], level + 1, ending)
}

proof fn what_waits(goal: Goal, cell: Cell, above: [Cell], level: Int, outcome: Outcome) {
  require goal.is_waiting(cell, above, level, outcome)
  decreases above.size
  claim 2 <= level <= goal.root and above.size == 15 - level and is_move(cell.move)
  claim (cell.alpha == at_root) == (level == goal.root)
  claim goal.task.tally_at(goal.root).nodes_left <= outcome.tally.nodes_left
  claim if goal.root <= goal.task.depth { lifted(cell.alpha) < -lifted(above[0].alpha) }

  if level < goal.root {
    alpha = lifted(cell.alpha)
    what_waits(
      goal,
      above[0],
      above[1..],
      level + 1,
      cell.ending(
        level,
        max(alpha, outcome.score),
        above[0].alpha,
        outcome.noted(cell.move, level, alpha),
      ),
    )
  }
}

spec fn Goal.is_valid(self) -> Bool { @task.is_valid() and @root <= @task.top() }

proof fn what_goes(goal: Goal, cell: Cell, above: [Cell], level: Int, tally: Tally) {
  require goal.is_valid(), goal.is_going(cell, above, level, tally)
  claim 2 <= level <= goal.root and above.size == 15 - level
  claim (cell.alpha == at_root) == (level == goal.root)
  claim if level == goal.root { above[0].alpha == at_root and cell.killer == goal.task.first }
  claim cell.spot.is_sound()
    and cell.moves().is_within(legal(cell.spot.board()))
    and are_pits(cell.moves())
  claim goal.task.tally_at(goal.root).nodes_left <= tally.nodes_left
  claim above[0].alpha < infinity

  if level < goal.root {
    what_waits(
      goal,
      above[0],
      above[1..],
      level + 1,
      cell.ending(level, lifted(cell.alpha), above[0].alpha, tally),
    )
  } else {
    within_is_transitive(cell.moves(), goal.task.moves, legal(goal.task.board))
  }

  within_is_transitive(cell.moves(), legal(cell.spot.board()), legal(cell.spot.board()))
}

proof fn within_is_transitive(few: Moves, more: Moves, all: Moves) {
  require few.is_within(more)
  claim if more.is_within(all) { few.is_within(all) } by bits
  claim if more.downwind < 128 and more.upwind < 128 { are_pits(few) } by bits
}

// Only a score's effect within the window matters.
proof fn waits_alike(
  goal: Goal,
  cell: Cell,
  above: [Cell],
  level: Int,
  outcome: Outcome,
  score: Int,
) {
  require goal.is_valid(), goal.is_waiting(cell, above, level, outcome)
  require above.size > 0,
    act_alike(outcome.score, score, lifted(cell.alpha), -lifted(above[0].alpha))
  claim goal.is_waiting(cell, above, level, Outcome { ..outcome, score })
}

spec fn Cell.trying(self, above: Cell, level: Int, tally: Tally) -> Outcome {
  require 1 <= level <= 16

  try_move(@spot.board(), @next_move(), level - 1, lifted(@alpha), -lifted(above.alpha), tally)
}

proof fn taking_a_move(goal: Goal, cell: Cell, above: [Cell], level: Int, tally: Tally) {
  require goal.is_valid(), 2 <= level <= goal.root, above.size > 0
  require goal.is_going(cell, above, level, tally), not cell.is_done(above[0].alpha)
  require if level < goal.root { tally.killers[level] == cell.killer and is_move(cell.killer) }

  spec move = cell.next_move()
  claim goal.is_waiting(
    Cell { ..cell.taken(), move },
    above,
    level,
    cell.trying(above[0], level, tally),
  )
  claim cell.spot.can_sow(move, seeds_in(cell.spot.own, move))
  claim not cell.taken().moves().has(move) and not cell.taken().moves().has(cell.killer)

  taken = Cell { ..cell.taken(), move }
  board = cell.spot.board()
  what_goes(goal, cell, above, level, tally)
  spot_by_pit(cell.spot)
  taking_the_first(cell.downwind, cell.upwind, cell.killer)
  prove taken.moves() == cell.moves().without(move)
  alpha_beta.taking_one(cell.moves(), legal(board), move)
  alpha_beta.legal_moves_are_allowed(board)
  prove board.allows(move)
  prove lifted(cell.alpha) < -lifted(above[0].alpha)
  unfold goal.is_going(cell, above, level, tally)
  if level == goal.root {
    alpha_beta.taking_one(cell.moves(), goal.task.moves, move)
    alpha_beta.root_score_is_exact(board, move, level - 1, tally)
    order = cell.moves().in_order(goal.task.first)
    unfold tally_over(board, order, level, tally)
    prove goal.is_root(taken, above, move, cell.trying(above[0], level, tally).tally)
  } else {
    unfold try_moves(board, cell.moves(), level, lifted(cell.alpha), -lifted(above[0].alpha), tally)
  }
}

proof fn going_down(goal: Goal, cell: Cell, above: [Cell], level: Int, tally: Tally, below: Cell) {
  require goal.is_valid(), 3 <= level <= goal.root, above.size > 0

  spec tried = try_move(
    cell.spot.board(),
    cell.move,
    level - 1,
    lifted(cell.alpha),
    -lifted(above[0].alpha),
    tally,
  )

  require goal.is_waiting(cell, above, level, tried)
  require below.spot.is_sound(),
    below.spot.board() == cell.spot.board().after(cell.move),
    below.spot.own_filled != 0
  require below == below.entered(below.spot, above[0].alpha)

  claim goal.is_going(below, [cell] + above, level - 1, Tally {
    ..tally,
    nodes_left: tally.nodes_left - 1,
  })

  claim not below.is_done(cell.alpha)

  counted = Tally { ..tally, nodes_left: tally.nodes_left - 1 }
  what_waits(goal, cell, above, level, tried)
  sound_spot(below.spot)
  prove below.moves() == legal(below.spot.board())
  prove below.moves().is_within(below.moves()) by bits
  prove tried == below.ending(level - 1, lifted(below.alpha), cell.alpha, counted)
  prove ([cell] + above)[1..] == above
  unfold goal.is_going(below, [cell] + above, level - 1, counted)
}

// The scores once the root has noted one more.
spec fn noting(scores: [i16; 16], move: u8, score: i8) -> [i16; 16] {
  var noted = scores
  noted[move.trailing_zeros() % 8 + 8 * Int(move >> 7)] = score
  noted
}

proof fn slots_differ(move: u8) {
  require is_move(move)
  claim move.trailing_zeros() % 8 + 8 * Int(move >> 7) == slot_in(move) by bits
  claim every other: u8 {
    if is_move(other) and slot_in(other) == slot_in(move) { other == move }
  } by bits
}

proof fn taking_a_score(
  goal: Goal,
  cell: Cell,
  above: [Cell],
  level: Int,
  tally: Tally,
  score: i8,
) {
  spec outcome = Outcome { score: lifted(score), tally }

  require goal.is_valid(), 2 <= level <= goal.root, goal.is_waiting(cell, above, level, outcome)

  spec is_kept = level == goal.root and level >= goal.task.first_kept()
  spec next = Goal {
    ..goal,
    scores: if is_kept { noting(goal.scores, cell.move, score) } else { goal.scores },
  }

  spec noted = if level < goal.root {
    outcome.noted(cell.move, level, lifted(cell.alpha))
  } else {
    tally
  }

  claim next.is_going(cell.scored(cell.move, score), above, level, noted)
  claim if level < goal.root { (score > cell.alpha) == (lifted(score) > lifted(cell.alpha)) }

  if level == goal.root {
    slots_differ(cell.move)
    alpha_beta.taking_one(goal.task.moves, legal(goal.task.board), cell.move)
    alpha_beta.legal_moves_are_allowed(goal.task.board)
    alpha_beta.root_score_is_exact(goal.task.board, cell.move, level - 1, tally)
  }
}

// A cell that's between moves has no use for its last one.
proof fn last_move_is_idle(
  goal: Goal,
  cell: Cell,
  above: [Cell],
  level: Int,
  tally: Tally,
  move: u8,
) {
  require goal.is_going(cell, above, level, tally)
  claim goal.is_going(Cell { ..cell, move }, above, level, tally)
}

proof fn going_up(goal: Goal, cell: Cell, above: [Cell], level: Int, tally: Tally) {
  require goal.is_valid(), level < goal.root, above.size > 0
  require goal.is_going(cell, above, level, tally), cell.is_done(above[0].alpha)
  claim goal.is_waiting(above[0], above[1..], level + 1, Outcome {
    score: lifted(negated(cell.alpha)),
    tally,
  })
}

spec fn Task.has_scores(self, scores: [i16; 16], depth: Int) -> Bool {
  every move: u8 {
    if @moves.has(move) { scores[slot_in(move)] == score_of(@board, move, depth - 1) }
  }
}

proof fn ending_a_root(goal: Goal, cell: Cell, above: [Cell], tally: Tally) {
  require goal.is_valid(),
    goal.is_going(cell, above, goal.root, tally),
    cell.downwind | cell.upwind == 0
  claim tally == goal.task.tally_at(goal.root) and goal.task.are_fresh(above, goal.root + 1)
  claim if goal.root >= goal.task.first_kept() { goal.task.has_scores(goal.scores, goal.root) }

  prove cell.downwind == 0 and cell.upwind == 0
}

proof fn beginning_a_root(goal: Goal, cells: [Cell]) {
  require goal.is_valid(), goal.task.are_fresh(cells, goal.root)
  claim goal.is_going(cells[0], cells[1..], goal.root, goal.task.tally_at(goal.root - 1))
  claim cells[0].move == 0 and not cells[0].is_done(cells[1].alpha)

  prove goal.task.has_root(cells[0]) and cells[0].moves() == goal.task.moves
}

proof fn passing_moves(goal: Goal, cell: Cell, above: [Cell], tally: Tally) {
  require goal.is_valid(),
    above.size > 0,
    goal.is_going(cell, above, 2, tally),
    is_move(tally.killers[1])
  require if goal.root > 2 {
    cell.alpha > -infinity and not cell.moves().has(tally.killers[2])
  }

  spec moves = cell.passes(tally.killers[1], above[0].alpha)
  claim goal.is_going(cell.without(moves), above, 2, Tally {
    ..tally,
    nodes_left: tally.nodes_left - 2 * moves.size(),
  })

  refuted = cell.spot.refuted(cell.alpha, tally.killers[1])
  what_goes(goal, cell, above, 2, tally)
  if moves.downwind | moves.upwind == 0 { return }

  first_is_passed(cell.moves(), refuted, 0)
  sound_spot(cell.spot)
  alpha_beta.taking_one(cell.moves(), legal(cell.spot.board()), cell.moves().first(0))
  alpha_beta.legal_moves_are_allowed(cell.spot.board())
  refuted_has(cell.spot, cell.moves().first(0), cell.alpha, tally.killers[1])
  prove goal.root > 2 and lifted(cell.alpha) == cell.alpha
  passing_is_trying(cell.spot, cell.moves(), cell.alpha, -lifted(above[0].alpha), tally)
  unpassed_is_within(cell.moves(), refuted)
  within_is_transitive(unpassed(cell.moves(), refuted), cell.moves(), legal(cell.spot.board()))
}

proof fn unpassed_is_within(moves: Moves, refuted: Moves) {
  claim unpassed(moves, refuted).is_within(moves) by bits
}
