// One lane by itself, and what each step of the search does to it.
part of lanes

// One lane of a `Frame`.
spec data Cell { spot: Spot, alpha: i8, downwind: u8, upwind: u8, move: u8, killer: u8 }

spec fn Frame.cell(self, k: Lane) -> Cell {
  Cell {
    spot: @spot(k),
    alpha: @alpha[k],
    downwind: @downwind[k],
    upwind: @upwind[k],
    move: @move[k],
    killer: @killer[k],
  }
}

spec fn Cell.moves(self) -> Moves { Moves { downwind: @downwind, upwind: @upwind } }

spec fn Cell.next_move(self) -> u8 { first_of(@downwind, @upwind, @killer) }

spec fn Cell.taken(self) -> Cell {
  move = @next_move()
  if is_upwind(move) {
    Cell { ..self, upwind: @upwind -% (move & all_pits) }
  } else {
    Cell { ..self, downwind: @downwind -% move }
  }
}

spec fn Cell.sow(self, has_laps: Bool) -> Sown {
  @spot.sow(@next_move(), seeds_in(@spot.own, @next_move()), has_laps)
}

// Takes in the score of one of its moves.
spec fn Cell.scored(self, move: u8, score: i8) -> Cell {
  if @alpha != at_root and score > @alpha {
    Cell { ..self, alpha: score, killer: move }
  } else {
    self
  }
}

spec fn Cell.is_done(self, alpha_above: i8) -> Bool {
  @alpha >= negated(alpha_above) or @downwind | @upwind == 0
}

spec fn Cell.sent_on(self, alpha_above: i8) -> Cell {
  if @is_done(alpha_above) and @alpha == at_root {
    Cell { ..self, killer: first_killer }
  } else {
    self
  }
}

// The cell below, once a step has led to it.
spec fn Cell.entered(self, spot: Spot, alpha_above: i8) -> Cell {
  Cell {
    ..self,
    spot,
    alpha: max(alpha_above, -infinity),
    downwind: spot.own_filled,
    upwind: spot.own_filled & ~spot.own_single,
  }
}

// The moves that `pass_refuted` passes over.
spec fn Cell.passes(self, killer: u8, alpha_above: i8) -> Moves {
  if @alpha >= negated(alpha_above) { return Moves { downwind: 0, upwind: 0 } }
  passed(@moves(), @spot.refuted(@alpha, killer))
}

spec fn Cell.without(self, moves: Moves) -> Cell {
  Cell { ..self, downwind: @downwind ^ moves.downwind, upwind: @upwind ^ moves.upwind }
}

// One lane of `Control`.
spec data Registers { level: u8, value: i8, nodes: u8, extreme: i8, killer: u8, nodes_left: i32 }

spec fn Control.at(self, k: Lane) -> Registers {
  Registers {
    level: @level[k],
    value: @value[k],
    nodes: @nodes[k],
    extreme: @extreme[k],
    killer: @killer[k],
    nodes_left: @nodes_left[k],
  }
}

spec fn Registers.sent_on(self, cell: Cell, alpha_above: i8) -> Registers {
  if cell.is_done(alpha_above) {
    Registers { ..self, value: negated(cell.alpha), level: @level +% 1 }
  } else {
    self
  }
}

spec fn Registers.entered(self, step: Sown, alpha: i8, alpha_above: i8) -> Registers {
  is_over = step.own_filled == 0
  value = step.pot.saturating_sub(step.lead)
  Registers {
    ..self,
    value,
    extreme: min(
      min(@extreme, if is_over { clash(value, alpha, alpha_above) } else { 0 }),
      min(step.lead, negated(step.lead)),
    ),
    nodes: @nodes +% 1,
    level: if is_over { @level } else { @level -% 1 },
  }
}

spec fn Registers.settled(
  self,
  next: Spot,
  answer: Answer,
  alpha: i8,
  alpha_above: i8,
) -> Registers {
  Registers {
    ..self,
    killer: next.next_killer(answer, @killer, alpha_above),
    nodes: @nodes +% u8(next.leaves(answer, @killer, alpha) + 1),
    extreme: min(
      min(@extreme, min(next.lead, negated(next.lead))),
      clash(negated(answer.best), alpha, alpha_above),
    ),
  }
}

spec fn Registers.passing(self, moves: Moves) -> Registers {
  Registers { ..self, nodes: @nodes +% u8(2 * moves.size()) }
}

// It has a cell for every level that there could be.
spec data Machine { registers: Registers, cells: List<Cell> } where cells.size == 16

spec fn machine_of(control: Control, frames: [Frame], k: Lane) -> Machine {
  opaque

  claim result.registers == control.at(k)
  claim every level in 0..16 {
    result.cells[level] == (frames.get(level) else Frame {}).cell(k)
  }

  Machine {
    registers: control.at(k),
    cells: range_list(0, 16).map(level => (frames.get(level) else Frame {}).cell(k)),
  }
}

spec fn Lanes.machine(self, k: Lane) -> Machine { machine_of(@control, @frames, k) }

spec fn Machine.sent_on(self, level: Int) -> Machine {
  require 2 <= level <= 14

  cell = @cells[level]
  alpha_above = @cells[level + 1].alpha
  Machine {
    registers: @registers.sent_on(cell, alpha_above),
    cells: @cells.with_item_at(level, cell.sent_on(alpha_above)),
  }
}

spec fn Machine.scored(self, level: Int) -> Machine {
  require 2 <= level <= 14

  cell = @cells[level]
  Machine { ..self, cells: @cells.with_item_at(level, cell.scored(cell.move, @registers.value)) }
}

spec fn Machine.risen(self, level: Int) -> Machine {
  require 3 <= level <= 14

  if @registers.level == level { @scored(level).sent_on(level) } else { self }
}

spec fn Machine.descended(self, level: Int, has_laps: Bool) -> Machine {
  require 3 <= level <= 14

  if @registers.level != level { return self }
  cell = @cells[level]
  alpha_above = @cells[level + 1].alpha
  step = cell.sow(has_laps)
  Machine {
    registers: @registers.entered(step, cell.alpha, alpha_above),
    cells: @cells
      .with_item_at(level, Cell { ..cell.taken(), move: step.move })
      .with_item_at(level - 1, @cells[level - 1].entered(cell.spot.next(step), alpha_above)),
  }
}

spec fn Machine.settled(self, has_laps: Bool) -> Machine {
  cell = @cells[2]
  step = cell.sow(has_laps)
  next = cell.spot.next(step)
  answer = next.answer(cell.alpha, has_laps)
  Machine {
    registers: @registers.settled(next, answer, cell.alpha, @cells[3].alpha),
    cells: @cells.with_item_at(2, cell.taken().scored(step.move, negated(answer.best))),
  }
}

spec fn Machine.passing(self) -> Machine {
  moves = @cells[2].passes(@registers.killer, @cells[3].alpha)
  Machine {
    registers: @registers.passing(moves),
    cells: @cells.with_item_at(2, @cells[2].without(moves)),
  }
}

spec fn Machine.searched(self, has_laps: Bool) -> Machine {
  if @registers.level == 2 { @settled(has_laps).passing().sent_on(2) } else { self }
}

// A step may only leave laps out if no lane that takes part has any.

spec fn Machine.may_descend(self, level: Int, has_laps: Bool) -> Bool {
  require 2 <= level <= 14

  cell = @cells[level]
  has_laps or @registers.level != level or seeds_in(cell.spot.own, cell.next_move()) < lap_seeds
}

spec fn Machine.may_search(self, has_laps: Bool) -> Bool {
  @may_descend(2, has_laps)
    and (has_laps
      or @registers.level != 2
      or every pit in 0..pit_count { @cells[2].spot.other[pit] < lap_seeds })
}

// These say what each step does in one lane, so that its loop can say how far it has got.

spec fn chose(was: Frame, frame: Frame, step: Step, is_here: Bool, k: Lane) -> Bool {
  step.move[k] == was.cell(k).next_move()
    and step.seeds[k] == seeds_in(was.spot(k).own, step.move[k])
    and frame.cell(k) == if is_here { was.cell(k).taken() } else { was.cell(k) }
}

spec data View { registers: Registers, cell: Cell }

spec fn view(control: Control, frame: Frame, k: Lane) -> View {
  View { registers: control.at(k), cell: frame.cell(k) }
}

spec fn View.sent_on(self, alpha_above: i8) -> View {
  View { registers: @registers.sent_on(@cell, alpha_above), cell: @cell.sent_on(alpha_above) }
}

spec fn View.risen(self, alpha_above: i8, level: u8) -> View {
  if @registers.level != level { return self }
  View { ..self, cell: @cell.scored(@cell.move, @registers.value) }.sent_on(alpha_above)
}

spec fn View.entered(self, step: Sown, alpha_above: i8, level: u8) -> View {
  if @registers.level != level { return self }
  View {
    registers: @registers.entered(step, @cell.alpha, alpha_above),
    cell: Cell { ..@cell, move: step.move },
  }
}

spec fn View.settled(self, step: Sown, answer: Answer, alpha_above: i8) -> View {
  if @registers.level != 2 { return self }
  View {
    registers: @registers.settled(@cell.spot.next(step), answer, @cell.alpha, alpha_above),
    cell: @cell.scored(step.move, negated(answer.best)),
  }
}

spec fn View.passed(self, alpha_above: i8) -> View {
  if @registers.level != 2 { return self }
  moves = @cell.passes(@registers.killer, alpha_above)
  View { registers: @registers.passing(moves), cell: @cell.without(moves) }.sent_on(alpha_above)
}

proof fn all_are_passed(moves: Moves, refuted: Moves) {
  spec left = unpassed(moves, refuted)
  claim (left.downwind | left.upwind == 0)
    == ((moves.downwind & ~refuted.downwind) | (moves.upwind & ~refuted.upwind) == 0) by bits
}

spec fn Lanes.has_only_stepped(self, before: Lanes) -> Bool {
  identical(self, Lanes { ..before, control: @control, frames: @frames })
    and @frames.size == before.frames.size
}

spec fn Lanes.has_descended(self, before: Lanes, level: Int, has_laps: Bool) -> Bool {
  require 3 <= level <= 14

  every k in 0..lane_count {
    before.machine(k).may_descend(level, has_laps)
      and @machine(k) == before.machine(k).descended(level, has_laps)
  }
}

proof fn machine_is(control: Control, frames: [Frame], k: Lane, expected: Machine) {
  require control.at(k) == expected.registers
  require every level in 0..16 {
    (frames.get(level) else Frame {}).cell(k) == expected.cells[level]
  }

  claim machine_of(control, frames, k) == expected
}

// How far `Step.enter` has got with one of the rows.
spec fn Step.has_moved_pits(
  self,
  from: Frame,
  control: Control,
  level: u8,
  is_own: Bool,
  before: [Row; pit_count],
  after: [Row; pit_count],
  pits: Int,
  lane: Int,
) -> Bool {
  every pit in 0..pit_count {
    every k in 0..lane_count {
      is_moved = control.level[k] == level and (pit < pits or (pit == pits and k < lane))
      after[pit][k]
        == if not is_moved {
          before[pit][k]
        } else if is_own {
          @next(from, k).own[pit]
        } else {
          @next(from, k).other[pit]
        }
    }
  }
}

// `Replies.settle` counts the leaves without a branch.
proof fn counts_of_replies(
  next: Spot,
  answer: Answer,
  killer: u8,
  alpha: i8,
  reply: u8,
  leaves: u8,
) {
  spec moves = Moves { downwind: next.own_filled, upwind: next.own_filled & ~next.own_single }
  spec is_cut = negated(answer.best) <= alpha
  spec tried = if is_cut { tried_before(moves, killer, reply) } else { moves }

  require reply == first_of(answer.downwind & moves.downwind, answer.upwind & moves.upwind, killer)
  require leaves
    == if is_cut and reply == killer and moves.downwind != 0 {
      1
    } else {
      size_of(tried.downwind) +% size_of(tried.upwind)
    }

  claim reply == next.reply(answer, killer) and leaves == next.leaves(answer, killer, alpha)
}

spec fn Lanes.has_searched(self, before: Lanes, has_laps: Bool) -> Bool {
  opaque

  every k in 0..lane_count {
    before.machine(k).may_search(has_laps) and @machine(k) == before.machine(k).searched(has_laps)
  }
}

// How far `Lanes.search_lowest` has got in finding the largest handfuls.
spec fn covers(largest: Row, seeds: Row, row: [Row; pit_count], pits: Int, lane: Int) -> Bool {
  every k in 0..lane_count {
    largest[k] >= seeds[k] and every pit in 0..pit_count {
      if pit < pits or (pit == pits and k < lane) { largest[k] >= row[pit][k] }
    }
  }
}
