// Why the tables make the right move in one lane. Each step of src/lane_steps.stet claims to do, in
// every lane, what a function in one of these files does to single bytes.
part of lanes

// One lane's board.
spec data Spot {
  own: [u8; pit_count],
  other: [u8; pit_count],
  own_filled: u8,
  own_single: u8,
  other_filled: u8,
  other_single: u8,
  lead: i8,
  pot: i8,
}

spec fn column(pits: [Row; pit_count], k: Lane) -> [u8; pit_count] {
  [pits[0][k], pits[1][k], pits[2][k], pits[3][k], pits[4][k], pits[5][k], pits[6][k]]
}

spec fn Frame.spot(self, k: Lane) -> Spot {
  Spot {
    own: column(@own, k),
    other: column(@other, k),
    own_filled: @own_filled[k],
    own_single: @own_single[k],
    other_filled: @other_filled[k],
    other_single: @other_single[k],
    lead: @lead[k],
    pot: @pot[k],
  }
}

spec fn Spot.board(self) -> Board {
  Board {
    pits: range_list(0, 14)
      .map(place => Int(if place < 7 { @own[place] } else { @other[place - 7] })),
    lead: @lead,
  }
}

spec fn filled_in(pits: [u8; pit_count]) -> u8 {
  alpha_beta.set_of(
    pits[0] > 0,
    pits[1] > 0,
    pits[2] > 0,
    pits[3] > 0,
    pits[4] > 0,
    pits[5] > 0,
    pits[6] > 0,
  )
}

spec fn single_in(pits: [u8; pit_count]) -> u8 {
  alpha_beta.set_of(
    pits[0] == 1,
    pits[1] == 1,
    pits[2] == 1,
    pits[3] == 1,
    pits[4] == 1,
    pits[5] == 1,
    pits[6] == 1,
  )
}

// The sets, the lead and the pot agree with the pits, and nothing has saturated.
spec fn Spot.is_sound(self) -> Bool {
  opaque

  @board().is_possible()
    and -infinity < @lead < infinity
    and @pot == 3 * (@board().own() + @board().other())
    and @own_filled == filled_in(@own)
    and @own_single == single_in(@own)
    and @other_filled == filled_in(@other)
    and @other_single == single_in(@other)
}

proof fn sound_spot(spot: Spot) {
  require spot.is_sound()

  spec board = spot.board()
  claim board.is_possible() and -infinity < spot.lead < infinity
  claim spot.pot == 3 * (board.own() + board.other())
  claim legal(board)
    == Moves { downwind: spot.own_filled, upwind: spot.own_filled & ~spot.own_single }
  claim spot.own_filled < 128 and (spot.own_filled == 0) == board.is_over()

  alpha_beta.legal_moves_are_allowed(board)
  prove legal(board).upwind == alpha_beta.set_of(
    spot.own[0] > 1,
    spot.own[1] > 1,
    spot.own[2] > 1,
    spot.own[3] > 1,
    spot.own[4] > 1,
    spot.own[5] > 1,
    spot.own[6] > 1,
  )
  prove filled_in(spot.own) & ~single_in(spot.own) == alpha_beta.set_of(
    spot.own[0] > 1,
    spot.own[1] > 1,
    spot.own[2] > 1,
    spot.own[3] > 1,
    spot.own[4] > 1,
    spot.own[5] > 1,
    spot.own[6] > 1,
  ) by bits
}

// One lane of a `Step`.
spec data Sown {
  move: u8,
  ending: u8,
  laps: u8,
  sown: u8,
  own_filled: u8,
  own_single: u8,
  other_filled: u8,
  other_single: u8,
  lead: i8,
  pot: i8,
}

spec fn Step.at(self, k: Lane) -> Sown {
  Sown {
    move: @move[k],
    ending: @ending[k],
    laps: @laps[k],
    sown: @sown[k],
    own_filled: @own_filled[k],
    own_single: @own_single[k],
    other_filled: @other_filled[k],
    other_single: @other_single[k],
    lead: @lead[k],
    pot: @pot[k],
  }
}

spec fn lap_size(move: u8) -> u8 {
  if is_upwind(move) { 14 } else { 15 }
}

spec fn laps_in(move: u8, seeds: u8) -> u8 {
  if seeds < lap_seeds { 0 } else if seeds - lap_size(move) < lap_seeds { 1 } else { 2 }
}

// Where a sowing ends on its last lap.
spec fn end_in(move: u8, seeds: u8, laps: u8) -> u8 {
  start_of(move) +% (seeds -% laps *% lap_size(move))
}

spec fn sown_at_home(move: u8, end: u8) -> u8 {
  before = if is_upwind(move) { move ^ (move -% 1) ^ 0x01 } else { (u8(0) -% move) ^ 0x40 }
  routes.own_passed[end & 63] ^ (before & all_pits)
}

spec fn filled_after(filled: u8, laps: u8) -> u8 {
  if laps == 0 { filled } else { all_pits }
}

spec fn single_after(filled: u8, single: u8, laps: u8) -> u8 {
  if laps == 0 { single } else if laps == 1 { filled ^ all_pits } else { 0 }
}

spec fn Spot.sow(self, move: u8, seeds: u8, has_laps: Bool) -> Sown {
  opaque

  laps = if has_laps { laps_in(move, seeds) } else { 0 }
  mine = filled_after(@own_filled & ~move, laps)
  my_single = single_after(@own_filled & ~move, @own_single & ~move, laps)
  theirs = filled_after(@other_filled, laps)
  their_single = single_after(@other_filled, @other_single, laps)
  end = end_in(move, seeds, laps)
  sown = sown_at_home(move, end)
  their_sown = routes.other_sown[end & 63]
  captured = routes.last_sown[end & 63] & their_single
  ending = if captured != 0 { end +% routes.with_capture } else { end }
  lap_loss = i8(laps * if is_upwind(move) { 14 } else { 11 })
  Sown {
    move,
    ending,
    laps,
    sown,
    own_filled: (theirs | their_sown) & ~captured,
    own_single: (their_sown & ~theirs) | (~their_sown & their_single),
    other_filled: mine | sown,
    other_single: (sown & ~mine) | (~sown & my_single),
    lead: (lap_loss -% routes.gains[ending & 63]).saturating_sub(@lead),
    pot: @pot -% i8(if is_upwind(move) { 0 } else { 3 * laps }) -% routes.pot_losses[ending & 63],
  }
}

spec fn Spot.next_own(self, step: Sown, pit: Int) -> u8 {
  require 0 <= pit < pit_count

  @other[pit] +% routes.other_changes[pit][step.ending & 63] +% step.laps
}

spec fn Spot.next_other(self, step: Sown, pit: Int) -> u8 {
  require 0 <= pit < pit_count

  kept = if step.move & bit_of(pit) != 0 { 0 } else { @own[pit] }
  kept +% added_at(step.sown, pit) +% step.laps
}

spec fn added_at(sown: u8, pit: Int) -> u8 {
  require 0 <= pit < pit_count

  if pit == 0 { sown >> 6 } else { routes.is_in_set[pit][sown & 63] }
}

spec fn Spot.next(self, step: Sown) -> Spot {
  Spot {
    own: [
      @next_own(step, 0),
      @next_own(step, 1),
      @next_own(step, 2),
      @next_own(step, 3),
      @next_own(step, 4),
      @next_own(step, 5),
      @next_own(step, 6),
    ],
    other: [
      @next_other(step, 0),
      @next_other(step, 1),
      @next_other(step, 2),
      @next_other(step, 3),
      @next_other(step, 4),
      @next_other(step, 5),
      @next_other(step, 6),
    ],
    own_filled: step.own_filled,
    own_single: step.own_single,
    other_filled: step.other_filled,
    other_single: step.other_single,
    lead: step.lead,
    pot: step.pot,
  }
}

spec fn has_pit(set: u8, pit: Int) -> Bool {
  require 0 <= pit < pit_count

  set & bit_of(pit) != 0
}

spec fn is_handful(move: u8, seeds: u8) -> Bool {
  is_move(move) and Int(boards.goes_upwind(move)) < seeds <= 42
}

// What the tables say of a handful, whatever the other pits hold.
proof fn route_is_right(move: u8, seeds: u8) {
  require is_handful(move, seeds)

  spec laps = laps_in(move, seeds)
  spec end = end_in(move, seeds, laps)
  spec landing = boards.landing(move, seeds)
  spec lap_loss = laps * if is_upwind(move) { 14 } else { 11 }
  claim is_plain_ending(end) and sown_at_home(move, end) < 128
  claim routes.last_sown[end & 63] == if landing == 0 { 0 } else { bit_of(landing - 7) }
  claim routes.gains[end & 63] - lap_loss == boards.gain_of(move, seeds)
  claim routes.pot_losses[end & 63] + (if is_upwind(move) { 0 } else { 3 * laps })
    == 3 * boards.banked(move, seeds)
}

proof fn route_reaches(move: u8, seeds: u8, pit: Int) {
  require is_handful(move, seeds), 0 <= pit < pit_count

  spec laps = laps_in(move, seeds)
  spec end = end_in(move, seeds, laps)
  claim boards.received(move, seeds, pit) == laps + Int(has_pit(sown_at_home(move, end), pit))
  claim boards.received(move, seeds, pit + 7)
    == laps + Int(has_pit(routes.other_sown[end & 63], pit))

  cases boards.pit_in(move), boards.goes_upwind(move), laps
}

spec fn is_plain_ending(end: u8) -> Bool { end <= 20 or 32 <= end <= 51 }

proof fn ending_is_right(end: u8) {
  require is_plain_ending(end)

  spec last = routes.last_sown[end & 63]
  spec capturing = (end +% routes.with_capture) & 63
  claim routes.other_sown[end & 63] < 128 and last & ~routes.other_sown[end & 63] == 0
  claim -20 <= routes.gains[end & 63] <= 3
  claim every pit in 0..pit_count {
    routes.other_changes[pit][end & 63] == Int(has_pit(routes.other_sown[end & 63], pit))
      and if last != 0 {
        routes.other_changes[pit][capturing]
          == if last == bit_of(pit) { 255 } else { routes.other_changes[pit][end & 63] }
      }
  }

  claim if last != 0 {
    routes.gains[capturing] == routes.gains[end & 63] + 10
      and routes.pot_losses[capturing] == routes.pot_losses[end & 63] + 6
  }
}

// What one pit's bits become when it gets `laps` seeds, and one more if it's in `sown`.
proof fn sets_follow_a_pit(pit: Int, seeds: u8, filled: u8, single: u8, laps: u8, sown: u8) {
  require 0 <= pit < pit_count, seeds <= 42, laps <= 2
  require has_pit(filled, pit) == (seeds > 0), has_pit(single, pit) == (seeds == 1)

  spec now_filled = filled_after(filled, laps)
  spec now_single = single_after(filled, single, laps)
  spec total = seeds + laps + Int(has_pit(sown, pit))
  claim has_pit(now_single, pit) == (seeds + laps == 1)
  claim has_pit(now_filled | sown, pit) == (total > 0)
  claim has_pit((sown & ~now_filled) | (~sown & now_single), pit) == (total == 1)
}

spec fn sets_agree(pits: [u8; pit_count], filled: u8, single: u8) -> Bool {
  filled < 128 and single < 128 and every pit in 0..pit_count {
    has_pit(filled, pit) == (pits[pit] > 0) and has_pit(single, pit) == (pits[pit] == 1)
  }
}

proof fn sets_by_pit(pits: [u8; pit_count], filled: u8, single: u8) {
  claim sets_agree(pits, filled, single)
    == (filled == filled_in(pits) and single == single_in(pits)) by bits
}

proof fn pit_tests(move: u8, set: u8, pit: Int) {
  require is_move(move), 0 <= pit < pit_count
  claim has_pit(move, pit) == (pit == boards.pit_in(move)) by bits
  claim has_pit(set & ~move, pit) == (has_pit(set, pit) and pit != boards.pit_in(move)) by bits
  claim if set < 128 { added_at(set, pit) == Int(has_pit(set, pit)) } by { cases pit }
}

proof fn one_pit_tests(set: u8, other: u8, one: Int, pit: Int) {
  require 0 <= one < pit_count, 0 <= pit < pit_count
  claim (bit_of(one) & set != 0) == has_pit(set, one)
    and (bit_of(one) == bit_of(pit)) == (one == pit) by bits
  claim has_pit(other & ~(bit_of(one) & set), pit)
    == (has_pit(other, pit) and not (one == pit and has_pit(set, one))) by bits
}

spec fn Spot.can_sow(self, move: u8, seeds: u8) -> Bool {
  @is_sound() and @board().allows(move) and seeds == @board().seeds(move)
}

proof fn spot_by_pit(spot: Spot) {
  require spot.is_sound()
  claim sets_agree(spot.own, spot.own_filled, spot.own_single)
  claim sets_agree(spot.other, spot.other_filled, spot.other_single)
  claim every pit in 0..pit_count {
    spot.board().pits[pit] == spot.own[pit] <= 42
      and spot.board().pits[pit + 7] == spot.other[pit] <= 42
  }

  sets_by_pit(spot.own, spot.own_filled, spot.own_single)
}

proof fn capture_is_right(spot: Spot, move: u8, seeds: u8) {
  require spot.can_sow(move, seeds)

  spec laps = laps_in(move, seeds)
  spec end = end_in(move, seeds, laps)
  spec captured =
    routes.last_sown[end & 63] & single_after(spot.other_filled, spot.other_single, laps)
  claim is_handful(move, seeds) and (captured != 0) == spot.board().captures(move)

  spot_by_pit(spot)
  route_is_right(move, seeds)
  ending_is_right(end)
  pit = boards.landing(move, seeds) - 7
  if pit >= 0 {
    sets_follow_a_pit(pit, spot.other[pit], spot.other_filled, spot.other_single, laps, 0)
  }
}

proof fn movers_pit_is_right(spot: Spot, move: u8, seeds: u8, pit: Int) {
  require spot.can_sow(move, seeds), 0 <= pit < pit_count

  spec step = spot.sow(move, seeds, true)
  spec left = spot.board().left_in(move, pit)
  claim spot.next_other(step, pit) == left
  claim has_pit(step.other_filled, pit) == (left > 0)
    and has_pit(step.other_single, pit) == (left == 1)

  spot_by_pit(spot)
  route_reaches(move, seeds, pit)
  pit_tests(move, spot.own_filled, pit)
  pit_tests(move, spot.own_single, pit)
  pit_tests(move, step.sown, pit)
  kept = if pit == boards.pit_in(move) { 0 } else { spot.own[pit] }
  sets_follow_a_pit(
    pit,
    kept,
    spot.own_filled & ~move,
    spot.own_single & ~move,
    step.laps,
    step.sown,
  )
}

proof fn opponents_pit_is_right(spot: Spot, move: u8, seeds: u8, pit: Int) {
  require spot.can_sow(move, seeds), 0 <= pit < pit_count

  spec step = spot.sow(move, seeds, true)
  spec left = spot.board().left_in(move, pit + 7)
  claim spot.next_own(step, pit) == left
  claim has_pit(step.own_filled, pit) == (left > 0) and has_pit(step.own_single, pit) == (left == 1)

  spot_by_pit(spot)
  capture_is_right(spot, move, seeds)
  laps = laps_in(move, seeds)
  end = end_in(move, seeds, laps)
  route_is_right(move, seeds)
  route_reaches(move, seeds, pit)
  ending_is_right(end)
  their_sown = routes.other_sown[end & 63]
  sets_follow_a_pit(pit, spot.other[pit], spot.other_filled, spot.other_single, laps, their_sown)
  landing = boards.landing(move, seeds)
  if landing != 0 {
    one_pit_tests(
      single_after(spot.other_filled, spot.other_single, laps),
      filled_after(spot.other_filled, laps) | their_sown,
      landing - 7,
      pit,
    )
  }
}

spec fn saturated(score: Int) -> Int { max(-128, min(score, 127)) }

proof fn totals_are_right(spot: Spot, move: u8, seeds: u8) {
  require spot.can_sow(move, seeds)

  spec step = spot.sow(move, seeds, true)
  spec next = spot.board().after(move)
  claim step.move == move
    and step.lead == saturated(next.lead)
    and step.pot == 3 * (next.own() + next.other())
  claim step.own_filled < 128
    and step.own_single < 128
    and step.other_filled < 128
    and step.other_single < 128

  unfold spot.sow(move, seeds, true)
  sound_spot(spot)
  spot_by_pit(spot)
  capture_is_right(spot, move, seeds)
  route_is_right(move, seeds)
  ending_is_right(end_in(move, seeds, laps_in(move, seeds)))
  boards.pits_after(spot.board(), move)
  boards.totals_after(spot.board(), move)
}

// A step makes the move, unless the lead saturates.
proof fn step_makes_the_move(spot: Spot, move: u8, seeds: u8, has_laps: Bool) {
  require spot.can_sow(move, seeds), has_laps or seeds < lap_seeds

  spec step = spot.sow(move, seeds, has_laps)
  spec next = spot.next(step)
  claim step.move == move and next.board().pits == spot.board().after(move).pits
  claim if -infinity < step.lead < infinity {
    next.is_sound() and next.board() == spot.board().after(move)
  }

  prove step == spot.sow(move, seeds, true) by { unfold spot.sow(move, seeds, true) }

  board = spot.board()
  totals_are_right(spot, move, seeds)
  boards.pits_after(board, move)
  boards.totals_after(board, move)
  prove every pit in 0..pit_count {
    next.own[pit] == board.after(move).pits[pit]
      and has_pit(next.own_filled, pit) == (next.own[pit] > 0)
      and has_pit(next.own_single, pit) == (next.own[pit] == 1)
  } by {
    opponents_pit_is_right(spot, move, seeds, pit)
    prove next.own[pit] == spot.next_own(step, pit)
  }

  prove every pit in 0..pit_count {
    next.other[pit] == board.after(move).pits[pit + 7]
      and has_pit(next.other_filled, pit) == (next.other[pit] > 0)
      and has_pit(next.other_single, pit) == (next.other[pit] == 1)
  } by {
    movers_pit_is_right(spot, move, seeds, pit)
  }

  sets_by_pit(next.own, next.own_filled, next.own_single)
  sets_by_pit(next.other, next.other_filled, next.other_single)
  prove every place in 0..14 { next.board().pits[place] == board.after(move).pits[place] }

  prove next.board().pits == board.after(move).pits
}
