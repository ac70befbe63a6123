// The steps of the search, each of which is one loop over all the lanes.
//
// A lane that isn't taking part in a step still computes it, on whatever its bytes hold, and the
// result is dropped. That's why the arithmetic wraps. In a lane that is taking part, only a score
// can leave its range. Scores saturate, and `Control.extreme` records it if that could matter.
part of lanes

// The board and the search's state at one level, which is the number of moves left to look at.
data Frame {
  own: [Row; pit_count] = [zeros; pit_count],
  other: [Row; pit_count] = [zeros; pit_count],

  // The pits that have any seeds, and those that have just one.
  own_filled: Row = zeros,
  own_single: Row = zeros,
  other_filled: Row = zeros,
  other_single: Row = zeros,

  // The evaluation, leaving out the seeds that were in the barns before the search.
  lead: Scores = no_scores,

  // What the seeds in the pits would gain by going to their owners' barns.
  pot: Scores = no_scores,

  // A frame needs no beta, as that's minus the alpha of the level above.
  alpha: Scores = [at_root; lane_count],

  // The moves that are still to be tried, and the one that's being tried.
  downwind: Row = zeros,
  upwind: Row = zeros,
  move: Row = zeros,
  killer: Row = zeros,
}

data Control {
  level: Row = zeros,           // the level at which each lane is waiting
  value: Scores = no_scores,    // the score that it brought there from below
  nodes: Row = zeros,           // those visited since `nodes_left` was last brought up to date
  extreme: Scores = no_scores,  // -infinity or less, if a score may have been out of range
  killer: Row = zeros,          // the killer of level 1, which has no frame
  nodes_left: [i32; lane_count] = [0; lane_count],
}

// A move, and the position after it as the next player sees it, apart from the counts in the pits.
data Step {
  move: Row = zeros,
  seeds: Row = zeros,
  ending: Row = zeros,
  laps: Row = zeros,
  sown: Row = zeros,
  own_filled: Row = zeros,
  own_single: Row = zeros,
  other_filled: Row = zeros,
  other_single: Row = zeros,
  lead: Scores = no_scores,
  pot: Scores = no_scores,
}

// The best score among the replies to a step, and the replies that would end the search for it.
data Replies { best: Scores = no_scores, downwind: Row = zeros, upwind: Row = zeros }

inline fn is_upwind(move: u8) -> Bool { i8.wrap(move) < 0 }
inline fn negated(score: i8) -> i8 { i8(0).saturating_sub(score) }
inline fn size_of(pits: u8) -> u8 { u8.wrap(pits.count_ones()) }
inline fn lowest(pits: u8) -> u8 { pits & (u8(0) -% pits) }

// The move of a set that the engine tries first.
inline fn first_of(downwind: u8, upwind: u8, killer: u8) -> u8 {
  in_order = if downwind == 0 { lowest(upwind) | upwind_flag } else { lowest(downwind) }
  up_killer = if is_upwind(killer) { killer } else { 0 }
  if (upwind & up_killer) | (downwind & (killer ^ up_killer)) != 0 { killer } else { in_order }
}

// A tree of choices has a shorter wait than a chain.
inline fn seeds_at(pits: [Row; pit_count], k: Lane, move: u8) -> u8 {
  of_0_1 = if move & 0x40 != 0 { pits[0][k] } else { pits[1][k] }
  of_2_3 = if move & 0x10 != 0 { pits[2][k] } else { pits[3][k] }
  of_4_5 = if move & 0x04 != 0 { pits[4][k] } else { pits[5][k] }
  of_0_to_3 = if move & 0x60 != 0 { of_0_1 } else { of_2_3 }
  of_4_to_6 = if move & 0x01 != 0 { pits[6][k] } else { of_4_5 }
  if move & 0x78 != 0 { of_0_to_3 } else { of_4_to_6 }
}

inline fn start_of(move: u8) -> u8 {
  if is_upwind(move) { routes.up_starts[move & 63] } else { routes.down_starts[move & 63] }
}

// A saturated score compares as the true one would with any bound but an infinite one. This is
// -infinity or less if it meets such a bound.
inline fn clash(score: i8, alpha: i8, alpha_above: i8) -> i8 {
  min(max(score, alpha), max(negated(score), alpha_above))
}

// Takes the next move of each lane that's at this level.
inline fn Step.choose(edit self, control: Control, edit frame: Frame, level: u8) {
  claim every k in 0..lane_count { chose(old frame, frame, self, control.level[k] == level, k) }

  for k in 0..lane_count {
    is_here = control.level[k] == level
    move = first_of(frame.downwind[k], frame.upwind[k], frame.killer[k])
    @move[k] = move
    @seeds[k] = seeds_at(frame.own, k, move)
    if is_here & (not is_upwind(move)) { frame.downwind[k] -%= move }
    if is_here & is_upwind(move) { frame.upwind[k] -%= move & all_pits }
  }
}

// Works out where the move leads. Few sowings go right round, so most calls can leave that out.
inline fn Step.sow(edit self, frame: Frame, has_laps: Bool) {
  claim every k in 0..lane_count {
    @at(k) == frame.spot(k).sow((old @move)[k], (old @seeds)[k], has_laps)
  }

  for k in 0..lane_count {
    invariant every j in 0..k { @at(j) == frame.spot(j).sow(@move[j], @seeds[j], has_laps) }

    move = @move[k]
    var mine = frame.own_filled[k] & ~move, my_single = frame.own_single[k] & ~move
    var theirs = frame.other_filled[k], their_single = frame.other_single[k]
    var seeds = @seeds[k], pot = frame.pot[k], laps = u8(0), lap_loss = i8(0)
    if has_laps {
      for _ in 0..2 {
        if seeds >= lap_seeds {
          laps +%= 1
          seeds -%= if is_upwind(move) { 14 } else { 15 }
          lap_loss +%= if is_upwind(move) { 14 } else { 11 }
          pot -%= if is_upwind(move) { 0 } else { 3 }
          my_single = mine ^ all_pits
          their_single = theirs ^ all_pits
          mine = all_pits
          theirs = all_pits
        }
      }
    }

    // The mover's pits that come before this one on the route aren't sown.
    end = start_of(move) +% seeds
    before = if is_upwind(move) { move ^ (move -% 1) ^ 0x01 } else { (u8(0) -% move) ^ 0x40 }
    sown = routes.own_passed[end & 63] ^ (before & all_pits)
    their_sown = routes.other_sown[end & 63]
    captured = routes.last_sown[end & 63] & their_single
    ending = if captured != 0 { end +% routes.with_capture } else { end }

    @ending[k] = ending
    @laps[k] = laps
    @sown[k] = sown
    @own_filled[k] = (theirs | their_sown) & ~captured
    @own_single[k] = (their_sown & ~theirs) | (~their_sown & their_single)
    @other_filled[k] = mine | sown
    @other_single[k] = (sown & ~mine) | (~sown & my_single)
    @lead[k] = (lap_loss -% routes.gains[ending & 63]).saturating_sub(frame.lead[k])
    @pot[k] = pot -% routes.pot_losses[ending & 63]
  }
}

// The seeds that the next player has in a pit.
inline fn Step.own(self, frame: Frame, pit: Int, k: Lane) -> u8 {
  frame.other[pit][k] +% routes.other_changes[pit][@ending[k] & 63] +% @laps[k]
}

// Moves the lanes at this level down to the next, unless their move ends the match.
inline fn Step.enter(
  self,
  edit control: Control,
  above: Frame,
  edit from: Frame,
  edit to: Frame,
  level: u8,
) {
  claim every k in 0..lane_count {
    view(control, from, k) == view(old control, old from, k).entered(@at(k), above.alpha[k], level)
      and to.cell(k)
        == if (old control).level[k] == level {
          (old to).cell(k).entered(@next(old from, k), above.alpha[k])
        } else {
          (old to).cell(k)
        }
  }

  for pit in 0..pit_count {
    invariant @has_moved_pits(from, control, level, true, (old to).own, to.own, pit, 0)

    for k in 0..lane_count {
      invariant @has_moved_pits(from, control, level, true, (old to).own, to.own, pit, k)

      prove @own(from, pit, k) == @next(from, k).own[pit]
      seeds = @own(from, pit, k)
      if control.level[k] == level { to.own[pit][k] = seeds }
    }
  }

  for pit in 0..pit_count {
    for k in 0..lane_count {
      invariant @has_moved_pits(from, control, level, false, (old to).other, to.other, pit, k)

      kept = if @move[k] & bit_of(pit) != 0 { 0 } else { from.own[pit][k] }
      added = if pit == 0 { @sown[k] >> 6 } else { routes.is_in_set[pit][@sown[k] & 63] }
      prove kept +% added +% @laps[k] == @next(from, k).other[pit] by { cases pit }
      if control.level[k] == level { to.other[pit][k] = kept +% added +% @laps[k] }
    }
  }

  for k in 0..lane_count {
    invariant every j in 0..k {
      view(control, from, j)
          == view(old control, old from, j).entered(@at(j), above.alpha[j], level)
        and to.cell(j)
          == if (old control).level[j] == level {
            (old to).cell(j).entered(@next(old from, j), above.alpha[j])
          } else {
            (old to).cell(j)
          }
    }

    prove column(to.own, k)
      == if control.level[k] == level { @next(old from, k).own } else { column((old to).own, k) }
    prove column(to.other, k)
      == if control.level[k] == level {
        @next(old from, k).other
      } else {
        column((old to).other, k)
      }

    is_over = @own_filled[k] == 0
    final = @pot[k].saturating_sub(@lead[k])
    final_clash = if is_over { clash(final, from.alpha[k], above.alpha[k]) } else { 0 }
    if control.level[k] == level {
      from.move[k] = @move[k]
      to.own_filled[k] = @own_filled[k]
      to.own_single[k] = @own_single[k]
      to.other_filled[k] = @other_filled[k]
      to.other_single[k] = @other_single[k]
      to.lead[k] = @lead[k]
      to.pot[k] = @pot[k]
      to.alpha[k] = max(above.alpha[k], -infinity)
      to.downwind[k] = @own_filled[k]
      to.upwind[k] = @own_filled[k] & ~@own_single[k]
      control.value[k] = final
      control.extreme[k] =
        min(min(control.extreme[k], final_clash), min(@lead[k], negated(@lead[k])))
      control.nodes[k] +%= 1
      control.level[k] = if is_over { level } else { level -% 1 }
    }
  }
}

// Takes in the scores that have come up to this level, and sends on the lanes that are done here.
inline fn rise(edit control: Control, above: Frame, edit frame: Frame, level: u8) {
  claim every k in 0..lane_count {
    view(control, frame, k) == view(old control, old frame, k).risen(above.alpha[k], level)
  }

  for k in 0..lane_count {
    is_here = control.level[k] == level
    is_root = frame.alpha[k] == at_root
    is_better = is_here & (not is_root) & (control.value[k] > frame.alpha[k])
    alpha = if is_better { control.value[k] } else { frame.alpha[k] }
    killer = if is_better { frame.move[k] } else { frame.killer[k] }
    is_cut = alpha >= negated(above.alpha[k])
    is_done = is_here & (is_cut | (frame.downwind[k] | frame.upwind[k] == 0))
    frame.alpha[k] = alpha
    frame.killer[k] = if is_done & is_root { first_killer } else { killer }
    if is_done {
      control.value[k] = negated(alpha)
      control.level[k] = level +% 1
    }
  }
}

// Scores all 14 replies to a step from level 2, without making them.
inline fn Replies.weigh(edit self, step: Step, frame: Frame, has_laps: Bool) {
  proved require @downwind == zeros and @upwind == zeros
  claim every k in 0..lane_count {
    @at(k) == step.next(frame, k).answer(frame.alpha[k], has_laps)
  }

  var downs = [no_scores; pit_count], ups = [no_scores; pit_count]

  // The compiler only uses AVX-512 in a function that has a row as a plain local, like this one.
  var enough = [i8(0); lane_count]
  for k in 0..lane_count {
    invariant are_weighed(downs, ups, step, frame, has_laps, k, 0)
    invariant every j in 0..k {
      @best[j] == step.next(frame, j).best(has_laps)
        and enough[j] == step.next(frame, j).enough(frame.alpha[j], has_laps)
    }

    // A reply ends the match if it sows nothing in a bare row, or captures the last seed from the
    // first pit that it reaches. It then gains the pot, which is scored as a kind of capture.
    pot = step.pot[k]
    is_bare = step.other_filled[k] == 0
    lone = if step.other_filled[k] == step.other_single[k] { step.other_single[k] } else { 0 }
    targets = if is_bare { routes.at_home } else { step.other_single[k] }
    down_bonus = if is_bare { pot } else if lone == bit_of(0) { pot +% 1 } else { capture_gain }
    up_bonus = if is_bare { pot -% 3 } else if lone == bit_of(6) { pot +% 1 } else { capture_gain }

    var most = i8.min_value()
    for pit in 0..pit_count {
      invariant are_weighed(downs, ups, step, frame, has_laps, k, pit)
      invariant most == step.next(frame, k).heaviest(pit, has_laps)

      prove step.own(frame, pit, k) == step.next(frame, k).own[pit]
      seeds = step.own(frame, pit, k) & 63
      var down = routes.down_gains[pit][seeds], up = routes.up_gains[pit][seeds]
      if routes.down_landings[pit][seeds] & targets != 0 { down = down.saturating_add(down_bonus) }
      if routes.up_landings[pit][seeds] & targets != 0 { up = up.saturating_add(up_bonus) }
      if has_laps {
        empty = ~step.other_filled[k]
        if routes.down_second_landings[pit][seeds] & empty != 0 { down +%= capture_gain }
        if routes.up_second_landings[pit][seeds] & empty != 0 { up +%= capture_gain }
      }

      prove down == step.next(frame, k).weigh(pit, false, has_laps)

      prove up == step.next(frame, k).weigh(pit, true, has_laps)

      downs[pit][k] = down
      ups[pit][k] = up
      most = max(most, max(down, up))
    }

    // A seed that goes to the barn as the match ends is part of the pot, so it mustn't count twice.
    most = if is_bare { min(most, pot) } else { most }
    @best[k] =
      step.lead[k].saturating_add(if step.own_filled[k] == 0 { i8(0) -% pot } else { most })
    enough[k] = min(most, negated(frame.alpha[k]).saturating_sub(step.lead[k]))
  }

  for pit in 0..pit_count {
    invariant @are_good(step, frame, enough, has_laps, pit, 0)

    for k in 0..lane_count {
      proof one_more_pit(step.next(frame, k), pit, false, enough[k], has_laps)
      proof one_more_pit(step.next(frame, k), pit, true, enough[k], has_laps)
      if downs[pit][k] >= enough[k] { @downwind[k] +%= bit_of(pit) }
      if ups[pit][k] >= enough[k] { @upwind[k] +%= bit_of(pit) }
    }
  }

  prove every k in 0..lane_count {
    @at(k) == step.next(frame, k).answer(frame.alpha[k], has_laps)
  }
}

// Leaves the killers, the count of nodes and alpha as trying the replies one by one would have.
inline fn Replies.settle(self, step: Step, edit control: Control, above: Frame, edit frame: Frame) {
  claim every k in 0..lane_count {
    view(control, frame, k)
      == view(old control, old frame, k).settled(step.at(k), @at(k), above.alpha[k])
  }

  for k in 0..lane_count {
    invariant every j in 0..k {
      view(control, frame, j)
        == view(old control, old frame, j).settled(step.at(j), @at(j), above.alpha[j])
    }

    invariant every j in k..lane_count {
      view(control, frame, j) == view(old control, old frame, j)
    }

    is_here = control.level[k] == 2
    alpha = frame.alpha[k]
    killer = control.killer[k]
    downwind = step.own_filled[k]
    upwind = downwind & ~step.own_single[k]
    reply = first_of(@downwind[k] & downwind, @upwind[k] & upwind, killer)
    score = negated(@best[k])
    if is_here & (downwind != 0) & (@best[k] > above.alpha[k]) { control.killer[k] = reply }

    // A cut-off comes after the killer, and after the moves up to the reply that makes it.
    is_cut = score <= alpha
    up_to = reply ^ (reply -% 1)
    tried_down = (if is_upwind(reply) { all_pits } else { up_to })
      | (if is_upwind(killer) { 0 } else { killer })
    tried_up =
      (if is_upwind(reply) { up_to } else { 0 }) | (if is_upwind(killer) { killer } else { 0 })
    tried = size_of(downwind & (if is_cut { tried_down } else { 255 }))
      +% size_of(upwind & (if is_cut { tried_up } else { 255 }))
    leaves = if is_cut & (reply == killer) & (downwind != 0) { 1 } else { tried }
    proof counts_of_replies(step.next(frame, k), @at(k), killer, alpha, reply, leaves)

    if is_here & (alpha != at_root) & (not is_cut) {
      frame.alpha[k] = score
      frame.killer[k] = step.move[k]
    }

    if is_here {
      control.nodes[k] +%= leaves +% 1
      lead = min(step.lead[k], negated(step.lead[k]))
      control.extreme[k] = min(min(control.extreme[k], lead), clash(score, alpha, above.alpha[k]))
    }
  }
}

// The kinds of move that the killer of level 1 is sure to refute, given the kinds that reach its
// pit. It would gain at least its table's value, so only a move that gains enough could beat alpha.
inline fn refuted_kinds(control: Control, frame: Frame, edit downwind: Row, edit upwind: Row) {
  claim every k in 0..lane_count {
    downwind[k] == frame.spot(k).refuted_kinds(false, frame.alpha[k], control.killer[k])
      and upwind[k] == frame.spot(k).refuted_kinds(true, frame.alpha[k], control.killer[k])
  }

  for k in 0..lane_count {
    invariant every j in 0..k {
      downwind[j] == frame.spot(j).refuted_kinds(false, frame.alpha[j], control.killer[j])
        and upwind[j] == frame.spot(j).refuted_kinds(true, frame.alpha[j], control.killer[j])
    }

    killer = control.killer[k]
    seeds = seeds_at(frame.other, k, killer)
    slack = frame.alpha[k].saturating_sub(frame.lead[k])
    unsown = gain_limit(killer, seeds, slack)
    sown = gain_limit(killer, seeds +% 1, slack)
    down_reach = routes.down_reaching[killer & 63]
    up_reach = routes.up_reaching[killer & 63]
    down = (routes.down_kinds_within[sown] & down_reach)
      | (routes.down_kinds_within[unsown] & ~down_reach)
    up = (routes.up_kinds_within[sown] & up_reach) | (routes.up_kinds_within[unsown] & ~up_reach)

    // Captures and laps are left to the search.
    is_simple = (seeds < lap_seeds - 1) & (frame.alpha[k] != at_root)
    downwind[k] = if is_simple { down & ~(frame.other_single[k] & ~routes.in_barn) } else { 0 }
    upwind[k] = if is_simple { up & ~frame.other_single[k] } else { 0 }
  }
}

// The most that a move may gain and still be refuted by this killer, as an index for the tables.
inline fn gain_limit(killer: u8, seeds: u8, slack: i8) -> u8 {
  limit = slack.saturating_add(routes.gains[(start_of(killer) +% seeds) & 63])
  is_legal = seeds > killer >> 7
  held = if is_legal { max(limit, routes.lowest_limit) } else { routes.lowest_limit }
  u8.wrap(min(held, routes.highest_limit)) & 63
}

// At level 2, passes over the next moves for as long as they're sure to be refuted at once, which
// takes two nodes each and changes nothing else. Then sends on the lanes that are done.
inline fn pass_refuted(edit control: Control, above: Frame, edit frame: Frame) {
  claim every k in 0..lane_count {
    view(control, frame, k) == view(old control, old frame, k).passed(above.alpha[k])
  }

  var down_kinds = zeros, up_kinds = zeros
  refuted_kinds(control, frame, edit down_kinds, edit up_kinds)
  for k in 0..lane_count {
    invariant every j in 0..k {
      view(control, frame, j) == view(old control, old frame, j).passed(above.alpha[j])
    }

    invariant every j in k..lane_count {
      view(control, frame, j) == view(old control, old frame, j)
    }

    var refuted_down = u8(0), refuted_up = u8(0)
    for pit in 0..pit_count {
      invariant refuted_down == frame.spot(k).of_kinds(pit, false, down_kinds[k])
      invariant refuted_up == frame.spot(k).of_kinds(pit, true, up_kinds[k])

      proof one_more_kind(frame.spot(k), pit, false, down_kinds[k])
      proof one_more_kind(frame.spot(k), pit, true, up_kinds[k])
      seeds = frame.own[pit][k] & 63
      if routes.down_kinds[pit][seeds] & down_kinds[k] != 0 { refuted_down +%= bit_of(pit) }
      if routes.up_landings[pit][seeds] & up_kinds[k] != 0 { refuted_up +%= bit_of(pit) }
    }

    spec refuted = Moves { downwind: refuted_down, upwind: refuted_up }
    prove refuted == frame.spot(k).refuted(frame.alpha[k], control.killer[k])
    proof all_are_passed(frame.cell(k).moves(), refuted)
    is_here = control.level[k] == 2
    is_cut = frame.alpha[k] >= negated(above.alpha[k])
    open_down = frame.downwind[k] & ~refuted_down
    open_up = frame.upwind[k] & ~refuted_up
    may_pass = is_here & (not is_cut)
    passed_down = if may_pass { below(open_down, frame.downwind[k]) } else { 0 }
    passed_up = if may_pass & (open_down == 0) { below(open_up, frame.upwind[k]) } else { 0 }
    frame.downwind[k] ^= passed_down
    frame.upwind[k] ^= passed_up
    passed = size_of(passed_down) +% size_of(passed_up)
    control.nodes[k] +%= passed +% passed

    is_done = is_here & (is_cut | (open_down | open_up == 0))
    if is_done & (frame.alpha[k] == at_root) { frame.killer[k] = first_killer }
    if is_done {
      control.value[k] = negated(frame.alpha[k])
      control.level[k] = 3
    }
  }
}

// The pits that come before the first of `open`, or all of them if it's empty.
inline fn below(open: u8, pits: u8) -> u8 { pits & ~open & (open -% 1) }
