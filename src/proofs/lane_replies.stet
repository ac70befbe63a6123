// Why weighing all the replies to a move at once ends as trying them one by one would.
part of lanes

// What `Replies.weigh` makes of one reply.
spec fn Spot.weigh(self, pit: Int, is_up: Bool, has_laps: Bool) -> i8 {
  opaque

  require 0 <= pit < pit_count

  seeds = @own[pit] & 63
  is_bare = @other_filled == 0
  lone = if @other_filled == @other_single { @other_single } else { 0 }
  targets = if is_bare { routes.at_home } else { @other_single }
  bonus = if is_bare {
    if is_up { @pot -% 3 } else { @pot }
  } else if lone == bit_of(if is_up { 6 } else { 0 }) {
    @pot +% 1
  } else {
    capture_gain
  }

  gain = table_gain(pit, is_up, seeds)
  on_first_lap = if first_landing(pit, is_up, seeds) & targets != 0 {
    gain.saturating_add(bonus)
  } else {
    gain
  }

  if has_laps and second_landing(pit, is_up, seeds) & ~@other_filled != 0 {
    on_first_lap +% capture_gain
  } else {
    on_first_lap
  }
}

spec fn table_gain(pit: Int, is_up: Bool, seeds: u8) -> i8 {
  require 0 <= pit < pit_count, seeds < 64

  if is_up { routes.up_gains[pit][seeds] } else { routes.down_gains[pit][seeds] }
}

spec fn first_landing(pit: Int, is_up: Bool, seeds: u8) -> u8 {
  require 0 <= pit < pit_count, seeds < 64

  if is_up { routes.up_landings[pit][seeds] } else { routes.down_landings[pit][seeds] }
}

spec fn second_landing(pit: Int, is_up: Bool, seeds: u8) -> u8 {
  require 0 <= pit < pit_count, seeds < 64

  if is_up {
    routes.up_second_landings[pit][seeds]
  } else {
    routes.down_second_landings[pit][seeds]
  }
}

// The most that the replies from the first few pits weigh.
spec fn Spot.heaviest(self, pits: Int, has_laps: Bool) -> i8 {
  require 0 <= pits <= pit_count
  claim every pit in 0..pits {
    @weigh(pit, false, has_laps) <= result and @weigh(pit, true, has_laps) <= result
  }

  claim result == -128 or any pit in 0..pits {
    @weigh(pit, false, has_laps) == result or @weigh(pit, true, has_laps) == result
  }

  if pits == 0 { return -128 }
  max(
    @heaviest(pits - 1, has_laps),
    max(@weigh(pits - 1, false, has_laps), @weigh(pits - 1, true, has_laps)),
  )
}

spec fn Spot.capped(self, weight: i8) -> i8 {
  if @other_filled == 0 { min(weight, @pot) } else { weight }
}

spec fn Spot.best(self, has_laps: Bool) -> i8 {
  @lead.saturating_add(
    if @own_filled == 0 { i8(0) -% @pot } else { @capped(@heaviest(pit_count, has_laps)) }
  )
}

spec fn Spot.enough(self, alpha: i8, has_laps: Bool) -> i8 {
  min(@capped(@heaviest(pit_count, has_laps)), negated(alpha).saturating_sub(@lead))
}

// The replies from the first few pits that weigh enough.
spec fn Spot.good(self, pits: Int, is_up: Bool, enough: i8, has_laps: Bool) -> u8 {
  opaque

  alpha_beta.set_of(
    pits > 0 and @weigh(0, is_up, has_laps) >= enough,
    pits > 1 and @weigh(1, is_up, has_laps) >= enough,
    pits > 2 and @weigh(2, is_up, has_laps) >= enough,
    pits > 3 and @weigh(3, is_up, has_laps) >= enough,
    pits > 4 and @weigh(4, is_up, has_laps) >= enough,
    pits > 5 and @weigh(5, is_up, has_laps) >= enough,
    pits > 6 and @weigh(6, is_up, has_laps) >= enough,
  )
}

// One lane of `Replies`.
spec data Answer { best: i8, downwind: u8, upwind: u8 }

spec fn Replies.at(self, k: Lane) -> Answer {
  Answer { best: @best[k], downwind: @downwind[k], upwind: @upwind[k] }
}

spec fn Spot.answer(self, alpha: i8, has_laps: Bool) -> Answer {
  opaque

  enough = @enough(alpha, has_laps)
  Answer {
    best: @best(has_laps),
    downwind: @good(pit_count, false, enough, has_laps),
    upwind: @good(pit_count, true, enough, has_laps),
  }
}

spec fn Step.next(self, frame: Frame, k: Lane) -> Spot { frame.spot(k).next(@at(k)) }

// These two say how far the loops of `Replies.weigh` have got.

spec fn are_weighed(
  downs: [Scores; pit_count],
  ups: [Scores; pit_count],
  step: Step,
  frame: Frame,
  has_laps: Bool,
  lane: Int,
  pits: Int,
) -> Bool {
  every k in 0..lane_count {
    every pit in 0..pit_count {
      if k < lane or (k == lane and pit < pits) {
        downs[pit][k] == step.next(frame, k).weigh(pit, false, has_laps)
          and ups[pit][k] == step.next(frame, k).weigh(pit, true, has_laps)
      }
    }
  }
}

spec fn Replies.are_good(
  self,
  step: Step,
  frame: Frame,
  enough: Scores,
  has_laps: Bool,
  pits: Int,
  lane: Int,
) -> Bool {
  every k in 0..lane_count {
    @downwind[k] == step.next(frame, k).good(pits + Int(k < lane), false, enough[k], has_laps)
      and @upwind[k] == step.next(frame, k).good(pits + Int(k < lane), true, enough[k], has_laps)
  }
}

proof fn one_more_pit(spot: Spot, pit: Int, is_up: Bool, enough: i8, has_laps: Bool) {
  require 0 <= pit < pit_count
  claim spot.good(pit + 1, is_up, enough, has_laps)
    == spot.good(pit, is_up, enough, has_laps)
      +% if spot.weigh(pit, is_up, has_laps) >= enough { bit_of(pit) } else { 0 }
}

spec fn move_from(pit: Int, is_up: Bool) -> u8 {
  require 0 <= pit < pit_count
  claim is_move(result)
      and boards.pit_in(result) == pit
      and boards.goes_upwind(result) == is_up by {
    cases pit
  }

  bit_of(pit) | if is_up { 0x80 } else { 0 }
}

proof fn tables_by_pit(move: u8, seeds: u8) {
  require is_handful(move, seeds)

  spec pit = boards.pit_in(move)
  spec is_up = boards.goes_upwind(move)
  spec landing = boards.landing(move, seeds)
  spec last = if landing == 0 { 0 } else { bit_of(landing - 7) }
  spec given = boards.given(move, seeds)
  claim table_gain(pit, is_up, seeds) == boards.gain_of(move, seeds)
  claim first_landing(pit, is_up, seeds)
    == if given == 0 { routes.at_home } else if seeds < lap_seeds { last } else { 0 }
  claim second_landing(pit, is_up, seeds)
    == if boards.received(move, seeds, landing) == 2 { last } else { 0 }
}

proof fn shape_of_sowing(move: u8, seeds: u8) {
  require is_handful(move, seeds)

  spec landing = boards.landing(move, seeds)
  spec given = boards.given(move, seeds)
  spec banked = boards.banked(move, seeds)
  claim -60 <= boards.gain_of(move, seeds) <= 3
    and given >= 0
    and banked >= 0
    and given + banked <= seeds
  claim if landing != 0 {
    given >= 1 and (boards.received(move, seeds, landing) == 1) == (seeds < lap_seeds)
  }

  claim if landing != 0 {
    boards.received(move, seeds, landing) >= 1 and seeds != lap_seeds
  }

  claim if seeds >= lap_seeds { given >= 7 and boards.gain_of(move, seeds) <= -8 }
  claim (given == 1)
    == (seeds < lap_seeds and landing == if boards.goes_upwind(move) { 13 } else { 7 })
  claim if given <= 1 { given <= banked <= 1 }
}

proof fn illegal_reply_weighs_least(spot: Spot, pit: Int, is_up: Bool, has_laps: Bool) {
  require 0 <= pit < pit_count, spot.own[pit] <= Int(is_up)
  claim spot.weigh(pit, is_up, has_laps) == -128
}

proof fn opponents_row(spot: Spot) {
  require spot.is_sound()

  spec lone = if spot.other_filled == spot.other_single { spot.other_single } else { 0 }
  claim (spot.other_filled == 0) == (spot.board().other() == 0)
  claim (lone == bit_of(0)) == (spot.board().other() == 1 and spot.other[0] == 1)
  claim (lone == bit_of(6)) == (spot.board().other() == 1 and spot.other[6] == 1)
  claim every pit in 0..pit_count {
    spot.other[pit] <= spot.board().other() and spot.own[pit] <= spot.board().own()
  }

  claim spot.other_single & routes.at_home == 0
}

// What a reply adds to its player's lead, with the end of the match if it brings that.
spec fn true_gain(board: Board, move: u8) -> Int { -board.after(move).value() - board.lead }

proof fn reply_is_weighed(spot: Spot, move: u8, has_laps: Bool) {
  require spot.is_sound(),
    spot.board().allows(move),
    has_laps or spot.board().seeds(move) <= lap_seeds

  spec gain = true_gain(spot.board(), move)
  claim spot.capped(spot.weigh(boards.pit_in(move), boards.goes_upwind(move), has_laps))
    == min(gain, 127)
  claim gain > -128 and (gain <= 127 or spot.lead > 0)

  board = spot.board()
  seeds = spot.own[boards.pit_in(move)]
  landing = boards.landing(move, seeds)
  sound_spot(spot)
  spot_by_pit(spot)
  opponents_row(spot)
  prove seeds == board.seeds(move) and seeds & 63 == seeds
  tables_by_pit(move, seeds)
  shape_of_sowing(move, seeds)
  boards.pits_after(board, move)
  boards.totals_after(board, move)
  if landing != 0 {
    pit = landing - 7
    prove (bit_of(pit) & spot.other_single != 0) == has_pit(spot.other_single, pit) by bits
    prove (bit_of(pit) & ~spot.other_filled != 0) == not has_pit(spot.other_filled, pit) by bits
    prove board.pits[landing] == spot.other[pit]
  }
}

spec fn common(moves: Moves, good: Moves) -> Moves {
  Moves { downwind: moves.downwind & good.downwind, upwind: moves.upwind & good.upwind }
}

// Those of the moves that are tried, up to and including `reply`, unless that's the killer.
spec fn tried_before(moves: Moves, killer: u8, reply: u8) -> Moves {
  up_to = reply ^ (reply -% 1)
  down =
    (if is_upwind(reply) { all_pits } else { up_to }) | (if is_upwind(killer) { 0 } else { killer })
  up = (if is_upwind(reply) { up_to } else { 0 }) | (if is_upwind(killer) { killer } else { 0 })
  Moves { downwind: moves.downwind & down, upwind: moves.upwind & up }
}

spec fn tried_until(moves: Moves, killer: u8, reply: u8) -> Int {
  if reply == killer { 1 } else { tried_before(moves, killer, reply).size() }
}

spec fn are_pits(moves: Moves) -> Bool { moves.downwind < 128 and moves.upwind < 128 }

proof fn first_good_one(moves: Moves, good: Moves, killer: u8, next_killer: u8) {
  spec move = moves.first(killer)
  spec rest = moves.without(move)
  spec reply = common(moves, good).first(killer)

  require are_pits(moves), not common(moves, good).is_empty(), is_move(killer)
  require next_killer == killer or next_killer == move

  claim not moves.is_empty() and are_pits(rest) by bits
  claim if good.has(move) { reply == move and tried_until(moves, killer, reply) == 1 }
  claim if not good.has(move) {
    not common(rest, good).is_empty()
      and common(rest, good).first(next_killer) == reply
      and tried_until(rest, next_killer, reply) + 1 == tried_until(moves, killer, reply)
  }

  tried = tried_before(moves, killer, reply)
  prove tried.has(move) by bits
  alpha_beta.taking_one(tried, tried, move)
  prove if good.has(move) { reply == move } by bits
  prove if good.has(move) and reply != killer {
    tried.without(move).downwind == 0 and tried.without(move).upwind == 0
  } by bits

  prove if not good.has(move) {
    not common(rest, good).is_empty()
      and common(rest, good).first(next_killer) == reply
      and reply != killer
      and reply != next_killer
  } by bits

  prove if not good.has(move) {
    tried_before(rest, next_killer, reply).downwind == tried.without(move).downwind
  } by bits

  prove if not good.has(move) {
    tried_before(rest, next_killer, reply).upwind == tried.without(move).upwind
  } by bits
}

spec fn after_replies(tally: Tally, killer: u8, nodes: Int) -> Tally {
  Tally { killers: tally.killers.with_item_at(1, killer), nodes_left: tally.nodes_left - nodes }
}

proof fn none_is_better(board: Board, moves: Moves, alpha: Int, beta: Int, tally: Tally) {
  require are_pits(moves), alpha < beta
  require every move: u8 {
    if moves.has(move) { -board.after(move).value() <= alpha }
  }

  decreases moves.downwind + moves.upwind
  claim try_moves(board, moves, 1, alpha, beta, tally) == Outcome {
    score: alpha,
    tally: Tally { ..tally, nodes_left: tally.nodes_left - moves.size() },
  }

  if moves.is_empty() { return }

  move = moves.first(tally.killers[1])
  alpha_beta.taking_one(moves, moves, move)
  none_is_better(board, moves.without(move), alpha, beta, Tally {
    ..tally,
    nodes_left: tally.nodes_left - 1,
  })
}

// The good replies are those that get to `target`, which is beta, or else the best that any gets.
spec fn are_the_good(board: Board, moves: Moves, good: Moves, target: Int, beta: Int) -> Bool {
  every move: u8 {
    if moves.has(move) {
      good.has(move) == (-board.after(move).value() >= target)
        and (target == beta or -board.after(move).value() <= target)
    }
  }
}

proof fn last_replies(
  board: Board,
  moves: Moves,
  good: Moves,
  target: Int,
  alpha: Int,
  beta: Int,
  tally: Tally,
) {
  spec killer = tally.killers[1]
  spec reply = common(moves, good).first(killer)

  require are_pits(moves), not common(moves, good).is_empty(), is_move(killer)
  require alpha < beta, target <= beta, are_the_good(board, moves, good, target, beta)
  decreases moves.downwind + moves.upwind

  spec outcome = try_moves(board, moves, 1, alpha, beta, tally)
  claim outcome.score == max(alpha, target)
  claim outcome.tally == after_replies(
    tally,
    if target > alpha { reply } else { killer },
    if target == beta { tried_until(moves, killer, reply) } else { moves.size() },
  )

  move = moves.first(killer)
  tried = try_move(board, move, 0, alpha, beta, tally)
  next = tried.noted(move, 1, alpha)
  first_good_one(moves, good, killer, next.killers[1])
  alpha_beta.taking_one(moves, moves, move)
  prove next == after_replies(tally, if tried.score > alpha { move } else { killer }, 1)
  prove outcome == try_moves(board, moves.without(move), 1, max(alpha, tried.score), beta, next)
  if not good.has(move) {
    last_replies(board, moves.without(move), good, target, max(alpha, tried.score), beta, next)
  } else if target < beta {
    none_is_better(board, moves.without(move), max(alpha, target), beta, next)
  }
}

// What a byte's score or bound stands for.
spec fn lifted(score: i8) -> Int {
  if score <= -infinity { -unbounded } else if score >= infinity { unbounded } else { score }
}

// Two scores have the same effect between these bounds.
spec fn act_alike(one: Int, other: Int, alpha: Int, beta: Int) -> Bool {
  min(beta, max(alpha, one)) == min(beta, max(alpha, other))
}

spec fn Spot.has_few_seeds(self) -> Bool {
  every pit in 0..pit_count { @own[pit] <= lap_seeds }
}

proof fn good_has(spot: Spot, move: u8, enough: i8, has_laps: Bool) {
  require is_move(move)

  spec good = Moves {
    downwind: spot.good(pit_count, false, enough, has_laps),
    upwind: spot.good(pit_count, true, enough, has_laps),
  }

  claim good.has(move)
    == (spot.weigh(boards.pit_in(move), boards.goes_upwind(move), has_laps) >= enough)

  is_up = boards.goes_upwind(move)
  set_has(
    move,
    spot.weigh(0, is_up, has_laps) >= enough,
    spot.weigh(1, is_up, has_laps) >= enough,
    spot.weigh(2, is_up, has_laps) >= enough,
    spot.weigh(3, is_up, has_laps) >= enough,
    spot.weigh(4, is_up, has_laps) >= enough,
    spot.weigh(5, is_up, has_laps) >= enough,
    spot.weigh(6, is_up, has_laps) >= enough,
  )
}

proof fn set_has(move: u8, a: Bool, b: Bool, c: Bool, d: Bool, e: Bool, f: Bool, g: Bool) {
  require is_move(move)
  claim (alpha_beta.set_of(a, b, c, d, e, f, g) & move & 0x7f != 0) == match boards.pit_in(move) {
    0 => a
    1 => b
    2 => c
    3 => d
    4 => e
    5 => f
    else => g
  } by bits
}

proof fn common_has(moves: Moves, good: Moves, move: u8) {
  claim if moves.has(move) and good.has(move) { not common(moves, good).is_empty() } by bits
}

proof fn answer_finds_the_good(spot: Spot, alpha: i8, has_laps: Bool) {
  spec answer = spot.answer(alpha, has_laps)
  spec good = Moves { downwind: answer.downwind, upwind: answer.upwind }
  spec beta = -lifted(alpha)
  spec target = min(beta, spot.lead + spot.capped(spot.heaviest(pit_count, has_laps)))

  require spot.is_sound(), spot.own_filled != 0, has_laps or spot.has_few_seeds()
  require alpha < infinity, alpha > -infinity or answer.best < infinity

  claim are_the_good(spot.board(), legal(spot.board()), good, target, beta)
  claim not common(legal(spot.board()), good).is_empty()
  claim answer.best == saturated(spot.lead + spot.capped(spot.heaviest(pit_count, has_laps)))

  board = spot.board()
  heaviest = spot.heaviest(pit_count, has_laps)
  enough = spot.enough(alpha, has_laps)
  sound_spot(spot)
  spot_by_pit(spot)
  alpha_beta.legal_moves_are_allowed(board)
  prove every move: u8 {
    if legal(board).has(move) {
      heaviest > -128
        and good.has(move) == (-board.after(move).value() >= target)
        and (target == beta or -board.after(move).value() <= target)
    }
  } by {
    reply_is_weighed(spot, move, has_laps)
    good_has(spot, move, enough, has_laps)
  }

  prove legal(board).has(legal(board).first(0))
  prove every pit in 0..pit_count {
    every is_up: Bool {
      if spot.weigh(pit, is_up, has_laps) == heaviest { not common(legal(board), good).is_empty() }
    }
  } by {
    if spot.own[pit] <= Int(is_up) { illegal_reply_weighs_least(spot, pit, is_up, has_laps) }
    good_has(spot, move_from(pit, is_up), enough, has_laps)
    common_has(legal(board), good, move_from(pit, is_up))
  }
}

// What `Replies.settle` makes of an answer: the killer of level 1, and the nodes that it visits.
spec fn Spot.reply(self, answer: Answer, killer: u8) -> u8 {
  first_of(answer.downwind & @own_filled, answer.upwind & @own_filled & ~@own_single, killer)
}

spec fn Spot.next_killer(self, answer: Answer, killer: u8, alpha_above: i8) -> u8 {
  if @own_filled != 0 and answer.best > alpha_above { @reply(answer, killer) } else { killer }
}

spec fn Spot.leaves(self, answer: Answer, killer: u8, alpha: i8) -> Int {
  claim 0 <= result <= 16

  moves = Moves { downwind: @own_filled, upwind: @own_filled & ~@own_single }
  if @own_filled == 0 { return 0 }
  if negated(answer.best) <= alpha { return tried_until(moves, killer, @reply(answer, killer)) }
  moves.size()
}

proof fn answer_is_right(
  board: Board,
  move: u8,
  next: Spot,
  alpha: i8,
  alpha_above: i8,
  has_laps: Bool,
  tally: Tally,
) {
  spec answer = next.answer(alpha, has_laps)
  spec score = negated(answer.best)
  spec killer = tally.killers[1]

  require next.is_sound(), next.board() == board.after(move), has_laps or next.has_few_seeds()
  require lifted(alpha) < -lifted(alpha_above),
    clash(score, alpha, alpha_above) > -infinity,
    is_move(killer)

  spec tried = try_move(board, move, 1, lifted(alpha), -lifted(alpha_above), tally)
  claim act_alike(tried.score, lifted(score), lifted(alpha), -lifted(alpha_above))
  claim tried.tally == after_replies(
    tally,
    next.next_killer(answer, killer, alpha_above),
    next.leaves(answer, killer, alpha) + 1,
  )
  claim is_move(next.next_killer(answer, killer, alpha_above))

  sound_spot(next)
  if next.own_filled == 0 { return }

  moves = legal(next.board())
  good = Moves { downwind: answer.downwind, upwind: answer.upwind }
  target = min(-lifted(alpha), next.lead + next.capped(next.heaviest(pit_count, has_laps)))
  answer_finds_the_good(next, alpha, has_laps)
  taking_the_first(common(moves, good).downwind, common(moves, good).upwind, killer)
  prove next.reply(answer, killer) == common(moves, good).first(killer)
  last_replies(next.board(), moves, good, target, lifted(alpha_above), -lifted(alpha), Tally {
    ..tally,
    nodes_left: tally.nodes_left - 1,
  })
}
