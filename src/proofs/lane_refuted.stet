// Why the moves that `pass_refuted` passes over would each have been refuted in two nodes.
part of lanes

// What `refuted_kinds` gives for one direction.
spec fn Spot.refuted_kinds(self, is_up: Bool, alpha: i8, killer: u8) -> u8 {
  opaque

  seeds = seeds_in(@other, killer)
  slack = alpha.saturating_sub(@lead)
  if seeds >= lap_seeds - 1 or alpha == at_root { return 0 }
  sown = kinds_within(is_up, gain_limit(killer, seeds +% 1, slack))
  unsown = kinds_within(is_up, gain_limit(killer, seeds, slack))
  harmless(is_up, sown, unsown, reaching(is_up, killer), @other_single)
}

spec fn harmless(is_up: Bool, sown: u8, unsown: u8, reach: u8, single: u8) -> u8 {
  ((sown & reach) | (unsown & ~reach)) & ~(if is_up { single } else { single & ~routes.in_barn })
}

// What `seeds_at` gives.
spec fn seeds_in(pits: [u8; pit_count], move: u8) -> u8 {
  claim if is_move(move) { result == pits[boards.pit_in(move)] } by { cases boards.pit_in(move) }

  if move & 0x78 == 0 {
    return if move & 0x01 != 0 { pits[6] } else if move & 0x04 != 0 { pits[4] } else { pits[5] }
  }

  if move & 0x60 == 0 {
    return if move & 0x10 != 0 { pits[2] } else { pits[3] }
  }

  if move & 0x40 != 0 { pits[0] } else { pits[1] }
}

spec fn reaching(is_up: Bool, killer: u8) -> u8 {
  if is_up { routes.up_reaching[killer & 63] } else { routes.down_reaching[killer & 63] }
}

spec fn kinds_within(is_up: Bool, limit: u8) -> u8 {
  if is_up { routes.up_kinds_within[limit & 63] } else { routes.down_kinds_within[limit & 63] }
}

spec fn kind_of(pit: Int, is_up: Bool, seeds: u8) -> u8 {
  require 0 <= pit < pit_count

  if is_up { routes.up_landings[pit][seeds & 63] } else { routes.down_kinds[pit][seeds & 63] }
}

// Those of the first few pits whose moves are of these kinds.
spec fn Spot.of_kinds(self, pits: Int, is_up: Bool, kinds: u8) -> u8 {
  opaque

  alpha_beta.set_of(
    pits > 0 and kind_of(0, is_up, @own[0]) & kinds != 0,
    pits > 1 and kind_of(1, is_up, @own[1]) & kinds != 0,
    pits > 2 and kind_of(2, is_up, @own[2]) & kinds != 0,
    pits > 3 and kind_of(3, is_up, @own[3]) & kinds != 0,
    pits > 4 and kind_of(4, is_up, @own[4]) & kinds != 0,
    pits > 5 and kind_of(5, is_up, @own[5]) & kinds != 0,
    pits > 6 and kind_of(6, is_up, @own[6]) & kinds != 0,
  )
}

proof fn one_more_kind(spot: Spot, pit: Int, is_up: Bool, kinds: u8) {
  require 0 <= pit < pit_count
  claim spot.of_kinds(pit + 1, is_up, kinds)
    == spot.of_kinds(pit, is_up, kinds)
      +% if kind_of(pit, is_up, spot.own[pit]) & kinds != 0 { bit_of(pit) } else { 0 }
}

spec fn Spot.refuted(self, alpha: i8, killer: u8) -> Moves {
  Moves {
    downwind: @of_kinds(pit_count, false, @refuted_kinds(false, alpha, killer)),
    upwind: @of_kinds(pit_count, true, @refuted_kinds(true, alpha, killer)),
  }
}

// The moves that come before the first that isn't refuted.
spec fn passed(moves: Moves, refuted: Moves) -> Moves {
  open_down = moves.downwind & ~refuted.downwind
  Moves {
    downwind: below(open_down, moves.downwind),
    upwind: if open_down == 0 { below(moves.upwind & ~refuted.upwind, moves.upwind) } else { 0 },
  }
}

spec fn unpassed(moves: Moves, refuted: Moves) -> Moves {
  Moves {
    downwind: moves.downwind ^ passed(moves, refuted).downwind,
    upwind: moves.upwind ^ passed(moves, refuted).upwind,
  }
}

spec fn is_kind(kind: u8) -> Bool { kind is 1 | 2 | 4 | 8 | 16 | 32 | 64 | 128 }

spec fn gain_of_kind(is_up: Bool, kind: u8) -> Int {
  if kind == routes.at_home {
    return if is_up { -5 } else { 0 }
  }

  if is_up {
    2 * boards.pit_in(kind) - 19
  } else if kind == routes.in_barn {
    3
  } else {
    1 - 2 * boards.pit_in(kind)
  }
}

// Whether a sowing of this kind puts a seed in one of the opponent's pits.
spec fn kind_reaches(is_up: Bool, kind: u8, pit: Int) -> Bool {
  kind != routes.at_home
    and if is_up {
      pit >= boards.pit_in(kind)
    } else {
      kind != routes.in_barn and pit <= boards.pit_in(kind)
    }
}

proof fn kind_is_right(move: u8, seeds: u8, pit: Int) {
  spec is_up = boards.goes_upwind(move)
  spec kind = kind_of(boards.pit_in(move), is_up, seeds)
  spec landing = boards.landing(move, seeds)

  require is_handful(move, seeds), 0 <= pit < pit_count, kind != 0

  claim is_kind(kind) and boards.gain_of(move, seeds) == gain_of_kind(is_up, kind)
  claim boards.received(move, seeds, pit + 7) == Int(kind_reaches(is_up, kind, pit))
  claim if landing != 0 {
    kind == bit_of(landing - 7)
      and (is_up or kind != routes.in_barn)
      and boards.received(move, seeds, landing) == 1
  }

  prove seeds < lap_seeds
}

proof fn reach_is_right(is_up: Bool, kind: u8, killer: u8) {
  require is_kind(kind), is_move(killer)
  claim (kind & reaching(is_up, killer) != 0) == kind_reaches(is_up, kind, boards.pit_in(killer))
}

spec fn limit_at(index: u8) -> Int {
  if index & 63 < 32 { index & 63 } else { (index & 63) - 64 }
}

proof fn within_is_right(is_up: Bool, kind: u8, index: u8) {
  require is_kind(kind), kind & kinds_within(is_up, index) != 0
  claim -32 < gain_of_kind(is_up, kind) <= limit_at(index)
}

proof fn limit_is_right(killer: u8, seeds: u8, slack: i8) {
  spec limit = limit_at(gain_limit(killer, seeds, slack))

  require is_move(killer), seeds < lap_seeds, limit > -32

  claim is_handful(killer, seeds)
    and slack > -128
    and limit <= slack + boards.gain_of(killer, seeds)

  route_is_right(killer, seeds)
}

proof fn kinds_has(kind: u8, is_up: Bool, sown: u8, unsown: u8, reach: u8, single: u8) {
  require is_kind(kind)
  claim if kind & harmless(is_up, sown, unsown, reach, single) != 0 {
    kind & (if kind & reach != 0 { sown } else { unsown }) != 0
      and if is_up or kind != routes.in_barn { kind & single == 0 }
  } by bits
}

spec fn is_refuted(board: Board, move: u8, alpha: Int, killer: u8) -> Bool {
  next = board.after(move)
  next.is_possible() and next.allows(killer) and next.after(killer).value() <= alpha
}

proof fn kind_is_refuted(spot: Spot, move: u8, alpha: i8, killer: u8) {
  spec is_up = boards.goes_upwind(move)
  spec seeds = spot.own[boards.pit_in(move)]
  spec kind = kind_of(boards.pit_in(move), is_up, seeds)

  require spot.is_sound(), spot.board().allows(move), is_move(killer)
  require kind & spot.refuted_kinds(is_up, alpha, killer) != 0

  claim alpha != at_root and is_refuted(spot.board(), move, alpha, killer)

  board = spot.board()
  pit = boards.pit_in(killer)
  slack = alpha.saturating_sub(spot.lead)
  spot_by_pit(spot)
  prove spot.other[pit] < lap_seeds - 1 and alpha != at_root
  kind_is_right(move, seeds, pit)
  reach_is_right(is_up, kind, killer)
  kinds_has(
    kind,
    is_up,
    kinds_within(is_up, gain_limit(killer, spot.other[pit] +% 1, slack)),
    kinds_within(is_up, gain_limit(killer, spot.other[pit], slack)),
    reaching(is_up, killer),
    spot.other_single,
  )
  prove not board.captures(move) by {
    if boards.landing(move, seeds) != 0 {
      one_pit_tests(spot.other_single, 0, boards.landing(move, seeds) - 7, 0)
    }
  }

  handful = if kind_reaches(is_up, kind, pit) { spot.other[pit] +% 1 } else { spot.other[pit] }
  within_is_right(is_up, kind, gain_limit(killer, handful, slack))
  limit_is_right(killer, handful, slack)
  next = board.after(move)
  boards.pits_after(board, move)
  boards.totals_after(board, move)
  prove next.seeds(killer) == handful
  boards.pits_after(next, killer)
  boards.totals_after(next, killer)
}

proof fn refuted_has(spot: Spot, move: u8, alpha: i8, killer: u8) {
  require spot.is_sound(),
    spot.board().allows(move),
    is_move(killer),
    spot.refuted(alpha, killer).has(move)
  claim alpha != at_root and is_refuted(spot.board(), move, alpha, killer)

  is_up = boards.goes_upwind(move)
  kinds = spot.refuted_kinds(is_up, alpha, killer)
  set_has(
    move,
    kind_of(0, is_up, spot.own[0]) & kinds != 0,
    kind_of(1, is_up, spot.own[1]) & kinds != 0,
    kind_of(2, is_up, spot.own[2]) & kinds != 0,
    kind_of(3, is_up, spot.own[3]) & kinds != 0,
    kind_of(4, is_up, spot.own[4]) & kinds != 0,
    kind_of(5, is_up, spot.own[5]) & kinds != 0,
    kind_of(6, is_up, spot.own[6]) & kinds != 0,
  )

  kind_is_refuted(spot, move, alpha, killer)
}

proof fn refuted_in_two_nodes(board: Board, move: u8, alpha: Int, beta: Int, tally: Tally) {
  require alpha < beta, is_refuted(board, move, alpha, tally.killers[1])
  claim try_move(board, move, 1, alpha, beta, tally)
    == Outcome { score: alpha, tally: Tally { ..tally, nodes_left: tally.nodes_left - 2 } }

  next = board.after(move)
  killer = tally.killers[1]
  alpha_beta.legal_moves_are_allowed(next)
  prove legal(next).has(killer)
  prove not legal(next).is_empty() by bits
  unfold try_moves(next, legal(next), 1, -beta, -alpha, Tally {
    ..tally,
    nodes_left: tally.nodes_left - 1,
  }) 2
}

proof fn first_is_passed(moves: Moves, refuted: Moves, killer: u8) {
  spec all = passed(moves, refuted)
  spec move = moves.first(killer)
  spec rest = passed(moves.without(move), refuted)

  require are_pits(moves), not moves.has(killer), all.downwind | all.upwind != 0

  claim not moves.is_empty()
    and all.has(move)
    and refuted.has(move)
    and are_pits(moves.without(move)) by bits
  claim rest.downwind == all.without(move).downwind
    and rest.upwind == all.without(move).upwind by bits
  claim unpassed(moves.without(move), refuted).downwind == unpassed(moves, refuted).downwind by bits
  claim unpassed(moves.without(move), refuted).upwind == unpassed(moves, refuted).upwind by bits
}

proof fn passing_is_trying(spot: Spot, moves: Moves, alpha: i8, beta: Int, tally: Tally) {
  spec refuted = spot.refuted(alpha, tally.killers[1])

  require spot.is_sound(), moves.is_within(legal(spot.board())), are_pits(moves)
  require alpha < beta, is_move(tally.killers[1]), not moves.has(tally.killers[2])
  decreases moves.downwind + moves.upwind

  claim try_moves(spot.board(), moves, 2, alpha, beta, tally)
    == try_moves(spot.board(), unpassed(moves, refuted), 2, alpha, beta, Tally {
      ..tally,
      nodes_left: tally.nodes_left - 2 * passed(moves, refuted).size(),
    })

  all = passed(moves, refuted)
  if all.downwind | all.upwind == 0 { return }

  move = moves.first(tally.killers[2])
  alpha_beta.legal_moves_are_allowed(spot.board())
  first_is_passed(moves, refuted, tally.killers[2])
  alpha_beta.taking_one(moves, legal(spot.board()), move)
  alpha_beta.taking_one(all, all, move)
  refuted_has(spot, move, alpha, tally.killers[1])
  refuted_in_two_nodes(spot.board(), move, alpha, beta, tally)
  passing_is_trying(spot, moves.without(move), alpha, beta, Tally {
    ..tally,
    nodes_left: tally.nodes_left - 2,
  })
}
