import ./examples { some_position }

type ShallowDepth = Int where 1 <= it <= 4
type SmallBudget = Int where 14 <= it <= 600

// Minimax, with no pruning and no budget.
fn plain_value(position: Position, depth: Int) -> Int {
  var in_rows = 0
  for pit in 0..7 {
    in_rows += game.seeds_in_pit(position.mover, u8(pit))
    in_rows -= game.seeds_in_pit(position.opponent, u8(pit))
  }

  in_barns = game.seeds_in_barn(position.mover) - game.seeds_in_barn(position.opponent)
  moves = position.legal_moves()
  if moves.is_empty() { return 4 * (in_barns + in_rows) }
  if depth == 0 { return 4 * in_barns + in_rows }
  moves.map(move => -plain_value(position.after(move), depth - 1)).max() else panic("there's one")
}

fn plain_scores(position: Position, depth: Int) -> List<ScoredMove> {
  position.legal_moves()
    .map(move => ScoredMove { move, score: -plain_value(position.after(move), depth - 1) })
}

test "pruning changes no score" (seed: u32, turn: u8, depth: ShallowDepth) {
  position = some_position(seed, turn)
  analysis = analyze(position, position.legal_moves(), Effort { depth, node_budget: 100_000 })
  expect analysis.depth == depth
  expect analysis.scored == plain_scores(position, depth)
}

test "a search that runs out of nodes keeps its last whole depth" (
  seed: u32,
  turn: u8,
  node_budget: SmallBudget,
) {
  position = some_position(seed, turn)
  analysis = analyze(position, position.legal_moves(), Effort { depth: 5, node_budget })
  expect analysis.depth == 5 or analysis.nodes == node_budget
  expect analysis.scored == plain_scores(position, analysis.depth)
}

test "a ranking has each legal move once, best first" (seed: u32, turn: u8) {
  position = some_position(seed, turn)
  ranking = rank(position, Effort { depth: 2, node_budget: 1000 })
  expect ranking.size == position.legal_moves().size
  expect plain_scores(position, 2).all(each => ranking.has(each))
  expect ranking.map(each => -each.score).is_sorted()
}

test "ties go to downwind moves, and then to the pit nearest the barn" {
  ranking = rank(game.start, Effort { depth: 1, node_budget: 14 })
  expect ranking.map(each => "{each.move}").join(" ") == "5> 6> 4> 3> 2> 1> 7> 7< 6< 5< 4< 3< 2< 1<"
}
