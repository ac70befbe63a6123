import random
import ./examples { lopsided_position, some_position }

type TestDepth = Int where 4 <= it <= 7

fn Lanes.advance(edit self, rounds: Int, receive: fn([Search])) {
  finished = @work(rounds)
  receive(@searches[..finished])
  @remove(finished)
}

fn run_all(searches: [Search], limits: Limits) -> List<Search> {
  var lanes = Lanes.new(limits), finished = List<Search>()
  for search in searches { lanes.add(search) }
  lanes.advance(all_rounds, done => finished.extend(done))
  finished
}

fn plain_analysis(search: Search, limits: Limits) -> engine.Analysis {
  effort = Effort { depth: limits.depth, node_budget: limits.node_budget }
  engine.analyze(search.position, search.moves(), effort)
}

fn expect_plain_answers(finished: [Search], limits: Limits) {
  for search in finished {
    analysis = plain_analysis(search, limits)
    expect search.depth == analysis.depth
    expect analysis.scored.all(each => search.score(each.move) == each.score)
  }
}

// Searches of all of a position's moves, or of two, half of them in lopsided positions.
fn mixed_searches(seed: u32, count: Size) -> List<Search> {
  var rng = random.new(seed)
  List.filled_by(count, i => {
    position = if i % 2 == 0 {
      some_position(u32(rng.below(1 << 32)), u8(rng.below(256)))
    } else {
      lopsided_position(edit rng)
    }

    moves = position.legal_moves()
    if moves.size < 2 or rng.below(2) == 0 { return Search.of_all(position) }
    pair = rng.sample(moves, 2)
    Search.of_two(position, pair[0], pair[1])
  })
}

test "a search has the moves that it was given, in their order" (seed: u32, turn: u8) {
  position = some_position(seed, turn)
  moves = position.legal_moves()
  expect Search.of_all(position).moves() == moves
  expect moves.map(slot_of).is_sorted()
  if moves.size < 2 { return }
  last = moves[moves.size - 1]
  expect Search.of_two(position, last, moves[0]).moves() == [last, moves[0]]
}

test "lanes give the engine's answers" (seed: u32, depth: TestDepth, budget: u16) {
  limits = Limits { depth, node_budget: 14 + i32(budget) % 3000 }
  expect_plain_answers(run_all(mixed_searches(seed, 100), limits), limits)
}

test "they count every node as it does" (seed: u32, depth: TestDepth) {
  for search in mixed_searches(seed, 2) {
    needed = i32(plain_analysis(search, Limits { depth, node_budget: 1500 }).nodes)
    for node_budget in [max(needed - 1, 14), max(needed, 14)] {
      limits = Limits { depth, node_budget }
      expect_plain_answers(run_all(List.filled(fewest_for_lanes, search), limits), limits)
    }
  }
}

test "a queue can be worked on for a few rounds at a time, and added to between" (seed: u32) {
  limits = Limits { depth: 4, node_budget: 600 }
  searches = mixed_searches(seed, 120)
  var rng = random.new(seed), lanes = Lanes.new(limits), finished = List<Search>(), added = 0
  while finished.size < searches.size {
    more = min(rng.below(80), searches.size - added)
    for search in searches[added..added + more] { lanes.add(search) }
    added += more
    lanes.advance(rng.below(100), done => finished.extend(done))
  }

  expect finished.map(search => search.position) == searches.map(search => search.position)
  expect_plain_answers(finished, limits)
}

test "lanes do the work themselves, unless a score is out of their range" {
  // The mover is about to be left with all 42 seeds, which is a score of 168.
  rout = Position { mover: 0x0002_0000_0000_0027, opponent: 0x0000_0000_0000_0001 }
  var lanes = Lanes.new(Limits { depth: 4, node_budget: 2000 })
  for position in [game.start, some_position(1, 30), rout] { lanes.add(Search.of_all(position)) }
  lanes.run(all_rounds)
  expect lanes.searches.map(search => search.depth) == [3, 4, 0]
}
