import random
import ./engine { Effort }
import ./examples { lopsided_position, some_position }

fn plain_ranking(position: Position) -> Ranking {
  Ranking.of_sorted(engine.rank(position, Effort { depth: 4, node_budget: 2000 }))
}

test "rankings are the plain engine's, in the order they were asked for" (seed: u32, first: u8) {
  var rng = random.new(seed), ranker = Ranker.new(), rankings = List<Ranking>()
  positions = List.filled_by(60, i => {
    if i % 3 == 0 { lopsided_position(edit rng) } else { some_position(seed, u8(i)) }
  })

  for position in positions { ranker.add(position) }
  for count in [Int(first) % 60, 60 - Int(first) % 60] {
    ranker.finish(count, found => rankings.push(found))
  }

  expect rankings == positions.map(plain_ranking)
}
