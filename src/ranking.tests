import ./engine { Effort }
import ./examples { some_position }

test class_of {
  0   => 0
  7   => 7
  10  => 8
  11  => 9
  28  => 14
  29  => 15
  336 => 15
}

test "a ranking gives back its moves, their ranks and their gaps" (seed: u32, turn: u8) {
  position = some_position(seed, turn)
  scored = engine.rank(position, Effort { depth: 2, node_budget: 1000 })
  packed = Ranking.of_sorted(scored)
  expect packed.gaps.size() == scored.size
  for rank, each in scored {
    expect packed.move(rank) == each.move and packed.rank_of(each.move) == rank
    expect packed.gaps.class(rank) == class_of(scored[0].score - each.score)
  }

  expect Ranking.if_forced(position) == if scored.size == 1 { some(packed) } else { none }
}
