import random
import ./engine { Effort }
import ./examples { lopsided_position, some_position }

fn plain_ranking(position: Position) -> Ranking {
  Ranking.of_sorted(engine.rank(position, Effort { depth: 4, node_budget: 2000 }))
}

test "rankings are the plain engine's, in order, with or without the book" (seed: u32, first: u8) {
  var rng = random.new(seed), ranker = Ranker.new(), openings = Book.new(100)
  positions = List.filled_by(60, i => {
    if i % 3 == 0 { lopsided_position(edit rng) } else { some_position(seed, u8(i)) }
  })

  // The second time, the same pits have other barns.
  for barn in [u64(0), 1 << 56] {
    asked = positions.map(position => Position { ..position, opponent: position.opponent + barn })
    for i, position in asked { ranker.add(position, i / 3, openings) }

    var rankings = List<Ranking>(), found = List<Ranking>()
    for rounds in [Int(first), lanes.all_rounds] {
      ranker.advance(rounds, edit found)
      rankings.extend(found)
    }

    expect rankings == asked.map(plain_ranking)
    openings.add_all(ranker.new_lines)
  }
}

test "an opening that's in the book isn't searched again" {
  var ranker = Ranker.new(), openings = Book.new(100)
  for _ in 0..2 {
    ranker.add(game.start, 0, openings)
    var found = List<Ranking>()
    ranker.advance(lanes.all_rounds, edit found)
    expect found == [plain_ranking(game.start)]
    openings.add_all(ranker.new_lines)
  }

  expect ranker.new_lines.size == 1
}
