import ./coder
import ./game { Move }

fn ranking_with(scores: [Int]) -> List<ScoredMove> {
  scores.map(score => ScoredMove { move: Move { pit: 0, direction: :downwind }, score })
}

fn Model.bits(self, situation: Situation, rank: Int) -> F64 {
  coder.weighted(@weights(situation), rank).bits()
}

fn Model.watch(edit self, situation: Situation, rank: Int, times: Int) {
  for _ in 0..times { @learn(situation, @weights(situation), rank) }
}

test "at first, a better move is cheaper, and a clear favourite is nearly free" {
  model = Model.new(1)
  close = ranking_with([3, 2, 2, 0])
  weights = model.weights(Situation { player: 0, turn: 9, ranking: close })
  expect weights.reversed().is_sorted()

  clear = ranking_with([20, 2, 2, 0])
  expect model.bits(Situation { player: 0, turn: 9, ranking: clear }, 0) < 0.1
}

test "a forced move has all of the odds, and teaches nothing" (turn: u8, score: i8) {
  var model = Model.new(1)
  ranking = ranking_with([score])
  situation = Situation { player: 0, turn, ranking }
  model.watch(situation, 0, 1)
  expect model.bits(situation, 0) == 0.0 and model == Model.new(1)
}

test "it learns each player's own habits" {
  var model = Model.new(2)
  ranking = ranking_with([9, 5, -20])
  careful = Situation { player: 0, turn: 9, ranking }
  reckless = Situation { ..careful, player: 1 }
  for _ in 0..300 {
    model.watch(careful, 0, 1)
    model.watch(reckless, 2, 1)
  }

  expect model.bits(careful, 0) < 0.2 and model.bits(reckless, 2) < 0.2
}

test "after a long habit, any other move still has a bounded cost" {
  var model = Model.new(1)
  ranking = ranking_with(List.filled_by(max_moves, rank => -10 * rank))
  situation = Situation { player: 0, turn: 1000, ranking }
  model.watch(situation, 0, 5000)
  expect model.bits(situation, 0) < 0.01
  expect model.bits(situation, max_moves - 1) < 14.1
}

test "a weight falls steadily as appeal is lost" {
  expect weight_behind(one_bit) * 2 == weight_behind(0)
  for lack in 0..16 * one_bit { expect weight_behind(lack + 1) <= weight_behind(lack) }
}
