import random
import ./coder
import ./engine { ScoredMove }
import ./game { Move }
import ./plain { PlainModel }
import ./ranking { Ranking }

fn scored_as(scores: [Int]) -> List<ScoredMove> {
  scores.map(score => ScoredMove { move: Move { pit: 0, direction: :downwind }, score })
}

fn gaps_of(scores: [Int]) -> Gaps { Ranking.of_sorted(scored_as(scores)).gaps }

fn Model.odds(self, situation: Situation) -> Odds {
  var odds = Odds {}
  @predict(situation, edit odds)
  odds
}

fn Model.weights(self, situation: Situation) -> List<Int> {
  odds = @odds(situation)
  List.filled_by(odds.size, rank => odds.weight(rank))
}

fn Model.bits(self, situation: Situation, rank: Int) -> F64 {
  coder.weighted(@weights(situation), rank).bits()
}

fn Model.watch(edit self, situation: Situation, rank: Int, times: Int) {
  for _ in 0..times { @learn(situation, @odds(situation), rank) }
}

test "at first, a better move is cheaper, and a clear favourite is nearly free" {
  model = Model.new(1)
  close = gaps_of([3, 2, 2, 0])
  weights = model.weights(Situation { player: 0, turn: 9, gaps: close })
  expect weights.reversed().is_sorted()

  clear = gaps_of([20, 2, 2, 0])
  expect model.bits(Situation { player: 0, turn: 9, gaps: clear }, 0) < 0.1
}

test "a forced move has all of the odds, and teaches nothing" (turn: u8, score: i8) {
  var model = Model.new(1)
  gaps = gaps_of([score])
  situation = Situation { player: 0, turn, gaps }
  model.watch(situation, 0, 1)
  expect model.bits(situation, 0) == 0.0 and model == Model.new(1)
}

test "it learns each player's own habits" {
  var model = Model.new(2)
  gaps = gaps_of([9, 5, -20])
  careful = Situation { player: 0, turn: 9, gaps }
  reckless = Situation { ..careful, player: 1 }
  for _ in 0..300 {
    model.watch(careful, 0, 1)
    model.watch(reckless, 2, 1)
  }

  expect model.bits(careful, 0) < 0.2 and model.bits(reckless, 2) < 0.2
}

test "after a long habit, any other move still has a bounded cost" {
  var model = Model.new(1)
  gaps = gaps_of(List.filled_by(max_moves, rank => -10 * rank))
  situation = Situation { player: 0, turn: 1000, gaps }
  model.watch(situation, 0, 5000)
  expect model.bits(situation, 0) < 0.01
  expect model.bits(situation, max_moves - 1) < 14.1
}

test "a weight falls steadily as appeal is lost" {
  expect weight_behind(one_bit) * 2 == weight_behind(0)
  for lack in 0..16 * one_bit { expect weight_behind(lack + 1) <= weight_behind(lack) }
}

fn share_of(weight: Int, scale: u64) -> Int { Int(u64(weight).mul_high(scale)) }

test "one division gives every share" (weight: u32, others: u32) {
  part = 1 + Int(weight) % top_weight
  total = top_weight + Int(others) % ((max_moves - 1) * top_weight + 1)
  expect share_of(part, scale_for(total)) == part * one_bit / total
  expect share_of(part, scale_for(total) / 24 + 1) == part * one_bit / total / 24

  // Exact multiples, and the totals just above them, are where rounding would show.
  exact = top_weight + Int(others) % top_weight / one_bit * one_bit
  for divisor in [exact, exact + 1] {
    expect share_of(exact / one_bit * 72, scale_for(divisor)) == exact * 72 / divisor
    expect share_of(exact / one_bit * 72, scale_for(divisor) / 24 + 1) == exact * 3 / divisor
  }
}

test "it gives the plain model's weights" (seed: u32) {
  var rng = random.new(seed), model = Model.new(3), expected = PlainModel.new(3)
  for _ in 0..300 {
    scores = List
      .filled_by(rng.between(1, max_moves), _ => rng.below(rng.between(1, 50)))
      .sorted_by(score => -score)
    situation = Situation { player: rng.below(3), turn: rng.below(200), gaps: gaps_of(scores) }
    played = rng.below(rng.between(1, scores.size))
    expect model.weights(situation)
      == expected.observe(situation.player, situation.turn, scored_as(scores), played)
    model.watch(situation, played, 1)
  }
}
