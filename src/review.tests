import ./examples { alone, choices_in, random_match, scattered }
import ./notation
import ./plain { Observation }
import ./record { Match }

type FewMoves = Int where 0 <= it <= 5

fn position_before(played: Match, turn: Size) -> Position {
  var position = game.start
  for move in played.moves[..turn] { position = position.after(move) }
  position
}

fn label_for(played_score: Int, favourite_score: Int) -> Label? {
  Verdict { played_score, favourite_score, depth: 9 }.label()
}

test label_for {
  8, 0     => :brilliancy
  7, 0     => none
  -20, -20 => none
  -7, 0    => none
  -8, 0    => :blunder
}

test "the costliest moves are chosen, and never a favourite" (seed: u32, per_match: FewMoves) {
  played = random_match(seed)
  var costs = List<(Size, F64)>()
  for choice in choices_in(alone(played)) {
    if choice.rank > 0 { costs.push((choice.turn, choice.span.bits())) }
  }

  chosen = costliest_surprises(alone(played), per_match)[0]
  expected = costs.sorted_by(cost => -cost.1).first_items(per_match).sorted_by(cost => cost.0)
  expect chosen.map(surprise => (surprise.turn, surprise.bits)) == expected
  for surprise in chosen {
    expect surprise.played == played.moves[surprise.turn] and surprise.played != surprise.favourite
    expect position_before(played, surprise.turn).allows(surprise.favourite)
  }
}

// Compares the odds exactly, with no logarithm. Of equally costly moves, the earlier comes first.
fn Observation.is_costlier(self, other: Observation) -> Bool {
  (@weights[@rank] * other.weights.sum(), @turn)
    < (other.weights[other.rank] * @weights.sum(), other.turn)
}

test "each match of several batches gets its own costliest moves" (seed: u32) {
  set_time_limit(120s)
  matches = scattered(seed)
  var candidates = List.filled(matches.size, List<Observation>())
  for seen in plain.observations(matches) {
    if seen.rank > 0 { candidates[seen.match_index].push(seen) }
  }

  expected = candidates.map(all => {
    all.filter(seen => all.count(other => other.is_costlier(seen)) < 3).map(seen => seen.turn)
  })

  expect costliest_surprises(matches, 3).map(chosen => chosen.map(each => each.turn)) == expected
}

// The mover's final margin with perfect play, or none if a line lasts more than `moves_left` moves.
fn solve(position: Position, moves_left: Int) -> Int? {
  if position.is_over() { return position.final_margin() }
  if moves_left == 0 { return none }
  var best = -game.seed_count
  for move in position.legal_moves() {
    best = max(best, -try solve(position.after(move), moves_left - 1))
  }

  best
}

test "where the ending can be solved, a label says what really wins or loses seeds" {
  var bench = Bench {}, gains = List<Int>()
  for seed in 0..150 {
    played = random_match(u32(seed))
    for turn in played.moves.size - 6..played.moves.size {
      position = position_before(played, turn)
      move = played.moves[turn]
      after_played = solve(position.after(move), 9) else continue
      for favourite in position.legal_moves() {
        if favourite == move { continue }
        gains.push((solve(position.after(favourite), 9) else continue) - after_played)
        surprise = Surprise { turn, played: move, favourite, rank: 1, choices: 2, bits: 1.0 }
        bench.add(gains.size - 1, position, surprise)
      }
    }
  }

  expect gains.size > longest_queue
  var labels = Set<Label?>()
  found = Map.of_pairs(bench.finish())
  for index, gain in gains {
    label = found.get(index)?.label
    expect (label == :brilliancy) == (gain >= 2) and (label == :blunder) == (gain <= -2)
    labels.add(label)
  }

  expect labels.size == 3
}

test "a match with no moves has no highlights" {
  expect highlights(notation.parse("A | B |"), [true], 3, 2) == [[]]
}

// What the plain engine makes of a surprise.
fn plain_judge(position: Position, surprise: Surprise) -> Highlight? {
  effort = engine.Effort { depth: 12, node_budget: 300_000 }
  analysis = engine.analyze(position, [surprise.played, surprise.favourite], effort)
  verdict = Verdict {
    played_score: analysis.scored[0].score,
    favourite_score: analysis.scored[1].score,
    depth: analysis.depth,
  }

  Highlight { surprise, position, verdict, label: try verdict.label() }
}

test "highlights are the plain engine's, however they're shared among cores" {
  set_time_limit(120s)
  games = [random_match(1), random_match(2)]
  var matches = alone(games[0])
  matches.add(games[1])
  surprises = costliest_surprises(matches, 3)
  expected = List.filled_by(matches.size, index => {
    surprises[index].filter_map(surprise => {
      plain_judge(position_before(games[index], surprise.turn), surprise)
    })
  })

  expect expected.all(found => not found.is_empty())
  core_count = each(1, 3)
  expect highlights(matches, [true, true], 3, core_count) == expected
  expect highlights(matches, [false, true], 3, core_count) == [[], expected[1]]
}
