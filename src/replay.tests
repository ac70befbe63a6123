import ./examples { Plans }
import ./notation

test "a schedule lists each player once, and says which matches stopped early" {
  schedule = Schedule.of(notation.parse("A | B | 1> 2>\nC | A |"))
  expect schedule.roster == ["A", "B", "C"]
  expect schedule.fixtures
    == [Fixture { players: [0, 1], stops_after: 2 }, Fixture { players: [2, 0], stops_after: 0 }]
}

test "the ranks alone bring back the matches, with the same odds" (plans: Plans) {
  matches = plans.map(plan => plan.play())
  var seen = Deque<(Int, List<Int>)>()
  follow(matches, (prediction, rank) => seen.push_back((rank, copy prediction.weights)))
  expect seen.size == matches.sum(played => played.moves.size)

  replayed = replay(Schedule.of(matches), prediction => {
    (rank, weights) = seen.pop_front() else panic("it asked for too many moves")
    expect prediction.weights == weights
    rank
  })

  expect replayed == matches
}

test "a batch advances a move at a time, and ends before the next begins" {
  matches = notation.parse("A | B | 1> 2>\nA | B | 3>\n{"A | B |\n".repeat(1022)}A | B | 4>")
  var order = List<(Int, Int)>()
  follow(matches, (prediction, _) => order.push((prediction.match_index, prediction.turn)))
  expect order == [(0, 0), (1, 0), (0, 1), (1024, 0)]
}
