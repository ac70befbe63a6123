import ./examples { Plans, collect }
import ./notation
import ./plain

test "a roster lists each player once, and a fixture says if its match stopped early" {
  matches = notation.parse("A | B | 1> 2>\nC | A |")
  expect List.filled_by(matches.player_count(), player => matches.name(player)) == ["A", "B", "C"]
  expect matches.batch(0).map(Fixture.of)
    == [Fixture { players: [0, 1], stops_after: 2 }, Fixture { players: [2, 0], stops_after: 0 }]
}

test "the ranks alone bring back the matches, with the same odds" (plans: Plans) {
  matches = collect(plans)
  var seen = Deque<(Int, List<Int>)>()
  for each in plain.observations(matches) { seen.push_back((each.rank, each.weights)) }
  expect seen.size == matches.move_count

  var model = Model.new(matches.player_count()), fixtures = List<Fixture>()
  matches.each((_, entry) => fixtures.push(Fixture.of(entry)))
  replayed = replay(edit model, fixtures, prediction => {
    (rank, weights) = seen.pop_front() else panic("it asked for too many moves")
    expect prediction.weights == weights
    rank
  })

  expect replayed == List.filled_by(plans.size, i => plans[i].play(fixtures[i].players))
}
