import ./collection { Collection }
import ./examples { Plans, collect, scattered }
import ./notation
import ./plain

test "a roster lists each player once, and a fixture says if its match stopped early" {
  matches = notation.parse("A | B | 1> 2>\nC | A |")
  expect List.filled_by(matches.player_count(), player => matches.name(player)) == ["A", "B", "C"]
  expect matches.batch(0).map(Fixture.of)
    == [Fixture { players: [0, 1], stops_after: 2 }, Fixture { players: [2, 0], stops_after: 0 }]
}

fn expect_replay(matches: Collection, core_count: Size) {
  var encoder = coder.Encoder.new()
  for each in plain.observations(matches) { encoder.put(coder.weighted(each.weights, each.rank)) }
  bytes = encoder.finish()

  var replayer = Replay.new(Decoder.new(bytes), matches.player_count(), matches.size, core_count)
  for number in 0..matches.batch_count() {
    entries = matches.batch(number)
    replayer.play(entries.map(Fixture.of))
    replayed = replayer.matches()
    expect replayed.map(played => (played.players, played.moves)) == entries.map(
      entry => (entry.players, List.filled_by(entry.move_count, turn => entry.move(turn)))
    )
  }

  expect replayer.is_at_end()
}

test "the ranks alone bring back the matches, with the same odds" (plans: Plans, core_count: u8) {
  expect_replay(collect(plans), core_count % 9)
}

test "they do across searchers and batches too" (seed: u32, core_count: u8) {
  expect_replay(scattered(seed), core_count % 9)
}

test "a message that ends before its moves do is refused" (core_count: u8) {
  fixtures = List.filled(100, Fixture { players: [0, 1], stops_after: none })
  var replayer = Replay.new(Decoder.new([0x55]), 2, fixtures.size, core_count % 9)
  expect replayer.play(fixtures) fails coder.Truncated {}
}
