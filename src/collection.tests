import ./examples { Plans, collect }

test "each match comes back as it was added" (plans: Plans) {
  matches = collect(plans)
  expect matches.size == plans.size
  matches.each((index, entry) => {
    played = plans[index].play()
    expect List.filled_by(entry.move_count, turn => entry.move(turn)) == played.moves
    expect entry.position_before(entry.move_count) == played.position
    expect entry.is_over == played.position.is_over()
    expect matches.name(entry.players[0]) == plans[index].first.full_name()
    expect matches.name(entry.players[1]) == plans[index].second.full_name()
  })
}

test "appending is the same as adding the matches one by one" (first: Plans, second: Plans) {
  var joined = collect(first)
  joined.append(collect(second))
  expect joined == collect(first[..] + second[..])
}

test "matches are kept in batches, with any number of players" {
  var matches = Collection.new()
  for i in 0..=batch_size {
    matches.add(Match.new([matches.enrol("A"), matches.enrol(Name("Player {i}"))]))
  }

  expect matches.batch_count() == 2 and matches.batch(0).size == batch_size
  expect matches.batch(1).map(entry => matches.name(entry.players[1])) == ["Player 1024"]
}
