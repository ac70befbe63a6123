test "a sample match is played out, between two different members" {
  for played in generate(1, 0, 3) {
    expect played.position.is_over() and played.players[0] != played.players[1]
    expect played.moves[..2].all(move => move.direction is :downwind)
  }
}

test "a match depends only on the seed and its number" {
  expect generate(7, 0, 2)[1] == generate(7, 1, 1)[0]
  expect generate(7, 0, 1) != generate(8, 0, 1)
}

test "a good player beats a beginner, from either side" (seed: u8) {
  var rng = random.new(seed), lead = 0
  for seat in [0, 1, 0, 1, 0, 1] {
    played = play_match(if seat == 0 { [:noor, :pip] } else { [:pip, :noor] }, edit rng)
    margin = played.position.final_margin()
    lead += if played.moves.size % 2 == seat { margin } else { -margin }
  }

  expect lead > 0
}
