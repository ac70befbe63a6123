import ./examples { format }

test "a sample match is played out, between two different members" {
  generate(1, 0, 3).each((_, played) => {
    expect played.is_over and played.players[0] != played.players[1]
    expect [0, 1].all(turn => played.move(turn).direction is :downwind)
  })
}

test "a match depends only on the seed and its number" {
  expect format(generate(7, 0, 2)) == format(generate(7, 0, 1)) + format(generate(7, 1, 1))
  expect generate(7, 0, 1) != generate(8, 0, 1)
}

test "a good player beats a beginner, from either side" (seed: u8) {
  var rng = random.new(seed), lead = 0
  for seat in [0, 1, 0, 1, 0, 1] {
    played = play_match(if seat == 0 { [:noor, :pip] } else { [:pip, :noor] }, edit rng)
    margin = played.position.final_margin()
    lead += if played.moves.size % 2 == seat { margin } else { -margin }
  }

  expect lead > 0
}
