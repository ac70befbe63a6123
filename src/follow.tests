import ./examples { Plans, choices_in, collect, scattered }
import ./notation
import ./plain

fn plain_choices(matches: Collection) -> List<Choice> {
  plain.observations(matches).filter(seen => seen.moves.size > 1).map(seen => Choice {
    match_index: seen.match_index,
    turn: seen.turn,
    move: seen.moves[seen.rank],
    rank: seen.rank,
    choices: seen.moves.size,
    favourite: seen.moves[0],
    span: coder.weighted(seen.weights, seen.rank),
  })
}

test "each choice has the plain version's rank and odds" (plans: Plans) {
  expect choices_in(collect(plans)) == plain_choices(collect(plans))
}

test "it does across parts and batches too" (seed: u32) {
  matches = scattered(seed)
  expect choices_in(matches) == plain_choices(matches)
}

test "a batch advances a move at a time, and ends before the next begins" {
  matches = notation.parse("A | B | 1> 2>\nA | B | 3>\n{"A | B |\n".repeat(1022)}A | B | 4>")
  expect choices_in(matches).map(choice => (choice.match_index, choice.turn))
    == [(0, 0), (1, 0), (0, 1), (1024, 0)]
}
