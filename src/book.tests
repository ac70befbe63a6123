import random
import ./examples { lopsided_position }

fn without_barns(position: Position) -> (u64, u64) {
  (position.mover <<% 8, position.opponent <<% 8)
}

test "two positions have one key just if they have the same pits" (
  seed: u32,
  place: u8,
  change: u8,
) {
  var rng = random.new(seed)
  position = if seed % 2 == 0 { game.start } else { lopsided_position(edit rng) }
  flip = u64(change % 32) << (8 * (place % 8))
  other = if place < 128 {
    Position { ..position, mover: position.mover ^ flip }
  } else {
    Position { ..position, opponent: position.opponent ^ flip }
  }

  if key_of(position, 0) is some(key) and key_of(other, 1) is some(other_key) {
    expect (key == other_key) == (without_barns(position) == without_barns(other))
  }
}

test "a line that loses its place is forgotten, and not mixed up with the new one" {
  var book = Book.new(100), rival = u64(2)
  while book.index_of(rival) != book.index_of(1) { rival += 1 }
  first = Ranking { gaps: Gaps { bits: 1 }, moves: 3 }
  second = Ranking { ..first, moves: 4 }
  book.add_all([Line { key: 1, ranking: first }])
  expect book.find(1) == first and book.find(rival) is none
  book.add_all([Line { key: rival, ranking: second }])
  expect book.find(1) is none and book.find(rival) == second
}
