// The rules, a seed at a time. Each list has seven pits and then the barn.
data PlainBoard { mover: List<Int>, opponent: List<Int> }

fn PlainBoard.after(self, move: Move) -> PlainBoard {
  var sides = [@mover, @opponent]
  var in_hand = sides[0][move.pit]
  sides[0][move.pit] = 0

  var route = List<(Int, Int)>()
  if move.direction is :downwind {
    for pit in 0..8 { route.push((0, pit)) }
    for pit in 0..7 { route.push((1, pit)) }
  } else {
    for pit in reverse 0..7 { route.push((0, pit)) }
    for pit in reverse 0..7 { route.push((1, pit)) }
    sides[1][7] += 1
    in_hand -= 1
  }

  first = route.find((0, Int(move.pit))) else panic("every pit is on the route")
  for step in 1..=in_hand {
    (side, pit) = route[(first + step) % route.size]
    sides[side][pit] += 1
    if step == in_hand and side == 1 and sides[1][pit] == 2 {
      sides[1][pit] = 0
      sides[0][7] += 2
    }
  }

  PlainBoard { mover: sides[1], opponent: sides[0] }
}

fn side_of(counts: [Int]) -> Side {
  var side = u64(0)
  for place, seeds in counts { side |= u64(seeds) << (8 * place) }
  side
}

fn board(mover: [Int], opponent: [Int]) -> Position {
  Position { mover: side_of(mover), opponent: side_of(opponent) }
}

fn PlainBoard.position(self) -> Position { board(@mover, @opponent) }

test "downwind, seeds pass through the mover's barn" {
  expect start.after(Move { pit: 5, direction: :downwind })
    == board([4, 3, 3, 3, 3, 3, 3, 0], [3, 3, 3, 3, 3, 0, 4, 1])
}

test "upwind, one seed blows into the opponent's barn" {
  expect start.after(Move { pit: 1, direction: :upwind })
    == board([3, 3, 3, 3, 3, 3, 4, 1], [4, 0, 3, 3, 3, 3, 3, 0])
}

test "a pair is only taken by the last seed, and only from the opponent" {
  position = board([1, 1, 0, 0, 0, 0, 3, 0], [1, 1, 0, 0, 0, 0, 0, 0])
  expect position.after(Move { pit: 6, direction: :downwind })
    == board([2, 0, 0, 0, 0, 0, 0, 0], [1, 1, 0, 0, 0, 0, 0, 3])
  expect position.after(Move { pit: 0, direction: :downwind })
    == board([1, 1, 0, 0, 0, 0, 0, 0], [0, 2, 0, 0, 0, 0, 3, 0])
}

test "a lone seed can't go upwind" {
  position = board([1, 0, 2, 0, 0, 0, 0, 9], [1, 0, 0, 0, 0, 0, 0, 0])
  expect position.legal_moves().map(move => "{move}") == ["3>", "1>", "3<"]
}

test "the last player with seeds takes them" {
  position = board([0, 0, 0, 0, 0, 0, 0, 22], [1, 0, 2, 0, 0, 0, 0, 17])
  expect position.is_over() and position.final_margin() == 2
}

test "every handful, from every pit, is sown as the plain rules say" {
  for move in all_moves {
    for seeds in 1..=seed_count {
      for around in 0..=2 {
        var plain = PlainBoard { mover: List.filled(8, around), opponent: List.filled(8, around) }
        plain.mover[move.pit] = seeds
        if not plain.position().allows(move) { continue }
        expect plain.position().after(move) == plain.after(move).position()
      }
    }
  }
}

test "a whole match follows the plain rules, keeps every seed and ends" (choices: [u8; 32]) {
  row: List<Int> = [3, 3, 3, 3, 3, 3, 3, 0]
  var position = start, plain = PlainBoard { mover: row, opponent: row }, turn = 0
  while not position.is_over() {
    moves = position.legal_moves()
    move = moves[(Int(choices[turn % 32]) + turn) % moves.size]
    position = position.after(move)
    plain = plain.after(move)
    turn += 1
    expect position == plain.position()
    expect plain.mover.sum() + plain.opponent.sum() == 42
    expect seeds_in_row(position.mover) == plain.mover[..7].sum()
    expect seeds_in_barn(position.mover) == plain.mover[7]
  }

  expect position.final_margin() == plain.mover.sum() - plain.opponent.sum()
}
