// Sample matches between the members of an imaginary club.
import parallel
import random
import ./collection { Collection }
import ./engine { Depth, Effort }
import ./game { Move, Position }
import ./record { Match, Name }

// A member looks `depth` moves ahead, misjudges each move by up to `noise` points, and now and then
// plays without thinking at all.
table Member | nickname: Str | depth: Depth | noise: Int | careless_percent: Int {
  pip        | "Pip"         | 1            | 8          | 20
  odile      | "Odile"       | 2            | 6          | 10
  bram       | "Bram"        | 2            | 3          | 5
  noor       | "Noor"        | 3            | 3          | 3
  tomas      | "Tomas"       | 4            | 2          | 2
  keiko      | "Keiko"       | 4            | 1          | 1
  wren       | "Wren"        | 6            | 1          | 0
  ada        | "Ada"         | 7            | 0          | 0
}

const node_budget = 30_000

// Each player's first move is random, or strong players would repeat the same few matches. It's
// downwind, since giving a seed away would start most matches with a blunder.
const random_opening_moves = 2

// Returns the matches from number `first` on, in the endless series that this seed gives.
pub fn generate(seed: Int, first: Size, count: Size) -> Collection uses nothing {
  claim result.size == count

  games = parallel.filled_by(count, i => {
    var rng = random.stream(seed, first + i)
    pair = rng.sample(Member.all, 2)
    play_match([pair[0], pair[1]], edit rng)
  })

  var matches = Collection.new()
  for member in Member.all { _ = matches.enrol(Name(member.nickname)) }
  for played in games { matches.add(played) }
  matches
}

fn play_match(members: [Member; 2], edit rng: random.Rng) -> Match {
  var played = Match.new([Int(members[0]), Int(members[1])])
  while not played.position.is_over() {
    member = members[played.moves.size % 2]
    move = if played.moves.size < random_opening_moves {
      Move { pit: u8(rng.below(game.pit_count)), direction: :downwind }
    } else if rng.below(100) < member.careless_percent {
      rng.choice(played.position.legal_moves()) else panic("a match that's on has a move")
    } else {
      member.choose_move(played.position, edit rng)
    }

    played.play(move) catch _ { panic("a member only considers legal moves") }
  }

  played
}

fn Member.choose_move(self, position: Position, edit rng: random.Rng) -> Move {
  proved require position.seed_total() <= game.seed_count

  ranking = engine.rank(position, Effort { depth: @depth, node_budget })
  opinions = ranking.map(each => each.score + rng.between(-@noise, @noise))
  best = opinions.find_max_by(opinion => opinion) else panic("a match that's on has a move")
  ranking[best].move
}
