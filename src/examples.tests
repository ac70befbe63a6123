// Matches for the other tests to use.
import random
import ./archive
import ./coded_moves { CodedMove }
import ./collection { Collection }
import ./follow { Choice, Listener, follow }
import ./game { Position }
import ./notation
import ./record { Match, Name }

pub type Player = ada | bram | zoe

// Describes a match of random legal moves. It's played out unless it gets to `stop_after` moves.
pub data Plan { first: Player, second: Player, seed: u32, stop_after: u8? }

pub type Plans = List<Plan> where it.size <= 4

pub fn Player.full_name(self) -> Name {
  match self {
    :ada => "Ada"
    :bram => "Bram van Dijk"
    :zoe => "Zoë"
  }
}

pub fn collect(plans: [Plan]) -> Collection {
  var matches = Collection.new()
  for plan in plans {
    players = [matches.enrol(plan.first.full_name()), matches.enrol(plan.second.full_name())]
    matches.add(plan.play(players))
  }

  matches
}

pub fn format(matches: Collection) -> Text {
  var file = List<u8>()
  notation.write(matches, List.filled(matches.size, true), text => file.extend(text))
  file.into_text() else panic("a match file is UTF-8")
}

// The archive that `pack` makes of a match file.
pub fn archive_of(text: [u8]) -> List<u8> { archive.pack(notation.parse(text)).bytes }

// Two batches, with a few matches of random play here and there among ones that have no moves.
pub fn scattered(seed: u32) -> Collection {
  var rng = random.new(seed)
  collect(List.filled_by(1100, i => {
    is_played = i == 1023 or i == 1024 or rng.below(100) == 0
    Plan {
      first: Player.all[rng.below(3)],
      second: Player.all[rng.below(3)],
      seed: u32(rng.below(1 << 32)),
      stop_after: u8(if is_played { rng.below(rng.between(1, 120)) } else { 0 }),
    }
  }))
}

// A collection of one match, which is between players 0 and 1.
pub fn alone(played: Match) -> Collection {
  var matches = Collection.new()
  for player in [Player.ada, Player.bram] { _ = matches.enrol(player.full_name()) }
  matches.add(played)
  matches
}

pub fn Plan.play(self, players: [Size; 2] = [0, 1]) -> Match {
  var played = Match.new(players), rng = random.new(@seed)
  while not played.position.is_over() {
    if @stop_after is some(limit) and played.moves.size == limit { break }
    move = rng.choice(played.position.legal_moves()) else panic("a match that's on has a move")
    played.play(move) catch _ { panic("the move is legal") }
  }

  played
}

// Random legal moves to the end of a match, between players 0 and 1.
pub fn random_match(seed: u32) -> Match {
  Plan { first: :ada, second: :bram, seed, stop_after: none }.play()
}

// The position in which one of a random match's moves was made.
pub fn some_position(seed: u32, turn: u8) -> Position {
  moves = random_match(seed).moves
  var position = game.start
  for move in moves[..Int(turn) % moves.size] { position = position.after(move) }
  position
}

// A position that few matches would reach: most of its seeds are in a few pits, so that sowings go
// right round, rows run bare and scores are extreme.
pub fn lopsided_position(edit rng: random.Rng) -> Position {
  var sides = [u64(1) << (8 * rng.below(game.pit_count)), u64(0)], left = game.seed_count - 1
  for _ in 0..rng.between(1, 8) {
    seeds = if rng.below(2) == 0 { min(left, 1) } else { rng.between(0, left) }
    sides[rng.below(2)] += u64(seeds) << (8 * rng.below(game.pit_count))
    left -= seeds
  }

  // Some of the seeds that aren't in pits may be in the mover's barn.
  Position { mover: sides[0] + (u64(left / 2) << 56), opponent: sides[1] }
}

type Notebook { choices: List<Choice> = [] }

Notebook is Listener {
  fn heard(self) -> ProofOnly<List<CodedMove>> {
    proof_only(@choices.map(choice => choice.coded()))
  }

  fn hear(edit self, choice: Choice) { @choices.push(choice) }
}

pub fn choices_in(matches: Collection) -> List<Choice> {
  var notebook = Notebook {}
  follow(matches, edit notebook)
  notebook.choices
}
