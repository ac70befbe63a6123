// Finds the moves that cost the most bits, and searches deeper to see whether they were good.
import parallel
import ./collection { Collection }
import ./engine { Depth }
import ./follow { Choice, Listener, follow }
import ./game { Move, Position }
import ./lanes { Lanes, Limits, Search }
import ./picks { Pick }

const deep_limits = Limits { depth: 12, node_budget: 300_000 }

// Clearly better or worse means by at least this much.
const clear_margin = 2 * engine.points_per_seed

// A move that wasn't the shallow search's favourite. Turns and ranks count from 0.
pub data Surprise {
  turn: Size,
  played: Move,
  favourite: Move,
  rank: Size,
  choices: Size,
  bits: F64,
}

pub type Label = brilliancy | blunder

// What the deeper search makes of a surprise, with scores for the player who made it.
pub data Verdict { played_score: Int, favourite_score: Int, depth: Depth }

pub data Highlight { surprise: Surprise, position: Position, verdict: Verdict, label: Label }

// Returns each match's brilliancies and blunders, among its `per_match` costliest surprises, in the
// order they were played.
pub fn highlights(matches: Collection, per_match: Size, core_count: Size) -> List<List<Highlight>>
    uses nothing {
  require core_count >= 1

  surprises = costliest_surprises(matches, per_match)

  // Lanes run dry at the end of a queue, so each core gets one long one, of every nth match.
  shares = parallel.filled_by(core_count, core => {
    var bench = Bench {}
    matches.each((match_index, entry) => {
      if match_index % core_count != core { return }
      for surprise in surprises[match_index] {
        bench.add(match_index, entry.position_before(surprise.turn), surprise)
      }
    })

    bench.finish()
  })

  var found = List.filled(matches.size, List<Highlight>())
  for share in shares {
    for (index, highlight) in share { found[index].push(highlight) }
  }

  found
}

// Enough surprises wait for a lane that none runs dry, and no more are held.
const longest_queue = 400
const rounds_per_step = 4096

// Judges a stream of surprises, each of which comes with the index of its match.
type Bench {
  lanes: Lanes = Lanes.new(deep_limits),
  waiting: Deque<(Size, Surprise)> = Deque(),
  found: List<(Size, Highlight)> = [],
}
  claim @lanes.is_sound()

fn Bench.add(edit self, match_index: Size, position: Position, surprise: Surprise) {
  proved require position.seed_total() <= game.seed_count

  @lanes.add(Search.of_two(position, surprise.played, surprise.favourite))
  @waiting.push_back((match_index, surprise))
  while @waiting.size > longest_queue { @advance(rounds_per_step) }
}

fn Bench.finish(edit self) -> List<(Size, Highlight)> {
  @advance(lanes.all_rounds)
  replace(edit @found, [])
}

fn Bench.advance(edit self, rounds: Int) {
  finished = @lanes.work(rounds)
  for search in @lanes.searches[..finished] {
    (match_index, surprise) = @waiting.pop_front() else panic("each search is of a surprise")
    if judge(search, surprise) is some(highlight) { @found.push((match_index, highlight)) }
  }

  @lanes.remove(finished)
}

// Keeps each match's costliest surprises. Of equally costly moves, the earlier ones are chosen.
type Spotter {
  surprises: List<List<Surprise>>,
  per_match: Size,
  picks: ProofOnly<List<Pick>> = proof_only([]),
}

Spotter is Listener {
  fn heard(self) -> ProofOnly<List<Pick>> { @picks }

  inline fn hear(edit self, choice: Choice) {
    @picks = proof_only(@picks + [choice.pick()])
    if choice.rank == 0 { return }
    edit costliest = @surprises[choice.match_index]
    bits = choice.span.bits()
    place = costliest.partition_point(surprise => surprise.bits >= bits)
    if place >= @per_match { return }
    costliest.truncate(@per_match - 1)
    costliest.insert(place, Surprise {
      turn: choice.turn,
      played: choice.move,
      favourite: choice.favourite,
      rank: choice.rank,
      choices: choice.choices,
      bits,
    })
  }
}

fn costliest_surprises(matches: Collection, per_match: Size) -> List<List<Surprise>> {
  var spotter = Spotter { surprises: List.filled(matches.size, List<Surprise>()), per_match }
  follow(matches, edit spotter)
  var surprises = take spotter.surprises
  for edit costliest in surprises { costliest.sort_by(surprise => surprise.turn) }
  surprises
}

fn judge(search: Search, surprise: Surprise) -> Highlight? {
  // A move is only praised or blamed if the deeper search puts it two seeds from the favourite.
  claim if result is some(highlight) {
    gain = search.score(surprise.played) - search.score(surprise.favourite)
    highlight.surprise.played == surprise.played
      and if highlight.label is :brilliancy { gain >= 8 } else { gain <= -8 }
  }

  verdict = Verdict {
    played_score: search.score(surprise.played),
    favourite_score: search.score(surprise.favourite),
    depth: search.depth,
  }

  Highlight { surprise, position: search.position, verdict, label: try verdict.label() }
}

fn Verdict.label(self) -> Label? {
  // Two seeds are eight points.
  claim (result == :brilliancy) == (@played_score >= @favourite_score + 8)
  claim (result == :blunder) == (@played_score <= @favourite_score - 8)

  gain = @played_score - @favourite_score
  if gain >= clear_margin { :brilliancy } else if gain <= -clear_margin { :blunder } else { none }
}
