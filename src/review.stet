// Finds the moves that cost the most bits, and searches deeper to see whether they were good.
part proofs/review

import parallel
import ./collection { Collection, Entry, Record, batch_size }
import ./engine { Depth, depth_reached, minimax }
import ./follow { Choice, Listener, follow }
import ./game { Move, Position }
import ./lanes { Lanes, Limits, Question, Search }
import ./coded_moves { CodedMove, position_at }
import ./ranking { pits_of, ranked }

const deep_limits = Limits { depth: 12, node_budget: 300_000 }

// Clearly better or worse means by at least this much.
const clear_margin = 2 * engine.points_per_seed

// A move that wasn't the shallow search's favourite. Turns and ranks count from 0.
pub data Surprise {
  turn: Size,
  played: Move,
  favourite: Move,
  rank: Size,
  choices: Size,
  bits: F64,
}

// It's the move that was played at its turn, and its favourite is the best of that position's
// ranking.
pub spec fn Surprise.is_in(self, each: Record) -> Bool {
  moves = ranked(pits_of(position_at(each, @turn)))
  each.moves.get(@turn) == @played
    and @rank > 0
    and moves.get(@rank) == @played
    and moves.get(0) == @favourite
    and @choices == moves.size
}

pub type Label = brilliancy | blunder

// What the deeper search makes of a surprise, with scores for the player who made it.
pub data Verdict { played_score: Int, favourite_score: Int, depth: Depth }

pub data Highlight { surprise: Surprise, position: Position, verdict: Verdict, label: Label }

// How far the deeper search of these two moves gets in this position.
pub spec fn deep_depth(position: Position, played: Move, favourite: Move) -> Int {
  depth_reached(position, [played, favourite], 12, 300_000)
}

// How much better than the favourite it finds the move. Two seeds are eight points.
pub spec fn deep_gain(position: Position, played: Move, favourite: Move) -> Int {
  depth = deep_depth(position, played, favourite)
  minimax(position, played, depth) - minimax(position, favourite, depth)
}

// Its scores are the deeper search's, of its move and the favourite in its position, and they put
// the move two seeds above or below the favourite, as its label says.
pub spec fn Highlight.is_deserved(self) -> Bool {
  Surprise { played, favourite, .. } = @surprise
  gain = deep_gain(@position, played, favourite)
  @verdict.depth == deep_depth(@position, played, favourite)
    and @verdict.played_score == minimax(@position, played, @verdict.depth)
    and @verdict.favourite_score == minimax(@position, favourite, @verdict.depth)
    and if @label is :brilliancy { gain >= 8 } else { gain <= -8 }
}

// Returns each picked match's brilliancies and blunders, among its `per_match` costliest surprises,
// in the order they were played. The other matches get none.
pub fn highlights(
  matches: Collection,
  picked: [Bool],
  per_match: Size,
  core_count: Size,
) -> List<List<Highlight>> uses nothing {
  require picked.size == matches.size, core_count >= 1
  claim result.size == matches.size

  // No move is praised or blamed unless it deserves that, where it was played.
  claim every i, each in matches.records {
    every highlight in result[i] {
      highlight.is_deserved()
        and highlight.surprise.is_in(each)
        and highlight.position == position_at(each, highlight.surprise.turn)
    }
  }

  // And none of a picked match's costliest that deserves a label goes without one.
  claim every i, each in matches.records {
    every surprise in costliest_surprises(matches, per_match)[i] {
      if picked[i]
          and deep_gain(position_at(each, surprise.turn), surprise.played, surprise.favourite).abs()
            >= 8 {
        result[i].any(highlight => highlight.surprise.turn == surprise.turn)
      }
    }
  }

  // They're just those moves, in order, with the costs that they have in the whole file.
  claim every i, each in matches.records {
    if picked[i] {
      cases_behind(result[i], i)
        == clear_ones(cases_of(i, each, costliest_surprises(matches, per_match)[i]))
    }
  }

  // The model has to learn from every match, or the costs would depend on what's picked.
  var surprises = costliest_surprises(matches, per_match)
  spec costliest = surprises
  for i, is_picked in picked {
    invariant surprises.size == picked.size and every j, kept in surprises {
      if j < i and not picked[j] { kept.is_empty() } else { identical(kept, costliest[j]) }
    }

    if not is_picked { surprises[i].clear() }
  }

  // Lanes run dry at the end of a queue, so each core gets one long one, of every nth match.
  shares = parallel.filled_by(core_count, core => judge_share(matches, surprises, core, core_count))
  found = gather(shares, matches.size)
  proof shares_are_everything(matches.records, surprises, shares, found)
  prove every i in 0..matches.size {
    cases_behind(found[i], i) == clear_ones(cases_of(i, matches.records[i], surprises[i]))
  } by {
    shares_keep_the_order(matches.records, surprises, shares, shares.size, i)
  }

  found
}

// A picked match has the same highlights whichever others are picked, on any number of cores.
pub proof fn picking_changes_no_highlight(
  matches: Collection,
  picked: [List<Bool>; 2],
  per_match: Size,
  core_counts: [Size; 2],
  index: Size,
) {
  require picked[0].size == matches.size, picked[1].size == matches.size
  require core_counts[0] >= 1, core_counts[1] >= 1
  require index < matches.size, picked[0][index], picked[1][index]

  claim if highlights(matches, picked[0], per_match, core_counts[0]) returns found {
    if highlights(matches, picked[1], per_match, core_counts[1]) returns others {
      are_alike(found[index], others[index], index)
    }
  }
}

// They have the same moves, positions, ranks, costs, scores and labels, in the same order.
spec fn are_alike(found: [Highlight], others: [Highlight], match_index: Int) -> Bool {
  cases_behind(found, match_index) == cases_behind(others, match_index)
    and found.map(each => (each.verdict, each.label))
      == others.map(each => (each.verdict, each.label))
}

fn judge_share(
  matches: Collection,
  surprises: [List<Surprise>],
  core: Size,
  core_count: Size,
) -> List<(Size, Highlight)> {
  require core_count >= 1
  claim are_judged(result, cases_in(matches.records, surprises, core, core_count, matches.size))

  var bench = Bench {}
  for number in 0..matches.batch_count() {
    invariant bench.docket == cases_in(
      matches.records,
      surprises,
      core,
      core_count,
      min(number * batch_size, matches.size),
    )

    for i, entry in matches.batch(number) {
      invariant bench.docket
        == cases_in(matches.records, surprises, core, core_count, number * batch_size + i)

      index = number * batch_size + i
      prove entry.record() == matches.records[index]
      if index % core_count == core { bench.add_all(index, entry, surprises[index]) }
    }
  }

  bench.finish()
}

fn gather(shares: [List<(Size, Highlight)>], match_count: Size) -> List<List<Highlight>> {
  claim result.size == match_count and are_gathered(result, shares.flat_map(each => each))
  claim are_in_order(result, shares.flat_map(each => each))

  var found = List.filled(match_count, List<Highlight>())
  for core, share in shares {
    invariant found.size == match_count
      and are_gathered(found, shares[..core].flat_map(each => each))
    invariant are_in_order(found, shares[..core].flat_map(each => each))

    for i, (index, highlight) in share {
      invariant found.size == match_count
        and are_gathered(found, shares[..core].flat_map(each => each) + share[..i])
      invariant are_in_order(found, shares[..core].flat_map(each => each) + share[..i])

      found[index].push(highlight)
    }
  }

  found
}

// Enough surprises wait for a lane that none runs dry, and no more are held.
const longest_queue = 400
const rounds_per_step = 4096

// Judges a stream of surprises, each of which comes with the index of its match.
type Bench {
  lanes: Lanes = Lanes.new(deep_limits),
  waiting: Deque<(Size, Surprise)> = Deque(),
  found: List<(Size, Highlight)> = [],
  docket: ProofOnly<List<Case>> = proof_only([]),
}
  claim @lanes.is_sound() and @lanes.limits == deep_limits and @waiting.size <= @docket.size
  // Each search in the queue is of the surprise that waits in the same place.
  claim @lanes.questions() == @docket[@docket.size - @waiting.size..].map(case => case.question())
  claim are_waiting(@waiting.items(), @docket[@docket.size - @waiting.size..])
  claim are_judged(@found, @docket[..@docket.size - @waiting.size])

fn Bench.add_all(edit self, match_index: Size, entry: Entry, surprises: [Surprise]) {
  claim @docket == old @docket + cases_of(match_index, entry.record(), surprises)

  for i, surprise in surprises {
    invariant @docket == old @docket + cases_of(match_index, entry.record(), surprises[..i])

    @add(match_index, entry.position_before(surprise.turn), surprise)
  }
}

fn Bench.add(edit self, match_index: Size, position: Position, surprise: Surprise) {
  proved require position.seed_total() <= game.seed_count
  spec case = surprise.case(match_index, position)
  claim @docket == old @docket + [case]

  @lanes.add(Search.of_two(position, surprise.played, surprise.favourite))
  @waiting.push_back((match_index, surprise))
  @docket = proof_only(@docket + [case])
  while @waiting.size > longest_queue {
    invariant @docket == old @docket + [case]

    @advance(rounds_per_step)
  }
}

fn Bench.finish(take self) -> List<(Size, Highlight)> {
  claim are_judged(result, (old self).docket)

  var bench = take self
  while not bench.waiting.is_empty() { bench.advance(lanes.all_rounds) }

  take bench.found
}

fn Bench.advance(edit self, rounds: Int) {
  claim @docket == old @docket

  finished = @lanes.work(rounds)
  spec judged = @docket.size - @waiting.size
  spec questions = @lanes.questions()
  for i, search in @lanes.searches[..finished] {
    invariant @waiting.size == @docket.size - judged - i
      and are_waiting(@waiting.items(), @docket[judged + i..])
    invariant are_judged(@found, @docket[..judged + i])

    (match_index, surprise) = @waiting.pop_front() else panic("each search is of a surprise")
    prove search.question() == questions[i]
      and surprise.case(match_index, search.position) == @docket[judged + i]
    prove @docket[..=judged + i] == @docket[..judged + i] + [@docket[judged + i]]
    if judge(search, surprise) is some(highlight) { @found.push((match_index, highlight)) }
  }

  @lanes.remove(finished)
  prove @lanes.questions() == questions[finished..]
}

// Keeps each match's costliest surprises. Of equally costly moves, the earlier ones are chosen.
type Spotter {
  surprises: List<List<Surprise>>,
  per_match: Size,
  coded: ProofOnly<List<CodedMove>> = proof_only([]),
}
  claim every i, costliest in @surprises {
    every surprise in costliest {
      any coded_move in @coded { surprise.is_from(coded_move, i) }
    }
  }

Spotter is Listener {
  fn heard(self) -> ProofOnly<List<CodedMove>> { @coded }

  inline fn hear(edit self, choice: Choice) {
    @coded = proof_only(@coded + [choice.coded()])
    if choice.rank == 0 { return }
    edit costliest = @surprises[choice.match_index]
    bits = choice.span.bits()
    place = costliest.partition_point(surprise => surprise.bits >= bits)
    if place >= @per_match { return }
    costliest.truncate(@per_match - 1)
    costliest.insert(place, Surprise {
      turn: choice.turn,
      played: choice.move,
      favourite: choice.favourite,
      rank: choice.rank,
      choices: choice.choices,
      bits,
    })
  }
}

fn costliest_surprises(matches: Collection, per_match: Size) -> List<List<Surprise>> {
  claim result.size == matches.size
  claim every i, each in matches.records {
    every surprise in result[i] { surprise.is_in(each) }
  }

  var spotter = Spotter { surprises: List.filled(matches.size, List<Surprise>()), per_match }
  follow(matches, edit spotter)
  proof coded_moves.are_moves_of_matches(
    matches.records,
    matches.names().size,
    matches.batch_count(),
  )

  var surprises = take spotter.surprises
  for edit costliest in surprises { costliest.sort_by(surprise => surprise.turn) }
  surprises
}

fn judge(search: Search, surprise: Surprise) -> Highlight? {
  proved require search.is_finished(deep_limits)
    and search.listed() == [surprise.played, surprise.favourite]

  // A move is praised or blamed just if the deeper search puts it two seeds from the favourite.
  claim (result is not none)
    == (deep_gain(search.position, surprise.played, surprise.favourite).abs() >= 8)
  claim if result is some(highlight) {
    highlight.is_deserved()
      and identical(highlight.surprise, surprise)
      and highlight.position == search.position
  }

  verdict = Verdict {
    played_score: search.score(surprise.played),
    favourite_score: search.score(surprise.favourite),
    depth: search.depth,
  }

  Highlight { surprise, position: search.position, verdict, label: try verdict.label() }
}

fn Verdict.label(self) -> Label? {
  // Two seeds are eight points.
  claim (result == :brilliancy) == (@played_score >= @favourite_score + 8)
  claim (result == :blunder) == (@played_score <= @favourite_score - 8)

  gain = @played_score - @favourite_score
  if gain >= clear_margin { :brilliancy } else if gain <= -clear_margin { :blunder } else { none }
}
