// Plays through a batch of matches, and decodes each move by what the engine and the model predict.
//
// The search is the slow part, and a position can't be searched until the move before it has been
// decoded. So the batch's matches take turns, in one long queue of positions. It's worked through
// in short slices of time, in which one core decodes the moves whose rankings are ready, and the
// others search on. The model sees the positions in the queue's order, whichever are ranked first.
part proofs/dealing, proofs/script

import ./book { Book }
import ./coder { Decoder, Span }
import ./collection { Entry, Record }
import ./game { Position }
import ./model { Learned, Model, Odds, Situation, odds_give_spans }
import ./coded_moves { Batch, Progress, longest, spans_of }
import ./ranker { Ranker }
import ./ranking { Ranking, forced_is_one_move, nibble, pits_of, ranked, ranked_best_first }
import ./record { Match }

// All that's known of a match before its moves. Its players are indexes into the roster, and
// `stops_after` is its number of moves if it wasn't played out.
pub data Fixture { players: [Size; 2], stops_after: Size? }

pub spec fn fixture_of(each: Record) -> Fixture {
  is_over = record.position_after(each.moves).is_over()
  Fixture {
    players: each.players,
    stops_after: if is_over { none } else { Size.of(each.moves.size) },
  }
}

pub fn Fixture.of(entry: Entry) -> Fixture {
  claim result == fixture_of(entry.record())

  Fixture {
    players: entry.players,
    stops_after: if entry.is_over { none } else { entry.move_count },
  }
}

// Positions are numbered as they join the queue, and dealt to the searchers this many at a time.
const hand_size = 16

// More cores than this would each have too few positions to fill their lanes.
const most_searchers = 6

type Request { position: Position, turn: Size }
  claim @position.seed_total() == game.seed_count and not @position.is_over()

type Searcher { ranker: Ranker = Ranker.new(), rankings: List<Ranking> = [] }

// Takes the hands that are dealt to this seat, from requests whose numbers begin at `first`.
fn Searcher.take_hands(
  edit self,
  requests: [Request],
  first: Size,
  seat: Size,
  seats: Size,
  openings: Book,
  asked: ProofOnly<List<Position>>,
) {
  require seats >= 1
  proved require first <= asked.size and positions_in(requests) == asked[first..]
  claim @ranker.positions()
    == (old @ranker).positions() + dealt(asked, first, asked.size, seat, seats)

  for hand in first / hand_size..(first + requests.size).ceil_div(hand_size) {
    invariant @ranker.positions()
      == (old @ranker).positions()
        + dealt(asked, first, min(max(hand * hand_size, first), asked.size), seat, seats)

    start = max(hand * hand_size - first, 0)
    end = min((hand + 1) * hand_size - first, requests.size)
    proof dealt_in_two(asked, first, first + start, first + end, seat, seats)
    proof dealt_in_one_hand(asked, first + start, first + end, hand, seat, seats)
    if hand % seats != seat { continue }
    spec before = @ranker.positions()
    for i in start..end {
      invariant @ranker.positions() == before + asked[first + start..first + i]

      @ranker.add(requests[i].position, requests[i].turn, openings)
    }
  }
}

// The work that has to be done in order.
type Reader {
  decoder: Decoder,
  model: Model,
  matches: List<Match> = [],

  // The queue, as indexes into `matches`, and the number of its first position.
  queue: Deque<Size> = Deque(),
  decoded: Size = 0,

  // The positions that have joined the queue in this slice, and what each searcher has ranked.
  requests: List<Request> = [],
  ready: List<Deque<Ranking>>,

  // Whether the message has ended before its moves did.
  is_truncated: Bool = false,

  // Every position that has joined the queue.
  asked: ProofOnly<List<Position>> = proof_only([]),
}

// The parts are passes of one parallel loop, so that each stays on its own core.
type Part = reader(Reader) | searcher(Searcher)

pub type Replay { parts: List<Part>, openings: Book }

// The number of cores only affects the speed.
pub fn Replay.new(
  decoder: Decoder,
  player_count: Size,
  match_count: Size,
  core_count: Size,
) -> Replay {
  claim result.is_idle()
  claim result.is_at(Place {
    message: decoder.bytes,
    spans: decoder.spans,
    learned: Learned.at_first(player_count),
  })

  // Of two cores, the reader's has time to search as well.
  searcher_count = if core_count == 2 { 2 } else { (core_count - 1).clamp(1, most_searchers) }
  ready = List.filled(searcher_count, Deque<Ranking>())
  var parts: List<Part> = [:reader(Reader { decoder, model: Model.new(player_count), ready })]
  spec first = parts[0]
  for count in 0..searcher_count {
    invariant parts.size == count + 1 and parts[0] == first
    invariant every part in parts[1..] {
      part is :searcher(searcher) and searcher.ranker.positions() == []
    }

    parts.push(:searcher(Searcher {}))
  }

  Replay { parts, openings: Book.new(match_count) }
}

fn Replay.reader(self) -> edit Reader {
  if edit @parts[0] is :reader(reader) { reader } else { panic("the reader comes first") }
}

pub fn Replay.is_at_end(self) -> Bool {
  claim every place: Place {
    if @is_at(place) { result == coder.encodes(place.message, place.spans) }
  }

  @reader().decoder.is_at_end()
}

// Decodes the next batch of matches. If they were packed as `script` says, it gives just those.
pub fn Replay.play(edit self, fixtures: [Fixture], script: ProofOnly<Script> = no_script())
    fails coder.Truncated uses nothing {
  proved require @is_idle()
  spec is_packed = script.is_true(fixtures) and (old self).is_at(script.place(script.start))
  claim if succeeds { @is_idle() }
  claim if is_packed {
    succeeds and @records() == script.batch.records and @is_at(script.place(script.end()))
  }

  @reader().begin(fixtures, script)
  var requests = List<Request>(), rankings = List.filled(@parts.size - 1, List<Ranking>())
  while not @reader().queue.is_empty() {
    invariant are_working(@parts, rankings)
    invariant if is_packed { reader_in(@parts).follows(script, fixtures) }

    @work_a_slice(fixtures, edit requests, edit rankings, script)
  }

  proof unfold script.passes(reader_in(@parts).state())
}

// The batch that was last played.
pub fn Replay.matches(self) -> [Match] {
  proved require @is_idle()
  claim result.map(record_of) == @records()

  @reader().matches
}

// `rankings` has what each searcher found in the last slice, and gets what it finds in this one.
inline fn Replay.work_a_slice(
  edit self,
  fixtures: [Fixture],
  edit requests: List<Request>,
  edit rankings: [List<Ranking>],
  script: ProofOnly<Script>,
) fails coder.Truncated {
  proved require are_working(@parts, rankings)
  claim if succeeds { are_working(@parts, rankings) }
  claim if reader_in(old @parts).follows(script, fixtures) {
    succeeds and reader_in(@parts).follows(script, fixtures)
  }

  swap(edit requests, edit @reader().requests)
  first = @reader().decoded + @reader().queue.size - requests.size
  rounds = slice_rounds(@reader().queue.size)
  context: ProofOnly<Context> = proof_only(
    Context { asked: reader_in(@parts).asked, first, waiting: waiting_in(@parts), script, fixtures }
  )
  spec before = @parts

  openings = @openings
  @parts.parallel_each((number, edit part) => {
    // Each pass does its own part's work, and relies on nothing that another pass changes.
    invariant every j in 0..number { @parts[j].has_worked(before[j], j, context) }

    part.work(number, requests, first, rankings, fixtures, rounds, openings, context)
  })

  proof slice_is_done(before, @parts, context)
  if @reader().is_truncated { fail coder.Truncated {} }
  take_found(edit @parts, edit rankings, edit @openings)
}

inline fn Part.work(
  edit self,
  number: Size,
  requests: [Request],
  first: Size,
  rankings: [List<Ranking>],
  fixtures: [Fixture],
  rounds: Int,
  openings: Book,
  context: ProofOnly<Context>,
) {
  proved require @can_work(number, context, requests, rankings)
    and first == context.first
    and fixtures == context.fixtures
    and context.waiting.size == rankings.size
  claim @has_worked(old self, number, context)

  match edit self {
    :reader(reader) => reader.decode(
      rankings,
      fixtures,
      moves_per_round * rounds,
      context,
    ) catch _ {
      reader.is_truncated = true
    }
    :searcher(searcher) => {
      searcher.take_hands(
        requests,
        first,
        number - 1,
        rankings.size,
        openings,
        proof_only(context.asked),
      )
      searcher.ranker.advance(rounds, edit searcher.rankings)
    }
  }
}

// Takes what the searchers have found.
inline fn take_found(edit parts: [Part], edit rankings: [List<Ranking>], edit openings: Book) {
  proved require are_parts(parts) and rankings.size == parts.size - 1
  claim are_parts(parts) and parts[0] == (old parts)[0]
  claim rankings == found_in(old parts) and waiting_in(parts) == waiting_in(old parts)

  for seat in 0..rankings.size {
    invariant are_parts(parts)
      and parts[0] == (old parts)[0]
      and waiting_in(parts) == waiting_in(old parts)

    if edit parts[seat + 1] is :searcher(searcher) {
      swap(edit rankings[seat], edit searcher.rankings)
      searcher.ranker.add_to_book(edit openings)
    }
  }
}

// Decoding this many moves takes about as long as a searcher's round.
const moves_per_round = 4

// Longer slices cost less to hand out, but leave the cores waiting longer for each other's results.
fn slice_rounds(queue_size: Size) -> Int { 24 + queue_size / 24 }

fn Reader.begin(edit self, fixtures: [Fixture], script: ProofOnly<Script>) {
  proved require @is_queued() and @queue.size == 0
  claim @is_queued() and @asked == old @asked + positions_in(@requests)
  claim @decoded == old @decoded and identical(@ready, old @ready)
  claim if script.is_true(fixtures) and (old self).is_at(script.place(script.start)) {
    @follows(script, fixtures)
  }

  spec records = script.batch.records
  @matches.grow_to(fixtures.size, Match.new([0, 0]))
  @matches.truncate(fixtures.size)
  @requests.clear()
  for index, fixture in fixtures {
    invariant @matches.size == fixtures.size and every each in @queue.items() { each < index }
    invariant if script.is_true(fixtures) {
      @state().queue == still_on(records, 0, 0, index)
        and every i in 0..index { record_of(@matches[i]) == cut(records[i], 0) }
    }

    @matches[index].restart(fixture.players)
    proof if script.is_true(fixtures) {
      fixture_tells_the_end(@matches[index], records[index])
      one_more_is_on(records, 0, 0, index)
    }

    @enqueue(index, fixture)
  }

  proof if script.is_true(fixtures) {
    prove @state().played == script.state_at(0, 0).played
    comes_to_a_move(script, 0, 0)
  }
}

inline fn Reader.enqueue(edit self, index: Size, fixture: Fixture) {
  proved require @is_queued() and index < @matches.size and not @queue.items().has(index)
  spec is_on = has_more_moves((old @matches)[index], fixture)
  spec added = if is_on { [(old @matches)[index].position] } else { [] }
  claim @is_queued() and @queue.items() == (old @queue).items() + if is_on { [index] } else { [] }
  claim @asked == old @asked + added
    and positions_in(@requests) == positions_in(old @requests) + added
  claim identical(self, Reader { ..old self, queue: @queue, requests: @requests, asked: @asked })

  played = @matches[index]
  if not has_more_moves(played, fixture) { return }
  @queue.push_back(index)
  @requests.push(Request { position: played.position, turn: played.moves.size })
  @asked = proof_only(@asked + [played.position])
}

// Makes up to `most` moves, and stops early at a position that hasn't been ranked yet.
fn Reader.decode(
  edit self,
  rankings: [List<Ranking>],
  fixtures: [Fixture],
  most: Int,
  context: ProofOnly<Context>,
) {
  proved require @is_queued() and @is_dealt(context.first, rankings, context.waiting)
  claim if succeeds { @has_decoded(old self, context.first, context.waiting) }
  spec is_packed = (old self).follows(context.script, fixtures)
  claim if is_packed { succeeds and @follows(context.script, fixtures) }

  @requests.clear()
  receive(rankings, edit @ready)
  var odds = Odds {}, searcher = @decoded / hand_size % @ready.size
  for _ in 0..most {
    invariant @has_decoded(old self, context.first, context.waiting)
      and searcher == seat_of(@decoded, @ready.size)
    invariant if is_packed { @follows(context.script, fixtures) }

    spec before = self
    proof if @ready[searcher].size > 0 { first_is_ready(self, context.first, context.waiting) }
    ranking = @ready[searcher].pop_front() else return
    @decode_next(ranking, fixtures, edit odds, proof_only(context.script))
    if @decoded % hand_size == 0 { searcher = (searcher + 1) % @ready.size }
    proof first_is_decoded(before, self, context.first, context.waiting)
  }
}

inline fn receive(rankings: [List<Ranking>], edit ready: [Deque<Ranking>]) {
  proved require rankings.size == ready.size
  claim every seat, each in ready { each.items() == (old ready)[seat].items() + rankings[seat] }

  for seat, found in rankings {
    invariant every j, each in ready {
      each.items() == (old ready)[j].items() + if j < seat { rankings[j] } else { [] }
    }

    edit queue = ready[seat]
    spec before = queue.items()
    for i, ranking in found {
      invariant queue.items() == before + found[..i]

      queue.push_back(ranking)
    }
  }
}

// Makes the move of the match at the front of the queue.
inline fn Reader.decode_next(
  edit self,
  ranking: Ranking,
  fixtures: [Fixture],
  edit odds: Odds,
  script: ProofOnly<Script>,
) {
  proved require @is_queued() and @queue.size > 0 and ranking.is_of(pits_of(@asked[@decoded]))
  claim identical(@ready, old @ready)
  claim if succeeds {
    @is_queued()
      and @decoded == old @decoded + 1
      and (old @requests).size <= @requests.size
      and positions_in(@requests)[..(old @requests).size] == positions_in(old @requests)
      and @asked == old @asked + positions_in(@requests)[(old @requests).size..]
  }

  spec is_packed = (old self).follows(script, fixtures)
  claim if is_packed { succeeds and @follows(script, fixtures) }

  proof if is_packed { front_is_due(script, @state(), fixtures) }
  index = @queue.pop_front() else panic("a ranking is for a position in the queue")
  @decoded += 1
  decode_move(
    edit @matches[index],
    ranking,
    edit @model,
    edit @decoder,
    edit odds,
    script,
    proof_only(index),
  )
  proof if is_packed {
    fixture_tells_the_end(@matches[index], script.batch.records[index])
  }

  @enqueue(index, fixtures[index])
  proof if is_packed { front_has_moved(script, (old self).state(), @state()) }
}

inline fn decode_move(
  edit played: Match,
  ranking: Ranking,
  edit model: Model,
  edit decoder: Decoder,
  edit odds: Odds,
  script: ProofOnly<Script>,
  index: ProofOnly<Int>,
) {
  // The ranking is always this position's own.
  proved require ranking.is_of(pits_of(played.position))
  spec is_due = script.is_due(index, record_of(old played), place_of(old decoder, old model))
  claim if is_due {
    succeeds
      and record_of(played) == cut(script.batch.records[index], (old played).moves.size + 1)
      and place_of(decoder, model)
        == script.place(script.start.until(script.batch, (old played).moves.size, index + 1))
  }

  proof if is_due {
    due_move_is_next(script, index, played, place_of(decoder, model), ranking)
  }

  var rank = 0
  if ranking.gaps.size() > 1 {
    turn = played.moves.size
    situation = Situation { player: played.players[turn % 2], turn, gaps: ranking.gaps }
    model.predict(situation, edit odds)
    proof odds_give_spans(odds, model.learned(), situation.occasion())
    rank = decoder.read_ranged(odds.starts[..=odds.size])
    model.learn(situation, odds, rank)
  }

  played.play(ranking.move(rank)) catch _ { panic("the engine only ranks legal moves") }
}

inline fn has_more_moves(played: Match, fixture: Fixture) -> Bool {
  not played.position.is_over() and fixture.stops_after != played.moves.size
}
