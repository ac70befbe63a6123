// Plays through a batch of matches, and decodes each move by what the engine and the model predict.
//
// The search is the slow part, and a position can't be searched until the move before it has been
// decoded. So the batch's matches take turns, in one long queue of positions. It's worked through
// in short slices of time, in which one core decodes the moves whose rankings are ready, and the
// others search on. The model sees the positions in the queue's order, whichever are ranked first.
import ./book { Book }
import ./coder { Decoder }
import ./collection { Entry }
import ./game { Position }
import ./model { Model, Odds, Situation }
import ./ranker { Ranker }
import ./ranking { Ranking }
import ./record { Match }

// All that's known of a match before its moves. Its players are indexes into the roster, and
// `stops_after` is its number of moves if it wasn't played out.
pub data Fixture { players: [Size; 2], stops_after: Size? }

pub fn Fixture.of(entry: Entry) -> Fixture {
  Fixture {
    players: entry.players,
    stops_after: if entry.is_over { none } else { entry.move_count },
  }
}

// Positions are numbered as they join the queue, and dealt to the searchers this many at a time.
const hand_size = 16

// More cores than this would each have too few positions to fill their lanes.
const most_searchers = 6

type Request { position: Position, turn: Size }
  claim @position.seed_total() == game.seed_count and not @position.is_over()

type Searcher { ranker: Ranker = Ranker.new(), rankings: List<Ranking> = [] }

// Takes the hands that are dealt to this seat, from requests whose numbers begin at `first`.
fn Searcher.take_hands(
  edit self,
  requests: [Request],
  first: Size,
  seat: Size,
  seats: Size,
  openings: Book,
) {
  for hand in first / hand_size..(first + requests.size).ceil_div(hand_size) {
    if hand % seats != seat { continue }
    start = max(hand * hand_size - first, 0)
    for request in requests[start..min((hand + 1) * hand_size - first, requests.size)] {
      @ranker.add(request.position, request.turn, openings)
    }
  }
}

// The work that has to be done in order.
type Reader {
  decoder: Decoder,
  model: Model,
  matches: List<Match> = [],

  // The queue, as indexes into `matches`, and the number of its first position.
  queue: Deque<Size> = Deque(),
  decoded: Size = 0,

  // The positions that have joined the queue in this slice, and what each searcher has ranked.
  requests: List<Request> = [],
  ready: List<Deque<Ranking>>,
}

// The parts are passes of one parallel loop, so that each stays on its own core.
type Part = reader(Reader) | searcher(Searcher)

pub type Replay { parts: List<Part>, openings: Book }

// The number of cores only affects the speed.
pub fn Replay.new(
  decoder: Decoder,
  player_count: Size,
  match_count: Size,
  core_count: Size,
) -> Replay {
  // Of two cores, the reader's has time to search as well.
  searcher_count = if core_count == 2 { 2 } else { (core_count - 1).clamp(1, most_searchers) }
  ready = List.filled(searcher_count, Deque<Ranking>())
  var parts: List<Part> = [:reader(Reader { decoder, model: Model.new(player_count), ready })]
  for _ in 0..searcher_count { parts.push(:searcher(Searcher {})) }
  Replay { parts, openings: Book.new(match_count) }
}

fn Replay.reader(self) -> edit Reader {
  if edit @parts[0] is :reader(reader) { reader } else { panic("the reader comes first") }
}

pub fn Replay.is_at_end(self) -> Bool { @reader().decoder.is_at_end() }

// Decodes the next batch of matches.
pub fn Replay.play(edit self, fixtures: [Fixture]) -> edit [Match] fails coder.Truncated
    uses nothing {
  @reader().begin(fixtures)
  searcher_count = @parts.size - 1
  var requests = List<Request>(), rankings = List.filled(searcher_count, List<Ranking>())
  while not @reader().queue.is_empty() {
    swap(edit requests, edit @reader().requests)
    first = @reader().decoded + @reader().queue.size - requests.size
    rounds = slice_rounds(@reader().queue.size)
    openings = @openings
    @parts.parallel_each((number, edit part) => match edit part {
      :reader(reader) => reader.decode(rankings, fixtures, moves_per_round * rounds)
      :searcher(searcher) => {
        searcher.take_hands(requests, first, number - 1, searcher_count, openings)
        searcher.ranker.advance(rounds, edit searcher.rankings)
      }
    })

    for number, edit part in @parts[1..] {
      if edit part is :searcher(searcher) {
        swap(edit rankings[number], edit searcher.rankings)
        searcher.ranker.add_to_book(edit @openings)
      }
    }
  }

  @reader().matches[..fixtures.size]
}

// Decoding this many moves takes about as long as a searcher's round.
const moves_per_round = 4

// Longer slices cost less to hand out, but leave the cores waiting longer for each other's results.
fn slice_rounds(queue_size: Size) -> Int { 24 + queue_size / 24 }

fn Reader.begin(edit self, fixtures: [Fixture]) {
  @matches.grow_to(fixtures.size, Match.new([0, 0]))
  @requests.clear()
  for index, fixture in fixtures {
    @matches[index].restart(fixture.players)
    @enqueue(index, fixture)
  }
}

inline fn Reader.enqueue(edit self, index: Size, fixture: Fixture) {
  played = @matches[index]
  if not has_more_moves(played, fixture) { return }
  @queue.push_back(index)
  @requests.push(Request { position: played.position, turn: played.moves.size })
}

// Makes up to `most` moves, and stops early at a position that hasn't been ranked yet.
fn Reader.decode(edit self, rankings: [List<Ranking>], fixtures: [Fixture], most: Int) {
  @requests.clear()
  for searcher, found in rankings {
    for ranking in found { @ready[searcher].push_back(ranking) }
  }

  var odds = Odds {}, searcher = @decoded / hand_size % @ready.size
  for _ in 0..most {
    ranking = @ready[searcher].pop_front() else return
    index = @queue.pop_front() else panic("a ranking is for a position in the queue")
    @decoded += 1
    if @decoded % hand_size == 0 { searcher = (searcher + 1) % @ready.size }

    edit played = @matches[index]
    var rank = 0
    if ranking.gaps.size() > 1 {
      turn = played.moves.size
      situation = Situation { player: played.players[turn % 2], turn, gaps: ranking.gaps }
      @model.predict(situation, edit odds)
      rank = @decoder.read_ranged(odds.starts[..=odds.size])
      @model.learn(situation, odds, rank)
    }

    played.play(ranking.move(rank)) catch _ { panic("the engine only ranks legal moves") }
    @enqueue(index, fixtures[index])
  }
}

inline fn has_more_moves(played: Match, fixture: Fixture) -> Bool {
  not played.position.is_over() and fixture.stops_after != played.moves.size
}
