// Plays through a batch of matches, and decodes each move by what the engine and the model predict.
//
// The search is the slow part, and a position can't be searched until the move before it has been
// decoded. So the batch advances together, one move at a time, in three waves of matches. While one
// core decodes a wave, the others finish searching the next, and start on the third with any lanes
// that are free. The model still sees each turn's moves in the order of their matches.
import ./book { Book }
import ./coder { Decoder }
import ./collection { Entry }
import ./game { Position }
import ./model { Model, Odds, Situation }
import ./ranker { Ranker }
import ./ranking { Ranking }
import ./record { Match }

// All that's known of a match before its moves. Its players are indexes into the roster, and
// `stops_after` is its number of moves if it wasn't played out.
pub data Fixture { players: [Size; 2], stops_after: Size? }

pub fn Fixture.of(entry: Entry) -> Fixture {
  Fixture {
    players: entry.players,
    stops_after: if entry.is_over { none } else { entry.move_count },
  }
}

const wave_count = 3

// The matches of a wave that have more moves, by their indexes in the batch, and their positions.
data Wave { turn: Size = 0, indexes: List<Size> = [], positions: List<Position> = [] }

// More cores than this would each have too few positions to fill their lanes.
const most_searchers = 6

// One core's share of the searching. It has `started` positions of the wave that's next to finish.
type Searcher { ranker: Ranker = Ranker.new(), started: Size = 0, rankings: List<Ranking> = [] }

fn Searcher.advance(edit self, positions: [Position], turn: Size, openings: Book) {
  for position in positions { @ranker.add(position, turn, openings) }
  edit rankings = @rankings
  rankings.clear()
  @ranker.finish(@started, found => rankings.push(found))
  @started = positions.size
}

// The work that has to be done in order.
type Reader { decoder: Decoder, model: Model, matches: List<Match> = [], wave: Wave = Wave {} }

// The parts are passes of one parallel loop, so that each stays on its own core.
type Part = reader(Reader) | searcher(Searcher)

pub type Replay { parts: List<Part>, openings: Book = Book.new() }

// The number of cores only affects the speed.
pub fn Replay.new(decoder: Decoder, player_count: Size, core_count: Size) -> Replay {
  var parts: List<Part> = [:reader(Reader { decoder, model: Model.new(player_count) })]
  for _ in 0..(core_count - 1).clamp(1, most_searchers) { parts.push(:searcher(Searcher {})) }
  Replay { parts }
}

fn Replay.reader(self) -> edit Reader {
  if edit @parts[0] is :reader(reader) { reader } else { panic("the reader comes first") }
}

pub fn Replay.is_at_end(self) -> Bool { @reader().decoder.is_at_end() }

// Decodes the next batch of matches.
pub fn Replay.play(edit self, fixtures: [Fixture]) -> edit [Match] fails coder.Truncated
    uses nothing {
  @reader().matches.grow_to(fixtures.size, Match.new([0, 0]))
  for i, fixture in fixtures { @reader().matches[i].restart(fixture.players) }

  shares = @parts.size - 1
  var searching = Wave {}, waiting = Wave {}, rankings = List.filled(shares, List<Ranking>())
  var phase = 0, left = 0
  while phase < wave_count or left > 0 {
    openings = @openings
    size = waiting.positions.size
    @parts.parallel_each((number, edit part) => match edit part {
      :reader(reader) => reader.decode_wave(rankings, fixtures)
      :searcher(searcher) => searcher.advance(
        waiting.positions[(number - 1) * size / shares..number * size / shares],
        waiting.turn,
        openings,
      )
    })

    for share, edit part in @parts[1..] {
      if edit part is :searcher(searcher) {
        swap(edit rankings[share], edit searcher.rankings)
        @openings.add_all(searcher.ranker.new_lines)
        searcher.ranker.new_lines.clear()
      }
    }

    edit wave = @reader().wave
    if phase < wave_count { wave.begin(fixtures, phase) }
    left = wave.indexes.size + searching.indexes.size + waiting.indexes.size
    swap(edit wave, edit searching)
    swap(edit searching, edit waiting)
    phase += 1
  }

  @reader().matches[..fixtures.size]
}

fn Wave.begin(edit self, fixtures: [Fixture], number: Int) {
  @turn = 0
  for index in number * fixtures.size / wave_count..(number + 1) * fixtures.size / wave_count {
    if fixtures[index].stops_after == 0 { continue }
    @indexes.push(index)
    @positions.push(game.start)
  }
}

// Makes a move in each match, and keeps those that have more.
fn Reader.decode_wave(edit self, rankings: [List<Ranking>], fixtures: [Fixture]) {
  turn = @wave.turn
  var odds = Odds {}, next = 0, kept = 0
  for part in rankings {
    for ranking in part {
      index = @wave.indexes[next]
      edit played = @matches[index]
      var rank = 0
      if ranking.gaps.size() > 1 {
        situation = Situation { player: played.players[turn % 2], turn, gaps: ranking.gaps }
        @model.predict(situation, edit odds)
        rank = @decoder.read_ranged(odds.starts[..=odds.size])
        @model.learn(situation, odds, rank)
      }

      played.play(ranking.move(rank)) catch _ { panic("the engine only ranks legal moves") }
      @wave.indexes[kept] = index
      @wave.positions[kept] = played.position
      kept += Int(has_more_moves(played, fixtures[index]))
      next += 1
    }
  }

  @wave.turn += 1
  @wave.indexes.truncate(kept)
  @wave.positions.truncate(kept)
}

inline fn has_more_moves(played: Match, fixture: Fixture) -> Bool {
  not played.position.is_over() and fixture.stops_after != played.moves.size
}
