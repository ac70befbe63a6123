// Plays through matches, and has the engine and the model predict each move.
//
// Packing, unpacking and annotating all go through `replay`, so they see the same odds in the same
// order. The search is the slow part, and an unpacker can't search a position until it has decoded
// the move before. So a batch of matches advances together, one move at a time: all their positions
// are searched on all cores, and then the model visits them in order on one.
import parallel
import ./coder
import ./model { Model, Odds, Situation }
import ./ranker { Ranker }
import ./ranking { Ranking }
import ./record { Match, Name }

// This is part of the archive format.
const batch_size = 1024

// All that's known of a match before its moves. Its players are indexes into the roster, and
// `stops_after` is its number of moves if it wasn't played out.
pub data Fixture { players: [Size; 2], stops_after: Size? }

pub data Schedule { roster: List<Name>, fixtures: List<Fixture> }

pub fn Schedule.of(matches: [Match]) -> Schedule {
  var indexes = Map<Name, Size>(), fixtures = List<Fixture>()
  for played in matches {
    var players: [Size; 2] = [0, 0]
    for seat, name in played.players { players[seat] = indexes.get_or_insert(name, indexes.size) }
    stops_after = if played.position.is_over() { none } else { some(played.moves.size) }
    fixtures.push(Fixture { players, stops_after })
  }

  Schedule { roster: indexes.keys(), fixtures }
}

// What's expected of one move, with a weight for each rank.
pub data Prediction { match_index: Size, turn: Size, ranking: Ranking, weights: [Int] }

pub fn Prediction.span(self, rank: Int) -> coder.Span { coder.weighted(@weights, rank) }

// Plays the schedule's matches, and asks `choose` for the rank of each move.
pub fn replay<E>(schedule: Schedule, choose: fn(Prediction) -> Int fails E) -> List<Match>
    uses nothing {
  var model = Model.new(schedule.roster.size), odds = Odds {}
  var matches = schedule.fixtures.map(fixture => {
    Match.new([schedule.roster[fixture.players[0]], schedule.roster[fixture.players[1]]])
  })

  for first in 0..matches.size by batch_size {
    var active = List.filled_by(min(batch_size, matches.size - first), i => first + i)
    while not active.is_empty() {
      active.retain(index => has_more_moves(matches[index], schedule.fixtures[index]))
      rankings = parallel
        .map(active.chunks(256).list(), part => {
          var ranker = Ranker.new(), found = List<Ranking>()
          for index in part { ranker.add(matches[index].position) }
          ranker.finish(part.size, each => found.push(each))
          found
        })
        .flatten()

      for i, match_index in active {
        turn = matches[match_index].moves.size
        player = schedule.fixtures[match_index].players[turn % 2]
        situation = Situation { player, turn, gaps: rankings[i].gaps }
        model.predict(situation, edit odds)
        weights = odds.weights[..odds.size]
        rank = choose(Prediction { match_index, turn, ranking: rankings[i], weights })
        model.learn(situation, odds, rank)
        matches[match_index].play(rankings[i].move(rank)) catch _ {
          panic("the engine only ranks legal moves")
        }
      }
    }
  }

  matches
}

// Replays matches whose moves are known, and tells `visit` the rank of each.
pub fn follow(matches: [Match], visit: fn(Prediction, Int)) {
  _ = replay(Schedule.of(matches), prediction => {
    rank = prediction.ranking.rank_of(matches[prediction.match_index].moves[prediction.turn])
    visit(prediction, rank)
    rank
  })
}

fn has_more_moves(played: Match, fixture: Fixture) -> Bool {
  not played.position.is_over() and fixture.stops_after != played.moves.size
}
