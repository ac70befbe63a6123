// Plays through matches, and has the engine and the model predict each move.
//
// The search is the slow part, and an unpacker can't search a position until it has decoded
// the move before. So a batch of matches advances together, one move at a time: all their positions
// are searched on all cores, and then the model visits them in order on one.
import parallel
import ./collection { Entry }
import ./model { Model, Odds, Situation }
import ./ranker { Ranker }
import ./ranking { Ranking }
import ./record { Match }

// All that's known of a match before its moves. Its players are indexes into the roster, and
// `stops_after` is its number of moves if it wasn't played out.
pub data Fixture { players: [Size; 2], stops_after: Size? }

pub fn Fixture.of(entry: Entry) -> Fixture {
  Fixture {
    players: entry.players,
    stops_after: if entry.is_over { none } else { entry.move_count },
  }
}

// What's expected of one move, with a weight for each rank.
pub data Prediction { match_index: Size, turn: Size, ranking: Ranking, weights: [Int] }

// Plays a batch of matches, and asks `choose` for the rank of each move.
pub fn replay<E>(
  edit model: Model,
  fixtures: [Fixture],
  choose: fn(Prediction) -> Int fails E,
) -> List<Match> uses nothing {
  var matches = fixtures.map(fixture => Match.new(fixture.players)), odds = Odds {}
  var active = List.filled_by(matches.size, i => i)
  while not active.is_empty() {
    active.retain(index => has_more_moves(matches[index], fixtures[index]))
    rankings = parallel
      .map(active.chunks(256).list(), part => {
        var ranker = Ranker.new(), found = List<Ranking>()
        for index in part { ranker.add(matches[index].position) }
        ranker.finish(part.size, each => found.push(each))
        found
      })
      .flatten()

    for i, match_index in active {
      turn = matches[match_index].moves.size
      player = fixtures[match_index].players[turn % 2]
      situation = Situation { player, turn, gaps: rankings[i].gaps }
      model.predict(situation, edit odds)
      weights = odds.weights[..odds.size]
      rank = choose(Prediction { match_index, turn, ranking: rankings[i], weights })
      model.learn(situation, odds, rank)
      matches[match_index].play(rankings[i].move(rank)) catch _ {
        panic("the engine only ranks legal moves")
      }
    }
  }

  matches
}

fn has_more_moves(played: Match, fixture: Fixture) -> Bool {
  not played.position.is_over() and fixture.stops_after != played.moves.size
}
