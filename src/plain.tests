// The model and the order of play in their plainest form, which the fast code is tested against.
// They share nothing with that code, so leave them as they are.
import ./collection { Collection }
import ./engine { Effort, ScoredMove }
import ./game { Move }

data Habits { by_rank: [Int; 14] = [0; 14], by_gap: [Int; 16] = [0; 16] }

pub type PlainModel { by_stage: List<Habits>, by_player: List<Habits> }

pub fn PlainModel.new(player_count: Size) -> PlainModel {
  var sensible = Habits {}
  for rank, edit appeal in sensible.by_rank { appeal = -rank * 1024 }
  for class, edit appeal in sensible.by_gap { appeal = -class * 2048 }

  PlainModel { by_stage: List.filled(7, sensible), by_player: List.filled(player_count, Habits {}) }
}

// Returns the weights that it gave the ranks, and learns from the one that was played.
pub fn PlainModel.observe(
  edit self,
  player_index: Size,
  turn: Size,
  ranking: [ScoredMove],
  played: Int,
) -> List<Int> {
  edit stage = @by_stage[min(u64(turn / 2).bit_width(), 6)]
  edit player = @by_player[player_index]
  classes = ranking.map(each => {
    gap = ranking[0].score - each.score
    if gap < 8 { gap } else { min(8 + (gap - 8) / 3, 15) }
  })

  appeals = List.filled_by(ranking.size, rank => {
    gap = classes[rank]
    stage.by_rank[rank] + stage.by_gap[gap] + player.by_rank[rank] + player.by_gap[gap]
  })

  highest = appeals.max() else panic("a situation has a move")
  weights = appeals.map(appeal => {
    lack = min(highest - appeal, 14 * 4096)
    ((8192 - lack % 4096) << 14) >> (lack / 4096)
  })

  for rank, weight in weights {
    error = (if rank == played { 4096 } else { 0 }) - weight * 4096 / weights.sum()
    stage.by_rank[rank] += error / 48
    stage.by_gap[classes[rank]] += error / 48
    player.by_rank[rank] += error / 24
    player.by_gap[classes[rank]] += error / 24
  }

  weights
}

pub data Observation {
  match_index: Size,
  turn: Size,
  moves: List<Move>,
  rank: Size,
  weights: List<Int>,
}

// Goes through each batch a turn at a time, with one search at a time. It lists forced moves too.
pub fn observations(matches: Collection) -> List<Observation> {
  var model = PlainModel.new(matches.player_count()), all = List<Observation>()
  for number in 0..matches.batch_count() {
    entries = matches.batch(number)
    for turn in 0..(entries.map(entry => entry.move_count).max() else 0) {
      for i, entry in entries {
        if turn >= entry.move_count { continue }
        ranking = engine.rank(entry.position_before(turn), Effort { depth: 4, node_budget: 2000 })
        moves = ranking.map(each => each.move)
        rank = moves.find(entry.move(turn)) else panic("the engine ranks every legal move")
        weights = model.observe(entry.players[turn % 2], turn, ranking, rank)
        all.push(Observation { match_index: 1024 * number + i, turn, moves, rank, weights })
      }
    }
  }

  all
}
