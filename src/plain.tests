// The probability model in its plainest form, which the fast code is tested against. It shares
// nothing with that code, so leave it as it is.
import ./engine { ScoredMove }

data Habits { by_rank: [Int; 14] = [0; 14], by_gap: [Int; 16] = [0; 16] }

pub type PlainModel { by_stage: List<Habits>, by_player: List<Habits> }

pub fn PlainModel.new(player_count: Size) -> PlainModel {
  var sensible = Habits {}
  for rank, edit appeal in sensible.by_rank { appeal = -rank * 1024 }
  for class, edit appeal in sensible.by_gap { appeal = -class * 2048 }

  PlainModel { by_stage: List.filled(7, sensible), by_player: List.filled(player_count, Habits {}) }
}

// Returns the weights that it gave the ranks, and learns from the one that was played.
pub fn PlainModel.observe(
  edit self,
  player_index: Size,
  turn: Size,
  ranking: [ScoredMove],
  played: Int,
) -> List<Int> {
  edit stage = @by_stage[min(u64(turn / 2).bit_width(), 6)]
  edit player = @by_player[player_index]
  classes = ranking.map(each => {
    gap = ranking[0].score - each.score
    if gap < 8 { gap } else { min(8 + (gap - 8) / 3, 15) }
  })

  appeals = List.filled_by(ranking.size, rank => {
    gap = classes[rank]
    stage.by_rank[rank] + stage.by_gap[gap] + player.by_rank[rank] + player.by_gap[gap]
  })

  highest = appeals.max() else panic("a situation has a move")
  weights = appeals.map(appeal => {
    lack = min(highest - appeal, 14 * 4096)
    ((8192 - lack % 4096) << 14) >> (lack / 4096)
  })

  for rank, weight in weights {
    error = (if rank == played { 4096 } else { 0 }) - weight * 4096 / weights.sum()
    stage.by_rank[rank] += error / 48
    stage.by_gap[classes[rank]] += error / 48
    player.by_rank[rank] += error / 24
    player.by_gap[classes[rank]] += error / 24
  }

  weights
}
