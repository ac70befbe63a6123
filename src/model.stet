// The adaptive probability model, which says how likely a player is to choose each rank.
//
// A move's appeal is the sum of four learned numbers, and each bit of appeal doubles its odds. Two
// of them are shared by everyone, and two are the player's own, so that a beginner's wild moves
// don't make a master's dearer. It's all in integers, and archives depend on every detail.
import ./engine { ScoredMove }
import ./game { max_moves }

// Appeal is counted in these parts of a bit.
const one_bit = 4096

// The odds against the favourite never pass 2 to this power.
const max_bits_behind = 14

// After each move, a number moves by its error divided by one of these.
const shared_inertia = 48
const personal_inertia = 24

// How far a move's score is behind the best one's is put in one of this many classes.
const gap_classes = 16

// The stages of a match are its first two moves, the next two, the next four, and so on.
const stages = 7

// A turn is the number of moves that have been made. `player` is an index into the model's players.
pub data Situation { player: Size, turn: Size, ranking: [ScoredMove] }
  where 1 <= ranking.size <= max_moves

type Habits {
  by_rank: [Int; max_moves] = [0; max_moves],
  by_gap: [Int; gap_classes] = [0; gap_classes],
}

pub type Model { by_stage: List<Habits>, by_player: List<Habits> }

pub fn Model.new(player_count: Size) -> Model {
  // Expect sensible play from the start, so that even one short match packs well.
  var sensible = Habits {}
  for rank, edit appeal in sensible.by_rank { appeal = -rank * one_bit / 4 }
  for class, edit appeal in sensible.by_gap { appeal = -class * one_bit / 2 }

  Model { by_stage: List.filled(stages, sensible), by_player: List.filled(player_count, Habits {}) }
}

// Returns a weight for each rank, in proportion to its probability.
pub fn Model.weights(self, situation: Situation) -> List<Int> {
  // However strange a legal move is, it can be coded.
  claim result.size == situation.ranking.size
  claim every weight in result { weight >= 1 }

  stage = @by_stage[stage_of(situation.turn)]
  player = @by_player[situation.player]
  appeals = List.filled_by(situation.ranking.size, rank => {
    gap = situation.gap_class(rank)
    stage.by_rank[rank] + stage.by_gap[gap] + player.by_rank[rank] + player.by_gap[gap]
  })

  highest = appeals.max() else panic("a situation has a move")
  appeals.map(appeal => weight_behind(highest - appeal))
}

// Takes one step of gradient descent on the cost of the rank that was played.
pub fn Model.learn(edit self, situation: Situation, weights: [Int], played: Int) {
  edit stage = @by_stage[stage_of(situation.turn)]
  edit player = @by_player[situation.player]
  total = weights.sum()
  for rank, weight in weights {
    error = (if rank == played { one_bit } else { 0 }) - weight * one_bit / total
    gap = situation.gap_class(rank)
    stage.adjust(rank, gap, error / shared_inertia)
    player.adjust(rank, gap, error / personal_inertia)
  }
}

fn Habits.adjust(edit self, rank: Int, gap_class: Int, change: Int) {
  @by_rank[rank] += change
  @by_gap[gap_class] += change
}

fn stage_of(turn: Size) -> Int { min(u64(turn / 2).bit_width(), stages - 1) }

// Small gaps have a class each, and larger ones share.
fn Situation.gap_class(self, rank: Int) -> Int {
  gap = @ranking[0].score - @ranking[rank].score
  if gap < 8 { gap } else { min(8 + (gap - 8) / 3, gap_classes - 1) }
}

// Halves for each bit of appeal that a move lacks, with a straight line between the powers of two.
fn weight_behind(lack: Size) -> Int {
  claim result >= 1

  capped = min(lack, max_bits_behind * one_bit)
  ((2 * one_bit - capped % one_bit) << max_bits_behind) >> (capped / one_bit)
}
