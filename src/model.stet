// The adaptive probability model, which says how likely a player is to choose each rank.
//
// A move's appeal is the sum of four learned numbers, and each bit of appeal doubles its odds. Two
// of them are shared by everyone, and two are the player's own, so that a beginner's wild moves
// don't make a master's dearer. It's all in integers, and archives depend on every detail.
import ./coder
import ./game { max_moves }
import ./ranking { Gaps, gap_classes }

// Appeal is counted in these parts of a bit.
const one_bit = 4096

// The odds against the favourite never pass 2 to this power.
const max_bits_behind = 14

// After each move, a number moves by its error divided by one of these.
const personal_inertia = 24
const shared_inertia = 2 * personal_inertia

// The stages of a match are its first two moves, the next two, the next four, and so on.
const stages = 7

// A turn is the number of moves that have been made. `player` is an index into the model's players.
pub data Situation { player: Size, turn: Size, gaps: Gaps }

// The first `size` weights are the ranks', in proportion to their probabilities.
pub data Odds { weights: [Int; max_moves] = [0; max_moves], size: Size = 0, total: Int = 0 }

pub inline fn Odds.span(self, rank: Int) -> coder.Span {
  coder.Span { start: @weights[..rank].sum(), size: @weights[rank], total: @total }
}

type Habits {
  by_rank: [Int; max_moves] = [0; max_moves],
  by_gap: [Int; gap_classes] = [0; gap_classes],
}

pub type Model { by_stage: List<Habits>, by_player: List<Habits> }

pub fn Model.new(player_count: Size) -> Model {
  // Expect sensible play from the start, so that even one short match packs well.
  var sensible = Habits {}
  for rank, edit appeal in sensible.by_rank { appeal = -rank * one_bit / 4 }
  for class, edit appeal in sensible.by_gap { appeal = -class * one_bit / 2 }

  Model { by_stage: List.filled(stages, sensible), by_player: List.filled(player_count, Habits {}) }
}

// It fills in `odds`, since making a new one for each move would take longer.
pub inline fn Model.predict(self, situation: Situation, edit odds: Odds) {
  require 1 <= situation.gaps.size() <= max_moves

  // However strange a legal move is, it can be coded.
  claim odds.size == situation.gaps.size()
  claim every rank in 0..odds.size { odds.weights[rank] >= 1 }

  stage = @by_stage[stage_of(situation.turn)]
  player = @by_player[situation.player]
  size = situation.gaps.size()
  var highest = Int.min_value(), total = 0
  for rank in 0..size {
    gap = situation.gaps.class(rank)
    appeal = stage.by_rank[rank] + stage.by_gap[gap] + player.by_rank[rank] + player.by_gap[gap]
    odds.weights[rank] = appeal
    highest = max(highest, appeal)
  }

  for rank in 0..size {
    odds.weights[rank] = weight_behind(highest - odds.weights[rank])
    total += odds.weights[rank]
  }

  odds.size = size
  odds.total = total
}

// Takes one step of gradient descent on the cost of the rank that was played.
pub inline fn Model.learn(edit self, situation: Situation, odds: Odds, played: Int) {
  edit stage = @by_stage[stage_of(situation.turn)]
  edit player = @by_player[situation.player]
  scale = scale_for(odds.total)
  for rank in 0..odds.size {
    share = share_of(odds.weights[rank], scale)
    error = (if rank == played { one_bit } else { 0 }) - share
    gap = situation.gaps.class(rank)
    stage.adjust(rank, gap, error / shared_inertia)
    player.adjust(rank, gap, error / personal_inertia)
  }
}

// The favourite has this weight, and no move has more.
const top_weight = (2 * one_bit) << max_bits_behind

// One division serves all of a position's moves. This is 2^76 / total, rounded up.
inline fn scale_for(total: Int) -> u64 {
  require top_weight <= total <= max_moves * top_weight

  u64(one_bit).div_wide(0, u64(total)).0 + 1
}

// This is `weight * one_bit / total`. Rounding the scale adds less than 2^-37, and a fraction of
// the total is at least 2^-31 short of the next whole number.
inline fn share_of(weight: Int, scale: u64) -> Int { Int(u64(weight).mul_high(scale)) }

inline fn Habits.adjust(edit self, rank: Int, gap_class: Int, change: Int) {
  @by_rank[rank] += change
  @by_gap[gap_class] += change
}

fn stage_of(turn: Size) -> Int { min(u64(turn / 2).bit_width(), stages - 1) }

// Halves for each bit of appeal that a move lacks, with a straight line between the powers of two.
fn weight_behind(lack: Size) -> Int {
  claim result >= 1

  capped = min(lack, max_bits_behind * one_bit)
  ((2 * one_bit - capped % one_bit) << max_bits_behind) >> (capped / one_bit)
}
