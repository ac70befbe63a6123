// The adaptive probability model, which says how likely a player is to choose each rank.
//
// A move's appeal is the sum of four learned numbers, and each bit of appeal doubles its odds. Two
// of them are shared by everyone, and two are the player's own, so that a beginner's wild moves
// don't make a master's dearer. It's all in integers, and archives depend on every detail.
part learning

import ./coder
import ./game { max_moves }
import ./ranking { Gaps, gap_classes }

// Appeal is counted in these parts of a bit.
const one_bit = 4096

// The odds against the favourite never pass 2 to this power.
const max_bits_behind = 14

// After each move, a player's own number moves by its error divided by this, and a shared one by
// half as much.
const personal_inertia = 24

// The stages of a match are its first two moves, the next two, the next four, and so on.
const stages = 7

// A turn is the number of moves that have been made. `player` is an index into the model's players.
pub data Situation { player: Size, turn: Size, gaps: Gaps }

// The favourite has this weight, and no move has more.
const top_weight = (2 * one_bit) << max_bits_behind

// Each of the first `size` ranks has a weight, in proportion to its probability. They're kept as a
// running sum, so a rank has the shares from `starts[rank]` up to `starts[rank + 1]`.
pub data Odds { starts: [u32; max_moves + 1] = [0; max_moves + 1], size: Choices = 1 }

type Choices = Int where 1 <= it <= max_moves

pub inline fn Odds.total(self) -> Int { @starts[@size] }

pub inline fn Odds.weight(self, rank: Int) -> Int { Int(@starts[rank + 1]) - @starts[rank] }

pub inline fn Odds.span(self, rank: Int) -> coder.Span {
  coder.Span { start: @starts[rank], size: @weight(rank), total: @total() }
}

type Habits {
  by_rank: [Int; max_moves] = [0; max_moves],
  by_gap: [Int; gap_classes] = [0; gap_classes],
}

pub type Model { by_stage: List<Habits>, by_player: List<Habits> }
  claim @by_stage.size == stages

pub fn Model.new(player_count: Size) -> Model {
  claim result.learned() == Learned.at_first(player_count)

  // Expect sensible play from the start, so that even one short match packs well.
  var sensible = Habits {}
  for rank, edit appeal in sensible.by_rank { appeal = -rank * one_bit / 4 }
  for class, edit appeal in sensible.by_gap { appeal = -class * one_bit / 2 }

  Model { by_stage: List.filled(stages, sensible), by_player: List.filled(player_count, Habits {}) }
}

// It fills in `odds`, since making a new one for each move would take longer.
pub inline fn Model.predict(self, situation: Situation, edit odds: Odds) {
  require 1 <= situation.gaps.size() <= max_moves

  // However strange a legal move is, it can be coded.
  claim odds.size == situation.gaps.size()
  claim every rank in 0..odds.size { odds.weight(rank) >= 1 }
  claim coder.are_starts(odds.starts[..=odds.size])
  claim odds.has(@learned().weights(situation.occasion()))

  stage = @by_stage[stage_of(situation.turn)]
  player = @by_player[situation.player]
  size = situation.gaps.size()
  var appeals = [0; max_moves], highest = Int.min_value(), classes = situation.gaps.classes()
  spec learned = @learned()
  spec occasion = situation.occasion()
  for rank in 0..size {
    invariant classes == situation.gaps.classes() >> (4 * rank)
    invariant every earlier in 0..rank { appeals[earlier] == learned.appeal(occasion, earlier) }
    invariant highest == if rank == 0 { Int.min_value() } else { learned.highest(occasion, rank) }

    gap = classes & 15
    classes >>= 4
    appeals[rank] =
      stage.by_rank[rank] + stage.by_gap[gap] + player.by_rank[rank] + player.by_gap[gap]
    highest = max(highest, appeals[rank])
  }

  var total = 0
  odds.starts[0] = 0
  proof unfold learned.weights(occasion)
  for rank in 0..size {
    invariant every end in 0..=rank { odds.starts[end] == learned.weights(occasion)[..end].sum() }
    invariant odds.starts[0] == 0 and odds.starts[rank] == total

    total += weight_behind(highest - appeals[rank])
    odds.starts[rank + 1] = u32(total)
  }

  odds.size = size
}

// Takes one step of gradient descent on the cost of the rank that was played. A rank's error is its
// share of one bit, negated, and that rank's has a whole bit added.
pub inline fn Model.learn(edit self, situation: Situation, odds: Odds, played: Int) {
  require 0 <= played < odds.size
  proved require 1 <= situation.gaps.size() <= max_moves
  proved require odds.has(@learned().weights(situation.occasion()))
  claim @learned() == (old self).learned().after(situation.occasion(), played)

  spec occasion = situation.occasion()
  spec weights = @learned().weights(occasion)
  proof unfold @learned().after(occasion, played)
  edit stage = @by_stage[stage_of(situation.turn)]
  edit player = @by_player[situation.player]
  scale = scale_for(odds.total())
  fall_scale = scale / personal_inertia + 1

  // Every rank falls as if it hadn't been played, and then the one that was is put right.
  var classes = situation.gaps.classes()
  spec old_stage = stage.appeals()
  spec old_player = player.appeals()
  for rank in 0..odds.size {
    invariant classes == situation.gaps.classes() >> (4 * rank)
    invariant stage.appeals() == old_stage.fallen(occasion, weights, 2, rank)
    invariant player.appeals() == old_player.fallen(occasion, weights, 1, rank)

    prove odds.weight(rank) == weights[rank]
    proof shares_are_exact(weights, rank, scale)
    fall = Int(u64(odds.weight(rank)).mul_high(fall_scale))
    gap = Int(classes & 15)
    classes >>= 4
    stage.lower(rank, gap, fall >> 1)
    player.lower(rank, gap, fall)
  }

  prove odds.weight(played) == weights[played]
  proof shares_are_exact(weights, played, scale)
  share = u64(odds.weight(played)).mul_high(scale)
  fall = Int(share / personal_inertia)
  rise = Int((one_bit - share) / personal_inertia)
  gap = situation.gaps.class(played)
  stage.lower(played, gap, -(fall >> 1) - (rise >> 1))
  player.lower(played, gap, -fall - rise)
  prove stage.appeals() == old_stage.taught(occasion, weights, 2, played)
  prove player.appeals() == old_player.taught(occasion, weights, 1, played)
}

// One division serves all of a position's moves. This is 2^76 / total, rounded up, so the high word
// of its product with a weight is `weight * one_bit / total`. The rounding adds less than 2^-36 to
// that, or to a 24th of it, and neither can be so little short of a whole number.
inline fn scale_for(total: Int) -> u64 {
  require top_weight <= total <= max_moves * top_weight
  claim result == (one_bit << 64) / total + 1

  u64(one_bit).div_wide(0, u64(total)).0 + 1
}

inline fn Habits.lower(edit self, rank: Int, gap_class: Int, amount: Int) {
  claim 0 <= rank < max_moves
    and 0 <= gap_class < gap_classes
    and @appeals() == (old self).appeals().lowered(rank, gap_class, amount)

  @by_rank[rank] -= amount
  @by_gap[gap_class] -= amount
}

fn stage_of(turn: Size) -> Int { min(u64(turn / 2).bit_width(), stages - 1) }

// Halves for each bit of appeal that a move lacks, with a straight line between the powers of two.
fn weight_behind(lack: Int) -> Int {
  require lack >= 0
  claim 1 <= result <= top_weight and result == weight_for(lack)

  capped = min(lack, max_bits_behind * one_bit)
  ((2 * one_bit - capped % one_bit) << max_bits_behind) >> (capped / one_bit)
}
