// The model in exact numbers, for claims to use. None of this is ever run.
//
// An occasion is a player, a turn and the gap class of each rank.
part of model

pub spec data Appeals { by_rank: List<Int>, by_gap: List<Int> }
  where by_rank.size == max_moves and by_gap.size == gap_classes

pub spec data Learned { by_stage: List<Appeals>, by_player: List<Appeals> }
  where by_stage.size == stages

pub spec fn Learned.at_first(player_count: Int) -> Learned {
  sensible = Appeals {
    by_rank: range_list(0, max_moves).map(rank => -rank * 1024),
    by_gap: range_list(0, gap_classes).map(class => -class * 2048),
  }

  Learned {
    by_stage: range_list(0, stages).map(_ => sensible),
    by_player: range_list(0, player_count).map(_ => no_appeals()),
  }
}

spec fn no_appeals() -> Appeals {
  Appeals {
    by_rank: range_list(0, max_moves).map(_ => 0),
    by_gap: range_list(0, gap_classes).map(_ => 0),
  }
}

pub spec data Occasion { player: Int, turn: Int, classes: List<Int> }
  where 1 <= classes.size <= max_moves and every class in classes { 0 <= class < gap_classes }

spec fn Occasion.stage(self) -> Int {
  claim 0 <= result < stages

  if @turn < 2 {
    0
  } else if @turn < 4 {
    1
  } else if @turn < 8 {
    2
  } else if @turn < 16 {
    3
  } else if @turn < 32 {
    4
  } else if @turn < 64 {
    5
  } else {
    6
  }
}

spec fn Learned.appeal(self, occasion: Occasion, rank: Int) -> Int {
  require 0 <= rank < occasion.classes.size

  stage = @by_stage[occasion.stage()]
  player = @by_player.get(occasion.player) else no_appeals()
  gap = occasion.classes[rank]
  stage.by_rank[rank] + stage.by_gap[gap] + player.by_rank[rank] + player.by_gap[gap]
}

// The highest appeal among the first few ranks.
spec fn Learned.highest(self, occasion: Occasion, count: Int) -> Int {
  require 1 <= count <= occasion.classes.size
  claim every rank in 0..count { @appeal(occasion, rank) <= result }
  claim any rank in 0..count { @appeal(occasion, rank) == result }

  if count == 1 {
    @appeal(occasion, 0)
  } else {
    max(@highest(occasion, count - 1), @appeal(occasion, count - 1))
  }
}

spec fn weight_for(lack: Int) -> Int {
  opaque

  claim 1 <= result <= top_weight and if lack == 0 { result == top_weight }

  capped = max(0, min(lack, max_bits_behind * one_bit))
  ((2 * one_bit - capped % one_bit) << max_bits_behind) >> (capped / one_bit)
}

pub spec fn Learned.weights(self, occasion: Occasion) -> [Int] {
  opaque

  claim result.size == occasion.classes.size and coder.are_weights(result)
  claim top_weight <= result.sum() <= max_moves * top_weight
    and every weight in result { 1 <= weight <= top_weight }

  highest = @highest(occasion, occasion.classes.size)
  range_list(0, occasion.classes.size).map(rank => weight_for(highest - @appeal(occasion, rank)))
}

pub spec fn Learned.span(self, occasion: Occasion, rank: Int) -> coder.Span {
  require 0 <= rank < occasion.classes.size

  weights = @weights(occasion)
  coder.Span { start: weights[..rank].sum(), size: weights[rank], total: weights.sum() }
}

// A rank's probability, in parts of `one_bit`.
spec fn share_in(weights: [Int], rank: Int) -> Int {
  opaque

  require 0 <= rank < weights.size

  weights[rank] * one_bit / max(weights.sum(), 1)
}

spec fn Appeals.lowered(self, rank: Int, gap: Int, amount: Int) -> Appeals {
  require 0 <= rank < max_moves, 0 <= gap < gap_classes

  Appeals {
    by_rank: @by_rank.with_item_at(rank, @by_rank[rank] - amount),
    by_gap: @by_gap.with_item_at(gap, @by_gap[gap] - amount),
  }
}

// The first few ranks have fallen as if they hadn't been played. `slowness` is 1 or 2.
spec fn Appeals.fallen(
  self,
  occasion: Occasion,
  weights: [Int],
  slowness: Int,
  count: Int,
) -> Appeals {
  require 0 <= count <= occasion.classes.size, weights.size == occasion.classes.size, slowness >= 1

  if count == 0 { return self }
  rank = count - 1
  @fallen(occasion, weights, slowness, rank)
    .lowered(rank, occasion.classes[rank], share_in(weights, rank) / personal_inertia / slowness)
}

spec fn Appeals.taught(
  self,
  occasion: Occasion,
  weights: [Int],
  slowness: Int,
  played: Int,
) -> Appeals {
  require 0 <= played < occasion.classes.size, weights.size == occasion.classes.size, slowness >= 1

  share = share_in(weights, played)
  amends = share / personal_inertia / slowness + (one_bit - share) / personal_inertia / slowness
  @fallen(occasion, weights, slowness, weights.size)
    .lowered(played, occasion.classes[played], -amends)
}

pub spec fn Learned.after(self, occasion: Occasion, played: Int) -> Learned {
  opaque

  require 0 <= played < occasion.classes.size

  player = @by_player.get(occasion.player) else return self
  weights = @weights(occasion)
  Learned {
    by_stage: @by_stage.with_item_at(
      occasion.stage(),
      @by_stage[occasion.stage()].taught(occasion, weights, 2, played),
    ),
    by_player: @by_player.with_item_at(
      occasion.player,
      player.taught(occasion, weights, 1, played),
    ),
  }
}

spec fn Habits.appeals(self) -> Appeals { Appeals { by_rank: @by_rank, by_gap: @by_gap } }

pub spec fn Model.learned(self) -> Learned {
  Learned {
    by_stage: @by_stage.map(habits => habits.appeals()),
    by_player: @by_player.map(habits => habits.appeals()),
  }
}

pub spec fn Situation.occasion(self) -> Occasion {
  require 1 <= @gaps.size() <= max_moves

  Occasion { player: @player, turn: @turn, classes: @gaps.listed() }
}

pub spec fn Odds.has(self, weights: [Int]) -> Bool {
  @size == weights.size and every rank in 0..=@size { @starts[rank] == weights[..rank].sum() }
}

// Both ends of the coder get the same span from these odds.
pub proof fn odds_give_spans(odds: Odds, learned: Learned, occasion: Occasion) {
  spec weights = learned.weights(occasion)

  require odds.has(weights), coder.are_starts(odds.starts[..=odds.size])

  claim every rank in 0..odds.size {
    odds.span(rank) == learned.span(occasion, rank)
      and coder.ranged(odds.starts[..=odds.size], rank) == learned.span(occasion, rank)
  }
}

// The rounding in `scale_for` is too small to change a share, or a 24th of one.
proof fn scaling_divides(weight: Int, total: Int, scale: Int, divisor: Int) {
  require 0 <= weight <= top_weight, 1 <= total <= personal_inertia * max_moves * top_weight
  require divisor == 1 << 64, one_bit * divisor < scale * total <= one_bit * divisor + 2 * total
  claim weight * scale / divisor == weight * one_bit / total

  quotient = weight * one_bit / total
  prove quotient * total <= weight * one_bit <= (quotient + 1) * total - 1
  prove quotient * divisor * total <= weight * scale * total < (quotient + 1) * divisor * total
}

proof fn shares_are_exact(weights: [Int], rank: Int, scale: u64) {
  spec total = weights.sum()

  require 0 <= rank < weights.size,
    1 <= weights[rank] <= top_weight <= total <= max_moves * top_weight
  require scale == (one_bit << 64) / total + 1

  claim u64(weights[rank]).mul_high(scale) == share_in(weights, rank)
    and 0 <= share_in(weights, rank) <= one_bit
  claim u64(weights[rank]).mul_high(scale / personal_inertia + 1)
    == share_in(weights, rank) / personal_inertia

  scaling_divides(weights[rank], total, scale, 1 << 64)
  fall_scale = scale / personal_inertia + 1
  scaling_divides(weights[rank], personal_inertia * total, fall_scale, 1 << 64)
  prove weights[rank] * one_bit / (personal_inertia * total)
    == weights[rank] * one_bit / total / personal_inertia
}
