// What the model makes of a collection's moves, in the order that archives have them. Packing and
// unpacking are both proved to follow this, and none of it is ever run.
import ./coder { Span }
import ./collection { Record, batch_of, batch_size }
import ./game { Move, Position, max_moves }
import ./model { Learned, Occasion }
import ./ranking { gap_classes_of, pits_of, ranked }
import ./record

// A move that wasn't forced, with its rank and its share of the odds.
pub spec data CodedMove {
  match_index: Int,
  turn: Int,
  move: Move,
  rank: Int,
  choices: Int,
  favourite: Move,
  span: Span,
}

pub spec data Progress { learned: Learned, coded: List<CodedMove> }

pub spec fn coded_moves_of(records: [Record], player_count: Int) -> [CodedMove] {
  progress_after(records, player_count, (records.size + batch_size - 1) / batch_size).coded
}

pub spec fn spans_of(coded: [CodedMove]) -> [Span] { coded.map(each => each.span) }

// One batch ends before the next begins.
pub spec fn progress_after(records: [Record], player_count: Int, batches: Int) -> Progress {
  require (batches - 1) * batch_size <= records.size

  if batches <= 0 {
    return Progress { learned: Learned.at_first(player_count), coded: [] }
  }

  batch = Batch { records: batch_of(records, batches - 1), first: (batches - 1) * batch_size }
  progress_after(records, player_count, batches - 1).until(batch, longest(batch.records), 0)
}

// `first` is the index of its first match.
pub spec data Batch { records: List<Record>, first: Int }

pub spec fn longest(records: [Record]) -> Int {
  claim result >= 0 and every each in records { each.moves.size <= result }

  last = records.last() else return 0
  max(longest(records[..records.size - 1]), last.moves.size)
}

// A batch goes a turn at a time. This is when the first `count` matches have had this turn.
pub spec fn Progress.until(self, batch: Batch, turn: Int, count: Int) -> Progress {
  require turn >= 0, 0 <= count <= batch.records.size
  decreases (turn, count)

  if count > 0 {
    return @until(batch, turn, count - 1).after(batch, count - 1, turn)
  }

  if turn > 0 { @until(batch, turn - 1, batch.records.size) } else { self }
}

pub spec fn Progress.after(self, batch: Batch, index: Int, turn: Int) -> Progress {
  opaque

  require 0 <= index < batch.records.size
  claim @coded.is_prefix_of(result.coded)
  claim if not is_choice(batch.records[index], turn) { result == self }

  each = batch.records[index]
  if not is_choice(each, turn) { return self }
  board = pits_of(position_at(each, turn))
  moves = ranked(board)
  rank = moves.find(each.moves[turn]) else return self
  if moves.size > max_moves { return self }
  occasion = Occasion { player: each.players[turn % 2], turn, classes: gap_classes_of(board) }
  coded_move = CodedMove {
    match_index: batch.first + index,
    turn,
    move: each.moves[turn],
    rank,
    choices: moves.size,
    favourite: moves[0],
    span: @learned.span(occasion, rank),
  }

  Progress { learned: @learned.after(occasion, rank), coded: @coded + [coded_move] }
}

// A forced move costs nothing and teaches nothing.
pub spec fn is_choice(each: Record, turn: Int) -> Bool {
  0 <= turn < each.moves.size and not position_at(each, turn).is_forced()
}

// The position before a turn's move, or the last one if the match has no such turn.
pub spec fn position_at(each: Record, turn: Int) -> Position {
  record.position_after(each.moves[..max(0, min(turn, each.moves.size))])
}

pub proof fn turn_is_legal(each: Record, turn: Int) {
  require record.is_legal_play(each.moves), turn >= 0

  spec position = position_at(each, turn)
  claim position.seed_total() == game.seed_count
  claim if turn < each.moves.size {
    position.allows(each.moves[turn])
      and not position.is_over()
      and position_at(each, turn + 1) == position.after(each.moves[turn])
  }

  record.every_turn_is_legal(each.moves, min(turn, each.moves.size))
}

// Turns that no match has change nothing.
pub proof fn idle_turns(start: Progress, batch: Batch, last: Int, turn: Int, count: Int) {
  require 0 <= last <= turn, 0 <= count <= batch.records.size
  require every each in batch.records { each.moves.size <= last }
  decreases (turn, count)
  claim start.until(batch, turn, count) == start.until(batch, last, 0)

  if count > 0 {
    idle_turns(start, batch, last, turn, count - 1)
  } else if turn > last {
    idle_turns(start, batch, last, turn - 1, batch.records.size)
  }
}

pub proof fn batch_is_done(start: Progress, batch: Batch, turn: Int) {
  require turn >= 0, every each in batch.records { each.moves.size <= turn }
  claim start.until(batch, turn, 0) == start.until(batch, longest(batch.records), 0)

  if turn <= longest(batch.records) {
    idle_turns(start, batch, turn, longest(batch.records), 0)
  } else {
    idle_turns(start, batch, longest(batch.records), turn, 0)
  }
}

// The moves that have been coded at any point are the first of the batch's.
pub proof fn moves_only_grow(start: Progress, batch: Batch, turn: Int, count: Int) {
  spec turns = longest(batch.records)

  require 0 <= turn < turns, 0 <= count <= batch.records.size
  decreases (turns - turn, batch.records.size - count)

  claim start.until(batch, turn, count).coded.is_prefix_of(start.until(batch, turns, 0).coded)

  if count < batch.records.size {
    moves_only_grow(start, batch, turn, count + 1)
  } else if turn + 1 < turns {
    moves_only_grow(start, batch, turn + 1, 0)
  }
}

// A choice that's at this rank adds its coded move.
pub proof fn choice_is_coded(before: Progress, batch: Batch, index: Int, turn: Int, rank: Int) {
  require 0 <= index < batch.records.size

  spec each = batch.records[index]
  spec board = pits_of(position_at(each, turn))
  spec moves = ranked(board)

  require is_choice(each, turn), record.is_legal_play(each.moves)
  require 0 <= rank < moves.size <= max_moves, moves[rank] == each.moves[turn]

  spec occasion = Occasion { player: each.players[turn % 2], turn, classes: gap_classes_of(board) }
  spec span = before.learned.span(occasion, rank)
  spec coded_move = CodedMove {
    match_index: batch.first + index,
    turn,
    move: moves[rank],
    rank,
    choices: moves.size,
    favourite: moves[0],
    span,
  }

  claim before.after(batch, index, turn) == Progress {
    learned: before.learned.after(occasion, rank),
    coded: before.coded + [coded_move],
  }

  turn_is_legal(each, turn)
  ranking.ranked_best_first(position_at(each, turn))
  prove moves.find(each.moves[turn]) == rank
}

// It's a move of its match, with that move's place in its position's ranking.
pub spec fn CodedMove.is_in(self, records: [Record]) -> Bool {
  each = records.get(@match_index) else return false
  moves = ranked(pits_of(position_at(each, @turn)))
  is_choice(each, @turn)
    and @move == each.moves[@turn]
    and @choices == moves.size
    and moves.get(@rank) == @move
    and moves.get(0) == @favourite
}

proof fn batch_codes_its_moves(
  start: Progress,
  records: [Record],
  batch: Batch,
  turn: Int,
  count: Int,
) {
  require turn >= 0,
    0 <= count <= batch.records.size,
    every coded_move in start.coded { coded_move.is_in(records) }
  require every i, each in batch.records { records.get(batch.first + i) == each }
  decreases (turn, count)
  claim every coded_move in start.until(batch, turn, count).coded { coded_move.is_in(records) }

  if count > 0 {
    batch_codes_its_moves(start, records, batch, turn, count - 1)
  } else if turn > 0 {
    batch_codes_its_moves(start, records, batch, turn - 1, batch.records.size)
  }
}

pub proof fn are_moves_of_matches(records: [Record], player_count: Int, batches: Int) {
  require (batches - 1) * batch_size <= records.size
  claim every coded_move in progress_after(records, player_count, batches).coded {
    coded_move.is_in(records)
  }

  if batches > 0 {
    batch = Batch { records: batch_of(records, batches - 1), first: (batches - 1) * batch_size }
    are_moves_of_matches(records, player_count, batches - 1)
    batch_codes_its_moves(
      progress_after(records, player_count, batches - 1),
      records,
      batch,
      longest(batch.records),
      0,
    )
  }
}
