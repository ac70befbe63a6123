// Why a batch comes back move for move, if the message has what packing made of it.
part of replay

// A batch that was packed. `before` has the symbols that come before those of any move.
pub spec data Script { message: List<u8>, before: List<Span>, start: Progress, batch: Batch }

// For a message of which nothing is known.
fn no_script() -> ProofOnly<Script> {
  proof_only(
    Script {
      message: [],
      before: [],
      start: Progress { learned: Learned.at_first(0), coded: [] },
      batch: Batch { records: [], first: 0 },
    }
  )
}

pub spec fn Script.end(self) -> Progress { @start.until(@batch, longest(@batch.records), 0) }

pub spec fn Script.is_true(self, fixtures: [Fixture]) -> Bool {
  (every each in @batch.records { record.is_legal_play(each.moves) })
    and fixtures == @batch.records.map(fixture_of)
    and coder.begins_with(@message, @before + spans_of(@end().coded))
}

// How far the decoder and the model have got.
pub spec data Place { message: List<u8>, spans: List<Span>, learned: Learned }

pub spec fn Script.place(self, progress: Progress) -> Place {
  Place { message: @message, spans: @before + spans_of(progress.coded), learned: progress.learned }
}

spec fn place_of(decoder: Decoder, model: Model) -> Place {
  Place { message: decoder.bytes, spans: decoder.spans, learned: model.learned() }
}

pub spec fn record_of(played: Match) -> Record {
  Record { players: played.players, moves: played.moves }
}

spec data State { played: List<Record>, queue: List<Int>, place: Place }

spec fn Reader.state(self) -> State {
  State {
    played: @matches.map(record_of),
    queue: @queue.items().map(index => Int(index)),
    place: place_of(@decoder, @model),
  }
}

spec fn Reader.is_at(self, place: Place) -> Bool { not @is_truncated and @state().place == place }

pub spec fn Replay.is_at(self, place: Place) -> Bool {
  @is_idle() and reader_in(@parts).is_at(place)
}

pub spec fn Replay.records(self) -> [Record] {
  require @is_idle()

  reader_in(@parts).state().played
}

spec fn Reader.follows(self, script: Script, fixtures: [Fixture]) -> Bool {
  not @is_truncated and script.is_true(fixtures) and script.passes(@state())
}

// The state when the first `count` matches have had this turn.
spec fn Script.state_at(self, turn: Int, count: Int) -> State {
  require turn >= 0, 0 <= count <= @batch.records.size

  records = @batch.records
  State {
    played: range_list(0, records.size).map(i => cut(records[i], turn + Int(i < count))),
    queue: still_on(records, turn, count, records.size) + still_on(records, turn + 1, 0, count),
    place: @place(@start.until(@batch, turn, count)),
  }
}

spec fn cut(each: Record, turns: Int) -> Record {
  Record { players: each.players, moves: each.moves[..max(0, min(turns, each.moves.size))] }
}

// The matches from `from` up to `to` that have this turn.
spec fn still_on(records: [Record], turn: Int, from: Int, to: Int) -> [Int] {
  require 0 <= from, to <= records.size
  decreases to - from

  if from >= to { return [] }
  (if turn < records[from].moves.size { [from] } else { [] })
    + still_on(records, turn, from + 1, to)
}

proof fn one_more_is_on(records: [Record], turn: Int, from: Int, to: Int) {
  require 0 <= from <= to < records.size
  decreases to - from
  claim still_on(records, turn, from, to + 1)
    == still_on(records, turn, from, to) + if turn < records[to].moves.size { [to] } else { [] }

  if from < to { one_more_is_on(records, turn, from + 1, to) }
}

// The batch is done, or it's the turn of the match at the front of the queue.
spec fn Script.passes(self, state: State) -> Bool {
  opaque

  front =
    state.queue.get(0) else return state.played == @batch.records and state.place == @place(@end())

  turn = state.played.get(front)?.moves.size else return false
  front < @batch.records.size
    and turn < @batch.records[front].moves.size
    and state == @state_at(turn, front)
}

// Matches that have ended are passed over.
proof fn comes_to_a_move(script: Script, turn: Int, count: Int) {
  spec records = script.batch.records

  require turn >= 0, 0 <= count <= records.size
  decreases (max(longest(records) - turn, 0), records.size - count)

  claim script.passes(script.state_at(turn, count))

  state = script.state_at(turn, count)
  if count < records.size {
    if turn < records[count].moves.size { return }

    one_more_is_on(records, turn + 1, 0, count)
    prove script.state_at(turn, count + 1).played == state.played
    comes_to_a_move(script, turn, count + 1)
  } else if turn < longest(records) {
    comes_to_a_move(script, turn + 1, 0)
  } else {
    none_is_on(records, turn + 1, 0)
    coded_moves.idle_turns(script.start, script.batch, longest(records), turn, count)
  }
}

proof fn none_is_on(records: [Record], turn: Int, from: Int) {
  require 0 <= from <= records.size, turn >= longest(records)
  decreases records.size - from
  claim still_on(records, turn, from, records.size) == []

  if from < records.size { none_is_on(records, turn, from + 1) }
}

// It's this match's turn, and the message goes on to its move.
spec fn Script.is_due(self, index: Int, played: Record, place: Place) -> Bool {
  each = @batch.records.get(index) else return false
  turn = played.moves.size
  record.is_legal_play(each.moves)
    and turn < each.moves.size
    and played == cut(each, turn)
    and place == @place(@start.until(@batch, turn, index))
    and coder.begins_with(@message, @place(@start.until(@batch, turn, index + 1)).spans)
}

proof fn front_is_due(script: Script, state: State, fixtures: [Fixture]) {
  require script.is_true(fixtures), script.passes(state), state.queue.size > 0

  spec index = state.queue[0]
  claim 0 <= index < state.played.size and script.is_due(index, state.played[index], state.place)

  unfold script.passes(state)
  turn = state.played[index].moves.size
  coded_moves.moves_only_grow(script.start, script.batch, turn, index + 1)
  next = script.place(script.start.until(script.batch, turn, index + 1)).spans
  all = script.place(script.end()).spans
  prove next.size <= all.size and all[..next.size] == next
  coder.begins_with_fewer(script.message, all, next.size)
}

// The match at the front of the queue has made its move, and gone to the back if it has another.
proof fn front_has_moved(script: Script, before: State, after: State) {
  require script.passes(before), before.queue.size > 0

  spec index = before.queue[0]

  require 0 <= index < min(before.played.size, script.batch.records.size)

  spec each = script.batch.records[index]
  spec turn = before.played[index].moves.size

  require after.played == before.played.with_item_at(index, cut(each, turn + 1))
  require after.queue == before.queue[1..] + if turn + 1 < each.moves.size { [index] } else { [] }
  require after.place == script.place(script.start.until(script.batch, turn, index + 1))

  claim script.passes(after)

  one_more_is_on(script.batch.records, turn + 1, 0, index)
  prove after.played == script.state_at(turn, index + 1).played
  comes_to_a_move(script, turn, index + 1)
}

proof fn fixture_tells_the_end(played: Match, each: Record) {
  require record.is_legal_play(each.moves), record_of(played) == cut(each, played.moves.size)
  claim has_more_moves(played, fixture_of(each)) == (played.moves.size < each.moves.size)

  coded_moves.turn_is_legal(each, played.moves.size)
}

// The move that's due is at this rank, and the rank is the message's next symbol unless it's
// forced.
proof fn due_move_is_next(
  script: Script,
  index: Int,
  played: Match,
  place: Place,
  ranking: Ranking,
) {
  require script.is_due(index, record_of(played), place), ranking.is_of(pits_of(played.position))

  spec each = script.batch.records[index]
  spec turn = played.moves.size
  spec rank = ranked(pits_of(played.position)).find(each.moves[turn]) else 0
  spec after = script.place(script.start.until(script.batch, turn, index + 1))
  spec situation = Situation { player: played.players[turn % 2], turn, gaps: ranking.gaps }

  claim 0 <= rank < ranking.gaps.size() <= game.max_moves
  claim nibble(ranking.moves, rank) == each.moves[turn].code()
  claim after
    == if ranking.gaps.size() == 1 {
      place
    } else {
      Place {
        message: place.message,
        spans: place.spans + [place.learned.span(situation.occasion(), rank)],
        learned: place.learned.after(situation.occasion(), rank),
      }
    }

  unfold ranking.is_of(pits_of(played.position))
  coded_moves.turn_is_legal(each, turn)
  prove played.position == coded_moves.position_at(each, turn)
  ranked_best_first(played.position)
  forced_is_one_move(played.position)
  if ranking.gaps.size() > 1 {
    coded_moves.choice_is_coded(
      script.start.until(script.batch, turn, index),
      script.batch,
      index,
      turn,
      rank,
    )
  }
}
