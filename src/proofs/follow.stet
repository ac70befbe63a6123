// Why parts that are ranked apart are still heard in the archive's order.
part of follow

// Which choice a `Ranked` is for.
spec data Tag { offset: Int, turn: Int }

spec fn Ranked.tag(self) -> Tag { Tag { offset: @offset, turn: @turn } }

// The choices that the first `count` matches have at this turn.
spec fn row(records: [Record], turn: Int, count: Int) -> [Tag] {
  require 0 <= count <= records.size
  claim every tag in result {
    tag.turn == turn and 0 <= tag.offset < count and is_choice(records[tag.offset], turn)
  }

  if count == 0 { return [] }
  row(records, turn, count - 1)
    + if is_choice(records[count - 1], turn) { [Tag { offset: count - 1, turn }] } else { [] }
}

// All their choices before this turn.
spec fn rows(records: [Record], turn: Int) -> [Tag] {
  claim every tag in result {
    0 <= tag.offset < records.size and is_choice(records[tag.offset], tag.turn)
  }

  if turn <= 0 {
    []
  } else {
    rows(records, turn - 1) + row(records, turn - 1, records.size)
  }
}

proof fn row_is_among_rows(records: [Record], turn: Int, turns: Int) {
  require 0 <= turn < turns
  claim rows(records, turn).size <= rows(records, turn + 1).size <= rows(records, turns).size
  claim rows(records, turns)[rows(records, turn).size..rows(records, turn + 1).size]
    == row(records, turn, records.size)

  if turn < turns - 1 { row_is_among_rows(records, turn, turns - 1) }
}

spec fn records_of(entries: [Entry]) -> [Record] { entries.map(entry => entry.record()) }

// Each match has got to this turn or to its end, and the first few have made that turn's move too.
spec fn are_at(positions: [Position], records: [Record], turn: Int, moved: Int) -> Bool {
  positions.size == records.size
    and every i, each in records { positions[i] == position_at(each, turn + Int(i < moved)) }
}

spec fn Ranked.is_of_a_move(self, records: [Record]) -> Bool {
  @offset < records.size and @is_for(records[@offset], @turn)
}

spec fn Ranked.is_for(self, each: Record, turn: Int) -> Bool {
  is_choice(each, turn)
    and @code == each.moves[turn].code()
    and @position == position_at(each, turn)
}

spec fn Ranked.has_ranking(self) -> Bool {
  opaque

  board = pits_of(@position)
  moves = ranking.ranked(board)
  Gaps { bits: @gaps.load_le64(0) }.is_of(board)
    and @rank < moves.size
    and moves[@rank].code() == @code
    and moves[0].code() == @favourite_code
}

// The first few have their rankings, and the ranker has the positions of the rest.
spec fn are_queued(ranked: [Ranked], finished: Int, ranker: Ranker, records: [Record]) -> Bool {
  0 <= finished <= ranked.size
    and ranker.positions().size == ranked.size - finished
    and every i, each in ranked {
      each.is_of_a_move(records)
        and if i < finished {
          each.has_ranking()
        } else {
          ranker.positions()[i - finished] == each.position
        }
    }
}

spec fn Part.is_of(self, records: [Record]) -> Bool {
  opaque

  turns = @starts.size - 1
  turns >= 0
    and (every each in records { each.moves.size <= turns })
    and (every turn, start in @starts { start == rows(records, turn).size })
    and @ranked.map(each => each.tag()) == rows(records, turns)
    and every each in @ranked { each.is_of_a_move(records) and each.has_ranking() }
}

spec fn Ranked.is_like(self, other: Ranked) -> Bool {
  @tag() == other.tag() and @code == other.code and @position == other.position
}

// Those from `first` up to `end` have been given their rankings, and nothing else has changed.
spec fn are_noted(before: [Ranked], after: [Ranked], first: Int, end: Int) -> Bool {
  after.size == before.size and every i, each in after {
    if first <= i < end {
      each.is_like(before[i]) and each.has_ranking()
    } else {
      each == before[i]
    }
  }
}

spec fn progress(model: Model, heard: [CodedMove]) -> Progress {
  Progress { learned: model.learned(), coded: heard }
}

// A batch's matches, or none if there's no such batch.
spec fn records_in(matches: Collection, number: Int) -> [Record] {
  if 0 <= number * batch_size < matches.records.size {
    collection.batch_of(matches.records, number)
  } else {
    []
  }
}

spec fn part_of(records: [Record], number: Int) -> [Record] {
  require number >= 0

  records[min(number * part_size, records.size)..min((number + 1) * part_size, records.size)]
}

spec fn are_parts_of(parts: [Part], records: [Record]) -> Bool {
  parts.size == (records.size + part_size - 1) / part_size
    and every number, part in parts { part.is_of(part_of(records, number)) }
}

proof fn parts_have_every_turn(parts: [Part], records: [Record], turns: Int) {
  require are_parts_of(parts, records), every part in parts { part.starts.size - 1 <= turns }
  claim every i in 0..records.size { records[i].moves.size <= turns } by {
    unfold parts[i / part_size].is_of(part_of(records, i / part_size))
  }

  claim if parts.size > 0 { turns >= 0 }
}

spec fn tags_of(ranked: [Ranked]) -> [Tag] { ranked.map(each => each.tag()) }

// After these choices of the part that begins with the match at `base`.
spec fn after_tags(before: Progress, batch: Batch, base: Int, tags: [Tag]) -> Progress {
  last = tags.last() else return before
  earlier = after_tags(before, batch, base, tags[..tags.size - 1])
  if 0 <= base + last.offset < batch.records.size {
    earlier.after(batch, base + last.offset, last.turn)
  } else {
    earlier
  }
}

proof fn row_is_a_turn(start: Progress, batch: Batch, number: Int, turn: Int, count: Int) {
  require number >= 0, turn >= 0, number * part_size < batch.records.size

  spec records = part_of(batch.records, number)
  spec base = number * part_size

  require 0 <= count <= records.size

  claim start.until(batch, turn, base + count)
    == after_tags(start.until(batch, turn, base), batch, base, row(records, turn, count))
  claim if every each in records { each.moves.size <= turn } { row(records, turn, count) == [] }

  if count > 0 { row_is_a_turn(start, batch, number, turn, count - 1) }
}

proof fn part_has_its_turn(part: Part, start: Progress, batch: Batch, number: Int, turn: Int) {
  require number >= 0,
    turn >= 0,
    number * part_size < batch.records.size,
    part.is_of(part_of(batch.records, number))

  spec base = number * part_size
  spec before = start.until(batch, turn, base)
  spec after = start.until(batch, turn, min(base + part_size, batch.records.size))
  claim if turn + 1 >= part.starts.size { after == before }
  claim if turn + 1 < part.starts.size {
    part.starts[turn] <= part.starts[turn + 1] <= part.ranked.size
  }

  claim if turn + 1 < part.starts.size {
    choices = part.ranked[part.starts[turn]..part.starts[turn + 1]]
    after == after_tags(before, batch, base, tags_of(choices)) and every each in choices {
      each.turn == turn
        and each.has_ranking()
        and base + each.offset < batch.records.size
        and each.is_for(batch.records[base + each.offset], turn)
    }
  }

  records = part_of(batch.records, number)
  row_is_a_turn(start, batch, number, turn, records.size)
  if turn + 1 < part.starts.size {
    row_is_among_rows(records, turn, part.starts.size - 1)
    choices = part.ranked[part.starts[turn]..part.starts[turn + 1]]
    prove tags_of(choices) == row(records, turn, records.size)
  }
}
