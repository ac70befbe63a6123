// Why parts that are ranked apart are still heard in the archive's order.
part of follow

// Which choice a `Ranked` is for.
spec data Tag { offset: Int, turn: Int }

spec fn Ranked.tag(self) -> Tag { Tag { offset: @offset, turn: @turn } }

// The choices that the first `count` matches have at this turn.
spec fn row(records: [Record], turn: Int, count: Int) -> [Tag] {
  require 0 <= count <= records.size
  claim every tag in result {
    tag.turn == turn and 0 <= tag.offset < count and is_choice(records[tag.offset], turn)
  }

  if count == 0 { return [] }
  row(records, turn, count - 1)
    + if is_choice(records[count - 1], turn) { [Tag { offset: count - 1, turn }] } else { [] }
}

// All their choices before this turn.
spec fn rows(records: [Record], turn: Int) -> [Tag] {
  claim every tag in result {
    0 <= tag.offset < records.size and is_choice(records[tag.offset], tag.turn)
  }

  if turn <= 0 {
    []
  } else {
    rows(records, turn - 1) + row(records, turn - 1, records.size)
  }
}

proof fn row_is_among_rows(records: [Record], turn: Int, turns: Int) {
  require 0 <= turn < turns
  claim rows(records, turn).size <= rows(records, turn + 1).size <= rows(records, turns).size
  claim rows(records, turns)[rows(records, turn).size..rows(records, turn + 1).size]
    == row(records, turn, records.size)

  if turn < turns - 1 { row_is_among_rows(records, turn, turns - 1) }
}

spec fn records_of(entries: [Entry]) -> [Record] { entries.map(entry => entry.record()) }

// Each match has got to this turn or to its end, and the first few have made that turn's move too.
spec fn are_at(positions: [Position], records: [Record], turn: Int, moved: Int) -> Bool {
  positions.size == records.size
    and every i, each in records { positions[i] == position_at(each, turn + Int(i < moved)) }
}

spec fn Ranked.is_of_a_move(self, records: [Record]) -> Bool {
  @offset < records.size
    and is_choice(records[@offset], @turn)
    and @code == records[@offset].moves[@turn].code()
    and @position == position_at(records[@offset], @turn)
}

spec fn Ranked.has_ranking(self) -> Bool {
  opaque

  board = pits_of(@position)
  moves = ranking.ranked(board)
  Gaps { bits: @gaps.load_le64(0) }.is_of(board)
    and @rank < moves.size
    and moves[@rank].code() == @code
    and moves[0].code() == @favourite_code
}

// The first few have their rankings, and the ranker has the positions of the rest.
spec fn are_queued(ranked: [Ranked], finished: Int, ranker: Ranker, records: [Record]) -> Bool {
  0 <= finished <= ranked.size
    and ranker.positions().size == ranked.size - finished
    and every i, each in ranked {
      each.is_of_a_move(records)
        and if i < finished {
          each.has_ranking()
        } else {
          ranker.positions()[i - finished] == each.position
        }
    }
}

spec fn Part.is_of(self, records: [Record]) -> Bool {
  opaque

  turns = @starts.size - 1
  turns >= 0
    and (every each in records { each.moves.size <= turns })
    and (every turn, start in @starts { start == rows(records, turn).size })
    and @ranked.map(each => each.tag()) == rows(records, turns)
    and every each in @ranked { each.is_of_a_move(records) and each.has_ranking() }
}

spec fn Ranked.is_like(self, other: Ranked) -> Bool {
  @tag() == other.tag() and @code == other.code and @position == other.position
}

// Those from `first` up to `end` have been given their rankings, and nothing else has changed.
spec fn are_noted(before: [Ranked], after: [Ranked], first: Int, end: Int) -> Bool {
  after.size == before.size and every i, each in after {
    if first <= i < end {
      each.is_like(before[i]) and each.has_ranking()
    } else {
      each == before[i]
    }
  }
}
