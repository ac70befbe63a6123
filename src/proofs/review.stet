// Why each surprise gets its own search's verdict, however they're shared among the cores.
part of review

// A surprise where it was played. Its cost is the float's bit pattern, which always equals itself.
spec data Case {
  match_index: Int,
  position: Position,
  turn: Int,
  played: Move,
  favourite: Move,
  rank: Int,
  choices: Int,
  cost: u64,
}

spec fn Surprise.case(self, match_index: Int, position: Position) -> Case {
  Case {
    match_index,
    position,
    turn: @turn,
    played: @played,
    favourite: @favourite,
    rank: @rank,
    choices: @choices,
    cost: @bits.bits(),
  }
}

spec fn Surprise.is_from(self, coded: CodedMove, match_index: Int) -> Bool {
  coded.match_index == match_index
    and coded.rank > 0
    and (@turn, @played, @favourite, @rank, @choices)
      == (coded.turn, coded.move, coded.favourite, coded.rank, coded.choices)
}

spec fn Case.question(self) -> Question {
  Question { position: @position, moves: [@played, @favourite] }
}

spec fn Case.is_clear(self) -> Bool { deep_gain(@position, @played, @favourite).abs() >= 8 }

spec fn are_waiting(waiting: [(Size, Surprise)], docket: [Case]) -> Bool {
  waiting.size == docket.size
    and every i, each in waiting { each.1.case(each.0, docket[i].position) == docket[i] }
}

spec fn case_of(found: (Size, Highlight)) -> Case {
  found.1.surprise.case(found.0, found.1.position)
}

// There's a highlight for each clear case, and no other.
spec fn are_judged(found: [(Size, Highlight)], docket: [Case]) -> Bool {
  found.map(case_of) == docket.filter(case => case.is_clear())
    and every each in found { each.1.is_deserved() }
}

spec fn cases_of(match_index: Int, each: Record, surprises: [Surprise]) -> [Case] {
  surprises.map(surprise => surprise.case(match_index, position_at(each, surprise.turn)))
}

// One core's cases, among the first `count` matches.
spec fn cases_in(
  records: [Record],
  surprises: [List<Surprise>],
  core: Int,
  core_count: Int,
  count: Int,
) -> [Case] {
  require core_count >= 1, count <= records.size

  if count <= 0 { return [] }
  index = count - 1
  cases_in(records, surprises, core, core_count, index)
    + if index % core_count == core and index < surprises.size {
      cases_of(index, records[index], surprises[index])
    } else {
      []
    }
}

proof fn share_has_its_cases(
  records: [Record],
  surprises: [List<Surprise>],
  core: Int,
  core_count: Int,
  count: Int,
  case: Case,
) {
  require core_count >= 1, count <= records.size, surprises.size == records.size

  spec index = case.match_index
  claim cases_in(records, surprises, core, core_count, count).has(case)
    == (0 <= index < count
      and index % core_count == core
      and cases_of(index, records[index], surprises[index]).has(case))

  if count > 0 {
    share_has_its_cases(records, surprises, core, core_count, count - 1, case)
  }
}

spec fn are_gathered(found: [List<Highlight>], all: [(Size, Highlight)]) -> Bool {
  (every i, list in found {
    every highlight in list {
      any each in all { each.0 == i and identical(each.1, highlight) }
    }
  })
    and every each in all {
      each.0 < found.size and any highlight in found[each.0] { identical(each.1, highlight) }
    }
}

spec fn Highlight.is_of(self, each: Record) -> Bool {
  @is_deserved() and @surprise.is_in(each) and @position == position_at(each, @surprise.turn)
}

proof fn shares_are_everything(
  records: [Record],
  surprises: [List<Surprise>],
  shares: [List<(Size, Highlight)>],
  found: [List<Highlight>],
) {
  require shares.size >= 1, surprises.size == records.size, found.size == records.size
  require every i, each in records {
    every surprise in surprises[i] { surprise.is_in(each) }
  }

  require every core, share in shares {
    are_judged(share, cases_in(records, surprises, core, shares.size, records.size))
  }

  require are_gathered(found, shares.flat_map(each => each))
  claim every i, each in records {
    every highlight in found[i] { highlight.is_of(each) }
  }

  claim every i, each in records {
    every surprise in surprises[i] {
      if surprise.case(i, position_at(each, surprise.turn)).is_clear() {
        found[i].any(highlight => highlight.surprise.turn == surprise.turn)
      }
    }
  }

  prove every core in 0..shares.size {
    every j in 0..shares[core].size {
      shares[core][j].0 < records.size and shares[core][j].1.is_of(records[shares[core][j].0])
    }
  } by {
    share_has_its_cases(
      records,
      surprises,
      core,
      shares.size,
      records.size,
      case_of(shares[core][j]),
    )
  }

  prove every i in 0..records.size {
    every j in 0..surprises[i].size {
      if surprises[i][j].case(i, position_at(records[i], surprises[i][j].turn)).is_clear() {
        found[i].any(highlight => highlight.surprise.turn == surprises[i][j].turn)
      }
    }
  } by {
    case = surprises[i][j].case(i, position_at(records[i], surprises[i][j].turn))
    prove cases_of(i, records[i], surprises[i])[j] == case
    share_has_its_cases(records, surprises, i % shares.size, shares.size, records.size, case)
    prove shares[i % shares.size].map(case_of).has(case)
    prove any each in shares.flat_map(each => each) { case_of(each) == case }
  }
}

spec fn cases_behind(found: [Highlight], match_index: Int) -> [Case] {
  found.map(highlight => highlight.surprise.case(match_index, highlight.position))
}

spec fn clear_ones(docket: [Case]) -> [Case] { docket.filter(case => case.is_clear()) }

spec fn of_match(docket: [Case], match_index: Int) -> [Case] {
  docket.filter(case => case.match_index == match_index)
}

spec fn are_in_order(found: [List<Highlight>], all: [(Size, Highlight)]) -> Bool {
  every i, list in found { cases_behind(list, i) == of_match(all.map(case_of), i) }
}

proof fn one_share_has_the_match(
  records: [Record],
  surprises: [List<Surprise>],
  core: Int,
  core_count: Int,
  count: Int,
  index: Int,
) {
  require core_count >= 1, count <= records.size, surprises.size == records.size
  require 0 <= index < records.size
  claim of_match(clear_ones(cases_in(records, surprises, core, core_count, count)), index)
    == if index < count and index % core_count == core {
      clear_ones(cases_of(index, records[index], surprises[index]))
    } else {
      []
    }

  if count > 0 {
    one_share_has_the_match(records, surprises, core, core_count, count - 1, index)
    last = clear_ones(cases_of(count - 1, records[count - 1], surprises[count - 1]))
    prove of_match(last, index) == if index == count - 1 { last } else { [] }
  }
}

proof fn shares_keep_the_order(
  records: [Record],
  surprises: [List<Surprise>],
  shares: [List<(Size, Highlight)>],
  count: Int,
  index: Int,
) {
  require shares.size >= 1, 0 <= count <= shares.size, surprises.size == records.size
  require 0 <= index < records.size
  require every core, share in shares {
    are_judged(share, cases_in(records, surprises, core, shares.size, records.size))
  }

  claim of_match(shares[..count].flat_map(each => each).map(case_of), index)
    == if index % shares.size < count {
      clear_ones(cases_of(index, records[index], surprises[index]))
    } else {
      []
    }

  if count > 0 {
    shares_keep_the_order(records, surprises, shares, count - 1, index)
    one_share_has_the_match(records, surprises, count - 1, shares.size, records.size, index)
  }
}
