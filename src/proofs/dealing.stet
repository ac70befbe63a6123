// Why each ranking comes back to the position that it's for, whichever searcher had it and when.
part of replay

// The positions from `from` up to `to` that are dealt to this seat.
spec fn dealt(asked: [Position], from: Int, to: Int, seat: Int, seats: Int) -> [Position] {
  require 0 <= from, to <= asked.size, seats >= 1

  if to <= from { return [] }
  dealt(asked, from, to - 1, seat, seats)
    + if seat_of(to - 1, seats) == seat { [asked[to - 1]] } else { [] }
}

spec fn seat_of(number: Int, seats: Int) -> Int {
  require seats >= 1

  number / hand_size % seats
}

proof fn dealt_in_two(asked: [Position], from: Int, middle: Int, to: Int, seat: Int, seats: Int) {
  require 0 <= from <= middle <= to <= asked.size, seats >= 1
  claim dealt(asked, from, to, seat, seats)
    == dealt(asked, from, middle, seat, seats) + dealt(asked, middle, to, seat, seats)

  if to > middle { dealt_in_two(asked, from, middle, to - 1, seat, seats) }
}

proof fn dealt_in_one_hand(
  asked: [Position],
  from: Int,
  to: Int,
  hand: Int,
  seat: Int,
  seats: Int,
) {
  require 0 <= hand * hand_size <= from <= to <= min(asked.size, (hand + 1) * hand_size), seats >= 1
  claim dealt(asked, from, to, seat, seats)
    == if hand % seats == seat { asked[from..to] } else { [] }

  if to > from { dealt_in_one_hand(asked, from, to - 1, hand, seat, seats) }
}

proof fn dealt_before(
  asked: [Position],
  more: [Position],
  from: Int,
  to: Int,
  seat: Int,
  seats: Int,
) {
  require 0 <= from, to <= asked.size, seats >= 1, asked.is_prefix_of(more)
  claim dealt(more, from, to, seat, seats) == dealt(asked, from, to, seat, seats)

  if to > from { dealt_before(asked, more, from, to - 1, seat, seats) }
}

// These are the rankings of the first of the positions, and the others are still to be ranked.
spec fn are_ranked(positions: [Position], rankings: [Ranking], others: [Position]) -> Bool {
  rankings.size <= positions.size
    and positions[rankings.size..] == others
    and every i, found in rankings { found.is_of(pits_of(positions[i])) }
}

spec fn positions_in(requests: [Request]) -> [Position] {
  requests.map(request => request.position)
}

// The queue has the matches whose positions have been asked about and not decoded, each once.
spec fn Reader.is_queued(self) -> Bool {
  @ready.size >= 1
    and @asked.size == @decoded + @queue.size
    and (every i, index in @queue.items() {
      index < @matches.size and @matches[index].position == @asked[@decoded + i]
    })
    and every j in 0..@queue.size {
      every i in 0..j { @queue.items()[i] != @queue.items()[j] }
    }
}

// Of the positions up to `end`, each seat's are ranked and ready, or else among those `waiting`.
spec fn Reader.is_dealt(self, end: Int, arriving: [List<Ranking>], waiting: [[Position]]) -> Bool {
  @decoded <= end <= @asked.size
    and arriving.size == @ready.size
    and waiting.size == @ready.size
    and every seat, ready in @ready {
      are_ranked(
        dealt(@asked, @decoded, end, seat, @ready.size),
        ready.items() + arriving[seat],
        waiting[seat],
      )
    }
}

spec fn none_for(seats: Int) -> [List<Ranking>] { range_list(0, seats).map(_ => []) }

proof fn first_is_ready(reader: Reader, end: Int, waiting: [[Position]]) {
  require reader.is_queued(), reader.is_dealt(end, none_for(reader.ready.size), waiting)

  spec seat = seat_of(reader.decoded, reader.ready.size)

  require reader.ready[seat].size > 0

  claim reader.decoded < end
    and reader.ready[seat].items()[0].is_of(pits_of(reader.asked[reader.decoded]))

  dealt_in_two(reader.asked, reader.decoded, reader.decoded + 1, end, seat, reader.ready.size)
}

proof fn first_is_decoded(before: Reader, after: Reader, end: Int, waiting: [[Position]]) {
  spec seats = before.ready.size

  require seats >= 1, before.is_dealt(end, none_for(seats), waiting), before.decoded < end
  require after.decoded == before.decoded + 1,
    before.asked.is_prefix_of(after.asked),
    after.ready.size == seats
  require every seat, ready in before.ready {
    if seat == seat_of(before.decoded, seats) {
      ready.size > 0 and after.ready[seat].items() == ready.items()[1..]
    } else {
      after.ready[seat].items() == ready.items()
    }
  }

  claim after.is_dealt(end, none_for(seats), waiting)

  prove every seat in 0..seats {
    are_ranked(
      dealt(after.asked, after.decoded, end, seat, seats),
      after.ready[seat].items(),
      waiting[seat],
    )
  } by {
    dealt_in_two(before.asked, before.decoded, after.decoded, end, seat, seats)
  }
}

spec fn are_parts(parts: [Part]) -> Bool {
  parts.size >= 2
    and parts[0] is :reader(reader)
    and reader.ready.size == parts.size - 1
    and every part in parts[1..] { part is :searcher(_) }
}

spec fn reader_in(parts: [Part]) -> Reader {
  require are_parts(parts)

  :reader(reader) = parts[0] else never
  reader
}

spec fn waiting_in(parts: [Part]) -> [[Position]] {
  claim result.size == max(parts.size - 1, 0)

  range_list(1, parts.size).map(number => if parts[number] is :searcher(searcher) {
    searcher.ranker.positions()
  } else {
    []
  })
}

spec fn found_in(parts: [Part]) -> [List<Ranking>] {
  range_list(1, parts.size)
    .map(number => if parts[number] is :searcher(searcher) { searcher.rankings } else { [] })
}

// What holds between slices. The reader's requests are the positions that haven't been dealt.
spec fn are_working(parts: [Part], arriving: [List<Ranking>]) -> Bool {
  if not are_parts(parts) { return false }
  reader = reader_in(parts)
  end = reader.asked.size - reader.requests.size
  reader.is_queued()
    and reader.is_dealt(end, arriving, waiting_in(parts))
    and positions_in(reader.requests) == reader.asked[end..]
}

// What holds between batches.
pub spec fn Replay.is_idle(self) -> Bool {
  are_parts(@parts)
    and reader_in(@parts).is_queued()
    and reader_in(@parts).queue.size == 0
    and (every ready in reader_in(@parts).ready { ready.size == 0 })
    and every positions in waiting_in(@parts) { positions.size == 0 }
}

// What the passes of one slice may rely on. `first` is the number of the first request.
spec data Context {
  asked: List<Position>,
  first: Int,
  waiting: List<List<Position>>,
  script: Script,
  fixtures: List<Fixture>,
}

spec fn Part.can_work(
  self,
  number: Int,
  context: Context,
  requests: [Request],
  arriving: [List<Ranking>],
) -> Bool {
  opaque

  0 <= context.first <= context.asked.size
    and positions_in(requests) == context.asked[context.first..]
    and arriving.size >= 1
    and match self {
      :reader(reader) => reader.is_queued()
        and reader.asked == context.asked
        and reader.is_dealt(context.first, arriving, context.waiting)
      :searcher(_) => number >= 1
    }
}

spec fn Part.has_worked(self, before: Part, number: Int, context: Context) -> Bool {
  opaque

  seats = context.waiting.size
  match (before, self) {
    (:reader(was), :reader(reader)) => (reader.is_truncated
        or reader.has_decoded(was, context.first, context.waiting))
      and if was.follows(context.script, context.fixtures) {
        reader.follows(context.script, context.fixtures)
      }
    (:searcher(was), :searcher(searcher)) => context.first >= 0
      and seats >= 1
      and are_ranked(
        was.ranker.positions()
          + dealt(context.asked, context.first, context.asked.size, number - 1, seats),
        searcher.rankings,
        searcher.ranker.positions(),
      )
    else => false
  }
}

spec fn Reader.has_decoded(self, before: Reader, end: Int, waiting: [[Position]]) -> Bool {
  @is_queued()
    and @ready.size == before.ready.size
    and @is_dealt(end, none_for(@ready.size), waiting)
    and @asked == before.asked + positions_in(@requests)
}

proof fn slice_is_done(before: [Part], after: [Part], context: Context) {
  require are_parts(before), after.size == before.size, 0 <= context.first <= context.asked.size
  require context.asked == reader_in(before).asked, context.waiting == waiting_in(before)
  require every number, part in after { part.has_worked(before[number], number, context) }
  claim after[0] is :reader(reader) and (reader.is_truncated or are_working(after, found_in(after)))

  :reader(reader) = after[0] else return
  if reader.is_truncated { return }
  seats = after.size - 1
  prove every seat in 0..seats {
    after[seat + 1] is :searcher(_)
      and are_ranked(
        dealt(reader.asked, reader.decoded, context.asked.size, seat, seats),
        reader.ready[seat].items() + found_in(after)[seat],
        waiting_in(after)[seat],
      )
  } by {
    unfold after[seat + 1].has_worked(before[seat + 1], seat + 1, context)
    dealt_in_two(reader.asked, reader.decoded, context.first, context.asked.size, seat, seats)
    dealt_before(context.asked, reader.asked, context.first, context.asked.size, seat, seats)
  }
}
