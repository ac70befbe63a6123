// Goes through matches whose moves are known, and says what the model made of each move.
//
// The model has to see the moves in the order that src/replay.stet decodes them. But here all of a
// batch's positions are known at once, so they're ranked on the other cores while the model is
// still going through the batch before.
part proofs/follow

import parallel
import ./book { Book, Line }
import ./coder
import ./collection { Collection, Entry, Record, batch_size }
import ./game { Move, Position }
import ./model { Model, Odds, Situation }
import ./picks { is_choice, position_at }
import ./ranker { Ranker }
import ./ranking { Gaps, Ranking, pits_of }

// A move that wasn't forced, with its share of the odds.
pub data Choice {
  match_index: Size,
  turn: Size,
  move: Move,
  rank: Size,
  choices: Size,
  favourite: Move,
  span: coder.Span,
}

// A core ranks this many of a batch's matches at a time.
const part_size = 32

// What's kept of a ranking until the model gets to it. `offset` is its match's place in the part.
data Ranked {
  offset: u8,
  code: u8,
  rank: u8 = 0,
  favourite_code: u8 = 0,
  gaps: [u8; 8] = [0; 8],
  turn: ProofOnly<Int>,
  position: ProofOnly<Position>,
}

// A part's choices, a turn at a time. Those of turn t are from `starts[t]` to `starts[t + 1]`.
type Part { ranked: List<Ranked> = [], starts: List<Size> = [], new_lines: List<Line> = [] }
  claim every line in @new_lines { line.is_right() }

// A forced move costs nothing and teaches nothing, so `visit` isn't told of it.
pub fn follow(matches: Collection, visit: nonblocking fn(Choice)) uses nothing {
  var model = Model.new(matches.player_count()), openings = Book.new(matches.size)

  // The two sets of parts change places for each batch, so that their memory is used again.
  var parts = List<Part>(), next_parts = List<Part>()
  for number in 0..=matches.batch_count() {
    earlier = if number > 0 { matches.batch(number - 1) } else { [] }
    entries = if number < matches.batch_count() { matches.batch(number) } else { [] }
    next_parts.grow_to(entries.size.ceil_div(part_size), Part {})
    next_parts.truncate(entries.size.ceil_div(part_size))
    _ = parallel.both_complete(
      () => predict(edit model, earlier, (number - 1) * batch_size, parts, visit),
      () => next_parts.parallel_each(
        (i, edit part) => part.rank(entries.chunk_up_to(i, part_size), openings)
      ),
    )

    swap(edit parts, edit next_parts)
    for part in parts { openings.add_all(part.new_lines) }
  }
}

// Enough positions wait for a lane that none runs dry, and few enough to stay in the cache.
const longest_queue = 400
const rounds_per_step = 96

fn Part.rank(edit self, entries: [Entry], openings: Book) {
  spec records = records_of(entries)
  claim @is_of(records)

  edit ranked = @ranked
  ranked.clear()
  @starts.clear()
  @starts.push(0)
  var ranker = Ranker.new(), rankings = List<Ranking>(), finished = 0
  var positions = List.filled(entries.size, game.start)
  ranked.reserve(entries.sum(entry => entry.move_count))
  turns = entries.map(entry => entry.move_count).max() else 0
  for turn in 0..turns {
    invariant are_at(positions, records, turn, 0) and are_queued(ranked, finished, ranker, records)
    invariant ranked.map(each => each.tag()) == rows(records, turn)
      and (turn < turns or finished == ranked.size)
    invariant @starts.size == turn + 1
      and every earlier, start in @starts { start == rows(records, earlier).size }

    queue_turn(
      entries,
      turn,
      openings,
      edit positions,
      edit ranker,
      edit ranked,
      proof_only(finished),
    )
    @starts.push(ranked.size)
    while ranked.size - finished > if turn + 1 < turns { longest_queue } else { 0 } {
      invariant are_queued(ranked, finished, ranker, records)
      invariant ranked.map(each => each.tag()) == rows(records, turn + 1)

      ranker.advance(rounds_per_step, edit rankings)
      note_rankings(rankings, edit ranked, finished)
      finished += rankings.size
    }
  }

  @new_lines.clear()
  @new_lines.extend(ranker.new_lines)
  proof unfold @is_of(records)
}

// Makes each match's move, and gives the ranker the positions in which there was a choice.
inline fn queue_turn(
  entries: [Entry],
  turn: Size,
  openings: Book,
  edit positions: [Position],
  edit ranker: Ranker,
  edit ranked: List<Ranked>,
  finished: ProofOnly<Int>,
) {
  spec records = records_of(entries)
  proved require are_at(positions, records, turn, 0)
    and are_queued(ranked, finished, ranker, records)
  claim are_at(positions, records, turn + 1, 0) and are_queued(ranked, finished, ranker, records)
  claim ranked.map(each => each.tag())
    == (old ranked).map(each => each.tag()) + row(records, turn, records.size)

  for offset, entry in entries {
    invariant are_at(positions, records, turn, offset)
      and are_queued(ranked, finished, ranker, records)
    invariant ranked.map(each => each.tag())
      == (old ranked).map(each => each.tag()) + row(records, turn, offset)

    proof picks.turn_is_legal(records[offset], turn)
    if turn >= entry.move_count { continue }
    move = entry.move(turn)
    if not positions[offset].is_forced() {
      ranker.add(positions[offset], turn, openings)
      ranked.push(Ranked {
        offset: u8(offset),
        code: move.code(),
        turn: proof_only(turn),
        position: proof_only(positions[offset]),
      })
    }

    positions[offset] = positions[offset].after(move)
  }
}

inline fn note_rankings(rankings: [Ranking], edit ranked: [Ranked], first: Int) {
  proved require 0 <= first <= ranked.size - rankings.size
  proved require every i, found in rankings { found.is_of(pits_of(ranked[first + i].position)) }
  claim are_noted(old ranked, ranked, first, first + rankings.size)

  for i, found in rankings {
    invariant are_noted(old ranked, ranked, first, first + i)

    ranked[first + i].note(found)
  }
}

inline fn Ranked.note(edit self, found: Ranking) {
  proved require found.is_of(pits_of(@position))
  claim @has_ranking() and @is_like(old self)

  proof unfold found.is_of(pits_of(@position))
  @gaps = found.gaps.bits.le_bytes()
  @rank = u8(found.rank_of(Move.of_code(@code)))
  @favourite_code = found.move(0).code()
  prove @gaps.load_le64(0) == found.gaps.bits
  proof unfold @has_ranking()
}

inline fn predict(
  edit model: Model,
  entries: [Entry],
  first_index: Int,
  parts: [Part],
  visit: nonblocking fn(Choice),
) {
  var odds = Odds {}
  for turn in 0..(parts.map(part => part.starts.size - 1).max() else 0) {
    for number, part in parts {
      if turn + 1 >= part.starts.size { continue }
      for each in part.ranked[part.starts[turn]..part.starts[turn + 1]] {
        index = number * part_size + each.offset
        gaps = Gaps { bits: each.gaps.load_le64(0) }
        situation = Situation { player: entries[index].players[turn % 2], turn, gaps }
        model.predict(situation, edit odds)
        visit(Choice {
          match_index: first_index + index,
          turn,
          move: Move.of_code(each.code),
          rank: each.rank,
          choices: odds.size,
          favourite: Move.of_code(each.favourite_code),
          span: odds.span(each.rank),
        })

        model.learn(situation, odds, each.rank)
      }
    }
  }
}
