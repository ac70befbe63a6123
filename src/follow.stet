// Goes through matches whose moves are known, and says what the model made of each move.
//
// The model has to see the moves in the order that src/replay.stet decodes them. But here all of a
// batch's positions are known at once, so they're ranked on the other cores while the model is
// still going through the batch before.
part proofs/follow

import parallel
import ./book { Book, Line }
import ./coder
import ./collection { Collection, Entry, Record, batch_size }
import ./game { Move, Position }
import ./model { Model, Odds, Situation, odds_give_spans }
import ./coded_moves {
  Batch, CodedMove, Progress, coded_moves_of, is_choice, position_at, progress_after,
}
import ./ranker { Ranker }
import ./ranking { Gaps, Ranking, pits_of }

// A move that wasn't forced, with its share of the odds.
pub data Choice {
  match_index: Size,
  turn: Size,
  move: Move,
  rank: Size,
  choices: Size,
  favourite: Move,
  span: coder.Span,
}

pub spec fn Choice.coded(self) -> CodedMove {
  CodedMove {
    match_index: @match_index,
    turn: @turn,
    move: @move,
    rank: @rank,
    choices: @choices,
    favourite: @favourite,
    span: @span,
  }
}

// What's told of each choice. It isn't a closure, so that claims can say all that it has heard.
pub trait Listener {
  heard(self) -> ProofOnly<List<CodedMove>> uses nothing

  hear(edit self, choice: Choice) uses nothing
    claim @heard() == (old self).heard() + [choice.coded()]
}

// A core ranks this many of a batch's matches at a time.
const part_size = 32

// What's kept of a ranking until the model gets to it. `offset` is its match's place in the part.
data Ranked {
  offset: u8,
  code: u8,
  rank: u8 = 0,
  favourite_code: u8 = 0,
  gaps: [u8; 8] = [0; 8],
  turn: ProofOnly<Int>,
  position: ProofOnly<Position>,
}

// A part's choices, a turn at a time. Those of turn t are from `starts[t]` to `starts[t + 1]`.
type Part { ranked: List<Ranked> = [], starts: List<Size> = [], new_lines: List<Line> = [] }
  claim every line in @new_lines { line.is_right() }

// A forced move costs nothing and teaches nothing, so the listener isn't told of it.
pub fn follow<L: Listener>(matches: Collection, edit listener: L) uses nothing {
  proved require listener.heard() == []
  claim listener.heard() == coded_moves_of(matches.records, matches.names().size)

  var model = Model.new(matches.player_count()), openings = Book.new(matches.size)

  // The two sets of parts change places for each batch, so that their memory is used again.
  var parts = List<Part>(), next_parts = List<Part>()
  for number in 0..matches.batch_count() + 1 {
    invariant progress(model, listener.heard())
      == progress_after(matches.records, matches.names().size, number - 1)
    invariant are_parts_of(parts, records_in(matches, number - 1))

    earlier = if number > 0 { matches.batch(number - 1) } else { [] }
    entries = if number < matches.batch_count() { matches.batch(number) } else { [] }
    _ = parallel.both_complete(
      () => predict(edit model, earlier, (number - 1) * batch_size, parts, edit listener),
      () => rank_parts(entries, openings, edit next_parts),
    )

    swap(edit parts, edit next_parts)
    for part in parts { openings.add_all(part.new_lines) }
  }
}

inline fn rank_parts(entries: [Entry], openings: Book, edit parts: List<Part>) {
  claim are_parts_of(parts, records_of(entries))

  parts.grow_to(entries.size.ceil_div(part_size), Part {})
  parts.truncate(entries.size.ceil_div(part_size))
  parts.parallel_each((i, edit part) => {
    invariant every j in 0..i { parts[j].is_of(part_of(records_of(entries), j)) }

    prove records_of(entries.chunk_up_to(i, part_size)) == part_of(records_of(entries), i)
    part.rank(entries.chunk_up_to(i, part_size), openings)
  })
}

// Enough positions wait for a lane that none runs dry, and few enough to stay in the cache.
const longest_queue = 400
const rounds_per_step = 96

fn Part.rank(edit self, entries: [Entry], openings: Book) {
  spec records = records_of(entries)
  claim @is_of(records)

  edit ranked = @ranked
  ranked.clear()
  @starts.clear()
  @starts.push(0)
  var ranker = Ranker.new(), rankings = List<Ranking>(), finished = 0
  var positions = List.filled(entries.size, game.start)
  ranked.reserve(entries.sum(entry => entry.move_count))
  turns = entries.map(entry => entry.move_count).max() else 0
  for turn in 0..turns {
    invariant ranked.map(each => each.tag()) == rows(records, turn)
      and (turn < turns or finished == ranked.size)
    invariant @starts.size == turn + 1
      and every earlier, start in @starts { start == rows(records, earlier).size }

    queue_turn(
      entries,
      turn,
      openings,
      edit positions,
      edit ranker,
      edit ranked,
      proof_only(finished),
    )
    @starts.push(ranked.size)
    while ranked.size - finished > if turn + 1 < turns { longest_queue } else { 0 } {
      invariant are_queued(ranked, finished, ranker, records)

      ranker.advance(rounds_per_step, edit rankings)
      note_rankings(rankings, edit ranked, finished)
      finished += rankings.size
    }
  }

  @new_lines.clear()
  @new_lines.extend(ranker.new_lines)
}

// Makes each match's move, and gives the ranker the positions in which there was a choice.
inline fn queue_turn(
  entries: [Entry],
  turn: Size,
  openings: Book,
  edit positions: [Position],
  edit ranker: Ranker,
  edit ranked: List<Ranked>,
  finished: ProofOnly<Int>,
) {
  spec records = records_of(entries)
  proved require are_at(positions, records, turn, 0)
    and are_queued(ranked, finished, ranker, records)
  claim are_at(positions, records, turn + 1, 0) and are_queued(ranked, finished, ranker, records)
  claim ranked.map(each => each.tag())
    == (old ranked).map(each => each.tag()) + row(records, turn, records.size)

  for offset, entry in entries {
    invariant are_at(positions, records, turn, offset)
      and are_queued(ranked, finished, ranker, records)
    invariant ranked.map(each => each.tag())
      == (old ranked).map(each => each.tag()) + row(records, turn, offset)

    proof coded_moves.turn_is_legal(records[offset], turn)
    if turn >= entry.move_count { continue }
    move = entry.move(turn)
    if not positions[offset].is_forced() {
      ranker.add(positions[offset], turn, openings)
      ranked.push(Ranked {
        offset: u8(offset),
        code: move.code(),
        turn: proof_only(turn),
        position: proof_only(positions[offset]),
      })
    }

    positions[offset] = positions[offset].after(move)
  }
}

inline fn note_rankings(rankings: [Ranking], edit ranked: [Ranked], first: Int) {
  proved require 0 <= first <= ranked.size - rankings.size
  proved require every i, found in rankings { found.is_of(pits_of(ranked[first + i].position)) }
  claim are_noted(old ranked, ranked, first, first + rankings.size)

  for i, found in rankings { ranked[first + i].note(found) }
}

inline fn Ranked.note(edit self, found: Ranking) {
  proved require found.is_of(pits_of(@position))
  claim @has_ranking() and @is_like(old self)

  @gaps = found.gaps.bits.le_bytes()
  @rank = u8(found.rank_of(Move.of_code(@code)))
  @favourite_code = found.move(0).code()
}

inline fn predict<L: Listener>(
  edit model: Model,
  entries: [Entry],
  first_index: Int,
  parts: [Part],
  edit listener: L,
) {
  proved require are_parts_of(parts, records_of(entries))
  spec batch = Batch { records: records_of(entries), first: first_index }
  spec start = progress(old model, (old listener).heard())
  claim progress(model, listener.heard())
    == start.until(batch, coded_moves.longest(batch.records), 0)

  var odds = Odds {}
  turns = parts.map(part => part.starts.size - 1).max() else 0
  proof parts_have_every_turn(parts, batch.records, turns)
  for turn in 0..turns {
    for number, part in parts {
      invariant progress(model, listener.heard())
        == start.until(batch, turn, min(number * part_size, entries.size))

      proof part_has_its_turn(part, start, batch, number, turn)
      if turn + 1 >= part.starts.size { continue }
      choices = part.ranked[part.starts[turn]..part.starts[turn + 1]]
      spec before = progress(model, listener.heard())
      for i, each in choices {
        invariant progress(model, listener.heard())
          == after_tags(before, batch, number * part_size, tags_of(choices[..i]))

        index = number * part_size + each.offset
        prove tags_of(choices[..=i])[..i] == tags_of(choices[..i])
        each.tell(
          entries[index],
          first_index + index,
          turn,
          edit model,
          edit odds,
          edit listener,
          proof_only(batch),
        )
      }
    }
  }

  proof coded_moves.batch_is_done(start, batch, turns)
}

inline fn Ranked.tell<L: Listener>(
  self,
  entry: Entry,
  match_index: Int,
  turn: Size,
  edit model: Model,
  edit odds: Odds,
  edit listener: L,
  batch: ProofOnly<Batch>,
) {
  spec index = match_index - batch.first
  proved require batch.records.get(index) == entry.record()
    and @is_for(entry.record(), turn)
    and @has_ranking()
  claim progress(model, listener.heard())
    == progress(old model, (old listener).heard()).after(batch, index, turn)

  gaps = Gaps { bits: @gaps.load_le64(0) }
  situation = Situation { player: entry.players[turn % 2], turn, gaps }
  proof unfold @has_ranking()
  proof coded_moves.choice_is_coded(progress(model, listener.heard()), batch, index, turn, @rank)
  model.predict(situation, edit odds)
  listener.hear(Choice {
    match_index,
    turn,
    move: Move.of_code(@code),
    rank: @rank,
    choices: odds.size,
    favourite: Move.of_code(@favourite_code),
    span: odds.span(@rank),
  })

  model.learn(situation, odds, @rank)
}
