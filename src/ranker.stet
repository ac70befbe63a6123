// Ranks a queue of positions as `engine.rank` would, and searches only those that need it.
import ./book { Book, Line }
import ./game { Position }
import ./lanes { Lanes, Limits, Search }
import ./ranking { Gaps, Ranking }

// This is part of the archive format.
pub const limits = Limits { depth: 4, node_budget: 2000 }

const blank = Ranking { gaps: Gaps { bits: 0 }, moves: 0 }

// `queue` has a line for each position. A ranking that's being searched for is blank, and its key
// is 0 unless the book would want it.
pub type Ranker {
  lanes: Lanes,
  queue: List<Line> = [],
  searched: List<Ranking> = [],
  pub new_lines: List<Line> = [],
}
  claim @lanes.is_sound()

pub fn Ranker.new() -> Ranker { Ranker { lanes: Lanes.new(limits) } }

pub inline fn Ranker.add(edit self, position: Position, turn: Size, openings: Book) {
  proved require position.seed_total() <= game.seed_count

  key = book.key_of(position, turn) else 0
  known = if key != 0 { openings.find(key) } else { Ranking.if_forced(position) }
  @queue.push(Line { key, ranking: known else blank })
  if known is none { @lanes.add(Search.of_all(position)) }
}

// Searches for about this many rounds. It then passes on the rankings of the oldest positions as
// they leave the queue, up to the first that isn't known yet.
pub inline fn Ranker.advance(edit self, rounds: Int, receive: fn(Ranking)) {
  finished = @lanes.work(rounds)
  edit searched = @searched
  searched.truncate(finished)
  searched.grow_to(finished, blank)
  ranking.rank_all(@lanes.searches[..finished], edit searched)
  @lanes.remove(finished)

  var next = 0, count = 0
  for edit line in @queue {
    if line.ranking.gaps == blank.gaps {
      if next == searched.size { break }
      line.ranking = searched[next]
      next += 1
      if line.key != 0 { @new_lines.push(line) }
    }

    receive(line.ranking)
    count += 1
  }

  @queue.remove_range(0, count)
}
