// Ranks a queue of positions as `engine.rank` would, and searches only those that need it.
import ./book { Book, Line }
import ./game { Position }
import ./lanes { Lanes, Question, Search }
import ./ranking { Gaps, Ranking, limits, pits_of }

const blank = Ranking { gaps: Gaps { bits: 0 }, moves: 0 }

// A ranking that's being searched for is blank, and its key is 0 unless the book would want it.
type Waiting { line: Line, position: ProofOnly<Position> }
  claim @line.key == 0 or pits_of(book.position_with(@line.key)) == pits_of(@position)
  claim @line.ranking.gaps == blank.gaps or @line.ranking.is_of(pits_of(@position))

pub type Ranker {
  lanes: Lanes,
  queue: List<Waiting> = [],
  searched: List<Ranking> = [],
  pub readonly new_lines: List<Line> = [],
}
  claim @lanes.is_sound() and @lanes.limits == limits
  claim @lanes.questions() == questions_in(@queue)
  claim every line in @new_lines { line.is_right() }

// The positions that have been added, and whose rankings haven't been passed on.
pub spec fn Ranker.positions(self) -> [Position] { @queue.map(each => each.position) }

spec fn questions_in(queue: [Waiting]) -> [Question] {
  queue
    .filter(each => each.line.ranking.gaps == blank.gaps)
    .map(each => question_for(each.position))
}

spec fn question_for(position: Position) -> Question {
  Question { position, moves: game.all_moves.filter(move => position.allows(move)) }
}

pub fn Ranker.new() -> Ranker {
  claim result.positions() == []

  Ranker { lanes: Lanes.new(limits) }
}

pub inline fn Ranker.add(edit self, position: Position, turn: Size, openings: Book) {
  proved require position.seed_total() <= game.seed_count and not position.is_over()
  claim @positions() == (old self).positions() + [position]

  key = book.key_of(position, turn) else 0
  known = if key != 0 { openings.find(key) } else { Ranking.if_forced(position) }
  proof if known is some(found) { unfold found.is_of(pits_of(position)) }
  @queue.push(Waiting {
    line: Line { key, ranking: known else blank },
    position: proof_only(position),
  })

  if known is none { @lanes.add(Search.of_all(position)) }
}

// Searches for about this many rounds. It then fills `rankings` with those of the oldest positions,
// as they leave the queue, up to the first that isn't known yet.
pub inline fn Ranker.advance(edit self, rounds: Int, edit rankings: List<Ranking>) {
  spec positions = (old self).positions()
  claim rankings.size <= positions.size and @positions() == positions[rankings.size..]
  claim every i, found in rankings { found.is_of(pits_of(positions[i])) }

  finished = @lanes.work(rounds)
  @searched.truncate(finished)
  @searched.grow_to(finished, blank)
  prove every i in 0..finished { @lanes.searches[i].question() == questions_in(@queue)[i] }
  ranking.rank_all(@lanes.searches[..finished], edit @searched)
  spec questions = @lanes.questions()
  @lanes.remove(finished)
  prove @lanes.questions() == questions[finished..]
  fill_in(@queue, @searched, edit rankings, edit @new_lines)
  @queue.remove_range(0, rankings.size)
}

inline fn fill_in(
  queue: [Waiting],
  searched: [Ranking],
  edit rankings: List<Ranking>,
  edit new_lines: List<Line>,
) {
  spec questions = questions_in(queue)
  proved require searched.size <= questions.size
    and every i, found in searched { found.is_of(pits_of(questions[i].position)) }
  proved require every line in new_lines { line.is_right() }
  claim rankings.size <= queue.size
    and questions_in(queue[rankings.size..]) == questions[searched.size..]
  claim every i, found in rankings { found.is_of(pits_of(queue[i].position)) }
  claim every line in new_lines { line.is_right() }

  rankings.clear()
  var next = 0
  for i, each in queue {
    invariant 0 <= next <= searched.size and questions_in(queue[i..]) == questions[next..]

    var found = each.line.ranking
    if found.gaps == blank.gaps {
      if next == searched.size { break }
      prove questions[next..] == [question_for(each.position)] + questions_in(queue[i + 1..])
      found = searched[next]
      next += 1
      if each.line.key != 0 { new_lines.push(Line { key: each.line.key, ranking: found }) }
    }

    rankings.push(found)
  }
}

// Hands over the openings that it has ranked since it last did.
pub fn Ranker.add_to_book(edit self, edit openings: Book) {
  claim @positions() == (old self).positions()

  openings.add_all(@new_lines)
  @new_lines.clear()
}
