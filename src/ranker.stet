// Ranks a queue of positions as `engine.rank` would, and searches only those that need it.
import ./game { Position }
import ./lanes { Lanes, Limits, Search }
import ./ranking { Ranking }

// This is part of the archive format.
pub const limits = Limits { depth: 4, node_budget: 2000 }

// `known` has an item for each position in the queue, which is none if it's being searched.
pub type Ranker { lanes: Lanes, known: List<Ranking?> = [], searched: List<Ranking> = [] }

pub fn Ranker.new() -> Ranker { Ranker { lanes: Lanes.new(limits) } }

pub inline fn Ranker.add(edit self, position: Position) {
  known = Ranking.if_forced(position)
  @known.push(known)
  if known is none { @lanes.add(Search.of_all(position)) }
}

// Passes on the rankings of the oldest `count` positions, in order, as they leave the queue.
pub inline fn Ranker.finish(edit self, count: Size, receive: fn(Ranking)) {
  search_count = @known[..count].count(known => known is none)
  edit searched = @searched
  searched.grow_to(search_count, Ranking { gaps: ranking.Gaps { bits: 0 }, moves: 0 })
  @lanes.finish(search_count, searches => ranking.rank_all(searches, edit searched[..search_count]))

  var next = 0
  for known in @known[..count] {
    if known is some(found) {
      receive(found)
    } else {
      receive(searched[next])
      next += 1
    }
  }

  @known.remove_range(0, count)
}
