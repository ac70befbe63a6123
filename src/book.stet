// Remembers the rankings of openings, which recur all the time and are the slowest to search.
//
// A ranking depends only on the pits, since the barns add the same to every score. An entry holds
// all of those, so what the book has or forgets can only affect the speed.
import ./game { Position }
import ./ranking { Gaps, Ranking }

// Positions after this many moves seldom come up again.
const opening_length = 10

const most_lines = 1 << 14

// No position has the key 0, as the player to move has seeds.
pub data Line { key: u64, ranking: Ranking }

pub type Book { lines: List<Line> }

pub fn Book.new(match_count: Size) -> Book {
  blank = Line { key: 0, ranking: Ranking { gaps: Gaps { bits: 0 }, moves: 0 } }
  Book { lines: List.filled(min(opening_length * match_count + 1, most_lines), blank) }
}

// A key has four bits for each pit. It's none if the position isn't one for the book.
pub inline fn key_of(position: Position, turn: Size) -> u64? {
  if turn >= opening_length { return none }
  if (position.mover | position.opponent) & 0x00f0_f0f0_f0f0_f0f0 != 0 { return none }
  pits: u64 = 0x000f_0f0f_0f0f_0f0f
  (position.mover & pits) | ((position.opponent & pits) << 4)
}

inline fn Book.index_of(self, key: u64) -> Int {
  Int((key *% 0x9e37_79b9_7f4a_7c15).mul_high(u64(@lines.size)))
}

pub inline fn Book.find(self, key: u64) -> Ranking? {
  line = @lines[@index_of(key)]
  if line.key == key { line.ranking } else { none }
}

pub fn Book.add_all(edit self, lines: [Line]) {
  for line in lines { @lines[@index_of(line.key)] = line }
}
