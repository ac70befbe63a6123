// Remembers the rankings of openings, which recur all the time and are the slowest to search.
//
// A ranking depends only on the pits, since the barns add the same to every score. An entry holds
// all of those, so what the book has or forgets can only affect the speed.
import ./game { Position }
import ./ranking { Gaps, Ranking, pits_of }

// Positions after this many moves seldom come up again.
const opening_length = 10

const most_lines = 1 << 14

// No position has the key 0, as the player to move has seeds.
pub data Line { key: u64, ranking: Ranking }

// It has the ranking of every position that has its key.
pub spec fn Line.is_right(self) -> Bool {
  @key == 0 or @ranking.is_of(pits_of(position_with(@key)))
}

pub spec fn position_with(key: u64) -> Position {
  Position { mover: key & low_halves, opponent: (key >> 4) & low_halves }
}

const low_halves: u64 = 0x000f_0f0f_0f0f_0f0f

pub type Book { lines: List<Line> }
  claim every line in @lines { line.is_right() }

pub fn Book.new(match_count: Size) -> Book {
  blank = Line { key: 0, ranking: Ranking { gaps: Gaps { bits: 0 }, moves: 0 } }
  Book { lines: List.filled(min(opening_length * match_count + 1, most_lines), blank) }
}

// A key has four bits for each pit. It's none if the position isn't one for the book.
pub inline fn key_of(position: Position, turn: Size) -> u64? {
  claim if result is some(key) { pits_of(position_with(key)) == pits_of(position) }

  if turn >= opening_length { return none }
  if (position.mover | position.opponent) & 0x00f0_f0f0_f0f0_f0f0 != 0 { return none }
  key = (position.mover & low_halves) | ((position.opponent & low_halves) << 4)
  proof key_has_every_pit(position, key)
  key
}

inline fn Book.index_of(self, key: u64) -> Int {
  Int((key *% 0x9e37_79b9_7f4a_7c15).mul_high(u64(@lines.size)))
}

pub inline fn Book.find(self, key: u64) -> Ranking? {
  claim if result is some(ranking) { Line { key, ranking }.is_right() }

  line = @lines[@index_of(key)]
  if line.key == key { line.ranking } else { none }
}

pub fn Book.add_all(edit self, lines: [Line]) {
  proved require every line in lines { line.is_right() }

  for line in lines { @lines[@index_of(line.key)] = line }
}

proof fn key_has_every_pit(position: Position, key: u64) {
  require (position.mover | position.opponent) & 0x00f0_f0f0_f0f0_f0f0 == 0
  require key == (position.mover & low_halves) | ((position.opponent & low_halves) << 4)
  claim pits_of(position_with(key)) == pits_of(position)

  kept = position_with(key)
  prove every pit in 0..7 {
    (kept.mover >> (8 * pit)) & 0xff == (position.mover >> (8 * pit)) & 0xff
  } by bits

  prove every pit in 0..7 {
    (kept.opponent >> (8 * pit)) & 0xff == (position.opponent >> (8 * pit)) & 0xff
  } by bits

  prove kept.board()[..7] == position.board()[..7]
    and kept.board()[8..15] == position.board()[8..15]
}
