// The record of one match. Its moves are private, so a record can only hold legal ones.
import ./game { Move, Position }

pub const byte_order_mark = "\u{feff}"

// These limits let a name stand on a line of a match file, and be printed safely.
pub type Name = Text where is_name(it)

fn is_name(text: Str) -> Bool {
  not text.is_empty()
    and text.trim().size == text.size
    and not text.has('|')
    and not text.starts_with(byte_order_mark)
    and not text.chars.any(char => char.is_unsafe_to_print())
}

pub spec fn is_valid_name(bytes: [u8]) -> Bool {
  bytes.size <= 1 << 48 and bytes.utf8() is some(text) and is_name(text)
}

// Just which texts are names, in terms that share no test of a character with the code.
pub proof fn names_are_just_these(text: Str) {
  claim is_name(text)
    == (text.size > 0
      and text.trim().size == text.size
      and not text.has('|')
      and not text.starts_with("\u{feff}")
      and not text.char_list().any(is_barred))
}

spec fn is_barred(char: Char) -> Bool {
  match Int(char) {
    0..=0x1f | 0x7f..=0x9f => true  // control characters
    0x61c | 0x200e | 0x200f | 0x202a..=0x202e | 0x2066..=0x2069 => true  // text direction
    0x2028 | 0x2029 => true  // the line and paragraph separators
    0x10fe80..=0x10feff => true  // Stet's stand-ins for bytes that aren't UTF-8
    else => false
  }
}

pub proof fn name_has_no_control_byte(name: [u8], byte: u8) {
  require is_valid_name(name), byte < ' '
  claim not name.has(byte)

  if name.utf8() is some(text) {
    prove not text.char_list().any(char => char.is_unsafe_to_print())
  }
}

pub type Match {
  pub readonly players: [Size; 2],  // These are indexes into a roster, and the first moves first.
  pub readonly moves: List<Move>,
  pub readonly position: Position,
}
  claim is_legal_play(@moves)
  claim @position == position_after(@moves)
  claim @position.seed_total() == 42

pub type IllegalMove = match_is_over | empty_pit | lone_seed_upwind

IllegalMove is Shown {
  fn text(self) -> Text {
    match self {
      :match_is_over => "the match is already over"
      :empty_pit => "that pit is empty"
      :lone_seed_upwind => "a lone seed can't be sown upwind"
    }
  }
}

pub fn Match.new(players: [Size; 2]) -> Match {
  claim result.moves.is_empty() and result.players == players

  Match { players, moves: [], position: game.start }
}

// Begins another match in the same memory.
pub fn Match.restart(edit self, players: [Size; 2]) {
  claim @moves.is_empty() and @players == players

  @players = players
  @moves.clear()
  @position = game.start
}

pub inline fn Match.play(edit self, move: Move) fails IllegalMove {
  claim succeeds == is_legal(old @position, move)
  claim @moves == if succeeds { old @moves + [move] } else { old @moves }
  claim @players == old @players

  if @position.is_over() { fail :match_is_over }
  if game.seeds_in_pit(@position.mover, move.pit) == 0 { fail :empty_pit }
  if not @position.allows(move) { fail :lone_seed_upwind }

  @position = @position.after(move)
  @moves.push(move)
}

pub spec fn is_legal(position: Position, move: Move) -> Bool {
  seeds = game.seeds_in_pit(position.mover, move.pit)
  seeds >= 2 or (seeds == 1 and move.direction is :downwind)
}

pub spec fn is_legal_play(moves: [Move]) -> Bool {
  last = moves.last() else return true
  earlier = moves[..moves.size - 1]
  is_legal_play(earlier) and is_legal(position_after(earlier), last)
}

pub spec fn position_after(moves: [Move]) -> Position {
  last = moves.last() else return game.start
  position_after(moves[..moves.size - 1]).after(last)
}

// Each move of a legal match is legal where it's made, on a board that has all the seeds.
pub proof fn every_turn_is_legal(moves: [Move], turn: Int) {
  require is_legal_play(moves), 0 <= turn <= moves.size
  decreases moves.size

  spec position = position_after(moves[..turn])
  claim is_legal_play(moves[..turn]) and position.seed_total() == 42
  claim if turn < moves.size {
    position.allows(moves[turn]) and position_after(moves[..=turn]) == position.after(moves[turn])
  }

  if moves.size > 0 {
    earlier = moves[..moves.size - 1]
    every_turn_is_legal(earlier, min(turn, earlier.size))
  }
}
