// Match files, which are text. Each line has the two players and then the moves:
//
//     Ada | Bram | 5> 3> 7< 1>
//
// A move is a pit, from 1 to 7 on the mover's own row, and then > for downwind or < for upwind.
import ./collection { Collection }
import ./game { Direction, Move }
import ./record { IllegalMove, Match, Name }

// A move's number counts both players' moves, from 1.
pub type Problem =
  | not_utf8
  | bad_layout
  | bad_name
  | bad_move(number: Int)
  | illegal_move(number: Int, move: Move, reason: IllegalMove)

pub data BadLine { line_number: Int, problem: Problem }

BadLine is Shown {
  fn text(self) -> Text {
    message: Text = match @problem {
      :not_utf8 => "it isn't UTF-8 text"
      :bad_layout => "expected PLAYER | PLAYER | MOVES"
      :bad_name => "a name can't be empty, or have control characters"
      :bad_move(number) => "move {number} isn't a pit from 1 to 7 followed by > or <"
      :illegal_move(number, move, reason) => "move {number}, {move}, is illegal: {reason}"
    }

    "line {@line_number}: {message}"
  }
}

pub fn parse(file: [u8]) -> Collection fails BadLine {
  var matches = Collection.new(), line_number = 0
  for raw_line in file.split('\n') {
    line_number += 1

    // Files that have been joined together can have one of these on any line.
    line = raw_line.strip_prefix(record.byte_order_mark) else raw_line
    if line.trim().is_empty() { continue }
    played = parse_line(line, edit matches) catch problem { fail BadLine { line_number, problem } }
    matches.add(played)
  }

  matches
}

fn parse_line(line: [u8], edit matches: Collection) -> Match fails Problem {
  text = line.utf8() else fail :not_utf8
  [first, second, moves] = text.split('|').list() else fail :bad_layout

  var played = Match.new([matches.enrol(parse_name(first)), matches.enrol(parse_name(second))])
  for word in moves.words() {
    number = played.moves.size + 1
    move = parse_move(word) else fail :bad_move(number)
    played.play(move) catch reason { fail :illegal_move(number, move, reason) }
  }

  played
}

fn parse_name(field: Str) -> Name fails Problem { Name.of(field.trim()) else fail :bad_name }

fn parse_move(word: Str) -> Move? {
  [digit, symbol] = word.bytes else return none
  if digit is not '1'..='7' { return none }
  direction = try Direction.all.first_where(direction => direction.symbol.bytes == [symbol])
  Move { pit: digit - '1', direction }
}

// Passes the match file to `add`, a batch at a time.
pub fn write<E>(matches: Collection, add: fn([u8]) fails E) {
  var text = List<u8>()
  for number in 0..matches.batch_count() {
    text.clear()
    for entry in matches.batch(number) {
      text.extend(matches.name(entry.players[0]))
      text.extend(" | ")
      text.extend(matches.name(entry.players[1]))
      text.extend(" |")

      // Each store goes past its two moves, and the next one or the cut removes the rest.
      start = text.size
      text.grow_by(6 * entry.codes.size + 2, 0)
      for i, pair in entry.codes { text.store_le64(start + 6 * i, pair_texts[pair]) }
      text.truncate(start + 3 * entry.move_count)
      text.push('\n')
    }

    add(text)
  }
}

// The text of the two moves whose codes are in a byte, with a space before each.
const pair_texts = all_pair_texts()

fn all_pair_texts() -> [u64; 256] {
  var texts = [u64(0); 256]
  for first in game.start.legal_moves() {
    for second in game.start.legal_moves() {
      texts[first.code() | (second.code() << 4)] = " {first} {second}".bytes.load_le64_padded()
    }
  }

  texts
}
