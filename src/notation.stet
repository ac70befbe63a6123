// Match files, which are text. Each line has the two players and then the moves:
//
//     Ada | Bram | 5> 3> 7< 1>
//
// A move is a pit, from 1 to 7 on the mover's own row, and then > for downwind or < for upwind.
import ./game { Direction, Move, Pit }
import ./record { IllegalMove, Match, Name }

// A move's number counts both players' moves, from 1.
pub type Problem =
  | not_utf8
  | bad_layout
  | bad_name
  | bad_move(number: Int)
  | illegal_move(number: Int, move: Move, reason: IllegalMove)

pub data BadLine { line_number: Int, problem: Problem }

BadLine is Shown {
  fn text(self) -> Text {
    message: Text = match @problem {
      :not_utf8 => "it isn't UTF-8 text"
      :bad_layout => "expected PLAYER | PLAYER | MOVES"
      :bad_name => "a name can't be empty, or have control characters"
      :bad_move(number) => "move {number} isn't a pit from 1 to 7 followed by > or <"
      :illegal_move(number, move, reason) => "move {number}, {move}, is illegal: {reason}"
    }

    "line {@line_number}: {message}"
  }
}

pub fn parse(file: [u8]) -> List<Match> fails BadLine {
  var matches = List<Match>(), line_number = 0
  for raw_line in file.split('\n') {
    line_number += 1

    // Files that have been joined together can have one of these on any line.
    line = raw_line.strip_prefix(record.byte_order_mark) else raw_line
    if line.trim().is_empty() { continue }
    matches.push(parse_line(line) catch problem { fail BadLine { line_number, problem } })
  }

  matches
}

fn parse_line(line: [u8]) -> Match fails Problem {
  text = line.utf8() else fail :not_utf8
  [first, second, moves] = text.split('|').list() else fail :bad_layout

  var played = Match.new([parse_name(first), parse_name(second)])
  for word in moves.words() {
    number = played.moves.size + 1
    move = parse_move(word) else fail :bad_move(number)
    played.play(move) catch reason { fail :illegal_move(number, move, reason) }
  }

  played
}

fn parse_name(field: Str) -> Name fails Problem { Name.of(field.trim()) else fail :bad_name }

fn parse_move(word: Str) -> Move? {
  [digit, symbol] = word.bytes else return none
  if digit is not '1'..='7' { return none }
  direction = try Direction.all.first_where(direction => direction.symbol.bytes == [symbol])
  Move { pit: digit - '1', direction }
}

pub fn format(matches: [Match]) -> Text {
  var file = ""
  for played in matches {
    file.add("{played.players[0]} | {played.players[1]} |")
    for move in played.moves { file.add(" {move}") }
    file.add("\n")
  }

  file
}
