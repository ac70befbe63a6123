// Match files, which are text. Each line has the two players and then the moves:
//
//     Ada | Bram | 5> 3> 7< 1>
//
// A move is a pit, from 1 to 7 on the mover's own row, and then > for downwind or < for upwind.
import parallel
import ./collection { Collection }
import ./game { Direction, Move }
import ./record { IllegalMove, Match, Name }

// A move's number counts both players' moves, from 1.
pub type Problem =
  | not_utf8
  | bad_layout
  | bad_name
  | bad_move(number: Int)
  | illegal_move(number: Int, move: Move, reason: IllegalMove)

pub data BadLine { line_number: Int, problem: Problem }

BadLine is Shown {
  fn text(self) -> Text {
    message: Text = match @problem {
      :not_utf8 => "it isn't UTF-8 text"
      :bad_layout => "expected PLAYER | PLAYER | MOVES"
      :bad_name => "a name can't be empty, or have control characters"
      :bad_move(number) => "move {number} isn't a pit from 1 to 7 followed by > or <"
      :illegal_move(number, move, reason) => "move {number}, {move}, is illegal: {reason}"
    }

    "line {@line_number}: {message}"
  }
}

// Reads a match file as it arrives, so that its text needn't all be in memory.
pub type Parser { matches: Collection = Collection.new(), line_count: Size = 0 }

pub fn Parser.new() -> Parser { Parser {} }

// Each core parses about this many bytes at a time.
const piece_size = 32 * 1024

// Adds some whole lines. Only the file's last line may lack its newline.
pub fn Parser.add(edit self, lines: [u8]) fails BadLine {
  var pieces = List<[u8]>(), start = 0
  while start < lines.size {
    var end = min(start + piece_size, lines.size)
    end = min(end + lines[end..].find_or_end('\n') + 1, lines.size)
    pieces.push(lines[start..end])
    start = end
  }

  for piece in parallel.map(pieces, parse_piece) {
    @line_count += piece.line_count
    if piece.problem is some(problem) { fail BadLine { line_number: @line_count, problem } }
    @matches.append(piece.matches)
  }
}

pub fn Parser.finish(take self) -> Collection { take @matches }

pub fn parse(file: [u8]) -> Collection fails BadLine {
  var parser = Parser.new()
  parser.add(file)
  parser.finish()
}

// If there's a problem, it's in the last line that's counted.
data Piece { matches: Collection, line_count: Size, problem: Problem? }

fn parse_piece(lines: [u8]) -> Piece {
  var matches = Collection.new(), line_count = 0, played = Match.new([0, 0])
  for raw_line in (lines.strip_suffix("\n") else lines).split('\n') {
    line_count += 1

    // Files that have been joined together can have one of these on any line.
    line = raw_line.strip_prefix(record.byte_order_mark) else raw_line
    if line.trim().is_empty() { continue }
    if not read_usual_line(line, matches, edit played) {
      played = parse_line(line, edit matches) catch problem {
        return Piece { matches, line_count, problem }
      }
    }

    matches.add(played)
  }

  Piece { matches, line_count, problem: none }
}

// Quickly reads a line whose players are known, and whose moves are legal and have one space before
// each. It returns false for any other, which is left to `parse_line`.
fn read_usual_line(line: [u8], matches: Collection, edit played: Match) -> Bool {
  (first, some(rest)) = line.cut('|') else return false
  (second, some(untrimmed)) = rest.cut('|') else return false
  first_player = known_player(first, matches) else return false
  second_player = known_player(second, matches) else return false
  moves = untrimmed.trim_end()
  if moves.size % 3 != 0 { return false }

  played.restart([first_player, second_player])
  for turn in 0..moves.size / 3 {
    [space, digit, symbol] = moves[3 * turn..3 * turn + 3] else return false

    // The symbols < and > differ in one bit.
    if space != ' ' or digit is not '1'..='7' or symbol | 2 != '>' { return false }
    direction: Direction = if symbol == '>' { :downwind } else { :upwind }
    played.play(Move { pit: digit - '1', direction }) catch _ { return false }
  }

  true
}

fn known_player(field: [u8], matches: Collection) -> Size? {
  matches.find_player(try field.trim().utf8())
}

fn parse_line(line: [u8], edit matches: Collection) -> Match fails Problem {
  text = line.utf8() else fail :not_utf8
  [first, second, moves] = text.split('|').list() else fail :bad_layout

  var played = Match.new([matches.enrol(parse_name(first)), matches.enrol(parse_name(second))])
  for word in moves.words() {
    number = played.moves.size + 1
    move = parse_move(word) else fail :bad_move(number)
    played.play(move) catch reason { fail :illegal_move(number, move, reason) }
  }

  played
}

fn parse_name(field: Str) -> Name fails Problem { Name.of(field.trim()) else fail :bad_name }

fn parse_move(word: Str) -> Move? {
  [digit, symbol] = word.bytes else return none
  if digit is not '1'..='7' { return none }
  direction = try Direction.all.first_where(direction => direction.symbol.bytes == [symbol])
  Move { pit: digit - '1', direction }
}

// Passes the match file to `add`, a batch at a time.
pub fn write<E>(matches: Collection, add: fn([u8]) fails E) {
  var text = List<u8>()
  for number in 0..matches.batch_count() {
    text.clear()
    for entry in matches.batch(number) {
      text.extend(matches.name(entry.players[0]))
      text.extend(" | ")
      text.extend(matches.name(entry.players[1]))
      text.extend(" |")

      // Each store goes past its two moves, and the next one or the cut removes the rest.
      start = text.size
      text.grow_by(6 * entry.codes.size + 2, 0)
      for i, pair in entry.codes { text.store_le64(start + 6 * i, pair_texts[pair]) }
      text.truncate(start + 3 * entry.move_count)
      text.push('\n')
    }

    add(text)
  }
}

// The text of the two moves whose codes are in a byte, with a space before each.
const pair_texts = all_pair_texts()

fn all_pair_texts() -> [u64; 256] {
  var texts = [u64(0); 256]
  for first in game.start.legal_moves() {
    for second in game.start.legal_moves() {
      texts[first.code() | (second.code() << 4)] = " {first} {second}".bytes.load_le64_padded()
    }
  }

  texts
}
