// Match files, which are text. Each line has the two players and then the moves:
//
//     Ada | Bram | 5> 3> 7< 1>
//
// A move is a pit, from 1 to 7 on the mover's own row, and then > for downwind or < for upwind.
// A line that starts with # is a remark, unless it has exactly two bars, as a match does.
part grammar, proofs/notation

import parallel
import ./archive
import ./collection { Collection, Entry, Game, Record, batch_size }
import ./game { Direction, Move }
import ./record { IllegalMove, Match, Name, is_legal_play, is_valid_name }
import ./selection { picked_among }

// A move's number counts both players' moves, from 1.
pub type Problem =
  | not_utf8
  | bad_layout
  | bad_name
  | bad_move(number: Int)
  | illegal_move(number: Int, move: Move, reason: IllegalMove)

pub data BadLine { line_number: Int, problem: Problem }

BadLine is Shown {
  fn text(self) -> Text {
    message: Text = match @problem {
      :not_utf8 => "it isn't UTF-8 text"
      :bad_layout => "expected PLAYER | PLAYER | MOVES"
      :bad_name => "a name can't be empty, or have control characters"
      :bad_move(number) => "move {number} isn't a pit from 1 to 7 followed by > or <"
      :illegal_move(number, move, reason) => "move {number}, {move}, is illegal: {reason}"
    }

    "line {@line_number}: {message}"
  }
}

// Reads a match file as it arrives, so that its text needn't all be in memory.
pub type Parser {
  pub readonly matches: Collection = Collection.new(),
  pub readonly line_count: Size = 0,
}

pub fn Parser.new() -> Parser {
  claim result.matches.games() == [] and result.line_count == 0

  Parser {}
}

// Each core parses about this many bytes at a time.
const piece_size = 32 * 1024

// Adds some whole lines. Only the file's last line may lack its newline.
pub fn Parser.add(edit self, text: [u8]) fails BadLine {
  spec lines = lines_in(text)
  claim succeeds == lines.all(is_good)
  claim if succeeds {
    @matches.games() == (old @matches).games() + games_on(lines)
      and @line_count == old @line_count + lines.size
  }

  claim if fails BadLine { line_number, .. } {
    is_first_bad(lines, line_number - old @line_count - 1)
  }

  pieces = pieces_of(text)
  parsed = parallel.map(pieces, parse_piece)
  for i, piece in parsed {
    spec done = pieces[..i].flat_map(lines_in)

    invariant done.all(is_good) and @line_count == old @line_count + done.size
    invariant @matches.games() == (old @matches).games() + games_on(done)

    spec before = pieces[..i].flat_map(lines_in)
    prove piece.is_of(lines_in(pieces[i]))
    prove pieces[..=i].flat_map(lines_in) == before + lines_in(pieces[i])
    @line_count += piece.line_count
    if piece.problem is some(problem) {
      prove lines == before + lines_in(pieces[i]) + pieces[i + 1..].flat_map(lines_in) by {
        prove pieces == pieces[..=i] + pieces[i + 1..]
      }

      proof first_bad_joins(
        before,
        lines_in(pieces[i]),
        pieces[i + 1..].flat_map(lines_in),
        piece.line_count - 1,
      )
      fail BadLine { line_number: @line_count, problem }
    }

    @matches.append(piece.matches)
  }
}

fn pieces_of(text: [u8]) -> List<[u8]> {
  claim result.flat_map(lines_in) == lines_in(text)
  claim every piece in result { piece.size > 0 }

  var pieces = List<[u8]>(), start = 0
  while start < text.size {
    invariant 0 <= start <= text.size and pieces.flat_map(lines_in) == lines_in(text[..start])
    invariant start == 0 or start == text.size or text[start - 1] == '\n'

    var end = min(start + piece_size, text.size)
    end = min(end + text[end..].find_or_end('\n') + 1, text.size)
    pieces.push(text[start..end])
    proof lines_join(text[..start], text[start..end])
    prove text[..start] + text[start..end] == text[..end]
    start = end
  }

  pieces
}

pub fn Parser.finish(take self) -> Collection {
  claim result.games() == @matches.games()

  take @matches
}

// Reads a whole file at once. Only tests call this, since the commands read by a Parser.
pub fn parse(file: [u8]) -> Collection fails BadLine {
  claim succeeds == lines_in(file).all(is_good)
  claim if succeeds { result.games() == games_on(lines_in(file)) }

  var parser = Parser.new()
  parser.add(file)
  parser.finish()
}

// If there's a problem, it's in the last line that's counted.
data Piece { matches: Collection, line_count: Size, problem: Problem? }

spec fn Piece.is_of(self, lines: [[u8]]) -> Bool {
  if @problem is not none { return is_first_bad(lines, @line_count - 1) }
  lines.all(is_good) and @line_count == lines.size and @matches.games() == games_on(lines)
}

fn parse_piece(text: [u8]) -> Piece {
  claim if text.size > 0 { result.is_of(lines_in(text)) }

  var matches = Collection.new(), line_count = 0, played = Match.new([0, 0])
  body = text.strip_suffix("\n") else text
  spec lines = body.parts('\n')
  for line in body.split('\n') {
    invariant 0 <= line_count <= lines.size and _rest.remaining() == lines[line_count..]
    invariant lines[..line_count].all(is_good) and matches.games() == games_on(lines[..line_count])

    line_count += 1
    add_line(line, edit matches, edit played) catch problem {
      return Piece { matches, line_count, problem }
    }
  }

  Piece { matches, line_count, problem: none }
}

// `played` is only there so that its memory is used again.
inline fn add_line(line: [u8], edit matches: Collection, edit played: Match) fails Problem {
  claim succeeds == is_good(line)
  claim if succeeds {
    matches.games() == (old matches).games() + games_on_line(line)
  }

  // Files that have been joined together can have one of these on any line.
  content = line.strip_prefix(record.byte_order_mark) else line
  if content.trim().is_empty() { return }
  proof game_has_two_bars(content)
  if not read_usual_line(content, matches, edit played) {
    if is_remark_content(content) { return }
    played = parse_line(content, edit matches)
  }

  matches.add(played)
}

const indent = ascii_set(" \t")

// `line` has already lost any byte-order mark.
fn is_remark_content(line: [u8]) -> Bool {
  claim result == (starts_with_hash(line) and is_utf8(line) and not has_two_bars(line))

  line.get(line.skip(0, indent)) == '#'
    and line.utf8() is not none
    and line.count(byte => byte == '|') != 2
}

// The first match whose line starts with #, which may have been meant as a remark, as its index and
// its first player.
pub fn first_starting_with_hash(matches: Collection) -> (Int, Str)? {
  spec games = matches.games()
  claim if result is some((index, name)) {
    games.get(index)?.first == name.bytes and name.bytes.first() == '#'
  }

  claim every i in 0..(result?.0 else matches.size) { games[i].first.first() != '#' }

  for number in 0..matches.batch_count() {
    invariant every j in 0..min(number * batch_size, matches.size) { games[j].first.first() != '#' }

    for i, entry in matches.batch(number) {
      invariant every j in 0..number * batch_size + i { games[j].first.first() != '#' }

      name = matches.name(entry.players[0])
      if name.starts_with("#") { return (number * batch_size + i, name) }
    }
  }

  none
}

spec fn game_of(played: Match, matches: Collection) -> Game {
  Record { players: played.players, moves: played.moves }.named(matches.names())
}

// Quickly reads a line whose players are known, and whose moves are legal and have one space before
// each. It returns false for any other, which is left to `parse_line`.
fn read_usual_line(line: [u8], matches: Collection, edit played: Match) -> Bool {
  claim if result { is_game(line) and game_of(played, matches) == game_in(line) }

  (first, some(rest)) = line.cut('|') else return false
  (second, some(untrimmed)) = rest.cut('|') else return false
  first_player = known_player(first, matches) else return false
  second_player = known_player(second, matches) else return false
  moves = untrimmed.trim_end()
  played.restart([first_player, second_player])
  if not play_usual_moves(moves, edit played) { return false }

  proof {
    cut_is(line, '|')
    cut_is(rest, '|')
    prove untrimmed == moves + untrimmed[moves.size..]
    usual_line_is_game(line, first, second, played.moves, untrimmed[moves.size..])
  }

  true
}

inline fn play_usual_moves(moves: [u8], edit played: Match) -> Bool {
  proved require played.moves == []
  claim played.players == old played.players
  claim if result { moves == spelled(played.moves) }

  if moves.size % 3 != 0 { return false }
  for turn in 0..moves.size / 3 {
    invariant played.moves.size == turn and played.players == old played.players
    invariant every at in 0..3 * turn { moves[at] == letter_of(played.moves[at / 3], at % 3) }

    [space, digit, symbol] = moves[3 * turn..3 * turn + 3] else return false

    // The symbols < and > differ in one bit.
    if space != ' ' or digit is not '1'..='7' or symbol | 2 != '>' { return false }
    direction: Direction = if symbol == '>' { :downwind } else { :upwind }
    played.play(Move { pit: digit - '1', direction }) catch _ { return false }
  }

  true
}

fn known_player(field: [u8], matches: Collection) -> Size? {
  claim if result is some(player) {
    matches.names().get(player) == field.trim() and is_valid_name(field.trim())
  }

  matches.find_player(try field.trim().utf8())
}

fn parse_line(line: [u8], edit matches: Collection) -> Match fails Problem {
  claim succeeds == is_game(line)
  claim if succeeds { game_of(result, matches) == game_in(line) }
  claim matches.games() == (old matches).games()

  proof if is_game(line) { game_is_utf8(line) }
  proof parts_three(line, '|')
  text = line.utf8() else fail :not_utf8
  (first, some(rest)) = text.cut('|') else fail :bad_layout
  (second, some(moves)) = rest.cut('|') else fail :bad_layout
  if moves.has('|') { fail :bad_layout }
  parse_moves([matches.enrol(parse_name(first)), matches.enrol(parse_name(second))], moves)
}

fn parse_moves(players: [Size; 2], field: Str) -> Match fails Problem {
  spec words = field.bytes.word_list()
  claim succeeds == (words.all(is_move) and is_legal_play(words.map(move_in)))
  claim if succeeds {
    result.players == players and result.moves == words.map(move_in)
  }

  var played = Match.new(players)
  for word in field.words() {
    spec done = played.moves.size

    invariant done <= words.size
      and _rest.remaining() == words[done..]
      and played.players == players
    invariant words[..done].all(is_move) and played.moves == words.map(move_in)[..done]

    number = played.moves.size + 1
    prove word == words[number - 1]
    proof if is_legal_play(words.map(move_in)) {
      record.every_turn_is_legal(words.map(move_in), number - 1)
    }

    move = parse_move(word) else fail :bad_move(number)
    played.play(move) catch reason { fail :illegal_move(number, move, reason) }
  }

  played
}

fn parse_name(field: Str) -> Name fails Problem {
  claim succeeds == is_valid_name(field.bytes.trim())
  claim if succeeds { result.bytes == field.bytes.trim() }

  Name.of(field.trim()) else fail :bad_name
}

fn parse_move(word: Str) -> Move? {
  claim result == if is_move(word) { some(move_in(word)) } else { none }

  [digit, symbol] = word.bytes else return none
  if digit is not '1'..='7' { return none }
  direction = try Direction.all.first_where(direction => direction.symbol.bytes == [symbol])
  Move { pit: digit - '1', direction }
}

// Passes a match file of the picked matches to `emit`, a line at a time.
pub fn write<E>(matches: Collection, picked: [Bool], emit: fn([u8]) fails E) {
  require picked.size == matches.size

  var text = List<u8>()
  spec var written: [u8] = []
  for number in 0..matches.batch_count() {
    invariant written
      == text_of(picked_among(matches.games(), picked, min(number * batch_size, matches.size)))

    for i, entry in matches.batch(number) {
      invariant written == text_of(picked_among(matches.games(), picked, number * batch_size + i))

      if not picked[number * batch_size + i] { continue }
      text.clear()
      write_line(entry, matches, edit text)
      emit(text)
      spec written += text
    }
  }

  is_whole_file(proof_only(written), matches, picked)
}

// Stands where all of a file has been written, to claim that it has just the picked matches.
inline fn is_whole_file(text: ProofOnly<List<u8>>, matches: Collection, picked: [Bool]) {
  proved require picked.size == matches.size
    and text == text_of(picked_among(matches.games(), picked, matches.size))
}

inline fn write_line(entry: Entry, matches: Collection, edit text: List<u8>) {
  claim text == old text + line_of(entry.record().named(matches.names())) + ['\n']

  text.extend(matches.name(entry.players[0]))
  text.extend(" | ")
  text.extend(matches.name(entry.players[1]))
  text.extend(" |")
  write_moves(entry, edit text)
  text.push('\n')
}

inline fn write_moves(entry: Entry, edit text: List<u8>) {
  claim text == old text + spelled(entry.moves)

  // Each store goes past its two moves, and the next one or the cut removes the rest.
  start = text.size
  text.grow_by(6 * entry.codes.size + 2, 0)
  for i, pair in entry.codes {
    invariant text.size == start + 6 * entry.codes.size + 2 and text[..start] == old text
    invariant every at in 0..min(6 * i, 3 * entry.move_count) {
      text[start + at] == spelled(entry.moves)[at]
    }

    store_word(edit text, start + 6 * i, pair_texts.all[pair])
  }

  text.truncate(start + 3 * entry.move_count)
}

inline fn store_word(edit text: [u8], start: Int, word: u64) {
  claim every at, byte in text {
    byte == if start <= at < start + 8 { byte_of(word, at - start) } else { (old text)[at] }
  }

  text.store_le64(start, word)
}

// The text of the two moves whose codes are in a byte, with a space before each.
type PairTexts { all: [u64; 256] }
  claim every pair in 0..256 { @all[pair] == pair_text(u8(pair)) }

const pair_texts = all_pair_texts()

fn all_pair_texts() -> PairTexts {
  var all = [u64(0); 256]
  for pair in 0..256 { all[pair] = pair_text(u8(pair)) }
  PairTexts { all }
}

fn pair_text(pair: u8) -> u64 { move_text(pair & 15) | (move_text(pair >> 4) << 24) }

fn move_text(code: u8) -> u64 {
  symbol: u64 = if code % 2 == 0 { '>' } else { '<' }
  u64(' ') | (u64('1' + code / 2) << 8) | (symbol << 16)
}
