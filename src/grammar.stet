// What a match file says, for the claims in src/notation.stet. None of this is ever run.
part of notation

// Every line of the text is good, and these are its matches.
pub spec fn has_matches(text: [u8], matches: Collection) -> Bool {
  lines_in(text).all(is_good) and matches.games() == games_on(lines_in(text))
}

pub spec fn is_all_passed_over(text: [u8]) -> Bool { lines_in(text).all(is_passed_over) }

spec fn lines_in(text: [u8]) -> [[u8]] {
  if text.size == 0 { return [] }
  (if text[text.size - 1] == '\n' { text[..text.size - 1] } else { text }).parts('\n')
}

// The matches on these lines, in order.
spec fn games_on(lines: [[u8]]) -> [Game] { lines.flat_map(games_on_line) }

spec fn games_on_line(line: [u8]) -> [Game] {
  if is_passed_over(line) { [] } else { [game_in(content_of(line))] }
}

spec fn is_good(line: [u8]) -> Bool { is_passed_over(line) or is_game(content_of(line)) }

spec fn is_first_bad(lines: [[u8]], index: Int) -> Bool {
  0 <= index < lines.size and not is_good(lines[index]) and lines[..index].all(is_good)
}

spec fn is_passed_over(line: [u8]) -> Bool { is_blank(line) or is_remark(line) }

spec fn is_blank(line: [u8]) -> Bool { content_of(line).trim().size == 0 }

spec fn is_remark(line: [u8]) -> Bool {
  content = content_of(line)
  starts_with_hash(content) and is_utf8(content) and not has_two_bars(content)
}

spec fn has_two_bars(content: [u8]) -> Bool { content.count(byte => byte == '|') == 2 }

// Only spaces and tabs may come before it.
spec fn starts_with_hash(content: [u8]) -> Bool {
  any at in 0..content.size {
    content[at] == '#' and every before in 0..at { content[before] is ' ' | '\t' }
  }
}

spec fn content_of(line: [u8]) -> [u8] { line.strip_prefix(record.byte_order_mark) else line }

// Two names and some moves, which are legal play.
spec fn is_game(content: [u8]) -> Bool {
  opaque

  fields = content.parts('|')
  fields.size == 3
    and is_valid_name(fields[0].trim())
    and is_valid_name(fields[1].trim())
    and fields[2].word_list().all(is_move)
    and is_legal_play(fields[2].word_list().map(move_in))
}

spec fn game_in(content: [u8]) -> Game {
  opaque

  [first, second, moves] = content.parts('|') else return Game { first: [], second: [], moves: [] }
  Game { first: first.trim(), second: second.trim(), moves: moves.word_list().map(move_in) }
}

spec fn is_move(word: [u8]) -> Bool {
  word.size == 2 and word[0] is '1'..='7' and word[1] is '>' | '<'
}

spec fn move_in(word: [u8]) -> Move {
  if not is_move(word) { return Move { pit: 0, direction: :downwind } }
  Move { pit: word[0] - '1', direction: if word[1] == '>' { :downwind } else { :upwind } }
}

// The match file that's written for these matches.
pub spec fn text_of(games: [Game]) -> [u8] { games.flat_map(each => line_of(each) + ['\n']) }

spec fn line_of(each: Game) -> [u8] {
  each.first + " | " + each.second + " |" + spelled(each.moves)
}

// Each move with one space before it.
spec fn spelled(moves: [Move]) -> [u8] {
  claim result.size == 3 * moves.size

  range_list(0, 3 * moves.size).map(at => letter_of(moves[at / 3], at % 3))
}

spec fn letter_of(move: Move, at: Int) -> u8 {
  if at == 0 {
    ' '
  } else if at == 1 {
    '1' + move.pit
  } else if move.direction is :downwind {
    '>'
  } else {
    '<'
  }
}

// What's written is read back as the same matches.
pub proof fn text_reads_back(matches: Collection) {
  claim has_matches(text_of(matches.games()), matches)

  collection.games_are_valid(matches)
  games_read_back(matches.games())
}

// Taking out the remarks changes neither whether a file is accepted nor its matches.
pub proof fn remarks_change_nothing(text: [u8], bare: [u8], matches: Collection) {
  require lines_in(bare) == lines_in(text).filter(line => not is_remark(line))
  claim has_matches(text, matches) == has_matches(bare, matches)

  remarks_have_no_games(lines_in(text))
}

// In a file that's accepted, each line that has exactly two bars gives a match.
pub proof fn no_line_with_two_bars_is_passed_over(text: [u8], matches: Collection) {
  require has_matches(text, matches)
  claim matches.games() == lines_in(text).map(content_of).filter(has_two_bars).map(game_in)

  every_game_counts(lines_in(text))
}

// No good match file is mistaken for an archive, unless it begins just as one would whose first
// byte had changed to #.
pub proof fn is_never_an_archive(text: [u8], matches: Collection) {
  require has_matches(text, matches)
  claim not archive.looks_like_one(text) or "#HWA\u{1}".bytes.is_prefix_of(text)

  if text.size > 0 {
    (line, after) = text.cut('\n')
    cut_is(text, '\n')
    if after is some(rest) {
      lines_join(line + ['\n'], rest)
      if line.size == 0 and rest.size > 0 { first_line_is_not_binary(rest) }
    }

    first_line_is_not_binary(text)
  }
}
