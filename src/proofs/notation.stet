// Why the short cut, the long way and the pieces all read what the grammar says.
part of notation

// Text can be cut after any newline.
pub proof fn lines_join(first: [u8], second: [u8]) {
  require first.size == 0 or second.size == 0 or first[first.size - 1] == '\n'
  claim lines_in(first + second) == lines_in(first) + lines_in(second)

  if first.size > 0 and second.size > 0 {
    rest = if second[second.size - 1] == '\n' { second[..second.size - 1] } else { second }
    parts_join(first[..first.size - 1], '\n', rest)
  }
}

pub proof fn no_games_is_all_passed_over(text: [u8], matches: Collection) {
  require has_matches(text, matches)
  claim (matches.size == 0) == is_all_passed_over(text)
}

proof fn remarks_have_no_games(lines: [[u8]]) {
  decreases lines.size
  claim games_on(lines) == games_on(lines.filter(line => not is_remark(line)))

  if lines.size > 0 { remarks_have_no_games(lines[..lines.size - 1]) }
}

proof fn every_game_counts(lines: [[u8]]) {
  require lines.all(is_good)
  decreases lines.size
  claim games_on(lines) == lines.map(content_of).filter(has_two_bars).map(game_in)

  if lines.last() is some(last) {
    every_game_counts(lines[..lines.size - 1])
    if has_two_bars(content_of(last)) { barred_is_not_blank(last) }
  }
}

proof fn barred_is_not_blank(line: [u8]) {
  require has_two_bars(content_of(line))
  claim not is_blank(line)
}

proof fn game_has_two_bars(content: [u8]) {
  claim if is_game(content) { has_two_bars(content) }
}

proof fn first_bad_joins(good: [[u8]], next: [[u8]], rest: [[u8]], index: Int) {
  require good.all(is_good), is_first_bad(next, index)
  claim is_first_bad(good + next + rest, good.size + index)
}

proof fn spelled_words(moves: [Move], tail: [u8]) {
  require every byte in tail { byte.is_space() }
  decreases moves.size

  spec words = (spelled(moves) + tail).word_list()
  claim words.all(is_move) and words.map(move_in) == moves

  text = spelled(moves) + tail
  if moves.size > 0 {
    spelled_words(moves[1..], tail)
    prove text[0] == ' ' and text[1] == letter_of(moves[0], 1) and text[2] == letter_of(moves[0], 2)
    prove text.word_end(2) == 3
    prove spelled(moves)[3..] == spelled(moves[1..])
    prove is_move(text[1..3]) and move_in(text[1..3]) == moves[0]
  }
}

proof fn usual_line_is_game(line: [u8], first: [u8], second: [u8], moves: [Move], tail: [u8]) {
  require line == first + ['|'] + second + ['|'] + spelled(moves) + tail
  require not first.has('|'), not second.has('|'), every byte in tail { byte.is_space() }
  require is_valid_name(first.trim()), is_valid_name(second.trim()), is_legal_play(moves)
  claim is_game(line)
  claim game_in(line) == Game { first: first.trim(), second: second.trim(), moves }

  rest = spelled(moves) + tail
  prove not rest.has('|')
  parts_join(second, '|', rest)
  parts_join(first, '|', second + ['|'] + rest)
  prove line.parts('|') == [first, second, rest]
  spelled_words(moves, tail)
}

proof fn moves_are_ascii(field: [u8]) {
  require field.word_list().all(is_move)
  decreases field.size
  claim every byte in field { '\t' <= byte < 128 }

  start = field.word_start(0)
  if start < field.size {
    end = field.word_end(start + 1)
    moves_are_ascii(field[end..])
  }
}

proof fn padded_name_is_utf8(field: [u8]) {
  require is_utf8(field.trim())
  claim is_utf8(field)

  start = spaces_from(field, 0)
  end = spaces_back(field, start, field.size)
  utf8_join(field[..start] + field[start..end], field[end..])
}

proof fn game_is_utf8(content: [u8]) {
  require is_game(content)
  claim is_utf8(content)

  fields = content.parts('|')
  parts_three(content, '|')
  prove content == fields[0] + ['|'] + fields[1] + ['|'] + fields[2]
  padded_name_is_utf8(fields[0])
  padded_name_is_utf8(fields[1])
  moves_are_ascii(fields[2])
  utf8_ascii(fields[2])
  utf8_join(fields[0], ['|'])
}

proof fn padded_name(name: [u8], before: [u8]) {
  require is_valid_name(name), before == [] or before == [' ']
  claim (before + name + [' ']).trim() == name
}

proof fn line_reads_back(each: Game) {
  require each.is_valid()
  claim not line_of(each).has('\n')
    and is_good(line_of(each))
    and games_on_line(line_of(each)) == [each]

  line = line_of(each)
  first = each.first + [' ']
  second = [' '] + each.second + [' ']
  padded_name(each.first, [])
  padded_name(each.second, [' '])
  record.name_has_no_control_byte(each.first, '\n')
  record.name_has_no_control_byte(each.second, '\n')
  prove line == first + ['|'] + second + ['|'] + spelled(each.moves) + []
  usual_line_is_game(line, first, second, each.moves, [])
  prove content_of(line) == line by { cases min(each.first.size, 3) }
  prove line[first.size] == '|'
  game_has_two_bars(line)
  prove not is_blank(line)
}

proof fn games_read_back(games: [Game]) {
  require every each in games { each.is_valid() }
  decreases games.size

  spec text = text_of(games)
  claim lines_in(text).all(is_good) and games_on(lines_in(text)) == games
  claim text.size == 0 or text[text.size - 1] == '\n'

  if games.last() is some(last) {
    earlier = games[..games.size - 1]
    games_read_back(earlier)
    line_reads_back(last)
    prove text == text_of(earlier) + (line_of(last) + ['\n'])
    lines_join(text_of(earlier), line_of(last) + ['\n'])
    parts_one(line_of(last), '\n')
    prove lines_in(line_of(last) + ['\n']) == [line_of(last)]
  }
}

// No UTF-8 begins with an archive's first byte, and its version byte is a control character.
spec fn is_binary(text: [u8]) -> Bool { text.first() == 0x89 or text.has(1) }

proof fn first_line_is_not_binary(text: [u8]) {
  require text.size > 0, lines_in(text).all(is_good)

  spec line = text.cut('\n').0
  claim text[0] != 0x89 and (is_remark(line) or not line.has(1))

  if not is_remark(line) { good_line_is_not_binary(line) }
}

proof fn good_line_is_not_binary(line: [u8]) {
  require is_good(line), not is_remark(line)
  claim not is_binary(line)

  content = content_of(line)
  if is_game(content) {
    game_is_utf8(content)
    fields = content.parts('|')
    parts_three(content, '|')
    prove content == fields[0] + ['|'] + fields[1] + ['|'] + fields[2]
    record.name_has_no_control_byte(fields[0].trim(), 1)
    record.name_has_no_control_byte(fields[1].trim(), 1)
    moves_are_ascii(fields[2])
    prove not fields[1].has(1)
  }
}
