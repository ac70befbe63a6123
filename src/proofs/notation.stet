// Why the short cut, the long way and the pieces all read what the grammar says.
part of notation

// Text can be cut after any newline.
pub proof fn lines_join(first: [u8], second: [u8]) {
  require first.size == 0 or second.size == 0 or first[first.size - 1] == '\n'
  claim lines_in(first + second) == lines_in(first) + lines_in(second)

  if first.size > 0 and second.size > 0 {
    rest = if second[second.size - 1] == '\n' { second[..second.size - 1] } else { second }
    parts_join(first[..first.size - 1], '\n', rest)
    prove lines_in(first + second) == (first[..first.size - 1] + ['\n'] + rest).parts('\n') by {
      prove first[..first.size - 1] + ['\n'] + rest == first + rest
      prove if second[second.size - 1] == '\n' {
        (first + second)[..first.size + rest.size] == first + rest
      }
    }
  }
}

proof fn first_bad_joins(good: [[u8]], next: [[u8]], rest: [[u8]], index: Int) {
  require good.all(is_good), is_first_bad(next, index)
  claim is_first_bad(good + next + rest, good.size + index)

  prove (good + next + rest)[..good.size + index] == good + next[..index]
}

// Each move with one space before it.
spec fn spelled(moves: [Move]) -> [u8] {
  claim result.size == 3 * moves.size

  range_list(0, 3 * moves.size).map(at => letter_of(moves[at / 3], at % 3))
}

spec fn letter_of(move: Move, at: Int) -> u8 {
  if at == 0 {
    ' '
  } else if at == 1 {
    '1' + move.pit
  } else if move.direction is :downwind {
    '>'
  } else {
    '<'
  }
}

proof fn spelled_words(moves: [Move], tail: [u8]) {
  require every byte in tail { byte.is_space() }
  decreases moves.size

  spec words = (spelled(moves) + tail).word_list()
  claim words.all(is_move) and words.map(move_in) == moves

  text = spelled(moves) + tail
  if moves.size == 0 {
    prove text.word_start(0) == text.size
  } else {
    spelled_words(moves[1..], tail)
    prove text[0] == ' ' and text[1] == letter_of(moves[0], 1) and text[2] == letter_of(moves[0], 2)
    prove text.size == 3 or text[3].is_space()
    prove text.word_start(0) == 1
    prove text.word_end(2) == 3
    prove spelled(moves)[3..] == spelled(moves[1..])
    prove text[3..] == spelled(moves[1..]) + tail
    prove text.word_list() == [text[1..3]] + text[3..].word_list()
    prove is_move(text[1..3]) and move_in(text[1..3]) == moves[0]
  }
}

proof fn usual_line_is_game(line: [u8], first: [u8], second: [u8], moves: [Move], tail: [u8]) {
  require line == first + ['|'] + second + ['|'] + spelled(moves) + tail
  require not first.has('|'), not second.has('|'), every byte in tail { byte.is_space() }
  require is_valid_name(first.trim()), is_valid_name(second.trim()), is_legal_play(moves)
  claim is_game(line)
  claim game_in(line) == Game { first: first.trim(), second: second.trim(), moves }

  rest = spelled(moves) + tail
  prove not rest.has('|')
  parts_join(second, '|', rest)
  parts_join(first, '|', second + ['|'] + rest)
  prove line == first + ['|'] + (second + ['|'] + rest)
  prove line.parts('|') == [first, second, rest]
  spelled_words(moves, tail)
  unfold is_game(line)
  unfold game_in(line)
}

proof fn moves_are_ascii(field: [u8]) {
  require field.word_list().all(is_move)
  decreases field.size
  claim every byte in field { byte < 128 }

  start = field.word_start(0)
  if start < field.size {
    end = field.word_end(start + 1)
    prove field.word_list() == [field[start..end]] + field[end..].word_list()
    prove is_move(field[start..end])
    moves_are_ascii(field[end..])
    prove every i in end..field.size { field[i] == field[end..][i - end] }
  }
}

proof fn padded_name_is_utf8(field: [u8]) {
  require is_utf8(field.trim())
  claim is_utf8(field)

  start = spaces_from(field, 0)
  end = spaces_back(field, start, field.size)
  utf8_ascii(field[..start])
  utf8_ascii(field[end..])
  utf8_join(field[..start], field[start..end])
  utf8_join(field[..start] + field[start..end], field[end..])
  prove field == field[..start] + field[start..end] + field[end..]
}

proof fn game_is_utf8(content: [u8]) {
  require is_game(content)
  claim is_utf8(content)

  unfold is_game(content)
  fields = content.parts('|')
  parts_three(content, '|')
  cut_is(content, '|')
  cut_is(content.cut('|').1 else "", '|')
  prove content == fields[0] + ['|'] + fields[1] + ['|'] + fields[2]
  padded_name_is_utf8(fields[0])
  padded_name_is_utf8(fields[1])
  moves_are_ascii(fields[2])
  utf8_ascii(fields[2])
  utf8_ascii(['|'])
  utf8_join(fields[0], ['|'])
  utf8_join(fields[0] + ['|'], fields[1])
  utf8_join(fields[0] + ['|'] + fields[1], ['|'])
  utf8_join(fields[0] + ['|'] + fields[1] + ['|'], fields[2])
}
