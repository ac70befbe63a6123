import ./examples { Plan, Plans, alone, collect, format }

fn complaint(file: [u8]) -> Text {
  _ = parse(file) catch bad_line { return "{bad_line}" }
  "accepted"
}

test "what's written reads back the same" (plans: Plans) {
  matches = collect(plans)
  expect parse(format(matches)) == matches
}

test "spacing, blank lines, CR LF and a byte-order mark don't matter" {
  expect format(parse("\u{feff} Ada|Bram  B |5>\t 3<\r\n\r\nZoë | Zoë |"))
    == "Ada | Bram  B | 5> 3<\nZoë | Zoë |\n"
}

test "a byte-order mark never becomes part of a name" {
  expect format(parse("\n\u{feff}A | B |")) == "A | B |\n"
  expect parse("A | \u{feff}B |") fails BadLine { line_number: 1, problem: :bad_name }
}

test complaint {
  ""                       => "accepted"
  "A | B"                  => "line 1: expected PLAYER | PLAYER | MOVES"
  "A | B | 1> | 2>"        => "line 1: expected PLAYER | PLAYER | MOVES"
  "\n\nA | | 1>"           => "line 3: a name can't be empty, or have control characters"
  "A\u{1b}[2J | B |"       => "line 1: a name can't be empty, or have control characters"
  "A | B | 1> 8>"          => "line 1: move 2 isn't a pit from 1 to 7 followed by > or <"
  "A | B | 0<"             => "line 1: move 1 isn't a pit from 1 to 7 followed by > or <"
  "A | B | 1>>"            => "line 1: move 1 isn't a pit from 1 to 7 followed by > or <"
  "A | B | 1> 1> 1>"       => "line 1: move 3, 1>, is illegal: that pit is empty"
  "A | B | 2> 1> 1> 2> 2<" => "line 1: move 5, 2<, is illegal: a lone seed can't be sown upwind"
}

expect complaint([0xff]) == "line 1: it isn't UTF-8 text"

test "no move may follow the end of a match" (seed: u32) {
  played = Plan { first: :ada, second: :bram, seed, stop_after: none }.play()
  expect complaint(format(alone(played)).trim() + " 1>")
    == "line 1: move {played.moves.size + 1}, 1>, is illegal: the match is already over"
}
