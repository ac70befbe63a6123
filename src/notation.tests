import random
import tasks
import ./examples { Plans, alone, archive_of, collect, format, random_match }

fn complaint(file: [u8]) -> Text {
  _ = parse(file) catch bad_line { return "{bad_line}" }
  "accepted"
}

test "what's written reads back the same" (plans: Plans) {
  matches = collect(plans)
  expect parse(format(matches)) == matches
}

test "spacing, blank lines, CR LF and a byte-order mark don't matter" {
  expect format(parse("\u{feff} Ada|Bram  B |5>\t 3<\r\n\r\nZoë | Zoë |"))
    == "Ada | Bram  B | 5> 3<\nZoë | Zoë |\n"
}

test "a byte-order mark never becomes part of a name" {
  expect format(parse("\n\u{feff}A | B |")) == "A | B |\n"
  expect parse("A | \u{feff}B |") fails BadLine { line_number: 1, problem: :bad_name }
}

test "a remark is passed over, wherever it stands" {
  start = each("", " ", "\t \t", "\u{feff}", "\u{feff} \t")
  rest = each("", "\r", "# 5>", "Zoë | table 2", "| C | D | 5>", " C | D | E | F", "\u{0}\u{202e}")
  remark = "{start}#{rest}"
  expect parse("{remark}\nA | B | 5>\n{remark}\nD | C |\n{remark}") == parse("A | B | 5>\nD | C |")
}

test "a line that starts with # and is a legal match is still a match" {
  lines = "#1 Ada | Bram | 5>\n# Ada | # |\n#1 Ada | Bram | 7>\n"
  expect format(parse(lines)) == lines
  expect format(parse("# round 1\n \t{lines}#| Ada | Bram | 5>")) == lines
}

test "a line that starts with # and has two bars is refused as any other would be" {
  start = each("", " \t", "\u{feff}")
  rest = each("||", " C | D | E", " C | D | 1> 1> 1>", "| C D | 5> 8>", "\u{1} | D |")
  expect complaint("A | B |\n{start}#{rest}").starts_with("line 2: ")
  expect complaint("A | B |\n{start}#{rest}") == complaint("A | B |\n{start}X{rest}")
}

// The first and last of each run of code points that a name can't have, apart from |.
const barred = [
  (0, 0x1f),
  (0x7f, 0x9f),
  (0x61c, 0x61c),
  (0x200e, 0x200f),
  (0x2028, 0x202e),
  (0x2066, 0x2069),
  (0x10fe80, 0x10feff),
]

test "a name can't have any barred character, but can have their neighbours" {
  for (first, last) in barred {
    for point in max(first - 1, 0)..=last + 1 {
      char = Char.of(u32(point)) else panic("it isn't a surrogate")
      for line in ["Ada{char}x | Bram | 5>", "Ada | Bram{char}x | 5>"] {
        if point == '\n' {
          expect parse(line) fails BadLine { line_number: 1, problem: :bad_layout }
        } else if first <= point <= last {
          expect parse(line) fails BadLine { line_number: 1, problem: :bad_name }
        } else {
          expect format(parse(line)) == "{line}\n"
        }
      }
    }
  }
}

test complaint {
  ""                       => "accepted"
  "A | B"                  => "line 1: expected PLAYER | PLAYER | MOVES"
  "A | B | 1> | 2>"        => "line 1: expected PLAYER | PLAYER | MOVES"
  "\n\nA | | 1>"           => "line 3: a name can't be empty, or have control characters"
  "A\u{1b}[2J | B |"       => "line 1: a name can't be empty, or have control characters"
  "A | B | 1> 8>"          => "line 1: move 2 isn't a pit from 1 to 7 followed by > or <"
  "A | B | 0<"             => "line 1: move 1 isn't a pit from 1 to 7 followed by > or <"
  "A | B | 1>>"            => "line 1: move 1 isn't a pit from 1 to 7 followed by > or <"
  "A | B | 1> 1> 1>"       => "line 1: move 3, 1>, is illegal: that pit is empty"
  "A | B | 2> 1> 1> 2> 2<" => "line 1: move 5, 2<, is illegal: a lone seed can't be sown upwind"
  "# one\n#\nA | B"        => "line 3: expected PLAYER | PLAYER | MOVES"
  "A # B"                  => "line 1: expected PLAYER | PLAYER | MOVES"
  "A | B | 1> # good"      => "line 1: move 2 isn't a pit from 1 to 7 followed by > or <"
  "\u{c}# one"             => "line 1: expected PLAYER | PLAYER | MOVES"
  "\r# one"                => "line 1: expected PLAYER | PLAYER | MOVES"
  "\u{a0}# one"            => "line 1: expected PLAYER | PLAYER | MOVES"
}

expect complaint([0xff]) == "line 1: it isn't UTF-8 text"
expect complaint(concat(["#\n# Zo", [0xeb]])) == "line 2: it isn't UTF-8 text"

const long_size = 200_000

// The complaint, from a parser with the memory for only so many copies of a long line.
fn frugal_complaint(file: [u8], copies: Int = 0) -> Text {
  tasks.isolated(tasks.Limits { memory: copies * long_size + long_size / 2 }, () => complaint(file))
}

test "a line of nothing but bars is refused in little memory" {
  expect frugal_complaint("|".repeat(long_size)) == "line 1: expected PLAYER | PLAYER | MOVES"
}

test "whatever a bad line repeats, and wherever, only a name in it takes memory" {
  unit = each("|", "x|", " | ", "x", "é", " ", " 1>", "\u{1}")
  run = unit.repeat(long_size / unit.size)
  for line in ["{run}9", "A | B |{run}9", "C | D |{run}9"] {
    expect frugal_complaint("A | B |\n{line}").starts_with("line 2: ")
  }

  // A name is copied out of its line, and then into the roster.
  for line in ["{run}| B | 9", "A |{run}| 9"] {
    expect frugal_complaint("A | B |\n{line}", copies: 2).starts_with("line 2: ")
  }
}

test "a long remark takes no memory" {
  unit = each("#", "|", "é", " ")
  expect frugal_complaint("A | B |\n#{unit.repeat(long_size / unit.size)}") == "accepted"
}

fn is_plain_remark(line: [u8]) -> Bool {
  text = line.utf8() else return false
  if text.char_list().first_where(char => char is not ' ' | '\t') != '#' { return false }
  text.split('|').count() != 3
}

// Reads a file a line at a time, on one core and with no short cut.
fn plain_parse(file: [u8]) -> Collection fails BadLine {
  var matches = Collection.new(), line_number = 0
  for raw_line in file.split('\n') {
    line_number += 1
    line = raw_line.strip_prefix(record.byte_order_mark) else raw_line
    if line.trim().is_empty() or is_plain_remark(line) { continue }
    played = parse_line(line, edit matches) catch problem { fail BadLine { line_number, problem } }
    matches.add(played)
  }

  matches
}

fn expect_plain_reading(file: [u8]) {
  expected = plain_parse(file) catch bad_line {
    expect complaint(file) == "{bad_line}"
    return
  }

  expect parse(file) == expected
}

test "a changed byte is read as it would be without the short cut" (plans: Plans, seed: u32) {
  // The second time round, the players are known.
  var file = format(collect(plans)).repeat(2).into_bytes(), rng = random.new(seed)
  if file.is_empty() { return }
  at = rng.below(file.size)
  for byte in concat([" \t\r\n|<>=:078A#", [0, 0x0b, 0x0c, 0xff]]) {
    file[at] = byte
    expect_plain_reading(file)
  }
}

test "a file of several pieces keeps its order, and its first bad line's number" {
  good = List.filled_by(4000, i => "P{i % 70} | Q{i / 900} | 1> 2<\n\n").join("")
  expect good.size > 2 * piece_size
  expect_plain_reading(good)
  expect complaint("{good}A | B\n{good}A | B | 9>") == "line 8001: expected PLAYER | PLAYER | MOVES"
}

test "remarks make no difference to the archive" (plans: Plans, remarks: List<Text>, seed: u32) {
  plain = format(collect(plans))
  var lines = plain.lines().map(line => "{line}\n"), rng = random.new(seed)
  for remark in remarks {
    // The second is a match that's been struck out, one of whose players may go on to play.
    for text in [remark.replace("\n", "").replace("|", ""), "|{rng.below(9)} | Zoë | 5>"] {
      lines.insert(rng.below(lines.size + 1), "#{text}\n")
    }
  }

  expect archive_of(lines.join("")) == archive_of(plain)
}

test "no move may follow the end of a match" (seed: u32) {
  played = random_match(seed)
  expect complaint(format(alone(played)).trim() + " 1>")
    == "line 1: move {played.moves.size + 1}, 1>, is illegal: the match is already over"
}
