// These tests run the real main on a simulated machine.
import server/scenarios {
  CommandResult, check_all_or_nothing, check_concurrent, read_file, read_file_bytes, run_command,
  start_command, write_file,
}
import ./examples { archive_of, format }

// ---- Match files and messages that the tests share ----

const two_matches = "Ada | Bram | 5> 3< 1>\nBram | Zoë | 7>\n"

// The last move sets up a win by 22 seeds, which is too far off for the shallow search to see.
const masterpiece =
  "Tomas | Ada | 2< 3< 3> 6> 6> 5> 5> 1> 4> 4> 6> 2> 1< 7< 6> 2> 7> 7> 1> 3> 2> 7> 3> 4>"

const club = "Ada | Bram | 5> 3< 1>\n\nTomas | Adam | 2< 3< 3> 6>\n"
const week = "{masterpiece}\nAda | Ada | 5>\n"
const rematch = "Ada | Bram | 5> 3< 1>\n"

const remarked = "\u{feff}# Thursday 7 January, round 1\r\nAda | Bram | 5> 3< 1>\r\n#\r\n"
  + " \t#Zoë came late | table 2\r\n\r\nBram | Zoë | 7>\r\n# end"

const fails_its_checksum = "the archive is damaged: it fails its checksum"
const is_an_archive = "the output is an archive: use add, or give --replace"

// ---- Helpers ----

// Runs a test's commands on a machine that has a match file, its archive and an older file.
fn with_tool(scene: fn()) {
  scenarios.run(main, autostart: false, files: [("in.txt", two_matches), ("old", "keep")], () => {
    write_file("in.hwa", archive_of(two_matches))
    scene()
  })
}

fn refusal(exit_code: u8, message: Str) -> CommandResult {
  CommandResult { exit_code, stderr: "headwind: {message}\n" }
}

fn added(what: Str) -> CommandResult { CommandResult { stderr: "Added {what}.\n" } }

fn hash_note(number: Int, name: Str) -> Text {
  "Match {number} is played by \"{name}\". To strike out a match, put #| before it.\n"
}

fn expect_blamed(operands: Str, name: Str, problem: Str) {
  expect run_command("add {operands}") == refusal(1, "\"{name}\": {problem}")
}

table Writer | arguments: Str {
  pack       | "pack in.txt -o old"
  unpack     | "unpack in.hwa -o old"
  annotate   | "annotate in.hwa --top 0 -o old"
  generate   | "generate -n 1 --seed 5 -o old"
}

type Flips = u8 where it > 0

type Damage =
  | intact
  | cut_after(at: u8)
  | changed(at: u8, flips: Flips)
  | first_byte(u8)
  | followed_by(List<u8>)

// A place past the archive's end counts round again.
fn damaged(take bytes: List<u8>, damage: Damage) -> List<u8> {
  match damage {
    :intact => {}
    :cut_after(at) => bytes.truncate(1 + Int(at) % bytes.size)
    :changed(at, flips) => bytes[Int(at) % bytes.size] ^= flips
    :first_byte(byte) => bytes[0] = byte
    :followed_by(more) => bytes.extend(more)
  }

  bytes
}

// ---- The main job ----

test "a club packs its matches, adds a week and annotates them all" with scenarios {
  set_time_limit(120s)
  played_out = "5< 3< 4< 6< 6> 5< 3< 1> 7> 3> 2< 7< 1< 1>"
  drawn = "6> 5> 7< 1> 2< 7> 5< 6> 6> 3< 3> 4< 4> 5> 1< 2< 3> 7< 4< 3> 3> 4> 2< 5> 6< 7> 5< 1< "
    + "5> 6> 4< 7> 6>"
  third = "4< 4> 7< 6> 6< 3> 4> 4> 3> 1< 7< 5> 4> 2< 1> 6> 2> 7> 1>"
  expected = """
    Match 1: Ada against Bram. Bram won 34-8 in 14 moves.

    Match 2: Noor against Zoë. Drawn in 33 moves.

    Match 3: Tomas against Ada. Tomas won 32-10 in 19 moves.

    Match 4: Wren against Noor. Stopped after 1 move.

    Match 5: #1 Ada against Bram. Stopped after 0 moves.

    0 brilliancies and 0 blunders in 5 matches.

    """
  with_tool(() => {
    write_file(
      "club.txt",
      "Ada | Bram | {played_out}\nNoor | Zoë | {drawn}\nTomas | Ada | {third}\n",
    )
    packed = run_command("pack club.txt -o club.hwa")
    expect packed.exit_code == 0 and packed.stdout == ""
    expect packed.stderr.ends_with(
      "A move took 4.40 bits, against 3.04 with all legal moves equally likely.\n"
    )

    noted = run_command("pack - -o week.hwa", input: "Wren | Noor | 5>\n#1 Ada | Bram |\n")
    expect noted.exit_code == 0 and noted.stdout == ""
    expect noted.stderr.ends_with(hash_note(2, "#1 Ada"))
    expect run_command("add club.hwa week.hwa")
      == CommandResult { stderr: "Added 2 matches, numbered 4-5.\n{hash_note(5, "#1 Ada")}" }

    // None of these slips changes the archive.
    expect run_command("add new.hwa week.hwa") == refusal(2, "\"new.hwa\": no such file or folder")
    expect run_command("add club.hwa -", input: "Wren | Pip | {played_out} 1>\n")
      == refusal(1, "\"-\": line 1: move 15, 1>, is illegal: the match is already over")
    expect run_command("unpack club.hwa -o ./club.hwa --replace")
      == refusal(2, "the output would replace the input")

    expect run_command("annotate club.hwa --top 0") == CommandResult { stdout: expected }
  })
}

// ---- The command line ----

test "a wrong command line exits with 2" with scenarios {
  with_tool(() => {
    expect run_command(each("", "shuffle", "generate -n -1", "pack in.txt")).exit_code == 2
    expect run_command("--help").stdout.contains("usage")
  })
}

fn expect_given_twice(arguments: Str, option: Str) {
  result = run_command(arguments)
  expect result.exit_code == 2 and result.stdout == ""
  expect result.stderr.contains(option) and result.stderr.contains("was given twice")
}

test "no option takes a value twice, however it's spelled, but a flag may be repeated"
    with scenarios {
  with_tool(() => {
    expect_given_twice("generate -n 1 --matches 1", "--matches")
    expect_given_twice("generate --seed 1 --seed=2", "--seed")
    expect_given_twice("annotate in.hwa --top 1 --top 2", "--top")
    expect_given_twice("unpack in.hwa --match 1-2 --match 4", "--match")
    expect_given_twice("annotate in.hwa --match 1 --match 2", "--match")
    for command in ["unpack", "annotate"] {
      expect_given_twice("{command} --player Ada in.hwa --player Bram", "--player")
    }

    for writer in Writer.all { expect_given_twice("{writer.arguments} --out new", "--out") }
    expect read_file("old") == "keep" and read_file_bytes("new") is none
    expect run_command("add in.hwa in.txt --again --again") == added("2 matches, numbered 3-4")
    expect run_command("pack in.txt -o in.hwa --replace --replace").exit_code == 0
  })
}

test "a bad range is a wrong command line" with scenarios {
  command = each("unpack", "annotate")
  with_tool(() => {
    result = run_command("{command} in.hwa --match {each("0", "2-1", "4-2", "-1", "''")}")
    expect result.exit_code == 2 and result.stdout == ""
    expect result.stderr.contains("--match") and result.stderr.contains("7, 7-9 or 7-")
  })
}

// ---- Generating, packing and unpacking ----

test "generate prints or saves the seed's matches" with scenarios {
  expected = format(samples.generate(5, 0, 1))
  with_tool(() => {
    expect run_command("generate -n 1 --seed 5") == CommandResult { stdout: expected }
    expect run_command("generate -n 1 --seed 5 -o club.txt") == CommandResult {}
    expect read_file("club.txt") == expected
    expect run_command("generate -n 0") == CommandResult {}
  })
}

test "pack says what it saved, and unpack restores it" with scenarios {
  with_tool(() => {
    summary = """
      Packed 2 matches and 4 moves into 35 bytes.
      A move took 3.93 bits, against 3.75 with all legal moves equally likely.

      """
    expect run_command("pack - -o new.hwa", input: two_matches) == CommandResult { stderr: summary }
    expect run_command("unpack new.hwa") == CommandResult { stdout: two_matches }
    expect run_command("unpack new.hwa -o new.txt") == CommandResult {}
    expect read_file("new.txt") == two_matches
  })
}

test "a sound archive of no matches unpacks and annotates" with scenarios {
  with_tool(() => {
    write_file("none.hwa", archive_of(""))
    expect run_command("unpack none.hwa") == CommandResult {}
    expect run_command("annotate none.hwa")
      == CommandResult { stdout: "0 brilliancies and 0 blunders in 0 matches.\n" }
  })
}

test "a reader that goes away ends the tool with 141" with scenarios {
  with_tool(() => {
    process = start_command("generate -n 1 --seed 5")
    process.close_output()
    expect process.wait_for_exit(1m) == 141
  })
}

// ---- Reading a match file ----

test "input with no matches is refused, and nothing is written anywhere" with scenarios {
  input = each(
    "",
    "\u{feff}",
    "\n",
    "\u{feff}\r\n \t\n\n",
    "\n\u{feff}\n ",
    "# Thursday 7 January\n\n#|Ada | Bram | to come",
  )
  with_tool(() => {
    write_file("cut.hwa", input)
    for command in ["pack -", "annotate -", "annotate cut.hwa"] {
      printed = if command == "pack -" { "-o -" } else { "" }
      for output in [printed, "-o old", "-o new", "-o in.hwa", "-o in.hwa --replace"] {
        expect run_command("{command} {output}", input: input) == refusal(1, "it has no matches")
      }
    }

    expect run_command("add in.hwa -", input: input) == refusal(1, "\"-\": it has no matches")
    expect read_file("old") == "keep" and read_file_bytes("new") is none
    expect read_file_bytes("in.hwa") == archive_of(two_matches)
  })
}

test "one match with no moves is enough, among any number of blank lines" with scenarios {
  blank = "{" ".repeat(bytes_per_read)}\n"
  with_tool(() => {
    expect run_command("pack - -o old", input: "{blank}Ada | Bram |\n{blank}{blank}").exit_code == 0
    expect run_command("unpack old") == CommandResult { stdout: "Ada | Bram |\n" }
  })
}

test "a file that's read in several pieces, with a line longer than any, is read whole"
    with scenarios {
  lines = "A | B |{" ".repeat(100)}\n".repeat(2000)
  long = "{lines}C | D |{" ".repeat(2 * bytes_per_read)}1>\n{lines}"
  with_tool(() => {
    expect run_command("pack - -o new.hwa", input: long).stderr
      .starts_with("Packed 4,001 matches and 1 move ")
    expect run_command("pack - -o new.hwa", input: "{long}E")
      == refusal(1, "line 4002: expected PLAYER | PLAYER | MOVES")
  })
}

test "bad input is refused, and the output is left alone" with scenarios {
  with_tool(() => {
    expect run_command("pack - -o old", input: "A | B | 1>\nA | B | 1> 1> 1>")
      == refusal(1, "line 2: move 3, 1>, is illegal: that pit is empty")
    expect run_command("annotate - -o old", input: "Ada\u{202e}x | Bram | 5>\n")
      == refusal(1, "line 1: a name can't be empty, or have control characters")
    expect run_command("unpack in.txt -o old") == refusal(1, "it isn't a Headwind archive")

    changed = damaged(archive_of(two_matches), :changed(20, 1))
    expect run_command("unpack - -o old", input: changed) == refusal(1, fails_its_checksum)
    expect run_command("annotate - -o old", input: changed) == refusal(1, fails_its_checksum)
    expect run_command("unpack x -o old") == refusal(2, "\"x\": no such file or folder")
    expect run_command("pack old -o ./old") == refusal(2, "the output would replace the input")
    expect read_file("old") == "keep"
  })
}

// ---- Remarks, and names that start with # ----

test "pack and add count remarks as lines, but not as matches" with scenarios {
  second = "Tomas | Ada | 2< 3< 3> 6>\n"
  third = "Ada | Noor | 5>\n"
  with_tool(() => {
    write_file("club.txt", remarked)
    write_file("week.txt", "# Thursday 14 January\n{second}## round 2: 5> was popular\n{third}")
    write_file(
      "bad.txt",
      "# Thursday 21 January\n\n{third}# check this sheet\nNoor | Ada | 1> 1> 1>\n",
    )
    expect run_command("pack club.txt -o club.hwa") == run_command("pack in.txt -o new.hwa")
    expect read_file_bytes("club.hwa") == archive_of(two_matches)
    expect run_command("add club.hwa week.txt") == added("2 matches, numbered 3-4")
    expect run_command("add club.hwa -", input: "Bram | Zoë | 7>\n# typed again\n{second}")
      == refusal(1, "already in the archive, numbered 2-3")
    expect_blamed(
      "club.hwa bad.txt",
      "bad.txt",
      "line 5: move 3, 1>, is illegal: that pit is empty",
    )
    expect run_command("unpack club.hwa")
      == CommandResult { stdout: "{two_matches}{second}{third}" }
  })
}

test "annotate passes over remarks, but not a # after the moves" with scenarios {
  expected = """
    Match 2: Bram against Zoë. Stopped after 1 move.

    0 brilliancies and 0 blunders in 1 match.

    """
  with_tool(() => {
    write_file("club.txt", remarked)
    expect run_command("annotate club.txt --match 2 --top 0") == CommandResult { stdout: expected }
    expect run_command("annotate club.txt") == run_command("annotate in.txt")
    expect run_command("annotate -", input: "# round 1\nAda | Bram | 5> # a good start\n")
      == refusal(1, "line 2: move 2 isn't a pit from 1 to 7 followed by > or <")
  })
}

test "a mistyped match whose first player starts with # is refused" with scenarios {
  illegal = "line 2: move 3, 1>, is illegal: that pit is empty"
  with_tool(() => {
    write_file("slip.txt", "Noor | Wren | 5>\n#1 Ada | Bram | 1> 1> 1>\n")
    expect run_command(each("pack slip.txt -o new", "annotate slip.txt")) == refusal(1, illegal)
    expect_blamed("in.hwa slip.txt", "slip.txt", illegal)
    expect read_file_bytes("in.hwa") == archive_of(two_matches) and read_file("new") is none
  })
}

test "pack and add point out the first new match that may have been meant as a remark"
    with scenarios {
  lines =
    "Zoë | #2 | 7>\n#|Noor | Wren | 5>\n# Ada | Bram | 5>\nZoë | #2 | 7>\n#1 Ada | Noor | 3>\n"
  with_tool(() => {
    summary = run_command("pack - -o new.hwa", input: lines).stderr
    expect summary.lines().size == 3 and summary.ends_with(hash_note(2, "# Ada"))
    expect run_command("add in.hwa -", input: lines).stderr
      == "Added 4 matches, numbered 3-6.\n{hash_note(4, "# Ada")}"
    expect run_command("add in.hwa new.hwa --again").stderr
      == "Added 4 matches, numbered 7-10.\n{hash_note(8, "# Ada")}"
    expect run_command("add in.hwa -", input: "Noor | # Ada |") == added("1 match, numbered 11")
    expect run_command("pack - -o late.hwa", input: "{"A | # |\n".repeat(1030)}# | A |").stderr
      .ends_with(" bytes.\n{hash_note(1031, "#")}")
  })
}

// ---- Telling an archive from a match file ----

test "an archive with a damaged signature isn't taken for a match file or a remark" with scenarios {
  (command, blamed) = each(("annotate -", ""), ("add in.hwa -", "\"-\": "))
  inputs = [
    damaged(archive_of(two_matches), :first_byte('X')),
    damaged(archive_of(two_matches), :cut_after(2)),
    damaged(archive_of(week), :first_byte('#')),
    concat(["#HWA\u{1}\n", week]),
  ]

  with_tool(() => {
    for input in inputs {
      expect run_command(command, input: input) == refusal(1, "{blamed}it isn't a Headwind archive")
    }

    expect run_command(command, input: "#HWA\nAda | Noor |").exit_code == 0
  })
}

fn expect_refused_alike(input: [u8]) {
  unpacked = run_command("unpack - -o old", input: input)
  expect unpacked.exit_code == 1
  expect run_command("annotate - -o old", input: input) == unpacked
  expect read_file("old") == "keep"
}

test "annotate refuses any cut or changed byte in unpack's words" (flips: Flips) with scenarios {
  set_time_limit(120s)
  with_tool(() => {
    sound = archive_of(two_matches)
    for at in 0..sound.size - 1 { expect_refused_alike(damaged(sound, :cut_after(u8(at)))) }
    for at in 0..sound.size {
      expect_refused_alike(damaged(sound, :changed(u8(at), flips)))
    }
  })
}

test "a file with neither an archive's first byte nor its next four is a match file"
    with scenarios {
  with_tool(() => {
    expect run_command("annotate -", input: "AHWAZ | Bram |").stdout
      .starts_with("Match 1: AHWAZ against Bram.")
    expect run_command("annotate -", input: each("XHWA", "XHWA\u{2}", "XHWB\u{1}"))
      == refusal(1, "line 1: expected PLAYER | PLAYER | MOVES")
  })
}

// ---- Annotating ----

test "annotate marks the costliest moves, in a match file or its archive" with scenarios {
  with_tool(() => {
    result = run_command("annotate -", input: masterpiece)
    expect result.stdout.lines().filter(line => line.starts_with("  Move")) == [
      "  Move 1, 2< ?? A blunder by Tomas.",
      "  Move 2, 3< ?? A blunder by Ada.",
      "  Move 24, 4> !! A brilliancy by Ada.",
    ]

    expect run_command("pack - -o new.hwa", input: masterpiece).exit_code == 0
    expect run_command("annotate new.hwa") == result
    expect run_command("annotate new.hwa --top 1 -o notes") == CommandResult {}
    expect (read_file("notes") else "").ends_with("0 brilliancies and 1 blunder in 1 match.\n")
  })
}

// ---- Picking matches ----

test "unpack writes the picked matches, once each and in order" with scenarios {
  with_tool(() => {
    write_file("club.hwa", archive_of("{club}{week}{rematch}-o | Bram |"))
    expect run_command("unpack club.hwa --player Ada --match 2-99")
      == CommandResult { stdout: "{week}{rematch}" }
    expect run_command("unpack club.hwa --player -o") == CommandResult { stdout: "-o | Bram |\n" }
    expect run_command("unpack club.hwa --match 3-4 -oold") == CommandResult {}
    expect read_file("old") == week
  })
}

test "annotate gives a picked match the number and costs that it has in the whole file"
    with scenarios {
  expected = """
    Match 3: Tomas against Ada. Stopped after 24 moves.

      Move 1, 2< ?? A blunder by Tomas.
      It was ranked 13 of 14, and cost 8.6 bits.
      Looking 9 moves ahead, it leaves Tomas 1.75 seeds behind.
      The favourite, 6>, would have left Tomas 0.75 seeds ahead.
        [ 0]  3  3  3  3  3  3  3        Ada
              3  3  3  3  3  3  3  [ 0]  Tomas
                 <

      Move 2, 3< ?? A blunder by Ada.
      It was ranked 12 of 14, and cost 7.3 bits.
      Looking 9 moves ahead, it leaves Ada 0.5 seeds ahead.
      The favourite, 6>, would have left Ada 2.5 seeds ahead.
        [ 0]  3  3  3  3  3  0  4        Tomas
              3  3  3  3  3  3  4  [ 1]  Ada
                    <

      Move 24, 4> !! A brilliancy by Ada.
      It was ranked 2 of 9, and cost 3.2 bits.
      Looking 12 moves ahead, it leaves Ada 22 seeds ahead.
      The favourite, 5>, would have left Ada 9.75 seeds ahead.
        [ 9]  0  0  0  1  0  0  0        Tomas
              2  1  0  3  7  8  0  [11]  Ada
                       >

    1 brilliancy and 2 blunders in 1 match.

    """
  with_tool(() => {
    expect run_command("annotate - --match 3", input: archive_of("{club}{week}{rematch}"))
      == CommandResult { stdout: expected }
  })
}

test "the picked matches' commentary is their parts of the whole file's" with scenarios {
  set_time_limit(120s)
  input = "{club}{rematch}Ada | Ada | 2< 3<"
  with_tool(() => {
    whole = run_command("annotate - --top 1", input: input).stdout
    parts =
      whole.trim_end().cut_last('\n').0.split_text("Match ").map(part => "Match {part.trim()}\n\n")
    expect run_command("annotate - --top 1 --player Ada --match 2-", input: input).stdout
      == "{parts[3]}{parts[4]}0 brilliancies and 2 blunders in 2 matches.\n"
    expect run_command("annotate - --top 1 --match 1-", input: input).stdout == whole
  })
}

test "matches are numbered across batches" with scenarios {
  lines = List.filled_by(1030, i => "Ada | Player {i + 1} |\n")
  with_tool(() => {
    expect run_command("unpack - --match 1024-1026", input: archive_of(lines.join(""))).stdout
      == lines[1023..1026].join("")
  })
}

test "if no match fits, nothing is written" with scenarios {
  command = each("unpack", "annotate")
  with_tool(() => {
    write_file("none.hwa", archive_of(""))
    for options in ["in.hwa --match 3-", "in.hwa --match 1 --player Zoë", "none.hwa --match 1-"] {
      for output in ["", "-o old", "-o new"] {
        expect run_command("{command} {options} {output}") == refusal(1, "no match fits")
      }
    }

    expect read_file("old") == "keep" and read_file_bytes("new") is none
  })
}

test "a bad file is refused in the same words, whatever is picked" with scenarios {
  command = each("unpack", "annotate")
  cut = damaged(archive_of(club), :cut_after(29))
  with_tool(() => {
    for input in [cut, concat([club, "A | B | 1> 1> 1>"]), []] {
      whole = run_command("{command} -", input: input)
      expect whole.exit_code == 1
      for options in ["--match 1", "--match 9", "--player Noor"] {
        expect run_command("{command} - {options}", input: input) == whole
      }
    }
  })
}

// ---- Adding ----

test "add takes a match file or an archive, by name or from a pipe" with scenarios {
  input = each(concat([week]), archive_of(week))
  with_tool(() => {
    write_file("week", input)
    expect run_command("add in.hwa {each("week", "-")}", input: input)
      == added("2 matches, numbered 3-4")
    expect read_file_bytes("in.hwa") == archive_of("{two_matches}{week}")
  })
}

test "an archive of no matches can grow, and only the count takes commas" with scenarios {
  many = "A | B |\n".repeat(1030)
  with_tool(() => {
    write_file("club.hwa", archive_of(""))
    expect run_command("add club.hwa -", input: many) == added("1,030 matches, numbered 1-1030")
    expect run_command("add club.hwa -", input: rematch) == added("1 match, numbered 1031")
    expect read_file_bytes("club.hwa") == archive_of("{many}{rematch}")
  })
}

test "matches that are already there are refused, unless they're added again on purpose"
    with scenarios {
  with_tool(() => {
    expect run_command("pack - -o club.hwa", input: club).exit_code == 0
    expect run_command("add club.hwa -", input: week) == added("2 matches, numbered 3-4")
    expect run_command("add club.hwa -", input: "Tomas|Adam|2<  3< 3> 6>\r\n\r\n{masterpiece}\n")
      == refusal(1, "already in the archive, numbered 2-3")
    expect run_command("add club.hwa - --again", input: rematch) == added("1 match, numbered 5")
    expect run_command("add club.hwa -", input: rematch)
      == refusal(1, "already in the archive, numbered 1")
    expect read_file_bytes("club.hwa") == archive_of("{club}{week}{rematch}")
  })
}

test "a week that has grown or been corrected isn't added again" with scenarios {
  grown = "# Thursday\nNoor | Wren | 5>\nTomas|Adam|2<  3< 3> 6>\nAda | Bram | 5> 3<\n{rematch}"
  with_tool(() => {
    write_file("club.hwa", archive_of("{week}{club}"))
    expect run_command("add club.hwa -", input: grown)
      == refusal(1, "already in the archive: 2 of 4, the first numbered 4")
    expect run_command("add club.hwa -", input: rematch.repeat(1030))
      == refusal(1, "already in the archive: 1,030 of 1,030, the first numbered 3")
    expect read_file_bytes("club.hwa") == archive_of("{week}{club}")
    expect run_command("add club.hwa - --again", input: grown) == added("4 matches, numbered 5-8")
  })
}

test "add names the file whose contents are at fault, and changes nothing" with scenarios {
  cut = damaged(archive_of(week), :cut_after(29))
  illegal = "line 2: move 3, 1>, is illegal: that pit is empty"
  with_tool(() => {
    write_file("bad.txt", "Ada | Noor | 5>\nNoor | Ada | 1> 1> 1>\n")
    write_file("cut.hwa", cut)
    write_file("none.hwa", archive_of(""))
    write_file("empty", "")
    expect_blamed("in.hwa ./bad.txt", "./bad.txt", illegal)
    expect_blamed("in.hwa cut.hwa", "cut.hwa", fails_its_checksum)
    expect_blamed("in.hwa none.hwa", "none.hwa", "it has no matches")
    expect_blamed("in.hwa empty", "empty", "it has no matches")
    expect_blamed("in.hwa -", "-", "it has no matches")
    expect_blamed("cut.hwa in.txt", "cut.hwa", fails_its_checksum)
    expect_blamed("old in.txt", "old", "it isn't a Headwind archive")
    expect_blamed("empty in.txt", "empty", "it isn't a Headwind archive")
    expect_blamed("cut.hwa bad.txt", "bad.txt", illegal)
    expect read_file_bytes("in.hwa") == archive_of(two_matches) and read_file("old") == "keep"
    expect read_file_bytes("cut.hwa") == cut and read_file("empty") == ""
  })
}

test "add needs an existing regular file that isn't the one it adds" with scenarios {
  with_tool(() => {
    expect run_command("add new old") == refusal(2, "\"new\": no such file or folder")
    expect run_command("add in.hwa new") == refusal(2, "\"new\": no such file or folder")
    expect run_command("add in.hwa ./in.hwa") == refusal(2, "the output would replace the input")
    expect run_command("add - in.txt").exit_code == 2
    expect run_command("add . old") == refusal(2, "\".\": it's a folder")
    expect read_file_bytes("new") is none and read_file_bytes("-") is none
  })
}

// ---- Keeping an archive from being replaced ----

test "no output replaces an archive, however it's damaged" (damage: Damage) with scenarios {
  set_time_limit(120s)
  held = damaged(archive_of(week), damage)
  with_tool(() => {
    write_file("old", held)
    for writer in Writer.all {
      expect run_command(writer.arguments) == refusal(2, is_an_archive)
      expect read_file_bytes("old") == held
    }

    // These could be typed in place of add.
    write_file("week.txt", rematch)
    for command in ["pack", "annotate"] {
      expect run_command("{command} week.txt -o in.hwa") == refusal(2, is_an_archive)
      expect read_file_bytes("in.hwa") == archive_of(two_matches)
    }
  })
}

test "with --replace, an archive is replaced as any other file is without it" with scenarios {
  writer = each(Writer.all)
  with_tool(() => {
    expected = run_command(writer.arguments)
    written = read_file_bytes("old")
    expect expected.exit_code == 0
    for held in ["", "XHWA", "XHWA\u{2}", "#HWA\n", two_matches] {
      write_file("old", held)
      expect run_command(writer.arguments) == expected and read_file_bytes("old") == written
    }

    write_file("old", archive_of(week))
    expect run_command("{writer.arguments} --replace") == expected
    expect read_file_bytes("old") == written
  })
}

test "other faults come before an output that's an archive, even with --replace" with scenarios {
  output = each("-o in.hwa", "-o in.hwa --replace")
  with_tool(() => {
    expect run_command("pack - {output}") == refusal(1, "it has no matches")
    expect run_command("annotate old {output}")
      == refusal(1, "line 1: expected PLAYER | PLAYER | MOVES")
    expect run_command("unpack old {output}") == refusal(1, "it isn't a Headwind archive")
    expect run_command("annotate in.txt --match 3 {output}") == refusal(1, "no match fits")
    expect run_command("unpack in.hwa {output}") == refusal(2, "the output would replace the input")
    expect read_file_bytes("in.hwa") == archive_of(two_matches)
  })
}

// ---- Faults, and commands that run at once ----

test "whatever fails, the output is the old file or the new one" (writer: Writer) with scenarios {
  set_time_limit(120s)
  with_tool(() => check_all_or_nothing(writer.arguments))
}

test "whatever fails, the archive gains all of the matches or none" with scenarios {
  set_time_limit(120s)
  with_tool(() => check_all_or_nothing("add in.hwa -", input: "A | B |\nC | D |"))
}

test "two commands that write one file act as if one ran after the other" with scenarios {
  with_tool(() => check_concurrent(Writer.pack.arguments, Writer.unpack.arguments))
}

test "two adds act as if one ran after the other" with scenarios {
  set_time_limit(120s)
  first = each("add in.hwa -", "add in.hwa in.hwa")
  other = each("A | B |", "C | D |")
  with_tool(
    () => check_concurrent(first, "add in.hwa -", first_input: "A | B |", second_input: other)
  )
}

test "of two commands that make one file, neither replaces the other's archive" with scenarios {
  set_time_limit(120s)
  (first, second) = each(
    ("pack in.txt -o new", "pack - -o new"),
    ("pack in.txt -o new", "unpack in.hwa -o new"),
    ("unpack in.hwa -o new", "pack - -o new"),
  )
  with_tool(() => check_concurrent(first, second, busy: ["busy"], second_input: rematch))
}
