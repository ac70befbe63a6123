import ./examples { Plan, Plans, archive_of, collect, format }
import ./notation
import ./record { Match }

test "the archive is what pack makes of all the lines" (earlier: Plans, first: Plan, rest: Plans) {
  set_time_limit(120s)
  added = collect([first] + rest[..])
  expect extend(archive.pack(collect(earlier)).bytes, added, 1, may_repeat: true) == Extended {
    bytes: archive_of(format(collect(earlier)) + format(added)),
    numbers: Numbers { first: earlier.size + 1, last: earlier.size + 1 + rest.size },
  }
}

test "a roster that's out of order, or has a player with no match, isn't carried over" {
  var odd = Collection.new()
  _ = odd.enrol("Nobody")
  second = odd.enrol("B")
  odd.add(Match.new([odd.enrol("A"), second]))

  usual = notation.parse("C | D |")
  expect extend(archive.pack(odd).bytes, usual, 1).bytes == archive_of("A | B |\nC | D |")
  expect extend(archive.pack(usual).bytes, odd, 1).bytes == archive_of("C | D |\nA | B |")
}

// Semicolons stand for line breaks.
fn repeated(earlier: Str, added: Str) -> Text? {
  saved = archive_of(earlier.replace(";", "\n"))
  matches = notation.parse(added.replace(";", "\n"))
  _ = extend(saved, matches, 1) catch failure {
    return match failure {
      RepeatedRun(found) => "{found.numbers}"
      RepeatedMatches(found) => "{found.count} of {found.total}, at {found.first_number}"
      archive.Refusal(_) => panic("the archive is sound")
    }
  }

  none
}

test repeated {
  "A|B|; B|C|5>", "B|C|5>"                     => "2"
  "A|B|; B|C|; C|A|; B|C|; C|A|", "B|C|; C|A|" => "2-3"
  "A|B|; A|B|; A|B|; B|A|", "A|B|; A|B|; B|A|" => "2-4"

  // The seats, the players and the moves all count. The code of 1> is 0, like an unused half byte.
  "A|B|5>", "B|A|5>"                           => none
  "A|B|5>", "A|C|5>"                           => none
  "A|B|5>", "A|B|5<"                           => none
  "A|B|5>", "A|B|5> 1>"                        => none

  // Any lesser overlap is counted, with each copy.
  "A|B|; B|C|", "B|C|; A|B|"                   => "2 of 2, at 2"
  "A|B|; C|A|; B|C|", "A|B|; B|C|"             => "2 of 2, at 1"
  "A|B|; B|C|", "B|C|; C|A|"                   => "1 of 2, at 2"
  "A|B|", "A|B|; A|B|"                         => "2 of 2, at 1"
  "A|B|; B|C|; B|C|", "C|A|; B|C|; A|B|"       => "2 of 3, at 2"

  // Repeats among the new matches alone are added.
  "A|B|", "B|C|; B|C|"                         => none
}

test "a repeat is found across batches" {
  expect repeated("{"A|B|;".repeat(1024)}B|C|", "A|B|; B|C|") == "1024-1025"
  expect repeated("{"A|B|;".repeat(1024)}B|C|", "{"C|A|;".repeat(1024)}B|C|")
    == "1 of 1025, at 1025"
}
