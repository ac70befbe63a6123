import ./examples { Plan, Plans, collect, format }
import ./notation
import ./record { Match }

test "the archive is what pack makes of all the lines" (earlier: Plans, first: Plan, rest: Plans) {
  added = collect([first] + rest[..])
  whole = notation.parse(format(collect(earlier)) + format(added))
  expect extend(archive.pack(collect(earlier)).bytes, added, 1) == Extended {
    bytes: archive.pack(whole).bytes,
    numbers: Numbers { first: earlier.size + 1, last: earlier.size + 1 + rest.size },
  }
}

test "a roster that's out of order, or has a player with no match, isn't carried over" {
  var odd = Collection.new()
  _ = odd.enrol("Nobody")
  second = odd.enrol("B")
  odd.add(Match.new([odd.enrol("A"), second]))

  usual = notation.parse("C | D |")
  expect extend(archive.pack(odd).bytes, usual, 1).bytes
    == archive.pack(notation.parse("A | B |\nC | D |")).bytes
  expect extend(archive.pack(usual).bytes, odd, 1).bytes
    == archive.pack(notation.parse("C | D |\nA | B |")).bytes
}
