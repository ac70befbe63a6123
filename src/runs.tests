import ./notation

// Each bit of `pattern` below its highest chooses one of two matches.
fn spelled_by(pattern: Int, two: [Entry]) -> List<Entry> {
  pattern.to_radix(2, 1).bytes[1..].map(digit => two[digit - '0'])
}

test "the earliest place is found, for every short run of two matches" {
  matches = notation.parse("A | B |\nA | B | 1>")
  two = matches.batch(0)
  run = spelled_by(each(2..64), two)
  for pattern in 1..256 {
    entries = spelled_by(pattern, two)
    counts = entries.map(entry => entry.move_count)
    wanted = run.map(entry => entry.move_count)
    expect find(entries, run)
      == List.filled_by(counts.size, at => counts[at..].starts_with(wanted)).find(true)
  }
}
