import ./notation

// Each bit of `pattern` below its highest chooses one of two items.
fn spelled_by<T: Copy>(pattern: Int, two: [T]) -> List<T> {
  pattern.to_radix(2, 1).bytes[1..].map(digit => two[digit - '0'])
}

test "the earliest place is found, for every short run of two matches" {
  matches = notation.parse("A | B |\nA | B | 1>")
  two = matches.keys()
  run_pattern = each(2..64)
  wanted = spelled_by(run_pattern, [0, 1])
  for pattern in 1..256 {
    bits = spelled_by(pattern, [0, 1])
    expect find(spelled_by(pattern, two), spelled_by(run_pattern, two))
      == List.filled_by(bits.size, at => bits[at..].starts_with(wanted)).find(true)
  }
}
