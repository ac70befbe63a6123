// Why falling back to a shorter overlap never skips a place where the run appears.
part of runs

// What's been seen ends with the first `size` items of the run.
spec fn overlaps<T: Exact>(seen: [T], run: [T], size: Int) -> Bool {
  0 <= size <= min(seen.size, run.size) and seen[seen.size - size..] == run[..size]
}

spec fn none_longer<T: Exact>(seen: [T], run: [T], size: Int) -> Bool {
  every longer in size + 1..=run.size { not overlaps(seen, run, longer) }
}

spec fn is_longest<T: Exact>(seen: [T], run: [T], size: Int) -> Bool {
  overlaps(seen, run, size) and none_longer(seen, run, size)
}

spec fn are_fallbacks<T: Exact>(fallbacks: [Size], run: [T]) -> Bool {
  fallbacks.size <= run.size and every i, size in fallbacks { is_longest(run[1..i + 1], run, size) }
}

proof fn overlap_grows<T: Exact>(seen: [T], next: T, run: [T], size: Int) {
  require 0 <= size < run.size
  claim overlaps(seen + [next], run, size + 1) == (overlaps(seen, run, size) and run[size] == next)
}

proof fn overlaps_nest<T: Exact>(seen: [T], run: [T], size: Int, shorter: Int) {
  require overlaps(seen, run, size), 0 <= shorter < size
  claim overlaps(seen, run, shorter) == overlaps(run[1..size], run, shorter)
}

proof fn fallback_skips_nothing<T: Exact>(seen: [T], next: T, run: [T], size: Int, fallback: Int) {
  require 0 < size < run.size, overlaps(seen, run, size), run[size] != next
  require none_longer(seen + [next], run, size + 1), is_longest(run[1..size], run, fallback)
  claim overlaps(seen, run, fallback) and none_longer(seen + [next], run, fallback + 1)

  overlaps_nest(seen, run, size, fallback)
  prove every longer in fallback + 2..=size + 1 { not overlaps(seen + [next], run, longer) } by {
    overlap_grows(seen, next, run, longer - 1)
  }
}
