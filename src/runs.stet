// Finds a run of items among others, by Knuth, Morris and Pratt's method. It takes time in
// proportion to their number, however alike they are.
part proofs/runs

pub spec fn is_at<T: Exact>(items: [T], run: [T], at: Int) -> Bool {
  0 <= at <= items.size - run.size and items[at..at + run.size] == run
}

// `place` is the earliest at which the run appears, or none if it never does.
pub spec fn is_earliest<T: Exact>(items: [T], run: [T], place: Int?) -> Bool {
  (if place is some(at) { is_at(items, run, at) })
    and every earlier in 0..(place else items.size) { not is_at(items, run, earlier) }
}

// Returns where `run` first appears.
pub fn find<T: Equal>(items: [T], run: [T]) -> Int? {
  require run.size > 0
  claim is_earliest(items, run, result)

  fallbacks = fallbacks_for(run)
  var overlap: Size = 0
  for i, item in items {
    // No run has ended yet, and one that's under way began at most `overlap` items ago.
    invariant overlap < run.size and is_longest(items[..i], run, overlap)
    invariant every at in 0..=i - run.size { not is_at(items, run, at) }

    overlap = overlap_after(item, overlap, run, fallbacks, proof_only(items[..i]))
    if overlap == run.size { return i + 1 - run.size }
  }

  none
}

// An overlap is a start of the run that's also the end of what's been read. For an overlap of
// i + 1 items, this gives the next longest.
fn fallbacks_for<T: Equal>(run: [T]) -> List<Size> {
  require run.size > 0
  claim result.size == run.size and are_fallbacks(result, run)

  var fallbacks: List<Size> = [0]
  for i in 1..run.size {
    fallbacks.push(overlap_after(run[i], fallbacks[i - 1], run, fallbacks, proof_only(run[1..i])))
  }

  fallbacks
}

// The longest overlap once one more item has been read.
fn overlap_after<T: Equal>(
  next: T,
  longest: Size,
  run: [T],
  fallbacks: [Size],
  seen: ProofOnly<List<T>>,
) -> Size {
  proved require longest < run.size and is_longest(seen, run, longest)
  proved require longest <= fallbacks.size and are_fallbacks(fallbacks, run)
  claim is_longest(seen + [next], run, result)

  prove every longer in longest + 2..=run.size { not overlaps(seen + [next], run, longer) } by {
    overlap_grows(seen, next, run, longer - 1)
  }

  var overlap = longest
  while run[overlap] != next {
    // This is still an overlap, and the next item continues none that's longer.
    invariant overlap <= longest and overlaps(seen, run, overlap)
    invariant none_longer(seen + [next], run, overlap + 1)

    if overlap == 0 { return 0 }
    proof fallback_skips_nothing(seen, next, run, overlap, fallbacks[overlap - 1])
    overlap = fallbacks[overlap - 1]
  }

  overlap + 1
}
