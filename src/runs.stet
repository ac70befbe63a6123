// Finds a run of matches among others, by Knuth, Morris and Pratt's method. It takes time in
// proportion to their number, however alike they are.
part proofs/runs

import ./collection { Entry, Record }

pub spec fn is_at<T: Exact>(items: [T], run: [T], at: Int) -> Bool {
  0 <= at <= items.size - run.size and items[at..at + run.size] == run
}

// `place` is the earliest at which the run appears, or none if it never does.
pub spec fn is_earliest<T: Exact>(items: [T], run: [T], place: Int?) -> Bool {
  (if place is some(at) { is_at(items, run, at) })
    and every earlier in 0..(place else items.size) { not is_at(items, run, earlier) }
}

// Returns where `run` first appears. Both have to come from one collection, to share its roster.
pub fn find(entries: [Entry], run: [Entry]) -> Int? {
  require run.size > 0
  spec records = records_of(entries)
  spec wanted = records_of(run)
  claim is_earliest(records, wanted, result)

  fallbacks = fallbacks_for(run)
  var overlap: Size = 0
  for i, entry in entries {
    // No run has ended yet, and one that's under way began at most `overlap` matches ago.
    invariant overlap < run.size and is_longest(records[..i], wanted, overlap)
    invariant every at in 0..=i - run.size { not is_at(records, wanted, at) }

    overlap = overlap_after(entry, overlap, run, fallbacks, proof_only(records[..i]))
    prove records[..i + 1] == records[..i] + [entry.record()]
    prove is_at(records, wanted, i + 1 - run.size) == overlaps(records[..i + 1], wanted, run.size)
    if overlap == run.size { return i + 1 - run.size }
  }

  none
}

// An overlap is a start of the run that's also the end of what's been read. For an overlap of
// i + 1 matches, this gives the next longest.
fn fallbacks_for(run: [Entry]) -> List<Size> {
  require run.size > 0
  spec wanted = records_of(run)
  claim result.size == run.size and are_fallbacks(result, wanted)

  var fallbacks: List<Size> = [0]
  for i in 1..run.size {
    fallbacks.push(
      overlap_after(run[i], fallbacks[i - 1], run, fallbacks, proof_only(wanted[1..i]))
    )
  }

  fallbacks
}

// The longest overlap once one more match has been read.
fn overlap_after(
  next: Entry,
  longest: Size,
  run: [Entry],
  fallbacks: [Size],
  seen: ProofOnly<List<Record>>,
) -> Size {
  spec wanted = records_of(run)
  proved require longest < run.size and is_longest(seen, wanted, longest)
  proved require longest <= fallbacks.size and are_fallbacks(fallbacks, wanted)
  claim is_longest(seen + [next.record()], wanted, result)

  prove every longer in longest + 2..=run.size {
    not overlaps(seen + [next.record()], wanted, longer)
  } by {
    overlap_grows(seen, next.record(), wanted, longer - 1)
  }

  var overlap = longest
  while not run[overlap].is_same_match(next) {
    // This is still an overlap, and the next match continues none that's longer.
    invariant overlap <= longest and overlaps(seen, wanted, overlap)
    invariant none_longer(seen + [next.record()], wanted, overlap + 1)

    if overlap == 0 { return 0 }
    proof fallback_skips_nothing(seen, next.record(), wanted, overlap, fallbacks[overlap - 1])
    overlap = fallbacks[overlap - 1]
  }

  overlap + 1
}
