// Finds a run of matches among others, by Knuth, Morris and Pratt's method. It takes time in
// proportion to their number, however alike they are.
import ./collection { Entry }

// Returns where `run` first appears. Both have to come from one collection, to share its roster.
pub fn find(entries: [Entry], run: [Entry]) -> Size? {
  require run.size > 0

  fallbacks = fallbacks_for(run)
  var overlap: Size = 0
  for i, entry in entries {
    overlap = overlap_after(entry, overlap, run, fallbacks)
    if overlap == run.size { return i + 1 - run.size }
  }

  none
}

// An overlap is a start of the run that's also the end of what's been read. For an overlap of
// i + 1 matches, this gives the next longest.
fn fallbacks_for(run: [Entry]) -> List<Size> {
  var fallbacks: List<Size> = [0]
  for i in 1..run.size {
    fallbacks.push(overlap_after(run[i], fallbacks[i - 1], run, fallbacks))
  }

  fallbacks
}

// The longest overlap once one more match has been read.
fn overlap_after(next: Entry, longest: Size, run: [Entry], fallbacks: [Size]) -> Size {
  var overlap = longest
  while not run[overlap].is_same_match(next) {
    if overlap == 0 { return 0 }
    overlap = fallbacks[overlap - 1]
  }

  overlap + 1
}
