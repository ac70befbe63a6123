// Makes an archive that has more matches after those of another.
import ./archive
import ./collection { Collection }
import ./runs
import ./selection { Numbers }

// `numbers` are those that the new matches have in the archive.
pub data Extended { bytes: List<u8>, numbers: Numbers }

// The earliest place at which the archive has all of the new matches in a row.
pub data AlreadyThere { numbers: Numbers }

// How a move is coded depends on the matches around it, so they're all packed again.
pub fn extend(
  saved: [u8],
  added: Collection,
  core_count: Size,
  may_repeat: Bool = false,
) -> Extended uses nothing {
  require added.size > 0

  // Starting from none gives the roster that `pack` would have, whatever the archive's was.
  var all = Collection.new()
  all.append(archive.unpack(saved, core_count))
  old_count = all.size
  all.append(added)
  if not may_repeat and find_repeat(all, old_count) is some(at) {
    fail AlreadyThere { numbers: Numbers { first: at + 1, last: at + added.size } }
  }

  Extended {
    bytes: archive.pack(all).bytes,
    numbers: Numbers { first: old_count + 1, last: all.size },
  }
}

// Looks among the first `old_count` matches for all of the rest.
fn find_repeat(all: Collection, old_count: Size) -> Size? {
  entries = all.entries()
  runs.find(entries[..old_count], entries[old_count..])
}
