// Makes an archive that has more matches after those of another.
import ./archive
import ./collection { Collection }
import ./selection { Numbers }

// `numbers` are those that the new matches have in the archive.
pub data Extended { bytes: List<u8>, numbers: Numbers }

// How a move is coded depends on the matches around it, so they're all packed again.
pub fn extend(saved: [u8], added: Collection, core_count: Size) -> Extended uses nothing {
  require added.size > 0

  // Starting from none gives the roster that `pack` would have, whatever the archive's was.
  var all = Collection.new()
  all.append(archive.unpack(saved, core_count))
  old_count = all.size
  all.append(added)
  Extended {
    bytes: archive.pack(all).bytes,
    numbers: Numbers { first: old_count + 1, last: all.size },
  }
}
