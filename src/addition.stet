// Makes an archive that has more matches after those of another.
import ./archive { Contents, contents_of, is_archive_of }
import ./collection { Collection, Game, MatchKey, are_keys_of }
import ./runs
import ./selection { Numbers }

// `numbers` are those that the new matches have in the archive.
pub data Extended { bytes: List<u8>, numbers: Numbers }

// The earliest place at which the archive has all of the new matches in a row.
pub data RepeatedRun { numbers: Numbers }

pub RepeatedRun is Shown {
  fn text(self) -> Text { "already in the archive, numbered {@numbers}" }
}

// The archive has `count` of the `total` new matches. That may be all of them, but not in a row.
// `first_number` is the earliest that it has for the first of those.
pub data RepeatedMatches { count: Size, total: Size, first_number: Int }

pub RepeatedMatches is Shown {
  fn text(self) -> Text {
    share = "{@count.with_commas()} of {@total.with_commas()}"
    "already in the archive: {share}, the first numbered {@first_number}"
  }
}

// It's a sound archive of just these matches, so `archive.unpack` is proved to give them back.
spec fn has_games(bytes: [u8], games: [Game]) -> Bool {
  any contents: Contents {
    contents.is_valid()
      and is_archive_of(bytes, contents)
      and contents.records.map(each => each.named(contents.names)) == games
  }
}

// `at` is the earliest place in `kept` of the first of `added` that's there.
spec fn is_first_shared(kept: [Game], added: [Game], at: Int) -> Bool {
  any i in 0..added.size {
    kept.find(added[i]) == at and every earlier in 0..i { not kept.has(added[earlier]) }
  }
}

// How a move is coded depends on the matches around it, so they're all packed again.
pub fn extend(
  saved: [u8],
  added: Collection,
  core_count: Size,
  may_repeat: Bool = false,
) -> Extended fails archive.Refusal | RepeatedRun | RepeatedMatches uses nothing {
  require added.size > 0

  // The new archive has all that the old one unpacks to, in the same places, and then all the rest.
  claim if succeeds {
    any archive.unpack(given, _, _) returned kept {
      given == saved
        and has_games(result.bytes, kept.games() + added.games())
        and result.numbers.first == kept.size + 1
        and result.numbers.last == kept.size + added.size
    }
  }

  // The matches are refused just if some are there already, and their earliest place is given.
  claim if fails RepeatedRun { numbers } {
    not may_repeat
      and numbers.last - numbers.first + 1 == added.size
      and any archive.unpack(_, _, _) returned kept {
        runs.is_earliest(kept.games(), added.games(), some(numbers.first - 1))
      }
  }

  claim if fails RepeatedMatches { count, total, first_number } {
    not may_repeat and total == added.size and any archive.unpack(_, _, _) returned kept {
      runs.is_earliest(kept.games(), added.games(), none)
        and count == added.games().count(each => kept.games().has(each))
        and is_first_shared(kept.games(), added.games(), first_number - 1)
    }
  }

  // No match that the archive had is stored again, unless that was asked for.
  claim if succeeds and not may_repeat {
    any archive.unpack(_, _, _) returned kept {
      every each in added.games() { not kept.games().has(each) }
    }
  }

  claim archive.unpack.calls.size == 1 and (fails archive.Refusal) == (archive.unpack failed)

  // Starting from none gives the roster that `pack` would have, whatever the archive's was.
  var all = Collection.new()
  all.append(archive.unpack(saved, core_count))
  old_count = all.size
  spec before = all.games()
  all.append(added)
  prove all.games()[..old_count] == before and all.games()[old_count..] == added.games()
  if not may_repeat {
    keys = all.keys()
    if find_whole_run(keys, old_count, proof_only(all.games())) is some(at) {
      fail RepeatedRun { numbers: Numbers { first: at + 1, last: at + added.size } }
    }

    places = earlier_places(keys, old_count, proof_only(all.games()))
    if places.first() is some(at) {
      fail RepeatedMatches { count: places.size, total: added.size, first_number: at + 1 }
    }
  }

  Extended { bytes: repack(all), numbers: Numbers { first: old_count + 1, last: all.size } }
}

fn repack(matches: Collection) -> List<u8> {
  claim has_games(result, matches.games())

  bytes = archive.pack(matches).bytes
  proof collection.holds_valid_matches(matches)
  bytes
}

// Looks among the first `old_count` matches for all of the rest, in a row.
fn find_whole_run(keys: [MatchKey], old_count: Size, games: ProofOnly<List<Game>>) -> Int? {
  proved require are_keys_of(keys, games) and old_count < keys.size
  claim runs.is_earliest(games[..old_count], games[old_count..], result)

  runs.find(keys[..old_count], keys[old_count..])
}

// Gives the earliest place among the first `old_count` matches of each of the rest that's there.
fn earlier_places(keys: [MatchKey], old_count: Size, games: ProofOnly<List<Game>>) -> List<Int> {
  proved require are_keys_of(keys, games) and old_count < keys.size
  spec kept = games[..old_count]
  spec added = games[old_count..]
  claim result.size == added.count(each => kept.has(each))
  claim if result.first() is some(at) { is_first_shared(kept, added, at) }

  var earliest = Map<MatchKey, Int>()
  for at in 0..old_count {
    invariant every i in 0..keys.size { earliest.get(keys[i]) == games[..at].find(games[i]) }

    _ = earliest.get_or_insert(keys[at], at)
  }

  var places = List<Int>()
  for i, key in keys[old_count..] {
    invariant places.size == added[..i].count(each => kept.has(each))

    if earliest.get(key) is some(at) { places.push(at) }
  }

  places
}
