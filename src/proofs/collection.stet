// Why a batch gives back the matches that were put in it.
part of collection

proof fn half_has_code(moves: [Move], turn: Int) {
  require 0 <= turn < moves.size
  claim (paired(moves)[turn / 2] >> (4 * (turn % 2))) & 15 == moves[turn].code()
}

proof fn codes_tell_moves_apart(moves: [Move], others: [Move]) {
  claim if moves.size == others.size and paired(moves) == paired(others) { moves == others }

  if moves.size == others.size and paired(moves) == paired(others) {
    prove every turn in 0..moves.size { moves[turn] == others[turn] } by {
      // Both moves have the code that's in the same half byte.
      half_has_code(moves, turn)
      half_has_code(others, turn)
    }
  }
}

spec fn MatchKey.is_of(self, each: Record) -> Bool {
  @players == each.players and @move_count == each.moves.size and @codes == paired(each.moves)
}

proof fn keys_tell_matches_apart(keys: [MatchKey], matches: Collection) {
  spec records = matches.records
  spec games = matches.games()

  require keys.size == records.size, every i, key in keys { key.is_of(records[i]) }

  claim are_keys_of(keys, games)

  prove every i in 0..keys.size {
    every j in 0..keys.size { (keys[i] == keys[j]) == (games[i] == games[j]) }
  } by {
    codes_tell_moves_apart(records[i].moves, records[j].moves)
  }
}

proof fn first_is_stored_first(records: [Record]) {
  require records.size > 0
  claim records.flat_map(stored) == stored(records[0]) + records[1..].flat_map(stored)
}

proof fn holds_one_more(before: [List<u8>], after: [List<u8>], records: [Record], added: Record) {
  spec last = records.size / batch_size

  require holds(before, records), after.size == last + 1
  require every number in 0..last { after[number] == before[number] }
  require after[last] == (before.get(last) else []) + stored(added)

  claim holds(after, records + [added])

  prove every number in 0..last {
    batch_of(records + [added], number) == batch_of(records, number)
  }

  prove batch_of(records + [added], last) == batch_of(records, last) + [added]
}
