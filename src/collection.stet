// Any number of matches, held in half a byte a move. Only a Match can add moves, so they're legal.
part proofs/collection

import leb128
import ./game { Move, Position }
import ./record { Match, Name, is_legal_play, is_valid_name, position_after }

// Matches are replayed this many at a time, which is part of the archive format.
pub const batch_size = 1024

// A match as claims see it. A record's players are indexes into the roster, and a game's are names.
pub spec data Record { players: [Size; 2], moves: List<Move> }
pub spec data Game { first: List<u8>, second: List<u8>, moves: List<Move> }

pub type Collection {
  roster: Map<Name, Size> = Map(),
  batches: List<List<u8>> = [],
  pub readonly size: Size = 0,
  pub readonly move_count: Size = 0,
  pub readonly records: ProofOnly<List<Record>> = proof_only([]),
}
  // Every match is legal play, between two players on the roster.
  claim every each in @records {
    is_legal_play(each.moves) and each.players[0] < @roster.size and each.players[1] < @roster.size
  }
  claim every i, entry in @roster.entry_list() { entry.value == i }
  // The batches hold just those matches.
  claim @size == @records.size and holds(@batches, @records)

Collection is Equal {
  fn equals(self, other: Collection) -> Bool {
    @roster == other.roster
      and @batches == other.batches
      and @size == other.size
      and @move_count == other.move_count
  }
}

pub spec fn Collection.names(self) -> [[u8]] { @roster.entry_list().map(entry => entry.key.bytes) }

pub spec fn Collection.games(self) -> [Game] { @records.map(each => each.named(@names())) }

pub spec fn Game.is_valid(self) -> Bool {
  is_valid_name(@first) and is_valid_name(@second) and is_legal_play(@moves)
}

pub proof fn games_are_valid(matches: Collection) {
  claim every each in matches.games() { each.is_valid() }
}

pub proof fn holds_valid_matches(matches: Collection) {
  spec names = matches.names()
  claim names.size <= 1 << 48 and matches.records.size == matches.size
  claim every name in names { is_valid_name(name) }
  claim every j in 0..names.size {
    every i in 0..j { names[i] != names[j] }
  }
}

pub spec fn Record.named(self, names: [[u8]]) -> Game {
  Game {
    first: names.get(@players[0]) else [],
    second: names.get(@players[1]) else [],
    moves: @moves,
  }
}

pub spec fn batch_of(records: [Record], number: Int) -> [Record] {
  require 0 <= number * batch_size <= records.size

  records[number * batch_size..min((number + 1) * batch_size, records.size)]
}

spec fn holds(batches: [List<u8>], records: [Record]) -> Bool {
  batches.size == (records.size + batch_size - 1) / batch_size
    and every number, bytes in batches { bytes == batch_of(records, number).flat_map(stored) }
}

// In a batch, each match is three varints and then its moves' codes, two to a byte and low half
// first. The varints are the players, and twice the number of moves plus 1 if it's over.
spec fn stored(each: Record) -> [u8] {
  leb128.encoding(each.players[0])
    + leb128.encoding(each.players[1])
    + leb128.encoding(length_of(each.moves))
    + paired(each.moves)
}

spec fn length_of(moves: [Move]) -> Int { 2 * moves.size + Int(position_after(moves).is_over()) }

pub spec fn paired(moves: [Move]) -> [u8] {
  range_list(0, (moves.size + 1) / 2)
    .map(i => code_at(moves, 2 * i) | (code_at(moves, 2 * i + 1) << 4))
}

pub spec fn code_at(moves: [Move], turn: Int) -> u8 {
  claim result < 14

  if 0 <= turn < moves.size { moves[turn].code() } else { 0 }
}

// One of a collection's matches. Its players are indexes into the roster.
pub type Entry {
  pub readonly players: [Size; 2],
  pub readonly move_count: Size,
  pub readonly is_over: Bool,
  pub readonly codes: [u8],
  pub readonly moves: ProofOnly<List<Move>>,
}
  claim is_legal_play(@moves) and @move_count == @moves.size and @codes == paired(@moves)
  claim @is_over == position_after(@moves).is_over()

pub spec fn Entry.record(self) -> Record { Record { players: @players, moves: @moves } }

// Stands for a match wherever two are compared. Both have to come from one collection, since the
// players are indexes into its roster.
pub type MatchKey { players: [Size; 2], move_count: Size, codes: [u8] }

// Two of the keys are equal just if their games are.
pub spec fn are_keys_of(keys: [MatchKey], games: [Game]) -> Bool {
  keys.size == games.size and every i in 0..keys.size {
    every j in 0..keys.size { (keys[i] == keys[j]) == (games[i] == games[j]) }
  }
}

pub inline fn Entry.move(self, turn: Size) -> Move {
  require turn < @move_count
  claim result == @moves[turn]

  proof half_has_code(@moves, turn)
  Move.of_code((@codes[turn / 2] >> (4 * (turn % 2))) & 15)
}

// Adds its moves' codes, one to a byte.
pub inline fn Entry.put_codes(self, edit bytes: List<u8>) {
  claim bytes == old bytes + @moves.map(move => move.code())

  start = bytes.size
  bytes.grow_by(2 * @codes.size, 0)
  for i, pair in @codes {
    bytes.store_le16(start + 2 * i, u16(pair & 15) | (u16(pair >> 4) << 8))
  }

  bytes.truncate(start + @move_count)
}

pub fn Entry.position_before(self, turn: Size) -> Position {
  require turn <= @move_count
  claim result == position_after(@moves[..turn]) and result.seed_total() == 42

  var position = game.start
  for earlier in 0..turn {
    invariant position == position_after(@moves[..earlier])

    position = position.after(@move(earlier))
  }

  proof record.every_turn_is_legal(@moves, turn)
  position
}

pub fn Collection.new() -> Collection {
  claim result.size == 0 and result.names() == []

  Collection {}
}

// Returns a player's index, and adds them to the roster if they're new.
pub fn Collection.enrol(edit self, name: Name) -> Size {
  claim @names().get(result) == name.bytes
  claim @names()
    == if (old self).names().has(name.bytes) {
      (old self).names()
    } else {
      (old self).names() + [name.bytes]
    }

  claim @records == old @records and @games() == (old self).games()

  @roster.get_or_insert(name, @roster.size)
}

pub fn Collection.find_player(self, name: Str) -> Size? {
  claim if result is some(player) { @names().get(player) == name.bytes and is_valid_name(name) }

  try @roster.get(name)
}

pub fn Collection.player_count(self) -> Size {
  claim result == @names().size

  @roster.size
}

pub fn Collection.name(self, player: Size) -> Str {
  claim @names().get(player) == result.bytes

  @roster.key_at(player)
}

pub inline fn Collection.add(edit self, played: Match) { @add_as(played, played.players) }

// Adds a match whose own players are indexes into some other roster.
pub fn Collection.add_as(edit self, played: Match, players: [Size; 2]) {
  require players[0] < @roster.size, players[1] < @roster.size
  claim @size == old @size + 1 and @names() == (old self).names()
  claim @records == old @records + [Record { players, moves: played.moves }]

  @store(players, :played(played))
}

// A match that's to be stored. One from a collection already has its moves two to a byte.
type Arrival = played(read Match) | entry(Entry)

spec fn Arrival.moves(self) -> [Move] {
  match self {
    :played(played) => played.moves
    :entry(entry) => entry.moves
  }
}

// Every match comes in by this.
inline fn Collection.store(edit self, players: [Size; 2], arrival: Arrival) {
  require players[0] < @roster.size, players[1] < @roster.size
  spec added = Record { players, moves: arrival.moves() }
  claim @names() == (old self).names() and @records == old @records + [added]

  (move_count, is_over) = match arrival {
    :played(played) => (played.moves.size, played.position.is_over())
    :entry(entry) => (entry.move_count, entry.is_over)
  }

  edit batch = open_batch(edit @batches, @size)
  put_heading(edit batch, players, move_count, is_over)
  match arrival {
    :played(played) => put_paired(edit batch, played.moves)
    :entry(entry) => batch.extend(entry.codes)
  }

  proof holds_one_more(old @batches, @batches, @records, added)
  @size += 1
  @move_count += move_count
  @records = proof_only(@records + [added])
}

// Adds all of another collection's matches. Its players are enrolled as they first appear in them.
pub fn Collection.append(edit self, other: Collection) {
  claim @games() == (old self).games() + other.games()

  var indexes: List<Size?> = List.filled(other.player_count(), none)
  for number in 0..other.batch_count() {
    invariant @games() == (old self).games() + other.games()[..min(number * batch_size, other.size)]
    invariant are_enrolled(indexes, other.names(), @names())

    for i, entry in other.batch(number) {
      invariant @games() == (old self).games() + other.games()[..number * batch_size + i]

      prove entry.record() == other.records[number * batch_size + i]
      first = @enrol_from(other, entry.players[0], edit indexes)
      second = @enrol_from(other, entry.players[1], edit indexes)
      @store([first, second], :entry(entry))
    }
  }
}

// `indexes` remembers the answer for each of the other's players, so a name is looked up only once.
inline fn Collection.enrol_from(
  edit self,
  other: Collection,
  player: Size,
  edit indexes: [Size?],
) -> Size {
  proved require are_enrolled(indexes, other.names(), @names())
  claim are_enrolled(indexes, other.names(), @names())
  claim result < @names().size and @names().get(result) == other.names().get(player)
  claim (old self).names().is_prefix_of(@names()) and @games() == (old self).games()

  index = indexes[player] else @enrol(other.roster.key_at(player))
  indexes[player] = index
  index
}

spec fn are_enrolled(indexes: [Size?], names: [[u8]], roster: [[u8]]) -> Bool {
  indexes.size == names.size and every i, known in indexes {
    if known is some(index) { roster.get(index) == names[i] }
  }
}

// Returns the batch that the next match goes in.
inline fn open_batch(edit batches: List<List<u8>>, match_count: Size) -> edit List<u8> {
  if match_count % batch_size == 0 {
    if edit batches.last() is some(full) { full.shrink_to_fit() }
    batches.push([])
  }

  batches[batches.size - 1]
}

fn put_heading(edit batch: List<u8>, players: [Size; 2], move_count: Size, is_over: Bool) {
  claim batch
    == old batch
      + leb128.encoding(players[0])
      + leb128.encoding(players[1])
      + leb128.encoding(2 * move_count + Int(is_over))

  leb128.put(edit batch, u64(players[0]))
  leb128.put(edit batch, u64(players[1]))
  leb128.put(edit batch, u64(2 * move_count + Int(is_over)))
}

inline fn put_paired(edit batch: List<u8>, moves: [Move]) {
  claim batch == old batch + paired(moves)

  for pair in 0..moves.size / 2 {
    invariant batch == old batch + paired(moves)[..pair]

    batch.push(moves[2 * pair].code() | (moves[2 * pair + 1].code() << 4))
  }

  if moves.size % 2 == 1 { batch.push(moves[moves.size - 1].code()) }
}

pub fn Collection.batch_count(self) -> Size {
  claim result == (@size + batch_size - 1) / batch_size

  @batches.size
}

pub fn Collection.batch(self, number: Size) -> List<Entry> {
  require number < @batches.size
  claim result.map(entry => entry.record()) == batch_of(@records, number)

  bytes = @batches[number][..]
  spec records = batch_of(@records, number)
  var entries = List<Entry>(), at = 0
  while at < bytes.size {
    invariant entries.map(entry => entry.record()) == records[..entries.size]
    invariant bytes[at..] == records[entries.size..].flat_map(stored)

    spec rest = records[entries.size..]
    proof first_is_stored_first(rest)
    entries.push(
      read_entry(bytes, edit at, proof_only(rest[0]), proof_only(rest[1..].flat_map(stored)))
    )
  }

  proof if entries.size < records.size { first_is_stored_first(records[entries.size..]) }
  entries
}

inline fn read_entry(
  bytes: [u8],
  edit at: Int,
  expected: ProofOnly<Record>,
  rest: ProofOnly<List<u8>>,
) -> Entry {
  proved require 0 <= at <= bytes.size and bytes[at..] == stored(expected) + rest
  proved require is_legal_play(expected.moves)
  claim result.record() == expected and 0 <= at <= bytes.size and bytes[at..] == rest

  spec codes = paired(expected.moves) + rest
  spec after_players = leb128.encoding(length_of(expected.moves)) + codes
  first = read_size(
    bytes,
    edit at,
    proof_only(expected.players[0]),
    proof_only(leb128.encoding(expected.players[1]) + after_players),
  )
  second = read_size(bytes, edit at, proof_only(expected.players[1]), proof_only(after_players))
  length = read_size(bytes, edit at, proof_only(length_of(expected.moves)), proof_only(codes))
  start = at
  at += (length / 2).ceil_div(2)
  Entry {
    players: [first, second],
    move_count: length / 2,
    is_over: length % 2 == 1,
    codes: bytes[start..at],
    moves: proof_only(expected.moves),
  }
}

pub fn Collection.keys(self) -> List<MatchKey> {
  claim are_keys_of(result, @games())

  var keys = List<MatchKey>()
  keys.reserve(@size)
  for number in 0..@batches.size {
    invariant keys.size == min(number * batch_size, @size)

    for i, entry in @batch(number) {
      invariant keys.size == number * batch_size + i
      invariant every j, key in keys { key.is_of(@records[j]) }

      keys.push(MatchKey {
        players: entry.players,
        move_count: entry.move_count,
        codes: entry.codes,
      })
    }
  }

  proof keys_tell_matches_apart(keys, self)
  keys
}

// Passes each match to `visit`, with its index. Functions that have claims about all the matches
// write these two loops out instead. Their proofs need an invariant on each loop, to keep their
// place from one batch to the next, and one at the top of a closure isn't enough for that.
pub fn Collection.each<E>(self, visit: fn(Size, Entry) fails E) {
  for number in 0..@batches.size {
    for i, entry in @batch(number) { visit(number * batch_size + i, entry) }
  }
}

fn read_size(
  bytes: [u8],
  edit at: Int,
  expected: ProofOnly<Int>,
  rest: ProofOnly<List<u8>>,
) -> Size {
  proved require 0 <= at <= bytes.size
    and expected >= 0
    and bytes[at..] == leb128.encoding(expected) + rest
  claim result == expected and 0 <= at <= bytes.size and bytes[at..] == rest

  Size(leb128.read(bytes, edit at) else panic("a batch has whole entries"))
}
