// Any number of matches, held in half a byte a move. Only a Match can add moves, so they're legal.
import leb128
import ./game { Move, Position }
import ./record { Match, Name }

// Matches are replayed this many at a time, which is part of the archive format.
pub const batch_size = 1024

// In a batch, each match is three varints and then its moves' codes, two to a byte and low half
// first. The varints are the players, and twice the number of moves plus 1 if it's over.
pub type Collection {
  roster: Map<Text, Size> = Map(),
  batches: List<List<u8>> = [],
  pub readonly size: Size = 0,
  pub readonly move_count: Size = 0,
}

// One of a collection's matches. Its players are indexes into the roster.
pub type Entry {
  pub readonly players: [Size; 2],
  pub readonly move_count: Size,
  pub readonly is_over: Bool,
  pub readonly codes: [u8],
}

pub inline fn Entry.move(self, turn: Size) -> Move {
  require turn < @move_count

  Move.of_code((@codes[turn / 2] >> (4 * (turn % 2))) & 15)
}

pub fn Entry.position_before(self, turn: Size) -> Position {
  var position = game.start
  for earlier in 0..turn { position = position.after(@move(earlier)) }
  position
}

pub fn Collection.new() -> Collection {
  claim result.size == 0

  Collection {}
}

// Returns a player's index, and adds them to the roster if they're new.
pub fn Collection.enrol(edit self, name: Name) -> Size { @roster.get_or_insert(name, @roster.size) }

pub fn Collection.find_player(self, name: Str) -> Size? { try @roster.get(name) }

pub fn Collection.player_count(self) -> Size { @roster.size }

pub fn Collection.name(self, player: Size) -> Str { @roster.key_at(player) }

pub inline fn Collection.add(edit self, played: Match) { @add_as(played, played.players) }

// Adds a match whose own players are indexes into some other roster.
pub fn Collection.add_as(edit self, played: Match, players: [Size; 2]) {
  claim @size == old @size + 1

  moves = played.moves
  @begin_entry(players, moves.size, played.position.is_over())
  edit batch = @batches[@batches.size - 1]
  for pair in 0..moves.size / 2 {
    batch.push(moves[2 * pair].code() | (moves[2 * pair + 1].code() << 4))
  }

  if moves.size % 2 == 1 { batch.push(moves[moves.size - 1].code()) }
}

// Adds all of another collection's players and matches.
pub fn Collection.append(edit self, other: Collection) {
  indexes = other.roster.map((name, _) => @roster.get_or_insert(name, @roster.size))
  other.each((_, entry) => {
    players: [Size; 2] = [indexes[entry.players[0]], indexes[entry.players[1]]]
    @begin_entry(players, entry.move_count, entry.is_over)
    @batches[@batches.size - 1].extend(entry.codes)
  })
}

fn Collection.begin_entry(edit self, players: [Size; 2], move_count: Size, is_over: Bool) {
  require players[0] < @roster.size, players[1] < @roster.size

  if @size % batch_size == 0 {
    if edit @batches.last() is some(full) { full.shrink_to_fit() }
    @batches.push([])
  }

  edit batch = @batches[@batches.size - 1]
  for player in players { leb128.put(edit batch, u64(player)) }
  leb128.put(edit batch, u64(2 * move_count + Int(is_over)))
  @size += 1
  @move_count += move_count
}

pub fn Collection.batch_count(self) -> Size { @batches.size }

pub fn Collection.batch(self, number: Size) -> List<Entry> {
  bytes = @batches[number][..]
  var entries = List<Entry>(), at = 0
  while at < bytes.size {
    players: [Size; 2] = [read_size(bytes, edit at), read_size(bytes, edit at)]
    length = read_size(bytes, edit at)
    end = at + (length / 2).ceil_div(2)
    entries.push(Entry {
      players,
      move_count: length / 2,
      is_over: length % 2 == 1,
      codes: bytes[at..end],
    })

    at = end
  }

  entries
}

// Passes each match to `visit`, with its index.
pub fn Collection.each<E>(self, visit: fn(Size, Entry) fails E) {
  for number in 0..@batches.size {
    for i, entry in @batch(number) { visit(number * batch_size + i, entry) }
  }
}

fn read_size(bytes: [u8], edit at: Int) -> Size {
  Size(leb128.read(bytes, edit at) else panic("a batch has whole entries"))
}
