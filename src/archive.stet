// The archive format. Varints are LEB128, and the checksums are little-endian CRC-32s.
//
//   4 bytes   the signature
//   1 byte    the version
//   varint    the number of players, and then each one's name, as a varint size and UTF-8
//   varint    the number of matches
//   4 bytes   a checksum of the matches themselves, which catches an engine that ranks differently
//   the rest  one arithmetic-coded message: each match's fixture, and then the rank of each move
//   4 bytes   a checksum of all the bytes before it
part format

import crc
import cursor
import leb128
import ./coder { Decoder, Encoder, Span }
import ./collection { Collection, Record, batch_of, batch_size }
import ./follow { Choice, Listener, follow }
import ./game { max_moves }
import ./picks { Pick, picks_of, spans_of }
import ./record { Name }
import ./replay { Fixture, Replay, fixture_of }

// No UTF-8 text starts with this, so an archive can't be mistaken for a match file.
pub const signature: [u8; 4] = [0x89, 'H', 'W', 'A']
const version: u8 = 1
const checksum_size = 4

pub table Refusal | message: Str {
  not_an_archive  | "it isn't a Headwind archive"
  bad_checksum    | "the archive is damaged: it fails its checksum"
  unknown_version | "the archive is from another version of headwind"
  malformed       | "the archive is malformed"
  wrong_matches   | "the unpacked matches fail their checksum"
}

// `move_bits` is what the moves cost, and `uniform_bits` is what they would have if all legal moves
// were equally likely.
pub data Packed { bytes: List<u8>, move_bits: F64, uniform_bits: F64 }

// A logarithm takes about as long as coding a move, so the odds against the moves are multiplied
// together, and only turned into bits before they could overflow.
type Cost {
  settled_bits: F64 = 0.0,
  odds: F64 = 1.0,
  by_choices: [Size; max_moves + 1] = [0; max_moves + 1],
}

inline fn Cost.add(edit self, span: Span, choices: Size) {
  @by_choices[choices] += 1
  @odds *= F64(span.total) / F64(span.size)
  if @odds > 1e200 {
    @settled_bits = @bits()
    @odds = 1.0
  }
}

fn Cost.bits(self) -> F64 { @settled_bits + @odds.log2() }

fn Cost.uniform_bits(self) -> F64 {
  var bits = 0.0
  for choices in 2..=max_moves { bits += F64(@by_choices[choices]) * F64(choices).log2() }
  bits
}

pub fn has_signature(file: [u8]) -> Bool { file.starts_with(signature) }

pub fn pack(matches: Collection) -> Packed uses nothing {
  claim is_archive_of(result.bytes, contents_of(matches))

  var bytes = header_for(matches)

  // Even careless play takes under four bits a move, so the archive seldom has to be moved.
  bytes.reserve(matches.move_count / 2 + 2 * matches.size)
  var encoder = Encoder.after(bytes)
  put_fixtures(edit encoder, matches)
  var packer = Packer {
    header: proof_only(encoder.header),
    fixtures: proof_only(encoder.spans),
    encoder,
  }

  follow(matches, edit packer)
  cost = packer.cost
  Packed {
    bytes: sealed((take packer.encoder).finish()),
    move_bits: cost.bits(),
    uniform_bits: cost.uniform_bits(),
  }
}

fn header_for(matches: Collection) -> List<u8> {
  claim result == signature + contents_of(matches).header()

  var bytes = concat([signature, [version]])
  leb128.put(edit bytes, u64(matches.player_count()))
  spec before = bytes
  for player in 0..matches.player_count() {
    invariant bytes == before + matches.names()[..player].flat_map(prefixed)

    prove matches.names()[..=player] == matches.names()[..player] + [matches.names()[player]]
    cursor.put_length_prefixed(edit bytes, matches.name(player))
  }

  leb128.put(edit bytes, u64(matches.size))
  bytes.put_le32(checksum_of_matches(matches))
  bytes
}

// Codes each move that it hears of, after the fixtures.
type Packer {
  encoder: Encoder,
  cost: Cost = Cost {},
  header: ProofOnly<List<u8>>,
  fixtures: ProofOnly<List<Span>>,
  picks: ProofOnly<List<Pick>> = proof_only([]),
}
  claim @encoder.header == @header and @encoder.spans == @fixtures + spans_of(@picks)

Packer is Listener {
  fn heard(self) -> ProofOnly<List<Pick>> { @picks }

  inline fn hear(edit self, choice: Choice) {
    @encoder.put(choice.span)
    @cost.add(choice.span, choice.choices)
    @picks = proof_only(@picks + [choice.pick()])
  }
}

pub fn unpack(archive: [u8], core_count: Size = 1) -> Collection fails Refusal uses nothing {
  claim if succeeds { is_intact(archive) }

  read_contents(unsealed(archive), core_count) catch failure {
    match failure {
      Refusal(refusal) => fail refusal
      cursor.Error(_) | coder.Truncated(_) => fail Refusal.malformed
    }
  }
}

fn sealed(take bytes: List<u8>) -> List<u8> {
  claim result == old bytes + little_endian(crc.crc32_of(0, old bytes))
  claim if (old bytes).size >= 4 { is_intact(result) }

  bytes.put_le32(crc.crc32(0, bytes))
  bytes
}

// Returns what's between the signature and the checksum.
fn unsealed(archive: [u8]) -> [u8] fails Refusal {
  claim succeeds == (has_signature(archive) and is_intact(archive))

  if not has_signature(archive) { fail :not_an_archive }
  end = archive.size - checksum_size
  if end < signature.size or archive.le32(end) != crc.crc32(0, archive[..end]) {
    fail :bad_checksum
  }

  archive[signature.size..end]
}

// Anyone can forge a checksum, so nothing here is taken on trust, or allocated for a count alone.
fn read_contents(contents: [u8], core_count: Size) -> Collection {
  var input = cursor.new(contents), matches = Collection.new()

  // An archive could list a name twice, so its indexes needn't be the collection's.
  var roster = List<Size>()
  if input.u8() != version { fail Refusal.unknown_version }
  for _ in 0..input.varint_size() {
    text = input.length_prefixed().utf8() else fail Refusal.malformed
    roster.push(matches.enrol(Name.of(text) else fail Refusal.malformed))
  }

  match_count = input.varint_size()
  checksum = input.le32()

  // The fixtures all come before the moves. One decoder skips them, and another reads them as
  // they're needed, so that they're never all in memory.
  var decoder = Decoder.new(input.rest), fixture_decoder = Decoder.new(input.rest)
  for _ in 0..match_count { _ = read_fixture(edit decoder, roster.size) }

  var replayer = Replay.new(decoder, roster.size, match_count, core_count)
  for first in 0..match_count by batch_size {
    invariant replayer.is_idle()

    fixtures = List.filled_by(min(batch_size, match_count - first), _ => {
      read_fixture(edit fixture_decoder, roster.size)
    })

    replayer.play(fixtures)
    for played in replayer.matches() {
      matches.add_as(played, [roster[played.players[0]], roster[played.players[1]]])
    }
  }

  if checksum_of_matches(matches) != checksum { fail Refusal.wrong_matches }
  if not replayer.is_at_end() { fail Refusal.malformed }
  matches
}

// The weights of a match being played out and of its stopping early. They're fixed, so that every
// match takes some room, and a few bytes can't stand for billions of them.
const ending_weights = [15, 1]
const played_out = 0
const stopped_early = 1

// A number of moves is coded as a sum of bytes, of which all but the last are this.
const more_moves = 255

fn put_fixtures(edit encoder: Encoder, matches: Collection) {
  spec contents = contents_of(matches)
  claim encoder.header == (old encoder).header
  claim encoder.spans == (old encoder).spans + contents.fixture_spans(matches.size)

  for number in 0..matches.batch_count() {
    invariant encoder.header == (old encoder).header
    invariant encoder.spans
      == (old encoder).spans + contents.fixture_spans(min(number * batch_size, matches.size))

    for i, entry in matches.batch(number) {
      invariant encoder.header == (old encoder).header
      invariant encoder.spans
        == (old encoder).spans + contents.fixture_spans(number * batch_size + i)

      prove entry.record() == matches.records[number * batch_size + i]
      put_fixture(edit encoder, Fixture.of(entry), matches.player_count())
    }
  }
}

fn put_fixture(edit encoder: Encoder, fixture: Fixture, player_count: Size) {
  claim encoder.header == (old encoder).header
  claim encoder.spans == (old encoder).spans + spans_for(fixture, player_count)

  encoder.put(coder.uniform(player_count, fixture.players[0]))
  encoder.put(coder.uniform(player_count, fixture.players[1]))
  if fixture.stops_after is some(moves) {
    encoder.put(coder.weighted(ending_weights, stopped_early))
    spec all = encoder.spans + count_spans(moves)
    for count in 0..moves / more_moves {
      invariant encoder.header == (old encoder).header
      invariant encoder.spans + count_spans(moves - count * more_moves) == all

      encoder.put(coder.uniform(256, more_moves))
    }

    encoder.put(coder.uniform(256, moves % more_moves))
  } else {
    encoder.put(coder.weighted(ending_weights, played_out))
  }
}

fn read_fixture(edit decoder: Decoder, player_count: Size) -> Fixture {
  choices = coder.Total.of(player_count) else fail Refusal.malformed
  players: [Size; 2] = [decoder.read_uniform(choices), decoder.read_uniform(choices)]
  is_played_out = decoder.read_weighted(ending_weights) == played_out
  Fixture {
    players,
    stops_after: if is_played_out { none } else { some(read_move_count(edit decoder)) },
  }
}

fn read_move_count(edit decoder: Decoder) -> Size {
  var moves = 0
  loop {
    byte = decoder.read_uniform(256)
    moves += byte
    if byte != more_moves { return moves }
  }
}

fn checksum_of_matches(matches: Collection) -> u32 {
  claim result == contents_of(matches).checksum((matches.size + batch_size - 1) / batch_size)

  var checksum = u32(0), bytes = List<u8>()
  for number in 0..matches.batch_count() {
    invariant checksum == contents_of(matches).checksum(number)

    spec records = batch_of(matches.records, number)
    bytes.clear()
    for i, entry in matches.batch(number) {
      invariant bytes == checked(records[..i], matches.names())

      prove entry.record() == records[i] and records[..=i][..i] == records[..i]
      cursor.put_length_prefixed(edit bytes, matches.name(entry.players[0]))
      cursor.put_length_prefixed(edit bytes, matches.name(entry.players[1]))
      leb128.put(edit bytes, u64(entry.move_count))
      entry.put_codes(edit bytes)
    }

    checksum = crc.crc32(checksum, bytes)
  }

  checksum
}
