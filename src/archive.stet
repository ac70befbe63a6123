// The archive format. Varints are LEB128, and the checksums are little-endian CRC-32s.
//
//   4 bytes   the signature
//   1 byte    the version
//   varint    the number of players, and then each one's name, as a varint size and UTF-8
//   varint    the number of matches
//   4 bytes   a checksum of the matches themselves, which catches an engine that ranks differently
//   the rest  one arithmetic-coded message: each match's fixture, and then the rank of each move
//   4 bytes   a checksum of all the bytes before it
part format, proofs/archive

import crc
import cursor
import leb128
import ./coder { Decoder, Encoder, Span }
import ./collection { Collection, Record, batch_of, batch_size }
import ./follow { Choice, Listener, follow }
import ./game { max_moves }
import ./coded_moves { Batch, CodedMove, coded_moves_of, progress_after, spans_of }
import ./record { Name }
import ./replay { Fixture, Place, Replay, Script, fixture_of }

// No UTF-8 text starts with this, so an archive can't be mistaken for a match file.
const signature: [u8; 4] = [0x89, 'H', 'W', 'A']
const version: u8 = 1
const checksum_size = 4

pub table Refusal | message: Str {
  not_an_archive  | "it isn't a Headwind archive"
  bad_checksum    | "the archive is damaged: it fails its checksum"
  unknown_version | "the archive is from another version of headwind"
  malformed       | "the archive is malformed"
  wrong_matches   | "the unpacked matches fail their checksum"
}

pub Refusal is Shown {
  fn text(self) -> Text { @message }
}

// `move_bits` is what the moves cost, and `uniform_bits` is what they would have if all legal moves
// were equally likely.
pub data Packed { bytes: List<u8>, move_bits: F64, uniform_bits: F64 }

// A logarithm takes about as long as coding a move, so the odds against the moves are multiplied
// together, and only turned into bits before they could overflow.
type Cost {
  settled_bits: F64 = 0.0,
  odds: F64 = 1.0,
  by_choices: [Size; max_moves + 1] = [0; max_moves + 1],
}

inline fn Cost.add(edit self, span: Span, choices: Size) {
  @by_choices[choices] += 1
  @odds *= F64(span.total) / F64(span.size)
  if @odds > 1e200 {
    @settled_bits = @bits()
    @odds = 1.0
  }
}

fn Cost.bits(self) -> F64 { @settled_bits + @odds.log2() }

fn Cost.uniform_bits(self) -> F64 {
  var bits = 0.0
  for choices in 2..=max_moves { bits += F64(@by_choices[choices]) * F64(choices).log2() }
  bits
}

fn has_signature(file: [u8]) -> Bool { file.starts_with(signature) }

// The signature and the version, which are all that `looks_like_one` needs of a file.
pub const opening_size = 5

// Tells an archive, even a damaged one, from a match file. One bad byte can't spoil both of these
// parts. No match file has either, unless its first line is a remark that begins with the second.
pub fn looks_like_one(file: [u8]) -> Bool {
  file.first() == signature[0] or file.slice(1, opening_size) == concat([signature[1..], [version]])
}

pub fn pack(matches: Collection) -> Packed uses nothing {
  claim is_archive_of(result.bytes, contents_of(matches))

  var bytes = header_for(matches)

  // Even careless play takes under four bits a move, so the archive seldom has to be moved.
  bytes.reserve(matches.move_count / 2 + 2 * matches.size)
  var encoder = Encoder.after(bytes)
  put_fixtures(edit encoder, matches)
  var packer = Packer {
    header: proof_only(encoder.header),
    fixtures: proof_only(encoder.spans),
    encoder,
  }

  follow(matches, edit packer)
  cost = packer.cost
  Packed {
    bytes: sealed((take packer.encoder).finish()),
    move_bits: cost.bits(),
    uniform_bits: cost.uniform_bits(),
  }
}

fn header_for(matches: Collection) -> List<u8> {
  claim result == signature + contents_of(matches).header()

  var bytes = concat([signature, [version]])
  leb128.put(edit bytes, u64(matches.player_count()))
  spec before = bytes
  for player in 0..matches.player_count() {
    invariant bytes == before + matches.names()[..player].flat_map(prefixed)

    cursor.put_length_prefixed(edit bytes, matches.name(player))
  }

  leb128.put(edit bytes, u64(matches.size))
  bytes.put_le32(checksum_of_matches(matches))
  bytes
}

// Codes each move that it hears of, after the fixtures.
type Packer {
  encoder: Encoder,
  cost: Cost = Cost {},
  header: ProofOnly<List<u8>>,
  fixtures: ProofOnly<List<Span>>,
  coded: ProofOnly<List<CodedMove>> = proof_only([]),
}
  claim @encoder.header == @header and @encoder.spans == @fixtures + spans_of(@coded)

Packer is Listener {
  fn heard(self) -> ProofOnly<List<CodedMove>> { @coded }

  inline fn hear(edit self, choice: Choice) {
    @encoder.put(choice.span)
    @cost.add(choice.span, choice.choices)
    @coded = proof_only(@coded + [choice.coded()])
  }
}

// `packed` is only there for the claim to speak of. No code can read it.
pub fn unpack(
  archive: [u8],
  core_count: Size = 1,
  packed: ProofOnly<Contents> = no_contents(),
) -> Collection fails Refusal uses nothing {
  claim if succeeds { is_intact(archive) }
  claim if packed.is_valid() and is_archive_of(archive, packed) {
    succeeds and contents_of(result) == packed
  }

  read_contents(unsealed(archive), core_count, packed) catch failure {
    match failure {
      Refusal(refusal) => fail refusal
      cursor.Error(_) | coder.Truncated(_) => fail Refusal.malformed
    }
  }
}

// Unpacking gives back every match, in order, with its players and every move, on any number of
// cores.
pub fn comes_back(matches: Collection, core_count: Size) -> Collection {
  claim succeeds and result.games() == matches.games()

  proof collection.holds_valid_matches(matches)
  unpack(pack(matches).bytes, core_count, proof_only(contents_of(matches)))
}

// No archive that's intact can be unpacked once one of its bytes has changed, wherever it is.
pub proof fn one_bad_byte_is_caught(archive: [u8], at: Int, byte: u8) {
  require is_intact(archive), 0 <= at < archive.size, byte != archive[at]
  claim not is_intact(archive.with_item_at(at, byte))

  end = archive.size - 4
  if at < end { crc.crc32_shows_change(0, archive[..end], at, byte) }
}

// An archive is still taken for one after any one byte has changed, or any cut that leaves a byte.
pub proof fn damage_leaves_it_known(archive: [u8], contents: Contents, at: Int, byte: u8) {
  require is_archive_of(archive, contents), 0 <= at < archive.size
  claim looks_like_one(archive.with_item_at(at, byte)) and looks_like_one(archive[..=at])
}

fn sealed(take bytes: List<u8>) -> List<u8> {
  claim result == old bytes + little_endian(crc.crc32_of(0, old bytes))
  claim if (old bytes).size >= 4 { is_intact(result) }

  bytes.put_le32(crc.crc32(0, bytes))
  bytes
}

// Returns what's between the signature and the checksum.
fn unsealed(archive: [u8]) -> [u8] fails Refusal {
  claim succeeds == (has_signature(archive) and is_intact(archive))
  claim if succeeds { result == archive[4..archive.size - 4] }

  if not has_signature(archive) { fail :not_an_archive }
  end = archive.size - checksum_size
  if end < signature.size or archive.le32(end) != crc.crc32(0, archive[..end]) {
    fail :bad_checksum
  }

  archive[signature.size..end]
}

// Anyone can forge a checksum, so nothing here is taken on trust, or allocated for a count alone.
fn read_contents(bytes: [u8], core_count: Size, packed: ProofOnly<Contents>) -> Collection {
  claim if packed.are_in(bytes) { succeeds and contents_of(result) == packed }

  spec is_packed = packed.are_in(bytes)
  var input = cursor.new(bytes), matches = Collection.new()
  if input.u8() != version { fail Refusal.unknown_version }
  spec message = if is_packed { bytes[packed.header().size..] } else { [] }
  spec after_count =
    little_endian(packed.checksum((packed.records.size + batch_size - 1) / batch_size)) + message
  spec after_names = leb128.encoding(packed.records.size) + after_count
  roster = read_roster(edit input, edit matches, packed, proof_only(after_names))
  match_count =
    read_size(edit input, proof_only(Size.of(packed.records.size) else 0), proof_only(after_count))
  checksum = input.le32()
  prove if is_packed { input.rest == message }
  is_at_end = read_matches(input.rest, match_count, roster, core_count, edit matches, packed)
  if checksum_of_matches(matches) != checksum { fail Refusal.wrong_matches }
  if not is_at_end { fail Refusal.malformed }
  matches
}

inline fn read_size(
  edit input: cursor.Cursor,
  expected: ProofOnly<Size>,
  rest: ProofOnly<List<u8>>,
) -> Size {
  claim if (old input).rest == leb128.encoding(expected) + rest {
    succeeds and result == expected and input.rest == rest
  }

  input.varint_size()
}

// An archive could list a name twice, so its indexes needn't be the collection's.
fn read_roster(
  edit input: cursor.Cursor,
  edit matches: Collection,
  packed: ProofOnly<Contents>,
  rest: ProofOnly<List<u8>>,
) -> List<Size> {
  spec names = packed.names
  spec is_packed = packed.is_valid()
    and (old matches).names() == []
    and (old input).rest == leb128.encoding(names.size) + names.flat_map(prefixed) + rest
  claim matches.records == (old matches).records
  claim if is_packed {
    succeeds and is_roster_of(result, matches, names) and input.rest == rest
  }

  var roster = List<Size>()
  for player in 0..read_size(
    edit input,
    proof_only(Size.of(names.size) else 0),
    proof_only(names.flat_map(prefixed) + rest),
  ) {
    invariant if is_packed {
      is_roster_of(roster, matches, names[..player])
        and input.rest == names[player..].flat_map(prefixed) + rest
    }

    proof if is_packed {
      prove names[player..] == [names[player]] + names[player + 1..]
      prove input.rest == prefixed(names[player]) + names[player + 1..].flat_map(prefixed) + rest
      leb128.reads_back(input.rest, u64(names[player].size))
    }

    text = input.length_prefixed().utf8() else fail Refusal.malformed
    roster.push(matches.enrol(Name.of(text) else fail Refusal.malformed))
  }

  roster
}

// Returns whether the message ends with the last of them.
fn read_matches(
  message: [u8],
  match_count: Size,
  roster: [Size],
  core_count: Size,
  edit matches: Collection,
  packed: ProofOnly<Contents>,
) -> Bool {
  spec is_packed = packed.is_valid()
    and coder.encodes(message, packed.spans())
    and match_count == packed.records.size
    and is_roster_of(roster, old matches, packed.names)
    and (old matches).records == []
  claim if is_packed { succeeds and result and contents_of(matches) == packed }

  // The fixtures all come before the moves. One decoder skips them, and another reads them as
  // they're needed, so that they're never all in memory.
  proof unfold coder.begins_with(message, packed.spans())
  var decoder = Decoder.new(message), fixture_decoder = Decoder.new(message)
  for index in 0..match_count {
    invariant decoder.bytes == message
      and if is_packed { decoder.spans == packed.fixture_spans(index) }

    proof if is_packed { fixture_is_next(packed, message, index) }
    _ = read_fixture(
      edit decoder,
      roster.size,
      proof_only(packed.records.get(index).map(fixture_of)),
    )
  }

  var replayer = Replay.new(decoder, roster.size, match_count, core_count)
  var fixtures = List<Fixture>()
  for number in 0..match_count.ceil_div(batch_size) {
    spec done = min(number * batch_size, match_count)

    invariant replayer.is_idle() and fixture_decoder.bytes == message
    invariant if is_packed {
      fixture_decoder.spans == packed.fixture_spans(done)
        and replayer.is_at(packed.place(message, number))
        and contents_of(matches)
          == Contents { names: packed.names, records: packed.records[..done] }
    }

    first = number * batch_size
    fixtures.clear()
    for index in first..min(first + batch_size, match_count) {
      invariant fixture_decoder.bytes == message
      invariant if is_packed {
        fixture_decoder.spans == packed.fixture_spans(index)
          and fixtures == packed.records[first..index].map(fixture_of)
      }

      proof if is_packed { fixture_is_next(packed, message, index) }
      fixtures.push(
        read_fixture(
          edit fixture_decoder,
          roster.size,
          proof_only(packed.records.get(index).map(fixture_of)),
        )
      )
    }

    proof if is_packed { batch_is_next(packed, message, number) }
    replayer.play(
      fixtures,
      proof_only(packed.script(message, min(number, packed.records.size / batch_size))),
    )
    for i, played in replayer.matches() {
      invariant if is_packed {
        contents_of(matches)
          == Contents { names: packed.names, records: packed.records[..first + i] }
      }

      prove if is_packed { replay.record_of(played) == packed.records[first + i] }
      matches.add_as(played, [roster[played.players[0]], roster[played.players[1]]])
    }
  }

  replayer.is_at_end()
}

// The weights of a match being played out and of its stopping early. They're fixed, so that every
// match takes some room, and a few bytes can't stand for billions of them.
const ending_weights = [15, 1]
const played_out = 0
const stopped_early = 1

// A number of moves is coded as a sum of bytes, of which all but the last are this.
const more_moves = 255

fn put_fixtures(edit encoder: Encoder, matches: Collection) {
  spec contents = contents_of(matches)
  claim encoder.header == (old encoder).header
  claim encoder.spans == (old encoder).spans + contents.fixture_spans(matches.size)

  for number in 0..matches.batch_count() {
    invariant encoder.spans
      == (old encoder).spans + contents.fixture_spans(min(number * batch_size, matches.size))

    for i, entry in matches.batch(number) {
      invariant encoder.spans
        == (old encoder).spans + contents.fixture_spans(number * batch_size + i)

      put_fixture(edit encoder, Fixture.of(entry), matches.player_count())
    }
  }
}

fn put_fixture(edit encoder: Encoder, fixture: Fixture, player_count: Size) {
  claim encoder.header == (old encoder).header
  claim encoder.spans == (old encoder).spans + spans_for(fixture, player_count)

  encoder.put(coder.uniform(player_count, fixture.players[0]))
  encoder.put(coder.uniform(player_count, fixture.players[1]))
  if fixture.stops_after is some(moves) {
    encoder.put(coder.weighted(ending_weights, stopped_early))
    spec all = encoder.spans + count_spans(moves)
    for count in 0..moves / more_moves {
      invariant encoder.header == (old encoder).header
      invariant encoder.spans + count_spans(moves - count * more_moves) == all

      encoder.put(coder.uniform(256, more_moves))
    }

    encoder.put(coder.uniform(256, moves % more_moves))
  } else {
    encoder.put(coder.weighted(ending_weights, played_out))
  }
}

fn read_fixture(
  edit decoder: Decoder,
  player_count: Size,
  expected: ProofOnly<Fixture?>,
) -> Fixture {
  spec fixture = expected else Fixture { players: [player_count, 0], stops_after: none }
  spec all = (old decoder).spans + spans_for(fixture, player_count)
  spec is_next = max(fixture.players[0], fixture.players[1]) < player_count <= 1 << 48
    and coder.begins_with((old decoder).bytes, all)
  claim decoder.bytes == (old decoder).bytes
  claim if is_next { succeeds and result == fixture and decoder.spans == all }

  choices = coder.Total.of(player_count) else fail Refusal.malformed
  proof if is_next { coder.comes_next(decoder, all) }
  first = decoder.read_uniform(choices)
  proof if is_next { coder.comes_next(decoder, all) }
  second = decoder.read_uniform(choices)
  proof if is_next { coder.comes_next(decoder, all) }
  prove coder.by_weight(ending_weights, played_out) == Span { start: 0, size: 15, total: 16 }
  prove coder.by_weight(ending_weights, stopped_early) == Span { start: 15, size: 1, total: 16 }
  is_played_out = decoder.read_weighted(ending_weights) == played_out
  Fixture {
    players: [first, second],
    stops_after: if is_played_out {
      none
    } else {
      some(read_move_count(edit decoder, proof_only(fixture.stops_after else 0)))
    },
  }
}

fn read_move_count(edit decoder: Decoder, expected: ProofOnly<Size>) -> Size {
  spec all = (old decoder).spans + count_spans(expected)
  spec is_next = coder.begins_with((old decoder).bytes, all)
  claim decoder.bytes == (old decoder).bytes
  claim if is_next { succeeds and result == expected and decoder.spans == all }

  var moves = 0
  loop {
    invariant if is_next {
      moves <= expected and decoder.spans + count_spans(expected - moves) == all
    }

    proof if is_next { coder.comes_next(decoder, all) }
    byte = decoder.read_uniform(256)
    moves += byte
    if byte != more_moves { return moves }
  }
}

fn checksum_of_matches(matches: Collection) -> u32 {
  claim result == contents_of(matches).checksum((matches.size + batch_size - 1) / batch_size)

  var checksum = u32(0), bytes = List<u8>()
  for number in 0..matches.batch_count() {
    // The format defines it by batches, and a CRC can be carried on a match at a time.
    invariant checksum == contents_of(matches).checksum(number)

    spec records = batch_of(matches.records, number)
    spec earlier = checksum
    for i, entry in matches.batch(number) {
      invariant checksum == crc.crc32_of(earlier, checked(records[..i], matches.names()))

      prove entry.record() == records[i] and records[..=i][..i] == records[..i]
      bytes.clear()
      cursor.put_length_prefixed(edit bytes, matches.name(entry.players[0]))
      cursor.put_length_prefixed(edit bytes, matches.name(entry.players[1]))
      leb128.put(edit bytes, u64(entry.move_count))
      entry.put_codes(edit bytes)
      checksum = crc.crc32(checksum, bytes)
      proof crc.crc32_of_concatenation(earlier, checked(records[..i], matches.names()), bytes)
    }
  }

  checksum
}
