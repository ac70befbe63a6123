// The archive format. Varints are LEB128, and the checksums are little-endian CRC-32s.
//
//   4 bytes   the signature
//   1 byte    the version
//   varint    the number of players, and then each one's name, as a varint size and UTF-8
//   varint    the number of matches
//   4 bytes   a checksum of the matches themselves, which catches an engine that ranks differently
//   the rest  one arithmetic-coded message: each match's fixture, and then the rank of each move
//   4 bytes   a checksum of all the bytes before it
import crc
import cursor
import leb128
import ./coder { Decoder, Encoder }
import ./record { Match, Name }
import ./replay { Fixture, Schedule }

// No UTF-8 text starts with this, so an archive can't be mistaken for a match file.
const signature: [u8; 4] = [0x89, 'H', 'W', 'A']
const version: u8 = 1
const checksum_size = 4

pub table Refusal | message: Str {
  not_an_archive  | "it isn't a Headwind archive"
  bad_checksum    | "the archive is damaged: it fails its checksum"
  unknown_version | "the archive is from another version of headwind"
  malformed       | "the archive is malformed"
  wrong_matches   | "the unpacked matches fail their checksum"
}

// `move_bits` is what the moves cost, and `uniform_bits` is what they would have if all legal moves
// were equally likely.
pub data Packed { bytes: List<u8>, move_bits: F64, uniform_bits: F64 }

pub fn has_signature(file: [u8]) -> Bool { file.starts_with(signature) }

pub fn pack(matches: [Match]) -> Packed uses nothing {
  schedule = Schedule.of(matches)
  var encoder = Encoder.new(), move_bits = 0.0, uniform_bits = 0.0
  put_fixtures(edit encoder, schedule)
  replay.follow(matches, (prediction, rank) => {
    span = prediction.span(rank)
    encoder.put(span)
    move_bits += span.bits()
    uniform_bits += F64(prediction.weights.size).log2()
  })

  var bytes = concat([signature, [version]])
  leb128.put(edit bytes, u64(schedule.roster.size))
  for name in schedule.roster { cursor.put_length_prefixed(edit bytes, name) }
  leb128.put(edit bytes, u64(matches.size))
  bytes.put_le32(checksum_of_matches(matches))
  bytes.extend(encoder.finish())
  Packed { bytes: sealed(bytes), move_bits, uniform_bits }
}

pub fn unpack(archive: [u8]) -> List<Match> fails Refusal uses nothing {
  claim if succeeds { is_intact(archive) }

  read_contents(unsealed(archive)) catch failure {
    match failure {
      Refusal(refusal) => fail refusal
      cursor.Error(_) | coder.Truncated(_) => fail Refusal.malformed
    }
  }
}

spec fn is_intact(archive: [u8]) -> Bool {
  archive.size >= 8
    and archive.le32(archive.size - 4) == crc.crc32_of(0, archive[..archive.size - 4])
}

fn sealed(take bytes: List<u8>) -> List<u8> {
  bytes.put_le32(crc.crc32(0, bytes))
  bytes
}

// Returns what's between the signature and the checksum.
fn unsealed(archive: [u8]) -> [u8] fails Refusal {
  claim succeeds == (has_signature(archive) and is_intact(archive))

  if not has_signature(archive) { fail :not_an_archive }
  end = archive.size - checksum_size
  if end < signature.size or archive.le32(end) != crc.crc32(0, archive[..end]) {
    fail :bad_checksum
  }

  archive[signature.size..end]
}

// Anyone can forge a checksum, so nothing here is taken on trust, or allocated for a count alone.
fn read_contents(contents: [u8]) -> List<Match> {
  var input = cursor.new(contents), roster = List<Name>()
  if input.u8() != version { fail Refusal.unknown_version }
  for _ in 0..input.varint_size() {
    text = input.length_prefixed().utf8() else fail Refusal.malformed
    roster.push(Name.of(text) else fail Refusal.malformed)
  }

  match_count = input.varint_size()
  checksum = input.le32()
  var decoder = Decoder.new(input.rest)
  fixtures = read_fixtures(edit decoder, match_count, roster.size)
  matches = replay.replay(Schedule { roster, fixtures }, prediction => {
    decoder.read_weighted(prediction.weights)
  })

  if checksum_of_matches(matches) != checksum { fail Refusal.wrong_matches }
  if not decoder.is_at_end() { fail Refusal.malformed }
  matches
}

// The weights of a match being played out and of its stopping early. They're fixed, so that every
// match takes some room, and a few bytes can't stand for billions of them.
const ending_weights = [15, 1]
const played_out = 0
const stopped_early = 1

// A number of moves is coded as a sum of bytes, of which all but the last are this.
const more_moves = 255

fn put_fixtures(edit encoder: Encoder, schedule: Schedule) {
  for fixture in schedule.fixtures {
    for player in fixture.players { encoder.put(coder.uniform(schedule.roster.size, player)) }
    if fixture.stops_after is some(moves) {
      encoder.put(coder.weighted(ending_weights, stopped_early))
      for _ in 0..moves / more_moves { encoder.put(coder.uniform(256, more_moves)) }
      encoder.put(coder.uniform(256, moves % more_moves))
    } else {
      encoder.put(coder.weighted(ending_weights, played_out))
    }
  }
}

fn read_fixtures(edit decoder: Decoder, count: Size, player_count: Size) -> List<Fixture> {
  var fixtures = List<Fixture>()
  for _ in 0..count {
    choices = coder.Total.of(player_count) else fail Refusal.malformed
    players: [Size; 2] = [decoder.read_uniform(choices), decoder.read_uniform(choices)]
    is_played_out = decoder.read_weighted(ending_weights) == played_out
    stops_after = if is_played_out { none } else { some(read_move_count(edit decoder)) }
    fixtures.push(Fixture { players, stops_after })
  }

  fixtures
}

fn read_move_count(edit decoder: Decoder) -> Size {
  var moves = 0
  loop {
    byte = decoder.read_uniform(256)
    moves += byte
    if byte != more_moves { return moves }
  }
}

fn checksum_of_matches(matches: [Match]) -> u32 {
  var checksum = u32(0), bytes = List<u8>()
  for played in matches {
    bytes.clear()
    for name in played.players { cursor.put_length_prefixed(edit bytes, name) }
    leb128.put(edit bytes, u64(played.moves.size))
    for move in played.moves { bytes.push(2 * move.pit + u8(Int(move.direction))) }
    checksum = crc.crc32(checksum, bytes)
  }

  checksum
}
