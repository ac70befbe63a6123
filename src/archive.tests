import tasks
import ./examples { Plans, alone, archive_of, collect, random_match }
import ./notation
import ./plain
import ./record { Match }
import ./samples

fn small_archive() -> List<u8> { archive_of("Ada | Zoë | 5> 3< 1>\nZoë | Ada |") }

// Changes an archive as a forger would, and gives it a checksum that passes.
fn forged(archive: [u8], change: fn(edit List<u8>)) -> List<u8> {
  var bytes = copy archive[..archive.size - checksum_size]
  change(edit bytes)
  sealed(bytes)
}

test "unpacking restores every match" (plans: Plans) {
  matches = collect(plans)
  expect unpack(pack(matches).bytes) == matches
}

test "it restores more matches than one batch holds" {
  matches = notation.parse("{"A | B |\n".repeat(1023)}B | C | 1> 7<\nC | A | 4< 2> 2>")
  expect unpack(pack(matches).bytes) == matches
}

test "a fixture can stop after any number of moves" {
  fixtures = [0, 1, 254, 255, 256, 510, 9000].map(moves => {
    Fixture { players: [0, 0], stops_after: moves }
  })

  var encoder = Encoder.new()
  for fixture in fixtures { put_fixture(edit encoder, fixture, 1) }
  bytes = encoder.finish()
  var decoder = Decoder.new(bytes)
  for fixture in fixtures {
    expect read_fixture(edit decoder, 1, proof_only(some(fixture))) == fixture
  }
}

test "even one sensible match takes fewer bits than equal odds would" {
  for number in 0..5 {
    packed = pack(samples.generate(1, number, 1))
    expect packed.move_bits < packed.uniform_bits
  }
}

test "the summary's bits are the sum of each move's" (plans: Plans) {
  seen = plain.observations(collect(plans))
  packed = pack(collect(plans))
  move_bits = seen.sum(each => coder.weighted(each.weights, each.rank).bits())
  expect (packed.move_bits - move_bits).abs() < 1e-9
  expect (packed.uniform_bits - seen.sum(each => F64(each.moves.size).log2())).abs() < 1e-9
}

test "a forced move costs nothing" {
  moves = random_match(1).moves
  var played = Match.new([0, 1]), forced = 0
  for move in moves {
    before = played
    played.play(move)
    if before.position.legal_moves().size > 1 { continue }
    expect pack(alone(played)).move_bits == pack(alone(before)).move_bits
    forced += 1
  }

  expect forced > 0
}

test "a flipped bit is refused, wherever it is" {
  archive = small_archive()
  for bit in 0..8 * archive.size {
    var damaged = copy archive
    damaged[bit / 8] ^= u8(1) << (bit % 8)
    if bit / 8 < signature.size {
      expect unpack(damaged) fails :not_an_archive
    } else {
      expect unpack(damaged) fails :bad_checksum
    }
  }
}

test "an archive that's cut short or added to is refused" {
  archive = small_archive()
  for size in 0..signature.size { expect unpack(archive[..size]) fails :not_an_archive }
  for size in signature.size..archive.size { expect unpack(archive[..size]) fails :bad_checksum }
  expect unpack(archive + archive) fails :bad_checksum
}

test "a forged archive is refused for what's wrong with it" {
  archive = small_archive()
  expect unpack(forged(archive, (edit bytes) => bytes[4] = 2)) fails :unknown_version
  expect unpack(forged(archive, (edit bytes) => bytes[8] = '\n')) fails :malformed
  expect unpack(forged(archive, (edit bytes) => bytes[8] = 'v')) fails :wrong_matches
  expect unpack(forged(archive, (edit bytes) => bytes.push(0))) fails :malformed
}

test "an archive that lists a name twice has one player of that name" {
  twice = notation.parse("A | A | 5> 3<")
  archive = forged(archive_of("A | B | 5> 3<"), (edit bytes) => {
    bytes[9] = 'A'
    bytes.store_le32(11, checksum_of_matches(twice))
  })

  expect unpack(archive) == twice
}

test "a huge count with nothing behind it is refused at once" {
  huge: List<u8> = [0xff, 0xff, 0xff, 0xff, 0xff, 0xff, 0x7f]
  roster = each(copy huge, [0], [1, 1, 'A'])
  expect unpack(sealed(concat([signature, [version], roster, huge, "12345678"]))) fails :malformed
}

test "a long name isn't held once for each match that has it" {
  var matches = Collection.new()
  player = matches.enrol(Name("A".repeat(10_000)))
  for _ in 0..1000 { matches.add(Match.new([player, player])) }
  archive = pack(matches).bytes
  expect tasks.isolated(tasks.Limits { memory: 4 << 20 }, () => unpack(archive).size) == 1000
}

test "a forged byte never gives other matches" (at: u8, byte: u8) {
  archive = small_archive()
  changed = forged(archive, (edit bytes) => bytes[Int(at) % bytes.size] = byte)
  matches = unpack(changed) catch _ { return }
  expect matches == unpack(archive)
}

const saved_matches: [u8] = embed "golden/version_1.txt"
const saved_archive: [u8] = embed "golden/version_1.hwa"

// If this fails, the engine, the model or the coder has changed, and people's archives won't open.
// Don't make the files again. Undo the change, or give it a new version.
test "an archive from the first release still unpacks, and packs the same" {
  matches = notation.parse(saved_matches)
  expect unpack(saved_archive) == matches
  expect pack(matches).bytes == saved_archive
}

test "a forged message of any bytes is refused" (count: u8, message: List<u8>) {
  header = concat([signature, [version, 2, 1, 'A', 1, 'B', count % 4], "none"])
  expect unpack(sealed(header + message)) fails :malformed | :wrong_matches
}
