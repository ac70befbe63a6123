// Exactly what an archive of some matches is. Packing is proved to write this, and unpacking to
// read it. None of it is ever run.
part of archive

pub spec data Contents { names: List<List<u8>>, records: List<Record> }

pub spec fn contents_of(matches: Collection) -> Contents {
  Contents { names: matches.names(), records: matches.records }
}

pub spec fn is_archive_of(archive: [u8], contents: Contents) -> Bool {
  opening = signature + contents.header()
  is_intact(archive)
    and opening.size <= archive.size - 4
    and opening.is_prefix_of(archive)
    and coder.encodes(archive[opening.size..archive.size - 4], contents.spans())
}

spec fn is_intact(archive: [u8]) -> Bool {
  archive.size >= 8
    and archive.le32(archive.size - 4) == crc.crc32_of(0, archive[..archive.size - 4])
}

spec fn Contents.header(self) -> [u8] {
  [version]
    + leb128.encoding(@names.size)
    + @names.flat_map(prefixed)
    + leb128.encoding(@records.size)
    + little_endian(@checksum((@records.size + batch_size - 1) / batch_size))
}

spec fn prefixed(name: [u8]) -> [u8] { leb128.encoding(name.size) + name }

spec fn little_endian(number: u32) -> [u8] {
  [u8.wrap(number), u8.wrap(number >> 8), u8.wrap(number >> 16), u8.wrap(number >> 24)]
}

// The checksum of the matches in the first few batches.
spec fn Contents.checksum(self, batches: Int) -> u32 {
  require (batches - 1) * batch_size <= @records.size

  if batches <= 0 { return 0 }
  crc.crc32_of(@checksum(batches - 1), checked(batch_of(@records, batches - 1), @names))
}

spec fn checked(records: [Record], names: [[u8]]) -> [u8] {
  last = records.last() else return []
  checked(records[..records.size - 1], names)
    + prefixed(last.named(names).first)
    + prefixed(last.named(names).second)
    + leb128.encoding(last.moves.size)
    + last.moves.map(move => move.code())
}

spec fn Contents.spans(self) -> [Span] {
  @fixture_spans(@records.size) + spans_of(coded_moves_of(@records, @names.size))
}

// The symbols of the first few fixtures.
spec fn Contents.fixture_spans(self, count: Int) -> [Span] {
  require count <= @records.size

  if count <= 0 { return [] }
  @fixture_spans(count - 1) + spans_for(fixture_of(@records[count - 1]), @names.size)
}

spec fn spans_for(fixture: Fixture, player_count: Int) -> [Span] {
  players = [one_of(player_count, fixture.players[0]), one_of(player_count, fixture.players[1])]
  moves = fixture.stops_after else return players + [Span { start: 0, size: 15, total: 16 }]
  players + [Span { start: 15, size: 1, total: 16 }] + count_spans(moves)
}

spec fn count_spans(moves: Int) -> [Span] {
  if moves < 255 { [one_of(256, moves)] } else { [one_of(256, 255)] + count_spans(moves - 255) }
}

// A symbol that's out of range can't be in an archive, so it doesn't matter what it's given here.
spec fn one_of(count: Int, symbol: Int) -> Span {
  total = coder.Total.of(count) else 1
  Span { start: if 0 <= symbol < total { symbol } else { 0 }, size: 1, total }
}
