// Why unpacking an archive gives back the matches that were packed.
part of archive

// For an archive of which nothing is known.
fn no_contents() -> ProofOnly<Contents> { proof_only(Contents { names: [], records: [] }) }

// What a collection can hold.
pub spec fn Contents.is_valid(self) -> Bool {
  @names.size <= 1 << 48
    and @records.size <= Size.largest()
    and (every name in @names { record.is_valid_name(name) })
    and (every j in 0..@names.size {
      every i in 0..j { @names[i] != @names[j] }
    })
    and every each in @records {
      record.is_legal_play(each.moves)
        and each.players[0] < @names.size
        and each.players[1] < @names.size
    }
}

// `bytes` is what's between an archive's signature and its last checksum.
spec fn Contents.are_in(self, bytes: [u8]) -> Bool {
  @is_valid() and @header().is_prefix_of(bytes) and coder.encodes(bytes[@header().size..], @spans())
}

proof fn fixtures_only_grow(contents: Contents, count: Int) {
  require 0 <= count <= contents.records.size
  decreases contents.records.size - count
  claim contents.fixture_spans(count).is_prefix_of(contents.fixture_spans(contents.records.size))

  if count < contents.records.size { fixtures_only_grow(contents, count + 1) }
}

proof fn begins_with_prefix(message: [u8], spans: [Span], fewer: [Span]) {
  require coder.begins_with(message, spans), fewer.is_prefix_of(spans)
  claim coder.begins_with(message, fewer)

  coder.begins_with_fewer(message, spans, fewer.size)
}

proof fn fixture_is_next(contents: Contents, message: [u8], index: Int) {
  require coder.begins_with(message, contents.spans()), 0 <= index < contents.records.size
  claim coder.begins_with(message, contents.fixture_spans(index + 1))

  fixtures_only_grow(contents, index + 1)
  begins_with_prefix(message, contents.spans(), contents.fixture_spans(index + 1))
}

spec fn Contents.script(self, message: [u8], number: Int) -> Script {
  require 0 <= number * batch_size <= @records.size

  Script {
    message,
    before: @fixture_spans(@records.size),
    start: progress_after(@records, @names.size, number),
    batch: Batch { records: batch_of(@records, number), first: number * batch_size },
  }
}

// Where the replay is after the first few batches.
spec fn Contents.place(self, message: [u8], batches: Int) -> Place {
  require (batches - 1) * batch_size <= @records.size

  progress = progress_after(@records, @names.size, batches)
  Place {
    message,
    spans: @fixture_spans(@records.size) + spans_of(progress.coded),
    learned: progress.learned,
  }
}

proof fn batches_only_add(contents: Contents, batches: Int) {
  spec records = contents.records
  spec all = (records.size + batch_size - 1) / batch_size

  require 0 <= batches <= all
  decreases all - batches

  claim progress_after(records, contents.names.size, batches).coded
    .is_prefix_of(coded_moves_of(records, contents.names.size))

  if batches < all {
    batches_only_add(contents, batches + 1)
    script = contents.script([], batches)
    if coded_moves.longest(script.batch.records) > 0 {
      coded_moves.moves_only_grow(script.start, script.batch, 0, 0)
    }
  }
}

proof fn batch_is_next(contents: Contents, message: [u8], number: Int) {
  require contents.is_valid(), coder.begins_with(message, contents.spans())
  require 0 <= number * batch_size < contents.records.size

  spec script = contents.script(message, number)
  claim script.is_true(script.batch.records.map(fixture_of))
  claim script.place(script.start) == contents.place(message, number)
  claim script.place(script.end()) == contents.place(message, number + 1)

  batches_only_add(contents, number + 1)
  begins_with_prefix(message, contents.spans(), script.place(script.end()).spans)
}

spec fn is_roster_of(roster: [Size], matches: Collection, names: [[u8]]) -> Bool {
  matches.names() == names and roster.size == names.size and every i, index in roster { index == i }
}
