// An arithmetic coder. A message is a number from 0 to 1, written in base 256, and each symbol
// narrows the interval that it lies in. Both ends keep a window of seven bytes on that number.
part intervals, proofs/coder

const window_bytes = 7
const full_width = 1 << (8 * window_bytes)
const last_byte_shift = 8 * (window_bytes - 1)
const min_width = 1 << last_byte_shift

type Width = Int where min_width <= it <= full_width

// With no more shares than this, each has a part of even the narrowest interval.
pub type Total = Int where 1 <= it <= min_width

// A symbol has `size` of `total` equally likely shares, from `start` on.
pub data Span { start: Size, size: Size, total: Total } where size > 0 and start + size <= total

// The span of one symbol among several that have these weights.
pub fn weighted(weights: [Int], symbol: Int) -> Span {
  proved require are_weights(weights) and 0 <= symbol < weights.size
  claim result == by_weight(weights, symbol)

  Span { start: weights[..symbol].sum(), size: weights[symbol], total: weights.sum() }
}

pub spec fn by_weight(weights: [Int], symbol: Int) -> Span {
  require are_weights(weights), 0 <= symbol < weights.size

  Span { start: weights[..symbol].sum(), size: weights[symbol], total: weights.sum() }
}

pub spec fn are_weights(weights: [Int]) -> Bool {
  weights.all(weight => weight >= 1) and 1 <= weights.sum() <= min_width
}

pub fn uniform(total: Total, symbol: Int) -> Span { Span { start: symbol, size: 1, total } }

pub fn Span.bits(self) -> F64 { (F64(@total) / F64(@size)).log2() }

data Part { offset: Int, width: Int }

// Returns the part of an interval that stands for a span. The last span gets what's left over by
// the division, so a certain symbol keeps the whole interval.
fn part_for(span: Span, width: Width) -> Part {
  claim result.offset >= 0 and result.width >= 1 and result.offset + result.width <= width
  claim if span.size == span.total { result.offset == 0 and result.width == width }

  step = width / span.total
  offset = step * span.start
  is_last = span.start + span.size == span.total
  Part { offset, width: if is_last { width - offset } else { step * span.size } }
}

// Returns the share that a point of an interval falls in.
fn share_at(point: Int, width: Width, total: Total) -> Int {
  min(point / (width / total), total - 1)
}

// The decoder chooses a span exactly when the message lies in the part that the encoder gives it.
pub proof fn both_ends_agree(span: Span, width: Width, point: Int) {
  require 0 <= point < width

  spec part = part_for(span, width)
  claim (span.start <= share_at(point, width, span.total) < span.start + span.size)
    == (part.offset <= point < part.offset + part.width)
}

// `spans` has the symbols so far, and `header` the bytes that come before the message.
pub type Encoder {
  bytes: List<u8>,
  low: Size = 0,
  width: Width = full_width,
  pub readonly header: ProofOnly<List<u8>>,
  pub readonly spans: ProofOnly<List<Span>> = proof_only([]),
}
  claim @low < full_width
  claim @header.is_prefix_of(@bytes)
  claim interval_of(@spans) == Interval {
    low: big_endian(@bytes[@header.size..]) * full_width + @low,
    width: @width,
    shifted: @bytes.size - @header.size,
  }
  // The message is less than 1, so no carry can reach the header.
  claim interval_of(@spans).low + @width <= pow256(@bytes.size - @header.size) * full_width

// A message with no header. Only tests call this.
pub fn Encoder.new() -> Encoder {
  claim result.header == [] and result.spans == []

  Encoder.after([])
}

// Adds the message to these bytes.
pub fn Encoder.after(take bytes: List<u8>) -> Encoder {
  claim result.header == bytes and result.spans == []

  Encoder { header: proof_only(bytes), bytes }
}

pub fn Encoder.put(edit self, span: Span) {
  claim @spans == old @spans + [span] and @header == old @header

  // A symbol that's certain costs nothing at all.
  claim if span.size == span.total {
    @bytes == old @bytes and @low == old @low and @width == old @width
  }

  part = part_for(span, @width)
  var low = add_with_carry(edit @bytes, @low, part.offset, proof_only(@header.size))
  var width = part.width
  while width < min_width {
    spec written = @bytes[@header.size..]

    invariant interval_of(@spans + [span])
      == widened(big_endian(written) * full_width + low, width, written.size)
    invariant big_endian(written) * full_width + low + width <= pow256(written.size) * full_width

    spec earlier = @bytes[@header.size..]
    @bytes.push(u8(low >> last_byte_shift))
    prove @bytes[@header.size..][..earlier.size] == earlier
    prove big_endian(@bytes[@header.size..]) == 256 * big_endian(earlier) + low / min_width
    low = (low % min_width) * 256
    width *= 256
  }

  @low = low
  @width = width
  @spans = proof_only(@spans + [span])
}

// One more byte is enough to name a point in the interval, as the decoder takes the rest as zeros.
pub fn Encoder.finish(take self) -> List<u8> {
  claim @header.is_prefix_of(result) and encodes(result[@header.size..], @spans)

  spec first = @header.size
  var bytes = take @bytes
  point = add_with_carry(edit bytes, @low, min_width - 1, proof_only(first))
  bytes.push(u8(point >> last_byte_shift))
  proof last_window(bytes[first..])

  bytes
}

// Adds to the window, and carries into the bytes that have left it, which are those from `first`
// on.
fn add_with_carry(edit bytes: [u8], window: Int, amount: Int, first: ProofOnly<Int>) -> Int {
  require 0 <= window < full_width, 0 <= amount < full_width
  proved require 0 <= first <= bytes.size
  proved require big_endian(bytes[first..]) * full_width + window + amount
    < pow256(bytes.size - first) * full_width
  claim 0 <= result < full_width and bytes[..first] == (old bytes)[..first]
  claim big_endian(bytes[first..]) * full_width + result
    == big_endian((old bytes)[first..]) * full_width + window + amount
  claim if window + amount < full_width { bytes == old bytes }
  claim never panics

  sum = window + amount
  if sum < full_width { return sum }

  proof if every byte in bytes[first..] { byte == 0xff } { all_ones(bytes[first..]) }
  at = bytes.find_last_where(byte => byte != 0xff) else panic("a message is less than 1")
  bytes[at] += 1
  bytes[at + 1..].fill(0)
  proof carry_adds_one((old bytes)[first..], bytes[first..], at - first)
  sum - full_width
}

// The message ended before its symbols did.
pub data Truncated {}

// `point` is how far the message is above the start of the interval, and `spans` has the symbols
// that have been read.
pub type Decoder {
  pub readonly bytes: [u8],
  next: Size,
  point: Size,
  width: Width,
  pub readonly spans: ProofOnly<List<Span>>,
}
  claim @point < @width and @next < @bytes.size + window_bytes
  claim interval_of(@spans) == Interval {
    low: leading(@bytes, @next) - @point,
    width: @width,
    shifted: @next - window_bytes,
  }

pub fn Decoder.new(bytes: [u8]) -> Decoder {
  claim succeeds == (bytes.size > 0)
  claim if succeeds { result.bytes == bytes and result.spans == [] }

  var point = 0
  for next in 0..window_bytes { point = 256 * point + byte_at(bytes, next) }

  Decoder { bytes, next: window_bytes, point, width: full_width, spans: proof_only([]) }
}

// Whether this is the message's next symbol.
pub spec fn Decoder.has_next(self, span: Span) -> Bool { begins_with(@bytes, @spans + [span]) }

// Each way of reading gives the message's next symbol, and only fails if there's none.

pub fn Decoder.read_uniform(edit self, total: Total) -> Int {
  claim @bytes == old @bytes
  claim if succeeds {
    0 <= result < total and @spans == old @spans + [uniform(total, result)]
  }

  claim every symbol in 0..total {
    if (old self).has_next(uniform(total, symbol)) { succeeds and result == symbol }
  }

  symbol = share_at(@point, @width, total)
  prove every other in 0..total {
    if @has_next(uniform(total, other)) { other == symbol }
  } by {
    next_has_the_share(self, uniform(total, other))
  }

  @consume(uniform(total, symbol))
  symbol
}

pub fn Decoder.read_weighted(edit self, weights: [Int]) -> Int {
  proved require are_weights(weights)
  claim @bytes == old @bytes
  claim if succeeds {
    0 <= result < weights.size and @spans == old @spans + [by_weight(weights, result)]
  }

  claim every symbol in 0..weights.size {
    if (old self).has_next(by_weight(weights, symbol)) { succeeds and result == symbol }
  }

  var shares_left = share_at(@point, @width, weights.sum()), symbol = 0
  while shares_left >= weights[symbol] {
    invariant 0 <= symbol <= weights.size and shares_left >= 0
    invariant shares_left + weights[..symbol].sum() == share_at(@point, @width, weights.sum())

    shares_left -= weights[symbol]
    symbol += 1
  }

  prove every other in 0..weights.size {
    if @has_next(by_weight(weights, other)) { other == symbol }
  } by {
    next_has_the_share(self, by_weight(weights, other))
  }

  @consume(weighted(weights, symbol))
  symbol
}

// Reads one of the symbols whose shares begin at `starts`, which ends with their total. It gives
// what `read_weighted` would, with one division fewer and no branch on the symbol.
pub inline fn Decoder.read_ranged(edit self, starts: [u32]) -> Int {
  proved require are_starts(starts)
  claim @bytes == old @bytes
  claim if succeeds {
    0 <= result < starts.size - 1 and @spans == old @spans + [ranged(starts, result)]
  }

  claim every symbol in 0..starts.size - 1 {
    if (old self).has_next(ranged(starts, symbol)) { succeeds and result == symbol }
  }

  total = Int(starts[starts.size - 1])
  step = @width / total
  spec share = share_at(@point, @width, total)
  var symbol = 0
  for i, start in starts[1..starts.size - 1] {
    invariant 0 <= symbol <= i and starts[symbol] <= share
    invariant symbol == i or share < starts[symbol + 1]

    // Multiplying a start tells what dividing the point would.
    prove (step * start <= @point) == (start <= share)
    symbol += Int(step * start <= @point)
  }

  prove every other in 0..starts.size - 1 {
    if @has_next(ranged(starts, other)) { other == symbol }
  } by {
    next_has_the_share(self, ranged(starts, other))
  }

  @consume(Span { start: starts[symbol], size: starts[symbol + 1] - starts[symbol], total })
  symbol
}

// There's at least one symbol, and each has some shares.
pub spec fn are_starts(starts: [u32]) -> Bool {
  starts.size >= 2 and starts[0] == 0 and every j in 0..starts.size {
    every i in 0..j { starts[i] < starts[j] }
  }
}

pub spec fn ranged(starts: [u32], symbol: Int) -> Span {
  require are_starts(starts), 0 <= symbol < starts.size - 1

  Span {
    start: starts[symbol],
    size: starts[symbol + 1] - starts[symbol],
    total: starts[starts.size - 1],
  }
}

// Whether the encoder would have written just these bytes' worth for the symbols read so far.
pub fn Decoder.is_at_end(self) -> Bool {
  claim result == encodes(@bytes, @spans)

  @next == @bytes.size + window_bytes - 1
}

inline fn Decoder.consume(edit self, span: Span) {
  proved require span.start <= share_at(@point, @width, span.total) < span.start + span.size
  claim @bytes == old @bytes
  claim succeeds == (old self).has_next(span)
  claim if succeeds { @spans == old @spans + [span] }

  // The point is in the part that the encoder gave this span.
  proof both_ends_agree(span, @width, @point)
  part = part_for(span, @width)
  var point = @point - part.offset, width = part.width, next = @next
  while width < min_width {
    invariant 0 <= point < width <= full_width and window_bytes <= next < @bytes.size + window_bytes
    invariant interval_of(@spans + [span])
      == widened(leading(@bytes, next) - point, width, next - window_bytes)

    point = 256 * point + byte_at(@bytes, next)
    width *= 256
    next += 1
  }

  (@point, @width, @next) = (point, width, next)
  @spans = proof_only(@spans + [span])
}

// A message's last byte is the first of a window, and the rest of that window is zeros.
inline fn byte_at(message: [u8], at: Size) -> Int {
  if at >= message.size + window_bytes - 1 { fail Truncated {} }
  if at < message.size { message[at] } else { 0 }
}

// Whatever is coded is read back: any number of symbols, each with its own odds, after any header.
pub fn reads_back(header: [u8], odds: [List<u32>], symbols: [Size]) -> Bool {
  proved require odds.size == symbols.size
  proved require every i, starts in odds { are_starts(starts) and symbols[i] < starts.size - 1 }
  claim succeeds and result

  var encoder = Encoder.after(header)
  for i, starts in odds {
    invariant encoder.header == header and encoder.spans.size == i
    invariant every k in 0..i { encoder.spans[k] == ranged(odds[k], symbols[k]) }

    start = starts[symbols[i]]
    encoder.put(Span {
      start,
      size: starts[symbols[i] + 1] - start,
      total: starts[starts.size - 1],
    })
  }

  spec sent = encoder.spans
  bytes = encoder.finish()
  var decoder = Decoder.new(bytes[header.size..])
  for i, starts in odds {
    invariant decoder.bytes == bytes[header.size..] and decoder.spans == sent[..i]

    proof comes_next(decoder, sent)
    if decoder.read_ranged(starts) != symbols[i] { return false }
  }

  bytes.starts_with(header) and decoder.is_at_end()
}
