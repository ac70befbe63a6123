// An arithmetic coder. A message is a number from 0 to 1, written in base 256, and each symbol
// narrows the interval that it lies in. Both ends keep a window of seven bytes on that number.

const window_bytes = 7
const full_width = 1 << (8 * window_bytes)
const last_byte_shift = 8 * (window_bytes - 1)
const min_width = 1 << last_byte_shift

type Width = Int where min_width <= it <= full_width

// With no more shares than this, each has a part of even the narrowest interval.
pub type Total = Int where 1 <= it <= min_width

// A symbol has `size` of `total` equally likely shares, from `start` on.
pub data Span { start: Size, size: Size, total: Total } where size > 0 and start + size <= total

// The span of one symbol among several that have these weights.
pub fn weighted(weights: [Int], symbol: Int) -> Span {
  Span { start: weights[..symbol].sum(), size: weights[symbol], total: weights.sum() }
}

pub fn uniform(total: Total, symbol: Int) -> Span { Span { start: symbol, size: 1, total } }

pub fn Span.bits(self) -> F64 { (F64(@total) / F64(@size)).log2() }

data Part { offset: Int, width: Int }

// Returns the part of an interval that stands for a span. The last span gets what's left over by
// the division, so a certain symbol keeps the whole interval.
fn part_for(span: Span, width: Width) -> Part {
  claim result.offset >= 0 and result.width >= 1 and result.offset + result.width <= width
  claim if span.size == span.total { result.offset == 0 and result.width == width }

  step = width / span.total
  offset = step * span.start
  is_last = span.start + span.size == span.total
  Part { offset, width: if is_last { width - offset } else { step * span.size } }
}

// Returns the share that a point of an interval falls in.
fn share_at(point: Int, width: Width, total: Total) -> Int {
  min(point / (width / total), total - 1)
}

// The decoder picks a span exactly when the message lies in the part that the encoder gives it.
pub proof fn both_ends_agree(span: Span, width: Width, point: Int) {
  require 0 <= point < width

  spec part = part_for(span, width)
  claim (span.start <= share_at(point, width, span.total) < span.start + span.size)
    == (part.offset <= point < part.offset + part.width)
}

pub type Encoder { bytes: List<u8> = [], low: Size = 0, width: Width = full_width }
  claim @low < full_width

pub fn Encoder.new() -> Encoder { Encoder {} }

// Adds the message to these bytes. It's less than 1, so no carry can reach them.
pub fn Encoder.after(take bytes: List<u8>) -> Encoder { Encoder { bytes } }

pub fn Encoder.put(edit self, span: Span) {
  // A symbol that's certain costs nothing at all.
  claim if span.size == span.total { identical(self, old self) }

  part = part_for(span, @width)
  var low = add_with_carry(edit @bytes, @low, part.offset), width = part.width
  while width < min_width {
    @bytes.push(u8(low >> last_byte_shift))
    low = (low % min_width) * 256
    width *= 256
  }

  @low = low
  @width = width
}

// One more byte is enough to name a point in the interval, as the decoder takes the rest as zeros.
pub fn Encoder.finish(take self) -> List<u8> {
  var bytes = take @bytes
  point = add_with_carry(edit bytes, @low, min_width - 1)
  bytes.push(u8(point >> last_byte_shift))
  bytes
}

// Adds to the window, and carries into the bytes that have left it.
fn add_with_carry(edit bytes: [u8], window: Int, amount: Int) -> Int {
  require 0 <= window < full_width, 0 <= amount < full_width

  sum = window + amount
  if sum < full_width { return sum }

  at = bytes.find_last_where(byte => byte != 0xff) else panic("a message is less than 1")
  bytes[at] += 1
  bytes[at + 1..].fill(0)
  sum - full_width
}

// The message ended before its symbols did.
pub data Truncated {}

// `point` is how far the message is above the start of the interval.
pub type Decoder { bytes: [u8], next: Size, point: Size, width: Width }

pub fn Decoder.new(bytes: [u8]) -> Decoder {
  var decoder = Decoder { bytes, next: 0, point: 0, width: full_width }
  for _ in 0..window_bytes { decoder.shift_in_byte() }
  decoder
}

pub fn Decoder.read_uniform(edit self, total: Total) -> Int {
  symbol = share_at(@point, @width, total)
  @consume(uniform(total, symbol))
  symbol
}

pub fn Decoder.read_weighted(edit self, weights: [Int]) -> Int {
  var shares_left = share_at(@point, @width, weights.sum()), symbol = 0
  while shares_left >= weights[symbol] {
    shares_left -= weights[symbol]
    symbol += 1
  }

  @consume(weighted(weights, symbol))
  symbol
}

// Reads one of the symbols whose shares begin at `starts`, which ends with their total. It gives
// what `read_weighted` would, with one division fewer and no branch on the symbol.
pub inline fn Decoder.read_ranged(edit self, starts: [u32]) -> Int {
  total = Int(starts[starts.size - 1])
  step = @width / total
  var symbol = 0
  for start in starts[1..starts.size - 1] { symbol += Int(step * start <= @point) }
  @consume(Span { start: starts[symbol], size: starts[symbol + 1] - starts[symbol], total })
  symbol
}

// Whether the encoder would have written just these bytes' worth for the symbols read so far.
pub fn Decoder.is_at_end(self) -> Bool { @next == @bytes.size + window_bytes - 1 }

inline fn Decoder.consume(edit self, span: Span) {
  part = part_for(span, @width)
  @point -= part.offset
  var width = part.width
  while width < min_width {
    @shift_in_byte()
    width *= 256
  }

  @width = width
}

// A message's last byte is the first of a window, and the rest of that window is zeros.
fn Decoder.shift_in_byte(edit self) {
  if @next >= @bytes.size + window_bytes - 1 { fail Truncated {} }
  @point = @point * 256 + if @next < @bytes.size { Int(@bytes[@next]) } else { 0 }
  @next += 1
}
