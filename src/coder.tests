import random

type Weight = Int where 1 <= it <= 1 << 40
type Weights = List<Weight> where 1 <= it.size <= 14
data Choice { weights: Weights, draw: u8 }

fn Choice.plain_weights(self) -> List<Int> { @weights.map(weight => Int(weight)) }
fn Choice.symbol(self) -> Int { Int(@draw) % @weights.size }

fn Decoder.state(self) -> (Int, Int, Int) { (@next, @point, @width) }

fn encode(spans: [Span]) -> List<u8> {
  var encoder = Encoder.new()
  for span in spans { encoder.put(span) }
  encoder.finish()
}

test "symbols read back the same, and take no more room than they should" (choices: List<Choice>) {
  spans = choices.map(choice => weighted(choice.plain_weights(), choice.symbol()))
  bytes = encode(spans)
  expect F64(bytes.size) <= spans.sum(span => span.bits() + 0.1) / 8.0 + 1.0

  var decoder = Decoder.new(bytes)
  for choice in choices {
    expect decoder.read_weighted(choice.plain_weights()) == choice.symbol()
  }

  expect decoder.is_at_end()
}

test "a symbol reads the same by its range as by its weight" (
  bytes: List<u8>,
  choices: List<Choice>,
) {
  message = bytes + List.filled(8 * choices.size + 1, u8(0xff))
  var by_weight = Decoder.new(message), by_range = Decoder.new(message)
  for choice in choices {
    weights = choice.weights.map(weight => 1 + weight % (1 << 27))
    starts = List.filled_by(weights.size + 1, i => u32(weights[..i].sum()))
    expect by_range.read_ranged(starts) == by_weight.read_weighted(weights)
    expect by_range.state() == by_weight.state()
  }
}

test "a long message of small alphabets reads back the same" (seed: u32) {
  var rng = random.new(seed)
  spans = List.filled_by(2000, _ => {
    total = rng.between(1, 14)
    uniform(total, rng.below(total))
  })

  bytes = encode(spans)
  var decoder = Decoder.new(bytes)
  for span in spans { expect decoder.read_uniform(span.total) == span.start }
  expect decoder.is_at_end()
}

test "a carry runs back through many bytes" {
  // The symbols that one half decodes to close in on it from below, so they're written as 7f ff ff…
  half = concat([[u8(0x80)], List.filled(40, u8(0))])
  var decoder = Decoder.new(half), encoder = Encoder.new()
  for _ in 0..100 { encoder.put(uniform(3, decoder.read_uniform(3))) }
  expect encoder.bytes[..10] == concat([[u8(0x7f)], List.filled(9, u8(0xff))])

  // The top of that interval is above one half.
  encoder.put(uniform(1000, 999))
  expect encoder.finish()[..10] == half[..10]
}

test "the largest alphabet works at both of its ends" {
  symbols = [0, min_width - 1, 1, min_width - 1, min_width - 2, 0]
  bytes = encode(symbols.map(symbol => uniform(min_width, symbol)))
  var decoder = Decoder.new(bytes)
  for symbol in symbols { expect decoder.read_uniform(min_width) == symbol }
}

fn read_symbols(bytes: [u8], count: Int) {
  var decoder = Decoder.new(bytes)
  for _ in 0..count { _ = decoder.read_weighted([1, 1, 1]) }
}

test "any bytes decode to some symbols, until they run out" (bytes: List<u8>) {
  expect read_symbols(bytes, 8 * bytes.size) fails Truncated {}
}
