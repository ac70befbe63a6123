// Why carries, shifts and the last byte leave a message inside its interval.
part of coder

// A message is in an interval just if it's in the same one with the window moved on.
proof fn widening_keeps_messages(message: [u8], low: Int, width: Int, shifted: Int) {
  require 1 <= width <= full_width, shifted >= 0
  decreases full_width - width

  spec wide = widened(low, width, shifted)
  claim lies_in(message, wide.low, wide.width, wide.shifted)
    == lies_in(message, low, width, shifted)

  if width < min_width {
    widening_keeps_messages(message, 256 * low, 256 * width, shifted + 1)
  }
}

proof fn one_more(message: [u8], spans: [Span], span: Span) {
  spec interval = interval_of(spans)
  spec part = part_for(span, interval.width)
  claim interval_of(spans + [span]) == interval.narrowed(span)
  claim begins_with(message, spans + [span])
    == (interval.narrowed(span).shifted < message.size
      and lies_in(message, interval.low + part.offset, part.width, interval.shifted))

  widening_keeps_messages(message, interval.low + part.offset, part.width, interval.shifted)
}

// A message that begins with some symbols begins with any fewer of them.
pub proof fn begins_with_fewer(message: [u8], spans: [Span], count: Int) {
  require begins_with(message, spans), 0 <= count <= spans.size
  decreases spans.size
  claim begins_with(message, spans[..count])

  if count < spans.size {
    earlier = spans[..spans.size - 1]
    one_more(message, earlier, spans[spans.size - 1])
    begins_with_fewer(message, earlier, count)
  }
}

// The decoder takes the rest of the last window as zeros.
proof fn last_window(message: [u8]) {
  claim leading(message, message.size + window_bytes - 1) == big_endian(message) * min_width
}

// Adding 1 turns the last run of 0xff to zeros, and raises the byte before it.
proof fn carry_adds_one(before: [u8], after: [u8], at: Int) {
  require before.size == after.size, 0 <= at < before.size
  require after[..at] == before[..at], after[at] == before[at] + 1
  require every i in at + 1..before.size { before[i] == 0xff and after[i] == 0 }
  claim big_endian(after) == big_endian(before) + 1

  last = before.size - 1
  if at < last { carry_adds_one(before[..last], after[..last], at) }
}

proof fn all_ones(bytes: [u8]) {
  require every byte in bytes { byte == 0xff }
  claim big_endian(bytes) + 1 == pow256(bytes.size)
}

proof fn next_has_the_share(decoder: Decoder, span: Span) {
  claim if decoder.has_next(span) {
    span.start <= share_at(decoder.point, decoder.width, span.total) < span.start + span.size
  }

  one_more(decoder.bytes, decoder.spans, span)
  both_ends_agree(span, decoder.width, decoder.point)
}

// A decoder that has read the first of a message's symbols is at the one after them.
pub proof fn comes_next(decoder: Decoder, sent: [Span]) {
  spec count = decoder.spans.size

  require begins_with(decoder.bytes, sent), count < sent.size, decoder.spans == sent[..count]

  claim decoder.has_next(sent[count]) and decoder.spans + [sent[count]] == sent[..=count]

  begins_with_fewer(decoder.bytes, sent, count + 1)
}
