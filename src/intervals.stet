// What a message means, in exact numbers of any size. The claims in src/coder.stet tie both ends to
// this, and none of it is ever run.
part of coder

// The messages that are left after some symbols. It's in units of the window's last byte, once
// `shifted` bytes have left the window.
spec data Interval { low: Int, width: Width, shifted: Int }

spec fn interval_of(spans: [Span]) -> Interval {
  claim result.low >= 0 and result.shifted >= 0

  last = spans.last() else return Interval { low: 0, width: full_width, shifted: 0 }
  interval_of(spans[..spans.size - 1]).narrowed(last)
}

spec fn Interval.narrowed(self, span: Span) -> Interval {
  part = part_for(span, @width)
  widened(@low + part.offset, part.width, @shifted)
}

// Moves the window on until the interval is wide enough to divide again.
spec fn widened(low: Int, width: Int, shifted: Int) -> Interval {
  require 1 <= width <= full_width
  decreases full_width - width
  claim result.shifted >= shifted and if low >= 0 { result.low >= 0 }

  if width >= min_width { return Interval { low, width, shifted } }
  widened(256 * low, 256 * width, shifted + 1)
}

// The number that a message's first bytes make, with zeros past its end.
spec fn leading(message: [u8], count: Int) -> Int {
  if count <= 0 { return 0 }
  256 * leading(message, count - 1)
    + if count <= message.size { Int(message[count - 1]) } else { 0 }
}

spec fn lies_in(message: [u8], low: Int, width: Int, shifted: Int) -> Bool {
  low <= leading(message, shifted + window_bytes) < low + width
}

// The message begins with these symbols, and is long enough to tell them.
pub spec fn begins_with(message: [u8], spans: [Span]) -> Bool {
  opaque

  interval = interval_of(spans)
  interval.shifted < message.size
    and lies_in(message, interval.low, interval.width, interval.shifted)
}

// It has these symbols, and no byte more than they take.
pub spec fn encodes(message: [u8], spans: [Span]) -> Bool {
  begins_with(message, spans) and message.size == interval_of(spans).shifted + 1
}
