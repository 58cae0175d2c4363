// Lemmas about looking a key up in ordered spans.

part of contents

spec fn are_behind(spans: [Span], count: Int, key: Int) -> Bool {
  0 <= count <= spans.size and every at in 0..count { spans[at].keys.end <= key }
}

pub proof fn look_up(spans: [Span]) {
  require are_in_order(spans, 0, Int.max_value())
  claim every span in spans {
    every key in span.keys.start..span.keys.end { entry_in(spans, key) == span.entry_of(key) }
  }

  claim every key: Int {
    entry_in(spans, key) is none or any span in spans { span.keys.has(key) }
  }

  if not spans.is_empty() { look_up(spans[..spans.size - 1]) }
}

pub proof fn look_up_in_join(left: [Span], right: [Span], middle: Int, key: Int) {
  require every span in left { span.keys.start < span.keys.end <= middle }
  require every span in right { middle <= span.keys.start }
  claim entry_in(left + right, key) == entry_in(if key < middle { left } else { right }, key)

  if not right.is_empty() { look_up_in_join(left, right[..right.size - 1], middle, key) }
}

// Laying newer spans over just the ones in the middle is the same as laying them over all.
proof fn splice(
  left: [Span],
  middle: [Span],
  right: [Span],
  newer: [Span],
  laid: [Span],
  keys: KeyRange,
) {
  require 0 <= keys.start <= keys.end
  require are_in_order(left, 0, keys.start) and are_in_order(right, keys.end, Int.max_value())
  require are_in_order(middle, keys.start, keys.end)
    and are_in_order(newer, keys.start, keys.end)
    and are_in_order(laid, keys.start, keys.end)
  require every key in keys.start..keys.end {
    entry_in(laid, key) == (entry_in(newer, key) else entry_in(middle, key))
  }

  claim every key: Int {
    entry_in(left + laid + right, key)
      == (entry_in(newer, key) else entry_in(left + middle + right, key))
  } by {
    look_up(newer)
    look_up_in_join(left, middle, keys.start, key)
    look_up_in_join(left + middle, right, keys.end, key)
    look_up_in_join(left, laid, keys.start, key)
    look_up_in_join(left + laid, right, keys.end, key)
  }
}
