// Keys that recur at a fixed interval. Writes and deletions that run side by side leave values on
// such keys and tombstones between them, and a long run would need a span for each of its seconds.

import ./keys { KeyRange }

// A key is on a stripe if `key % period` is in one of the ranges, which are in order.
pub data Stripes { period: Int, ranges: List<KeyRange> } where period > 0

// Returns how many of the keys are on a stripe.
pub fn Stripes.count_in(self, keys: KeyRange) -> Int {
  @count_below(keys.end) - @count_below(keys.start)
}

fn Stripes.count_below(self, key: Int) -> Int {
  (periods, rest) = (key / @period, key % @period)
  @ranges.sum(range => periods * range.width() + (rest - range.start).clamp(0, range.width()))
}

// Returns some keys at the start of `keys` that are all on a stripe, or all between two.
pub fn Stripes.first_stretch(self, keys: KeyRange) -> KeyRange {
  require keys.start < keys.end
  claim result.start == keys.start and keys.start < result.end <= keys.end

  place = keys.start % @period
  edge = match @ranges.first_where(range => place < range.end) {
    some(range) => if place < range.start { range.start } else { range.end }
    none => @period
  }

  KeyRange(keys.start, keys.start + min(edge - place, keys.width()))
}
