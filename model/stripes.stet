// Keys that recur at a fixed interval. Writes and deletions that run side by side leave values on
// such keys and tombstones between them, and a long run would need a span for each of its seconds.

part proofs/stripes

import ./keys { KeyRange }

// A key is on a stripe if `key % period` is in one of the ranges, which are in order.
pub data Stripes { period: Int, ranges: List<KeyRange> } where period > 0

pub spec fn Stripes.is_sound(self) -> Bool {
  (every range in @ranges { 0 <= range.start < range.end <= @period })
    and every j in 0..@ranges.size {
      every i in 0..j { @ranges[i].end <= @ranges[j].start }
    }
}

pub spec fn Stripes.has(self, key: Int) -> Bool {
  any range in @ranges { range.start <= key % @period < range.end }
}

// Returns how many of the keys are on a stripe.
pub fn Stripes.count_in(self, keys: KeyRange) -> Int {
  spec is_defined = @is_sound() and 0 <= keys.start <= keys.end
  claim if is_defined {
    result == range_list(keys.start, keys.end).count(key => @has(key))
  }

  claim if is_defined and (result == 0 or result == keys.end - keys.start) {
    every key in keys.start..keys.end { @has(key) == (result > 0) }
  }

  proof if is_defined {
    counts_each_key(self, keys.start, keys.end)
    all_or_none(self, keys.start, keys.end)
  }

  @count_below(keys.end) - @count_below(keys.start)
}

fn Stripes.count_below(self, key: Int) -> Int {
  claim if @is_sound() and key >= 0 { result == keys_below(@ranges, key / @period, key % @period) }

  (periods, rest) = (key / @period, key % @period)
  @ranges.sum(range => periods * range.width() + (rest - range.start).clamp(0, range.width()))
}

// Returns some keys at the start of `keys` that are all on a stripe, or all between two.
pub fn Stripes.first_stretch(self, keys: KeyRange) -> KeyRange {
  require keys.start < keys.end
  claim result.start == keys.start and keys.start < result.end <= keys.end
  claim if @is_sound() and keys.start >= 0 {
    every key in result.start..result.end { @has(key) == @has(keys.start) }
  }

  place = keys.start % @period
  edge = match @ranges.first_where(range => place < range.end) {
    some(range) => if place < range.start { range.start } else { range.end }
    none => @period
  }

  KeyRange(keys.start, keys.start + min(edge - place, keys.width()))
}
