// Why counting whole periods gives the same as counting key by key.

part of stripes

spec fn keys_below(ranges: [KeyRange], periods: Int, rest: Int) -> Int {
  ranges.sum(
    range => periods * (range.end - range.start) + max(min(rest, range.end) - range.start, 0)
  )
}

proof fn one_more_key(ranges: [KeyRange], periods: Int, rest: Int) {
  require every range in ranges { range.start < range.end }
  require every j in 0..ranges.size {
    every i in 0..j { ranges[i].end <= ranges[j].start }
  }

  claim keys_below(ranges, periods, rest + 1)
    == keys_below(ranges, periods, rest)
      + Int(any range in ranges { range.start <= rest < range.end })

  if not ranges.is_empty() { one_more_key(ranges[..ranges.size - 1], periods, rest) }
}

proof fn counts_each_key(stripes: Stripes, start: Int, end: Int) {
  require stripes.is_sound() and 0 <= start <= end
  decreases end - start

  spec period = stripes.period
  spec ranges = stripes.ranges
  claim keys_below(ranges, end / period, end % period)
      - keys_below(ranges, start / period, start % period)
    == range_list(start, end).count(key => stripes.has(key))

  if start < end {
    key = end - 1
    counts_each_key(stripes, start, key)
    one_more_key(ranges, key / period, key % period)
    prove keys_below(ranges, key / period, period) == keys_below(ranges, key / period + 1, 0)
  }
}

proof fn all_or_none(stripes: Stripes, start: Int, end: Int) {
  require start <= end
  decreases end - start

  spec count = range_list(start, end).count(key => stripes.has(key))
  claim if count == 0 or count == end - start {
    every key in start..end { stripes.has(key) == (count > 0) }
  }

  if start < end { all_or_none(stripes, start, end - 1) }
}
