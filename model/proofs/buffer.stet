// Why a key's last entry in the laps is the last that the buffer accepted for it.

part of buffer

// Whether each of its keys is that of the pattern's entry with the same number.
spec fn is_of(lap: Lap, pattern: Pattern, tally: Tally, offset: Int) -> Bool {
  pattern.order is :sequential
    and lap.source == tally.source
    and lap.action == pattern.action
    and lap.keys.is_valid()
    and lap.first_entry >= 0
    and lap.entry_at(lap.keys.end) <= tally.count
    and every key in lap.keys.start..lap.keys.end {
      key_at(pattern.keys, offset + lap.entry_at(key)) == key
    }
}

spec fn is_from(lap: Lap, tallies: Map<Pattern, Tally>, offsets: Map<Pattern, Int>) -> Bool {
  any pattern, tally in tallies { is_of(lap, pattern, tally, offsets.get(pattern) else 0) }
}

// Whether it has a source's entry for a key, or a later one of that source.
spec fn reaches(lap: Lap, source: Int, key: Int, number: Int) -> Bool {
  lap.source == source and lap.keys.start <= key < lap.keys.end and lap.entry_at(key) >= number
}

spec fn reach_all(laps: [Lap], pattern: Pattern, tally: Tally, offset: Int) -> Bool {
  pattern.order is :random or every number in 0..tally.count {
    any lap in laps {
      reaches(lap, tally.source, key_at(pattern.keys, offset + number), number)
    }
  }
}

spec fn are_laps_of(laps: [Lap], tallies: Map<Pattern, Tally>, offsets: Map<Pattern, Int>) -> Bool {
  (every lap in laps { is_from(lap, tallies, offsets) }) and every pattern, tally in tallies {
    reach_all(laps, pattern, tally, offsets.get(pattern) else 0)
  }
}

spec fn has_advanced(
  pattern: Pattern,
  tally: Tally?,
  offsets: Map<Pattern, Int>,
  earlier: Map<Pattern, Int>,
) -> Bool {
  pattern.order is :random
    or key_at(pattern.keys, offsets.get(pattern) else 0)
      == key_at(pattern.keys, (earlier.get(pattern) else 0) + (tally?.count else 0))
}

spec fn are_just(layers: [Layer], laps: [Lap]) -> Bool {
  layers.size == laps.size
    and every at in 0..laps.size { layers[at] is :swept(lap) and lap == laps[at] }
}

// Whether `entry` is that of some lap that has the key, or none if no lap does.
spec fn is_in_some(entry: Action?, key: Int, layers: [Layer]) -> Bool {
  action = entry
    else return every layer in layers { layer is :swept(lap) and not lap.keys.has(key) }
  any layer in layers {
    layer is :swept(lap) and lap.keys.has(key) and lap.action == action
  }
}

proof fn last_laps_have_last_entries(
  buffer: Buffer,
  laps: [Lap],
  timelines: Timelines,
  spans: [Span],
) {
  require buffer.is_all_sequential() and are_laps_of(laps, buffer.tallies, buffer.offsets)
  require timelines.batches() == buffer.history.batches()
  require every key: Int { is_last(entry_in(spans, key), key, laps, timelines) }
  claim every key: Int { buffer.is_last_entry(entry_in(spans, key), key) } by {
    prove every last in laps {
      if last.keys.has(key) and every lap in laps {
        not lap.keys.has(key) or lap.time_at(key, timelines) <= last.time_at(key, timelines)
      } {
        buffer.is_last_entry(last.action, key)
      }
    } by {
      lap_has_last_entry(buffer, laps, last, key)
    }
  }
}

spec fn time_in(lap: Lap, buffer: Buffer, key: Int) -> Int {
  time_of(buffer.history.batches(), lap.source, lap.entry_at(key))
}

proof fn lap_has_last_entry(buffer: Buffer, laps: [Lap], last: Lap, key: Int) {
  require buffer.is_all_sequential() and are_laps_of(laps, buffer.tallies, buffer.offsets)
  require laps.has(last) and last.keys.has(key)
  require every lap in laps {
    if lap.keys.has(key) { time_in(lap, buffer, key) <= time_in(last, buffer, key) }
  }

  claim buffer.is_last_entry(last.action, key)

  batches = buffer.history.batches()
  prove every pattern, tally in buffer.tallies {
    every number in 0..tally.count {
      if buffer.key_of(pattern, number) == key {
        time_of(batches, tally.source, number) <= time_in(last, buffer, key)
      }
    }
  } by {
    prove every lap in laps {
      if reaches(lap, tally.source, key, number) {
        time_of(batches, tally.source, number) <= time_in(lap, buffer, key)
      }
    } by {
      later_entries_come_later(batches, tally.source, number, lap.entry_at(key))
    }
  }
}

// If all the laps that have a key agree, it doesn't matter which was last.
proof fn any_laps_have_last_entries(buffer: Buffer, laps: [Lap], spans: [Span]) {
  require buffer.is_all_sequential() and are_laps_of(laps, buffer.tallies, buffer.offsets)
  require every key: Int {
    (every lap in laps { not lap.keys.has(key) or lap.action == entry_in(spans, key) })
      and (entry_in(spans, key) is none or any lap in laps { lap.keys.has(key) })
  }

  claim every key: Int { buffer.is_last_entry(entry_in(spans, key), key) } by {
    if entry_in(spans, key) is not none {
      lap_has_last_entry(buffer, laps, laps[latest(buffer, laps, key)], key)
    }
  }
}

// The position of the last lap to reach a key, or -1 if none does.
spec fn latest(buffer: Buffer, laps: [Lap], key: Int) -> Int {
  claim -1 <= result < laps.size and (result == -1 or laps[result].keys.has(key))
  claim every lap in laps {
    if lap.keys.has(key) {
      result >= 0 and time_in(lap, buffer, key) <= time_in(laps[result], buffer, key)
    }
  }

  lap = laps.last() else return -1
  best = latest(buffer, laps[..laps.size - 1], key)
  if lap.keys.has(key)
      and (best < 0 or time_in(lap, buffer, key) >= time_in(laps[best], buffer, key)) {
    laps.size - 1
  } else {
    best
  }
}
