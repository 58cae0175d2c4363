// Finds the last entry of each key that sequential streams both wrote and deleted in one buffer.

part proofs/laps

import ./contents { Span, Striped, append, are_certain, are_in_order, entry_in, look_up }
import ./history { Place, Timelines, order_repeats, stays_steady }
import ./keys { KeyRange }
import ./stripes { Stripes }
import ./workload { Action }

// Keys that one source's entries reached in order, starting with its entry number `first_entry`.
pub data Lap { source: Int, action: Action, keys: KeyRange, first_entry: Int }

// The batch that a lap is up to, which is kept since a thousand laps may share each key.
data Cursor { lap: Lap, time: Int = 0, batch_end: Int = 0 }

pub spec fn Lap.entry_at(self, key: Int) -> Int { @first_entry + key - @keys.start }

pub spec fn Lap.is_in(self, timelines: Timelines) -> Bool {
  0 <= @keys.start < @keys.end
    and @first_entry >= 0
    and @entry_at(@keys.end) <= timelines.count_of(@source)
}

pub spec fn Lap.time_at(self, key: Int, timelines: Timelines) -> Int {
  timelines.time(@source, @entry_at(key))
}

pub spec fn are_sorted(laps: [Lap]) -> Bool {
  every j in 0..laps.size {
    every i in 0..j { laps[i].keys.start <= laps[j].keys.start }
  }
}

// Whether `entry` is that of the last lap to reach the key, or none if no lap does.
pub spec fn is_last(entry: Action?, key: Int, laps: [Lap], timelines: Timelines) -> Bool {
  action = entry else return every lap in laps { not lap.keys.has(key) }
  any last in laps {
    last.keys.has(key) and last.action == action and every lap in laps {
      if lap.keys.has(key) { lap.time_at(key, timelines) <= last.time_at(key, timelines) }
    }
  }
}

// Whether some key has both a write and a deletion. The laps have to be in order of their starts.
pub fn are_contested(laps: [Lap]) -> Bool {
  proved require are_sorted(laps) and every lap in laps { lap.keys.is_valid() }
  claim result == any one in laps {
    any other in laps { one.action != other.action and one.keys.overlaps(other.keys) }
  }

  var written_to = 0, deleted_to = 0
  for at, lap in laps {
    invariant is_reach(written_to, laps[..at], :write) and is_reach(deleted_to, laps[..at], :delete)

    match lap.action {
      :write => written_to = max(written_to, lap.keys.end)
      :delete => deleted_to = max(deleted_to, lap.keys.end)
    }

    if lap.keys.start < min(written_to, deleted_to) { return true }
  }

  false
}

// Returns the last entry of every key in the laps, which have to be in order of their starts.
pub fn last_entries(laps: [Lap], timelines: Timelines) -> List<Span> {
  proved require are_sorted(laps) and every lap in laps { lap.is_in(timelines) }
  claim are_certain(result) and are_in_order(result, 0, Int.max_value())
  claim every key: Int { is_last(entry_in(result, key), key, laps, timelines) }

  var spans = List<Span>(), cursors = List<Cursor>(), next = 0, key = 0
  loop {
    invariant key >= 0 and are_certain(spans) and are_in_order(spans, 0, key)
    invariant every k: Int {
      if k < key { is_last(entry_in(spans, k), k, laps, timelines) }
    }

    invariant are_following(cursors, laps, next, key, timelines)

    cursors.retain(cursor => cursor.lap.keys.end > key)
    if cursors.is_empty() { key = laps.get(next)?.keys.start else return spans }

    while laps.get(next) is some(lap) and lap.keys.start == key {
      invariant are_following(cursors, laps, next, key, timelines)
      invariant not cursors.is_empty() or laps.get(next)?.keys.start == key

      cursors.push(Cursor { lap })
      next += 1
    }

    limit = laps.get(next)?.keys.start else Int.max_value()
    keys = KeyRange(key, limit)
    spec earlier = cursors
    span =
      repeating_from(keys, edit cursors, timelines) else newest_from(keys, edit cursors, timelines)
    prove every k in key..span.keys.end { is_last(span.entry_of(k), k, laps, timelines) } by {
      cursors_decide(earlier, laps, next, key, k, span.entry_of(k), timelines)
    }

    key = span.keys.end
    append(edit spans, span)
  }
}

// Returns the last entries at the start of `keys`, as far as any batch ends. All of the cursors'
// laps have the first of those keys, and no other lap has any.
fn newest_from(keys: KeyRange, edit cursors: [Cursor], timelines: Timelines) -> Span {
  proved require keys.start < keys.end and are_at(cursors, keys.start, timelines)
  claim laps_of(cursors) == laps_of(old cursors) and are_at(cursors, keys.start, timelines)
  claim result.striped is none and begins(result, keys, laps_of(cursors), timelines)

  var end = keys.end, time = -1, action = Action.write
  spec var newest = -1
  for at, edit cursor in cursors {
    invariant are_at(cursors, keys.start, timelines) and laps_of(cursors) == laps_of(old cursors)
    invariant every i in 0..at { end <= cursors[i].batch_end and cursors[i].time <= time }
    invariant if at == 0 {
      time == -1
    } else {
      0 <= newest < at and cursors[newest].time == time and cursors[newest].lap.action == action
    }

    if cursor.batch_end <= keys.start { cursor.move_to(keys.start, timelines) }
    end = min(end, cursor.batch_end)
    if cursor.time > time {
      (time, action) = (cursor.time, cursor.lap.action)
      spec newest = at
    }
  }

  prove every key in keys.start..end { is_last(action, key, laps_of(cursors), timelines) } by {
    prove every i, lap in laps_of(cursors) {
      lap.keys.has(key) and lap.time_at(key, timelines) == cursors[i].time
    }

    prove laps_of(cursors)[newest].time_at(key, timelines) == time
  }

  Span { keys: KeyRange(keys.start, end), mix: action.mix(1.0) }
}

// Like `newest_from`, but goes as far as the laps all keep to one rate, since each second's keys
// then end up like those of the second before. Returns none if that's less than two seconds' keys.
fn repeating_from(keys: KeyRange, edit cursors: [Cursor], timelines: Timelines) -> Span? {
  proved require keys.start < keys.end and are_at(cursors, keys.start, timelines)
  claim laps_of(cursors) == laps_of(old cursors)
  claim match result {
    some(span) => begins(span, keys, laps_of(cursors), timelines)
      and every cursor in cursors { cursor.is_right_from(span.keys.end, timelines) }
    none => are_at(cursors, keys.start, timelines)
  }

  period = cursors[0].lap.place_of(keys.start, timelines).per_second
  var width = keys.width()
  spec laps = laps_of(cursors)
  for at, Cursor { lap, .. } in cursors {
    invariant 0 < width <= keys.end - keys.start and (at == 0 or width >= 2 * period > 0)
    invariant every i in 0..at { laps[i].is_steady(keys.start, width, period, timelines) }

    spec wider = width
    place = lap.place_of(keys.start, timelines)
    width = min(width, min(place.left_in_period, lap.keys.end - keys.start))
    if place.per_second != period or width < 2 * period { return none }
    proof stays_steady(
      timelines,
      lap.source,
      lap.entry_at(keys.start),
      lap.entry_at(keys.start) + place.left_in_period,
      lap.entry_at(keys.start) + width,
      period,
    )
    prove every i in 0..at { laps[i].is_steady(keys.start, width, period, timelines) } by {
      entry = laps[i].entry_at(keys.start)
      stays_steady(timelines, laps[i].source, entry, entry + wider, entry + width, period)
    }
  }

  // Stripes are counted from multiples of their period, and this width has room for a whole one.
  start = keys.start.round_up(period)
  var sample = List<Span>(), key = start
  while key < start + period {
    invariant start <= key <= start + period
      and laps_of(cursors) == laps
      and are_at(cursors, key, timelines)
    invariant are_certain(sample)
      and are_in_order(sample, start, key)
      and every piece in sample { piece.striped is none }
    invariant every k in start..key { is_last(entry_in(sample, k), k, laps, timelines) }

    span = newest_from(KeyRange(key, start + period), edit cursors, timelines)
    key = span.keys.end
    append(edit sample, span)
  }

  steady = KeyRange(keys.start, keys.start + width)
  prove every k in steady.start..steady.end {
    is_last(entry_in(sample, start + k % period), k, laps, timelines)
  } by {
    last_repeats(
      entry_in(sample, start + k % period),
      start + k % period,
      k,
      laps,
      steady,
      period,
      timelines,
    )
  }

  proof look_up(sample)
  prove every k in start..start + period { entry_in(sample, k) is not none }
  if sample is [only] { return only.on(steady) }

  written = sample.filter(span => span.mix.values > 0.0)
  ranges = written.map(span => KeyRange(span.keys.start - start, span.keys.end - start))
  striped = Striped { stripes: Stripes { period, ranges }, mix: Action.write.mix(1.0) }
  prove striped.stripes.is_sound()
  prove every k in steady.start..steady.end {
    striped.stripes.has(k) == (entry_in(sample, start + k % period) == Action.write)
  }

  Span { keys: steady, mix: Action.delete.mix(1.0), striped: Frozen.of(striped) }
}

fn Cursor.move_to(edit self, key: Int, timelines: Timelines) {
  proved require @lap.is_in(timelines) and @lap.keys.has(key)
  claim @lap == old @lap and @batch_end > key and @is_right_from(key, timelines)

  place = @lap.place_of(key, timelines)
  @time = place.time
  @batch_end = key + min(place.left_in_batch, @lap.keys.end - key)
}

fn Lap.place_of(self, key: Int, timelines: Timelines) -> Place {
  timelines.place_of(@source, @first_entry + (key - @keys.start))
}
