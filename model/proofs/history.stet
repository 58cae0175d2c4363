// Why the periods and stints give the same times as a plain list of every batch.

part of history

spec fn repeated(batches: [Batch], times: Int) -> [Batch] {
  claim result.size == batches.size * max(times, 0)

  if times <= 0 { [] } else { repeated(batches, times - 1) + batches }
}

spec fn in_full(periods: [Period]) -> [Batch] {
  period = periods.last() else return []
  in_full(periods[..periods.size - 1]) + repeated(period.batches, period.seconds)
}

spec fn is_steady_in(
  periods: [Period],
  source: Int,
  start: Int,
  end: Int,
  per_second: Int,
) -> Bool {
  period = periods.last() else return false
  earlier = periods[..periods.size - 1]
  before = count_in(in_full(earlier), source)
  if start < before { return is_steady_in(earlier, source, start, end, per_second) }
  per_second == count_in(period.batches, source)
    and start < end <= before + per_second * period.seconds
}

// Whether there's a turn for each of a source's batches, in a second that begins at `start`.
spec fn are_turns_of(turns: [Turn], batches: [Batch], source: Int, start: Int) -> Bool {
  batch = batches.last() else return turns.is_empty()
  earlier = batches[..batches.size - 1]
  if batch.source != source { return are_turns_of(turns, earlier, source, start) }
  turn = turns.last() else return false
  turn.time == start + earlier.size
    and turn.end == count_in(batches, source)
    and are_turns_of(turns[..turns.size - 1], earlier, source, start)
}

// Whether there's a stint for each period that a source has entries in.
spec fn are_stints_of(stints: [Stint], periods: [Period], source: Int) -> Bool {
  decreases (periods.size, 0)

  period = periods.last() else return stints.is_empty()
  are_stints_so_far(stints, periods[..periods.size - 1], period, period.batches, source)
}

// The same, when only the batches that are `done` have been added of the last period.
spec fn are_stints_so_far(
  stints: [Stint],
  earlier: [Period],
  period: Period,
  done: [Batch],
  source: Int,
) -> Bool {
  decreases (earlier.size, 1)

  if count_in(done, source) == 0 { return are_stints_of(stints, earlier, source) }
  stint = stints.last() else return false
  stint.first_entry == count_in(in_full(earlier), source)
    and stint.batches_per_second == period.batches.size
    and stint.seconds == period.seconds
    and are_turns_of(stint.turns, done, source, in_full(earlier).size)
    and are_stints_of(stints[..stints.size - 1], earlier, source)
}

spec fn entries_before(turns: [Turn], at: Int) -> Int { turns.get(at - 1)?.end else 0 }

spec fn entries_through(stints: [Stint], at: Int) -> Int {
  stint = stints.get(at) else return 0
  stint.first_entry + entries_before(stint.turns, stint.turns.size) * stint.seconds
}

proof fn count_in_repeated(batches: [Batch], times: Int, source: Int) {
  require times >= 0
  claim count_in(repeated(batches, times), source) == count_in(batches, source) * times
}

proof fn turns_end(turns: [Turn], batches: [Batch], source: Int, start: Int) {
  claim are_turns_of([], batches, source, start) == (count_in(batches, source) == 0)
  claim if are_turns_of(turns, batches, source, start) {
    entries_before(turns, turns.size) == count_in(batches, source)
      and every turn in turns { start <= turn.time < start + batches.size }
  }

  if not batches.is_empty() {
    turns_end(turns, batches[..batches.size - 1], source, start)
    if not turns.is_empty() {
      turns_end(turns[..turns.size - 1], batches[..batches.size - 1], source, start)
    }
  }
}

proof fn stints_end(stints: [Stint], periods: [Period], source: Int) {
  claim if are_stints_of(stints, periods, source) {
    entries_through(stints, stints.size - 1) == count_in(in_full(periods), source)
      and if stints.last() is some(stint) {
        every turn in stint.turns { turn.time < in_full(periods).size }
      }
  }

  if periods.last() is some(period) {
    earlier = periods[..periods.size - 1]
    stints_end(stints, earlier, source)
    count_in_repeated(period.batches, period.seconds, source)
    if stints.last() is some(stint) {
      turns_end(stint.turns, period.batches, source, in_full(earlier).size)
    }
  }
}

proof fn time_in_join(first: [Batch], rest: [Batch], source: Int, entry: Int) {
  require 0 <= entry < count_in(first, source) + count_in(rest, source)

  spec before = count_in(first, source)
  claim time_of(first + rest, source, entry)
    == if entry < before {
      time_of(first, source, entry)
    } else {
      first.size + time_of(rest, source, entry - before)
    }

  if not rest.is_empty() {
    shorter = rest[..rest.size - 1]
    if entry < before + count_in(shorter, source) { time_in_join(first, shorter, source, entry) }
  }
}

proof fn time_in_repeated(batches: [Batch], times: Int, source: Int, second: Int, in_second: Int) {
  require 0 <= second < times and 0 <= in_second < count_in(batches, source)
  claim time_of(repeated(batches, times), source, second * count_in(batches, source) + in_second)
    == second * batches.size + time_of(batches, source, in_second)

  count_in_repeated(batches, times - 1, source)
  time_in_join(
    repeated(batches, times - 1),
    batches,
    source,
    second * count_in(batches, source) + in_second,
  )
  if second < times - 1 {
    time_in_repeated(batches, times - 1, source, second, in_second)
  }
}

// The time of an entry in the last period.
proof fn time_in_last(periods: [Period], source: Int, second: Int, in_second: Int) {
  require periods.size > 0

  spec period = periods[periods.size - 1]
  spec before = in_full(periods[..periods.size - 1])
  spec per_second = count_in(period.batches, source)

  require 0 <= second < period.seconds and 0 <= in_second < per_second

  claim time_of(
    in_full(periods),
    source,
    count_in(before, source) + second * per_second + in_second,
  ) == before.size + second * period.batches.size + time_of(period.batches, source, in_second)

  count_in_repeated(period.batches, period.seconds, source)
  time_in_repeated(period.batches, period.seconds, source, second, in_second)
  time_in_join(
    before,
    repeated(period.batches, period.seconds),
    source,
    count_in(before, source) + second * per_second + in_second,
  )
}

// A later period doesn't change the time of an entry.
proof fn time_in_earlier(periods: [Period], source: Int, entry: Int) {
  require periods.size > 0

  spec before = in_full(periods[..periods.size - 1])

  require 0 <= entry < count_in(before, source)

  claim time_of(in_full(periods), source, entry) == time_of(before, source, entry)

  period = periods[periods.size - 1]
  time_in_join(before, repeated(period.batches, period.seconds), source, entry)
}

proof fn turn_has_time(
  turns: [Turn],
  batches: [Batch],
  source: Int,
  start: Int,
  at: Int,
  entry: Int,
) {
  require are_turns_of(turns, batches, source, start) and 0 <= at < turns.size
  require entries_before(turns, at) <= entry < turns[at].end
  claim 0 <= entry < count_in(batches, source)
    and turns[at].time == start + time_of(batches, source, entry)

  earlier = batches[..batches.size - 1]
  if batches[batches.size - 1].source != source {
    turn_has_time(turns, earlier, source, start, at, entry)
  } else if at < turns.size - 1 {
    turn_has_time(turns[..turns.size - 1], earlier, source, start, at, entry)
  } else {
    turns_end(turns[..at], earlier, source, start)
  }
}

proof fn stints_adjoin(stints: [Stint], periods: [Period], source: Int, at: Int) {
  require are_stints_of(stints, periods, source) and 0 <= at < stints.size
  claim if at + 1 < stints.size { stints[at + 1].first_entry == entries_through(stints, at) }
  claim entries_through(stints, at) <= count_in(in_full(periods), source)
  claim stints[at].first_entry >= 0 and stints[at].seconds > 0

  (earlier, period) = (periods[..periods.size - 1], periods[periods.size - 1])
  if count_in(period.batches, source) == 0 {
    stints_adjoin(stints, earlier, source, at)
  } else if at < stints.size - 1 {
    stints_end(stints[..stints.size - 1], earlier, source)
    stints_adjoin(stints[..stints.size - 1], earlier, source, at)
  }
}

proof fn stint_is_steady(stints: [Stint], periods: [Period], source: Int, at: Int, entry: Int) {
  require are_stints_of(stints, periods, source) and 0 <= at < stints.size
  require stints[at].first_entry <= entry < entries_through(stints, at)
  claim is_steady_in(
    periods,
    source,
    entry,
    entries_through(stints, at),
    entries_before(stints[at].turns, stints[at].turns.size),
  )

  (earlier, period) = (periods[..periods.size - 1], periods[periods.size - 1])
  if count_in(period.batches, source) == 0 {
    stints_adjoin(stints, earlier, source, at)
    stint_is_steady(stints, earlier, source, at, entry)
  } else if at < stints.size - 1 {
    stints_adjoin(stints[..stints.size - 1], earlier, source, at)
    stint_is_steady(stints[..stints.size - 1], earlier, source, at, entry)
  } else {
    turns_end(stints[at].turns, period.batches, source, in_full(earlier).size)
  }
}

proof fn stint_has_time(
  stints: [Stint],
  periods: [Period],
  source: Int,
  at: Int,
  second: Int,
  turn_at: Int,
  in_second: Int,
) {
  require are_stints_of(stints, periods, source) and 0 <= at < stints.size

  spec stint = stints[at]
  spec entry =
    stint.first_entry + second * entries_before(stint.turns, stint.turns.size) + in_second

  require 0 <= second < stint.seconds and 0 <= turn_at < stint.turns.size
  require entries_before(stint.turns, turn_at) <= in_second < stint.turns[turn_at].end

  claim 0 <= entry < count_in(in_full(periods), source)
  claim time_of(in_full(periods), source, entry)
    == stint.turns[turn_at].time + second * stint.batches_per_second

  (earlier, period) = (periods[..periods.size - 1], periods[periods.size - 1])
  count_in_repeated(period.batches, period.seconds, source)
  prove count_in(in_full(periods), source)
    == count_in(in_full(earlier), source) + count_in(period.batches, source) * period.seconds
  if count_in(period.batches, source) == 0 {
    stint_has_time(stints, earlier, source, at, second, turn_at, in_second)
    time_in_earlier(periods, source, entry)
  } else if at < stints.size - 1 {
    stint_has_time(stints[..stints.size - 1], earlier, source, at, second, turn_at, in_second)
  } else {
    turns_end(stint.turns, period.batches, source, in_full(earlier).size)
    turn_has_time(stint.turns, period.batches, source, in_full(earlier).size, turn_at, in_second)
    time_in_last(periods, source, second, in_second)
  }
}

proof fn steady_bounds(periods: [Period], source: Int, start: Int, end: Int, per_second: Int) {
  require is_steady_in(periods, source, start, end, per_second)
  claim per_second > 0 and 0 <= start < end <= count_in(in_full(periods), source)
  claim every sooner in start + 1..end { is_steady_in(periods, source, start, sooner, per_second) }

  (earlier, period) = (periods[..periods.size - 1], periods[periods.size - 1])
  count_in_repeated(period.batches, period.seconds, source)
  if start < count_in(in_full(earlier), source) {
    steady_bounds(earlier, source, start, end, per_second)
  }
}

pub proof fn stays_steady(
  timelines: Timelines,
  source: Int,
  start: Int,
  end: Int,
  sooner: Int,
  per_second: Int,
) {
  require timelines.is_steady(source, start, end, per_second) and start < sooner <= end
  claim timelines.is_steady(source, start, sooner, per_second)

  steady_bounds(timelines.periods, source, start, end, per_second)
}

// In the last period, an entry that's some seconds' entries later comes as many seconds later.
proof fn shift_in_last(periods: [Period], source: Int, entry: Int, seconds: Int) {
  require periods.size > 0

  spec period = periods[periods.size - 1]
  spec before = in_full(periods[..periods.size - 1])
  spec per_second = count_in(period.batches, source)
  spec first = count_in(before, source)

  require first <= entry < first + per_second * period.seconds
  require first <= entry + seconds * per_second < first + per_second * period.seconds

  claim time_of(in_full(periods), source, entry) >= before.size
  claim time_of(in_full(periods), source, entry + seconds * per_second)
    == time_of(in_full(periods), source, entry) + seconds * period.batches.size

  (second, in_second) = ((entry - first) / per_second, (entry - first) % per_second)
  time_in_last(periods, source, second, in_second)
  time_in_last(periods, source, second + seconds, in_second)
}

proof fn order_repeats_in(
  periods: [Period],
  one: (Int, Int),
  other: (Int, Int),
  width: Int,
  per_second: Int,
  at: Int,
  seconds: Int,
) {
  require is_steady_in(periods, one.0, one.1, one.1 + width, per_second)
  require is_steady_in(periods, other.0, other.1, other.1 + width, per_second)

  spec later = at + seconds * per_second
  spec batches = in_full(periods)

  require 0 <= at < width and 0 <= later < width

  claim (time_of(batches, one.0, one.1 + at) <= time_of(batches, other.0, other.1 + at))
    == (time_of(batches, one.0, one.1 + later) <= time_of(batches, other.0, other.1 + later))

  earlier = periods[..periods.size - 1]
  place_in_periods(periods, one.0, one.1, width, per_second, at, seconds)
  place_in_periods(periods, other.0, other.1, width, per_second, at, seconds)
  if one.1 < count_in(in_full(earlier), one.0) and other.1 < count_in(in_full(earlier), other.0) {
    order_repeats_in(earlier, one, other, width, per_second, at, seconds)
  }
}

// Two steady entries are either both before the last period, or both in it.
proof fn place_in_periods(
  periods: [Period],
  source: Int,
  start: Int,
  width: Int,
  per_second: Int,
  at: Int,
  seconds: Int,
) {
  require periods.size > 0 and is_steady_in(periods, source, start, start + width, per_second)

  spec later = at + seconds * per_second
  spec before = in_full(periods[..periods.size - 1])
  spec time = time_of(in_full(periods), source, start + at)
  spec later_time = time_of(in_full(periods), source, start + later)

  require 0 <= at < width and 0 <= later < width

  claim if start < count_in(before, source) {
    time == time_of(before, source, start + at)
      and later_time == time_of(before, source, start + later)
      and max(time, later_time) < before.size
  } else {
    later_time == time + seconds * periods[periods.size - 1].batches.size
      and min(time, later_time) >= before.size
  }

  if start < count_in(before, source) {
    steady_bounds(periods[..periods.size - 1], source, start, start + width, per_second)
    time_in_earlier(periods, source, start + at)
  } else {
    shift_in_last(periods, source, start + at, seconds)
    shift_in_last(periods, source, start + later, 0)
  }
}

// While two sources keep to the same rate, their entries come in the same order in every second.
// Each is given as a source and the first of its entries.
pub proof fn order_repeats(
  timelines: Timelines,
  one: (Int, Int),
  other: (Int, Int),
  width: Int,
  per_second: Int,
  at: Int,
  seconds: Int,
) {
  require timelines.is_steady(one.0, one.1, one.1 + width, per_second)
  require timelines.is_steady(other.0, other.1, other.1 + width, per_second)

  spec later = at + seconds * per_second

  require 0 <= at < width and 0 <= later < width

  claim (timelines.time(one.0, one.1 + at) <= timelines.time(other.0, other.1 + at))
    == (timelines.time(one.0, one.1 + later) <= timelines.time(other.0, other.1 + later))

  order_repeats_in(timelines.periods, one, other, width, per_second, at, seconds)
}

pub proof fn later_entries_come_later(batches: [Batch], source: Int, entry: Int, later: Int) {
  require 0 <= entry <= later < count_in(batches, source)
  claim time_of(batches, source, entry) <= time_of(batches, source, later)

  earlier = batches[..batches.size - 1]
  if later < count_in(earlier, source) { later_entries_come_later(earlier, source, entry, later) }
}
