// What the cursors know, and why one second's keys stand for those of every steady second.

part of laps

// Whether `reach` is where the last of an action's laps ends.
spec fn is_reach(reach: Int, laps: [Lap], action: Action) -> Bool {
  (every lap in laps { lap.action != action or lap.keys.end <= reach })
    and (reach == 0 or any lap in laps { lap.action == action and lap.keys.end == reach })
}

spec fn laps_of(cursors: [Cursor]) -> [Lap] { cursors.map(cursor => cursor.lap) }

// Whether the time that it has kept is right for the rest of its batch.
spec fn Cursor.is_right_from(self, key: Int, timelines: Timelines) -> Bool {
  @lap.is_in(timelines)
    and @lap.keys.start <= key
    and @batch_end <= @lap.keys.end
    and @time >= 0
    and every later in key..@batch_end { @lap.time_at(later, timelines) == @time }
}

spec fn are_at(cursors: [Cursor], key: Int, timelines: Timelines) -> Bool {
  cursors.size > 0 and every cursor in cursors {
    key < cursor.lap.keys.end and cursor.is_right_from(key, timelines)
  }
}

// Whether each lap before `next` that goes past the key has a cursor, and no later one began before
// it.
spec fn are_following(
  cursors: [Cursor],
  laps: [Lap],
  next: Int,
  key: Int,
  timelines: Timelines,
) -> Bool {
  0 <= next <= laps.size
    and (every cursor in cursors {
      laps.has(cursor.lap) and cursor.is_right_from(key, timelines)
    })
    and (every at in 0..next {
      laps[at].keys.end <= key or any cursor in cursors { cursor.lap == laps[at] }
    })
    and every at in next..laps.size { laps[at].keys.start >= key }
}

// Whether the span has the last entries of some keys at the start of `keys`.
spec fn begins(span: Span, keys: KeyRange, laps: [Lap], timelines: Timelines) -> Bool {
  span.is_certain()
    and span.keys.start == keys.start
    and span.keys.end <= keys.end
    and every key in span.keys.start..span.keys.end {
      is_last(span.entry_of(key), key, laps, timelines)
    }
}

spec fn Lap.is_steady(self, start: Int, width: Int, per_second: Int, timelines: Timelines) -> Bool {
  @keys.start <= start
    and start + width <= @keys.end
    and timelines.is_steady(@source, @entry_at(start), @entry_at(start) + width, per_second)
}

proof fn cursors_decide(
  cursors: [Cursor],
  laps: [Lap],
  next: Int,
  start: Int,
  key: Int,
  entry: Action?,
  timelines: Timelines,
) {
  require are_following(cursors, laps, next, start, timelines) and start <= key
  require every at in next..laps.size { laps[at].keys.start > key }
  require is_last(entry, key, laps_of(cursors), timelines)
  claim is_last(entry, key, laps, timelines)
}

proof fn last_repeats(
  entry: Action?,
  known: Int,
  key: Int,
  laps: [Lap],
  steady: KeyRange,
  period: Int,
  timelines: Timelines,
) {
  require steady.has(known)
    and steady.has(key)
    and steady.start >= 0
    and period > 0
    and known % period == key % period
  require every lap in laps {
    lap.is_steady(steady.start, steady.end - steady.start, period, timelines)
  }

  require is_last(entry, known, laps, timelines)
  claim is_last(entry, key, laps, timelines)

  seconds = key / period - known / period
  prove every one in laps {
    every other in laps {
      (one.time_at(known, timelines) <= other.time_at(known, timelines))
        == (one.time_at(key, timelines) <= other.time_at(key, timelines))
    }
  } by {
    order_repeats(
      timelines,
      (one.source, one.entry_at(steady.start)),
      (other.source, other.entry_at(steady.start)),
      steady.end - steady.start,
      period,
      known - steady.start,
      seconds,
    )
  }
}
