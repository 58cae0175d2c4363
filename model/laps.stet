// Finds the last entry of each key that sequential streams both wrote and deleted in one buffer.

import ./contents { Span, Striped, append }
import ./history { Place, Timelines }
import ./keys { KeyRange }
import ./stripes { Stripes }
import ./workload { Action }

// Keys that one source's entries reached in order, starting with its entry number `first_entry`.
pub data Lap { source: Int, action: Action, keys: KeyRange, first_entry: Int }

// The batch that a lap is up to, which is kept since a thousand laps may share each key.
data Cursor { lap: Lap, time: Int = 0, batch_end: Int = 0 }

// Whether some key has both a write and a deletion. The laps have to be in order of their starts.
pub fn are_contested(laps: [Lap]) -> Bool {
  var written_to = 0, deleted_to = 0
  for lap in laps {
    match lap.action {
      :write => written_to = max(written_to, lap.keys.end)
      :delete => deleted_to = max(deleted_to, lap.keys.end)
    }

    if lap.keys.start < min(written_to, deleted_to) { return true }
  }

  false
}

// Returns the last entry of every key in the laps, which have to be in order of their starts.
pub fn last_entries(laps: [Lap], timelines: Timelines) -> List<Span> {
  var spans = List<Span>(), cursors = List<Cursor>(), next = 0, key = 0
  loop {
    cursors.retain(cursor => cursor.lap.keys.end > key)
    if cursors.is_empty() { key = laps.get(next)?.keys.start else return spans }
    while laps.get(next) is some(lap) and lap.keys.start == key {
      cursors.push(Cursor { lap })
      next += 1
    }

    limit = laps.get(next)?.keys.start else Int.max_value()
    keys = KeyRange(key, limit)
    span =
      repeating_from(keys, edit cursors, timelines) else newest_from(keys, edit cursors, timelines)
    key = span.keys.end
    append(edit spans, span)
  }
}

// Returns the last entries at the start of `keys`, as far as any batch ends. All of the cursors'
// laps have the first of those keys, and no other lap has any.
fn newest_from(keys: KeyRange, edit cursors: [Cursor], timelines: Timelines) -> Span {
  var end = keys.end, time = -1, action = Action.write
  for edit cursor in cursors {
    if cursor.batch_end <= keys.start { cursor.move_to(keys.start, timelines) }
    end = min(end, cursor.batch_end)
    if cursor.time > time { (time, action) = (cursor.time, cursor.lap.action) }
  }

  Span { keys: KeyRange(keys.start, end), mix: action.mix(1.0) }
}

// Like `newest_from`, but goes as far as the laps all keep to one rate, since each second's keys
// then end up like those of the second before. Returns none if that's less than two seconds' keys.
fn repeating_from(keys: KeyRange, edit cursors: [Cursor], timelines: Timelines) -> Span? {
  period = cursors[0].lap.place_of(keys.start, timelines).per_second
  var width = keys.width()
  for Cursor { lap, .. } in cursors {
    place = lap.place_of(keys.start, timelines)
    width = min(width, min(place.left_in_period, lap.keys.end - keys.start))
    if place.per_second != period or width < 2 * period { return none }
  }

  // Stripes are counted from multiples of their period, and this width has room for a whole one.
  start = keys.start.round_up(period)
  var sample = List<Span>(), key = start
  while key < start + period {
    span = newest_from(KeyRange(key, start + period), edit cursors, timelines)
    key = span.keys.end
    append(edit sample, span)
  }

  steady = KeyRange(keys.start, keys.start + width)
  if sample is [only] { return only.on(steady) }

  written = sample.filter(span => span.mix.values > 0.0)
  ranges = written.map(span => KeyRange(span.keys.start - start, span.keys.end - start))
  striped = Striped { stripes: Stripes { period, ranges }, mix: Action.write.mix(1.0) }
  Span { keys: steady, mix: Action.delete.mix(1.0), striped: Frozen.of(striped) }
}

fn Cursor.move_to(edit self, key: Int, timelines: Timelines) {
  place = @lap.place_of(key, timelines)
  @time = place.time
  @batch_end = key + min(place.left_in_batch, @lap.keys.end - key)
}

fn Lap.place_of(self, key: Int, timelines: Timelines) -> Place {
  timelines.place_of(@source, @first_entry + (key - @keys.start))
}
