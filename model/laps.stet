// Finds the last entry of each key that sequential streams both wrote and deleted in one buffer.

import ./contents { Span, append }
import ./history { Timeline }
import ./keys { KeyRange }
import ./workload { Action }

// Keys that one source's entries reached in order, starting with its entry number `first_entry`.
pub data Lap { source: Int, action: Action, keys: KeyRange, first_entry: Int }

// The batch that a lap is up to, which is kept since a thousand laps may share each key.
data Cursor { lap: Lap, time: Int = 0, batch_end: Int = 0 }

// Whether some key has both a write and a deletion. The laps have to be in order of their starts.
pub fn are_contested(laps: [Lap]) -> Bool {
  var written_to = 0, deleted_to = 0
  for lap in laps {
    match lap.action {
      :write => written_to = max(written_to, lap.keys.end)
      :delete => deleted_to = max(deleted_to, lap.keys.end)
    }

    if lap.keys.start < min(written_to, deleted_to) { return true }
  }

  false
}

// Returns the last entry of every key in the laps, which have to be in order of their starts.
pub fn last_entries(laps: [Lap], timelines: [Timeline]) -> List<Span> {
  var spans = List<Span>(), cursors = List<Cursor>(), next = 0, key = 0
  loop {
    cursors.retain(cursor => cursor.lap.keys.end > key)
    if cursors.is_empty() { key = laps.get(next)?.keys.start else return spans }
    while laps.get(next) is some(lap) and lap.keys.start == key {
      cursors.push(Cursor { lap })
      next += 1
    }

    limit = laps.get(next)?.keys.start else Int.max_value()
    span = newest_from(KeyRange(key, limit), edit cursors, timelines)
    append(edit spans, span)
    key = span.keys.end
  }
}

// Returns the last entries at the start of `keys`, as far as any batch ends. All of the cursors'
// laps have the first of those keys, and no other lap has any.
fn newest_from(keys: KeyRange, edit cursors: [Cursor], timelines: [Timeline]) -> Span {
  var end = keys.end, time = -1, action = Action.write
  for edit cursor in cursors {
    if cursor.batch_end <= keys.start { cursor.move_to(keys.start, timelines) }
    end = min(end, cursor.batch_end)
    if cursor.time > time { (time, action) = (cursor.time, cursor.lap.action) }
  }

  Span { keys: KeyRange(keys.start, end), mix: action.mix(1.0) }
}

fn Cursor.move_to(edit self, key: Int, timelines: [Timeline]) {
  (time, count) = timelines[@lap.source].batch_at(@lap.first_entry + (key - @lap.keys.start))
  @time = time
  @batch_end = key + min(count, @lap.keys.end - key)
}
