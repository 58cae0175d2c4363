// Finds the last entry of each key that sequential streams both wrote and deleted in one buffer.

import ./contents { Span, append }
import ./history { Timeline }
import ./keys { KeyRange }
import ./workload { Action }

// Keys that one source's entries reached in order, starting with its entry number `first_entry`.
pub data Lap { source: Int, action: Action, keys: KeyRange, first_entry: Int }

// Whether some key has both a write and a deletion. The laps have to be in order of their starts.
pub fn are_contested(laps: [Lap]) -> Bool {
  var written_to = 0, deleted_to = 0
  for lap in laps {
    match lap.action {
      :write => written_to = max(written_to, lap.keys.end)
      :delete => deleted_to = max(deleted_to, lap.keys.end)
    }

    if lap.keys.start < min(written_to, deleted_to) { return true }
  }

  false
}

// Returns the last entry of every key in the laps, which have to be in order of their starts.
pub fn last_entries(laps: [Lap], timelines: [Timeline]) -> List<Span> {
  var spans = List<Span>(), present = List<Lap>(), next = 0, key = 0
  loop {
    present.retain(lap => lap.keys.end > key)
    if present.is_empty() { key = laps.get(next)?.keys.start else return spans }
    while laps.get(next) is some(lap) and lap.keys.start == key {
      present.push(lap)
      next += 1
    }

    limit = laps.get(next)?.keys.start else Int.max_value()
    span = newest_from(KeyRange(key, limit), present, timelines)
    append(edit spans, span)
    key = span.keys.end
  }
}

// Returns the last entries of one or more keys at the start of `keys`. All of the laps have the
// first of those keys, and no other lap has any.
fn newest_from(keys: KeyRange, laps: [Lap], timelines: [Timeline]) -> Span {
  newest = laps.max_by(lap => lap.time_of(keys.start, timelines)) else panic("there's a lap")
  time = newest.time_of(keys.start, timelines)

  // Its later keys are newer still, so it stays ahead while its rivals' entries are older than
  // this.
  var end = min(keys.end, newest.keys.end)
  for rival in laps {
    if rival.action == newest.action { continue }
    older = timelines[rival.source].count_before(time) - rival.first_entry
    if older < rival.keys.width() { end = min(end, rival.keys.start + older) }
  }

  Span { keys: KeyRange(keys.start, end), mix: newest.action.mix(1.0) }
}

fn Lap.time_of(self, key: Int, timelines: [Timeline]) -> Int {
  timelines[@source].time_of(@first_entry + (key - @keys.start))
}
