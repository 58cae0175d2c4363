// How much of what the files hold is still needed.

import ./contents { Mix, Span, within }
import ./keys { KeyRange }
import ./tree { Tree }

// The expected size of some keys' entries in the finished files.
pub data Space {
  // The values that are their key's newest entry.
  live_bytes: Int,
  // Hidden values, and all tombstones.
  dead_bytes: Int,
}

// Whole bytes are kept apart, or a large total would lose a little of each fraction that's added.
data ByteSum { whole: Int = 0, fractions: F64 = 0.0 }

fn ByteSum.add(edit self, bytes: F64) {
  @whole += bytes.floor().to_int() else panic("the entries fit on the disk")
  @fractions += bytes - bytes.floor()
}

fn ByteSum.rounded(self) -> Int {
  @whole + (@fractions.round().to_int() else panic("each fraction is under 1"))
}

// Goes through the keys in stretches that are each in the same spans throughout. It doesn't lay the
// files in a Contents as a merge does, since that rounds shares, which can add up to many bytes.
pub fn space_in(tree: Tree, keys: KeyRange) -> Space {
  sizes = tree.settings.entry_sizes()
  spans = spans_oldest_first(tree, keys)

  // The positions of the spans that are still to come, with the next one last, and of those that
  // have `key`.
  var ahead = List.filled_by(spans.size, at => at).sorted_by(at => -spans[at].keys.start)
  var present = List<Int>(), key = keys.start, live = ByteSum {}, dead = ByteSum {}
  while key < keys.end {
    present.retain(at => spans[at].keys.end > key)
    while ahead.last() is some(next) and spans[next].keys.start == key {
      present.insert(present.partition_point(at => at < next), next)
      _ = ahead.pop()
    }

    end = ahead.last().map(next => spans[next].keys.start) else keys.end
    var newest = Span { keys: KeyRange(key, end), mix: Mix {} }
    for at in present {
      both = KeyRange(key, min(newest.keys.end, spans[at].keys.end))
      newest = spans[at].on(both).over(newest.on(both))
    }

    needed = newest.total(mix => mix.values * F64(sizes.value_bytes))
    held = present.sum(at => spans[at].on(newest.keys).bytes(sizes))
    live.add(needed)
    dead.add(max(held - needed, 0.0))  // With tiny shares, rounding can take it just below 0.
    key = newest.keys.end
  }

  Space { live_bytes: live.rounded(), dead_bytes: dead.rounded() }
}

fn spans_oldest_first(tree: Tree, keys: KeyRange) -> List<Span> {
  var spans = List<Span>()
  for number in reverse 1..tree.settings.level_count {
    for file in tree.level(number).overlapping(keys) { spans.append(within(file.spans, keys)) }
  }

  for file in tree.first { spans.append(within(file.spans, keys)) }
  spans
}
