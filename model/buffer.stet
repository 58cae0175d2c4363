// The write buffer, where entries collect in memory until there are enough for a file.

import ./contents { Contents, EntrySizes, Mix, Span }
import ./keys { KeyRange, all_keys }
import ./level { File }
import ./workload { Action, Order, Stream }

// A stream, whatever its rate.
data Pattern { action: Action, order: Order, keys: KeyRange }

// `position` is how full the buffer was after the pattern's latest entry.
data Tally { count: Int = 0, position: Int = 0 }

pub type Buffer {
  capacity: Int,
  sizes: EntrySizes,
  // Overwritten entries still count, since they're only dropped when the buffer is flushed.
  pub readonly bytes: Int = 0,
  tallies: Map<Pattern, Tally> = Map(),
  // How far into its range each sequential pattern had got when the buffer was last emptied.
  offsets: Map<Pattern, Int> = Map(),
}

pub fn Buffer.new(capacity: Int, sizes: EntrySizes) -> Buffer { Buffer { capacity, sizes } }

pub fn Buffer.is_full(self) -> Bool { @bytes >= @capacity }

// Accepts up to `wanted` of a stream's entries, and returns how many. The last may overfill it.
pub fn Buffer.add(edit self, stream: Stream, wanted: Int) -> Int {
  if wanted == 0 or @is_full() { return 0 }

  entry_bytes = match stream.action {
    :write => @sizes.value_bytes
    :delete => @sizes.tombstone_bytes
  }

  count = min(wanted, (@capacity - @bytes).ceil_div(entry_bytes))
  @bytes += count * entry_bytes

  pattern = Pattern { action: stream.action, order: stream.order, keys: stream.keys }
  edit tally = @tallies.get_or_insert(pattern, Tally {})
  tally.count += count
  tally.position = @bytes
  count
}

// Empties the buffer into a file. Where streams overlap, the one that wrote last counts as newer.
pub fn Buffer.seal(edit self) -> File? {
  var contents = Contents(all_keys)
  for entry in @tallies.entry_list().sorted_by(tally => tally.value.position) {
    (pattern, count) = (entry.key, entry.value.count)
    contents.overwrite(match pattern.order {
      :random => scatter(pattern, count)
      :sequential => sweep(pattern, count, edit @offsets.get_or_insert(pattern, 0))
    })
  }

  @tallies.clear()
  @bytes = 0
  File.of(contents.spans, @sizes)
}

// Each of `count` random entries misses a given key with a chance of 1 - 1 / width. Logarithms keep
// that from rounding to 1 in a wide range.
fn scatter(pattern: Pattern, count: Int) -> List<Span> {
  log_of_miss = (-1.0 / F64(pattern.keys.width())).log1p()
  share = -(F64(count) * log_of_miss).expm1()
  [Span { keys: pattern.keys, mix: mix_of(pattern.action, share) }]
}

// Covers the next `count` keys from `offset`, which it advances.
fn sweep(pattern: Pattern, count: Int, edit offset: Int) -> List<Span> {
  keys = pattern.keys
  mix = mix_of(pattern.action, 1.0)
  start = keys.start + offset
  ahead = min(count, keys.end - start)
  wrapped = min(count - ahead, offset)
  offset = Int((i128(offset) + count) % keys.width())

  var spans = List<Span>()
  if wrapped > 0 {
    spans.push(Span { keys: KeyRange(keys.start, keys.start + wrapped), mix })
  }

  spans.push(Span { keys: KeyRange(start, start + ahead), mix })
  spans
}

fn mix_of(action: Action, share: F64) -> Mix {
  match action {
    :write => Mix { values: share }
    :delete => Mix { tombstones: share }
  }
}
