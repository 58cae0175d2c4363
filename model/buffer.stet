// The write buffer, where entries collect in memory until there are enough for a file.

import ./contents { Contents, EntrySizes, Span, within }
import ./history { History }
import ./keys { KeyRange, all_keys }
import ./laps { Lap, are_contested, last_entries }
import ./level { File }
import ./workload { Action, Order, Pattern, Stream }

// `source` is the pattern's number in the history, and `position` is how full the buffer was after
// its latest entry.
data Tally { source: Int, count: Int = 0, position: Int = 0 }

// Entries of a random or a sequential pattern, as they go into a file.
type Layer = scattered(Span) | swept(Lap)

pub type Buffer {
  capacity: Int,
  sizes: EntrySizes,
  // Overwritten entries still count, since they're only dropped when the buffer is flushed.
  pub readonly bytes: Int = 0,
  tallies: Map<Pattern, Tally> = Map(),
  // The order of the sequential entries.
  history: History = History(),
  // How far into its range each sequential pattern had got when the buffer was last emptied.
  offsets: Map<Pattern, Int> = Map(),
}
  claim @sizes.value_bytes >= 1 and @sizes.tombstone_bytes >= 1

pub fn Buffer.new(capacity: Int, sizes: EntrySizes) -> Buffer {
  proved require sizes.value_bytes >= 1 and sizes.tombstone_bytes >= 1

  Buffer { capacity, sizes }
}

// How many entries it has of a pattern, or of all of them.
pub spec fn Buffer.entries(self, only: Pattern?) -> Int {
  match only {
    some(pattern) => @tallies.get(pattern)?.count else 0
    none => @tallies.values().sum(tally => tally.count)
  }
}

pub fn Buffer.is_full(self) -> Bool { @bytes >= @capacity }

// Accepts up to `wanted` of a stream's entries, and returns how many. The last may overfill it.
pub fn Buffer.add(edit self, stream: Stream, wanted: Int) -> Int {
  proved require wanted >= 0
  claim 0 <= result <= wanted and (result == wanted or @is_full())
  claim every only: Pattern? {
    @entries(only) == (old self).entries(only) + if stream.is_among(only) { result } else { 0 }
  }

  if wanted == 0 or @is_full() { return 0 }

  entry_bytes = match stream.action {
    :write => @sizes.value_bytes
    :delete => @sizes.tombstone_bytes
  }

  count = min(wanted, (@capacity - @bytes).ceil_div(entry_bytes))
  @bytes += count * entry_bytes

  edit tally = @tallies.get_or_insert(stream.pattern(), Tally { source: @tallies.size })
  tally.count += count
  tally.position = @bytes
  if stream.order is :sequential { @history.add(tally.source, count) }
  count
}

// Tells it that a second's entries are all in, so that seconds that repeat can be kept as one.
pub fn Buffer.end_second(edit self) { @history.end_second() }

// Empties the buffer into a file. A random stream's keys aren't known, so where one overlaps
// another stream, all the entries of the one that wrote last count as newer.
pub fn Buffer.seal(edit self) -> File? {
  var layers = List<Layer>(), laps = List<Lap>()
  for entry in @tallies.entry_list().sorted_by(tally => tally.value.position) {
    (pattern, tally) = (entry.key, entry.value)
    match pattern.order {
      :random => layers.push(:scattered(scatter(pattern, tally.count)))
      :sequential => for lap in sweep(pattern, tally, edit @offsets.get_or_insert(pattern, 0)) {
        layers.push(:swept(lap))
        laps.push(lap)
      }
    }
  }

  // The order of sequential entries only matters if some key got both kinds.
  laps.sort_by_int(lap => lap.keys.start)
  history = replace(edit @history, History())
  spans = if not are_contested(laps) {
    stack(layers, lap => [Span { keys: lap.keys, mix: lap.action.mix(1.0) }])
  } else {
    last = last_entries(laps, history.into_timelines(@tallies.size))

    // Layers then only decide which random entries are over these.
    if layers.all(layer => layer is :swept(_)) {
      last
    } else {
      stack(layers, lap => within(last, lap.keys))
    }
  }

  @tallies.clear()
  @bytes = 0
  File.of(spans, @sizes)
}

// Lays each layer over those before it.
fn stack(layers: [Layer], entries_of: fn(Lap) -> List<Span>) -> List<Span> {
  var contents = Contents(all_keys)
  for layer in layers {
    match layer {
      :scattered(span) => contents.overwrite([span])
      :swept(lap) => contents.overwrite(entries_of(lap))
    }
  }

  contents.spans
}

// Each of `count` random entries misses a given key with a chance of 1 - 1 / width. Logarithms keep
// that from rounding to 1 in a wide range.
fn scatter(pattern: Pattern, count: Int) -> Span {
  log_of_miss = (-1.0 / F64(pattern.keys.width())).log1p()
  share = -(F64(count) * log_of_miss).expm1()
  Span { keys: pattern.keys, mix: pattern.action.mix(share) }
}

// Covers the next keys from `offset`, which it advances. If that takes it around the range more
// than once, only its last visit to each key is returned.
fn sweep(pattern: Pattern, tally: Tally, edit offset: Int) -> List<Lap> {
  Pattern { action, keys, .. } = pattern
  Tally { source, count, .. } = tally
  offset = Int((i128(offset) + count) % keys.width())
  since_wrap = min(count, offset)
  before_wrap = min(count, keys.width()) - since_wrap

  var laps = List<Lap>(), first_entry = count
  for (end, width) in [(keys.start + offset, since_wrap), (keys.end, before_wrap)] {
    first_entry -= width
    if width > 0 {
      laps.push(Lap { source, action, keys: KeyRange(end - width, end), first_entry })
    }
  }

  laps
}
