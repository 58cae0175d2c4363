// The write buffer, where entries collect in memory until there are enough for a file.

part proofs/buffer

import ./contents { Contents, EntrySizes, Span, are_certain, are_in_order, entry_in, within }
import ./history { Batch, History, Timelines, count_in, later_entries_come_later, time_of }
import ./keys { KeyRange, KeySet, all_keys }
import ./laps { Lap, are_contested, are_sorted, is_last, last_entries }
import ./level { File }
import ./workload { Action, Order, Pattern, Stream }

// `source` is the pattern's number in the history, and `position` is how full the buffer was after
// its latest entry.
data Tally { source: Int, count: Int = 0, position: Int = 0 }

// Entries of a random or a sequential pattern, as they go into a file.
type Layer = scattered(Span) | swept(Lap)

pub type Buffer {
  capacity: Int,
  sizes: EntrySizes,
  // Overwritten entries still count, since they're only dropped when the buffer is flushed.
  pub readonly bytes: Int = 0,
  tallies: Map<Pattern, Tally> = Map(),
  // The order of the sequential entries.
  history: History = History(),
  // How far into its range each sequential pattern had got when the buffer was last emptied.
  offsets: Map<Pattern, Int> = Map(),
}
  claim @sizes.value_bytes >= 1 and @sizes.tombstone_bytes >= 1
  claim every _, offset in @offsets { offset >= 0 }
  claim every pattern, tally in @tallies {
    pattern.keys.is_valid() and 0 <= tally.source < @tallies.size
  }
  claim every pattern, tally in @tallies {
    every other, others in @tallies { pattern == other or tally.source != others.source }
  }
  // The history has all of the sequential entries, and nothing else.
  claim every batch in @history.batches() { batch.source < @tallies.size }
  claim every pattern, tally in @tallies {
    count_in(@history.batches(), tally.source)
      == if pattern.order is :sequential { tally.count } else { 0 }
  }

pub fn Buffer.new(capacity: Int, sizes: EntrySizes) -> Buffer {
  proved require sizes.value_bytes >= 1 and sizes.tombstone_bytes >= 1

  Buffer { capacity, sizes }
}

// How many entries it has of a pattern, or of all of them.
pub spec fn Buffer.entries(self, only: Pattern?) -> Int {
  match only {
    some(pattern) => @tallies.get(pattern)?.count else 0
    none => @tallies.values().sum(tally => tally.count)
  }
}

pub spec fn Buffer.is_all_sequential(self) -> Bool {
  every pattern, _ in @tallies { pattern.order is :sequential }
}

// The key of one of a sequential pattern's entries, which are numbered from 0 in each buffer.
spec fn Buffer.key_of(self, pattern: Pattern, number: Int) -> Int {
  key_at(pattern.keys, (@offsets.get(pattern) else 0) + number)
}

spec fn key_at(keys: KeyRange, offset: Int) -> Int {
  keys.start + offset % max(keys.end - keys.start, 1)
}

// Whether `entry` is the last that it accepted for the key, or none if it accepted none.
pub spec fn Buffer.is_last_entry(self, entry: Action?, key: Int) -> Bool {
  action = entry else return @has_none_after(-1, key)
  any pattern, tally in @tallies {
    pattern.action == action and any number in 0..tally.count {
      @key_of(pattern, number) == key
        and @has_none_after(time_of(@history.batches(), tally.source, number), key)
    }
  }
}

spec fn Buffer.has_none_after(self, time: Int, key: Int) -> Bool {
  every pattern, tally in @tallies {
    every number in 0..tally.count {
      @key_of(pattern, number) != key or time_of(@history.batches(), tally.source, number) <= time
    }
  }
}

pub fn Buffer.is_full(self) -> Bool { @bytes >= @capacity }

// Accepts up to `wanted` of a stream's entries, and returns how many. The last may overfill it.
pub fn Buffer.add(edit self, stream: Stream, wanted: Int) -> Int {
  proved require wanted >= 0 and stream.keys.is_valid()
  claim 0 <= result <= wanted and (result == wanted or @is_full())
  claim every only: Pattern? {
    @entries(only) == (old self).entries(only) + if stream.is_among(only) { result } else { 0 }
  }

  // Sequential entries come after all those that it has.
  claim @history.batches()
    == (old @history).batches()
      + if result > 0 and stream.order is :sequential {
        [Batch { source: @tallies[stream.pattern()].source, count: result }]
      } else {
        []
      }

  claim identical(@offsets, old @offsets)

  if wanted == 0 or @is_full() { return 0 }

  entry_bytes = match stream.action {
    :write => @sizes.value_bytes
    :delete => @sizes.tombstone_bytes
  }

  count = min(wanted, (@capacity - @bytes).ceil_div(entry_bytes))
  @bytes += count * entry_bytes

  edit tally = @tallies.get_or_insert(stream.pattern(), Tally { source: @tallies.size })
  tally.count += count
  tally.position = @bytes
  if stream.order is :sequential { @history.add(tally.source, count) }
  count
}

// Tells it that a second's entries are all in, so that seconds that repeat can be kept as one.
pub fn Buffer.end_second(edit self) { @history.end_second() }

// Adds the keys that its random entries may have.
pub fn Buffer.add_random_keys_to(self, edit keys: KeySet) {
  for pattern, _ in @tallies {
    if pattern.order is :random { keys.add(pattern.keys) }
  }
}

// Empties the buffer into a file. A random stream's keys aren't known, so where one overlaps
// another stream, all the entries of the one that wrote last count as newer.
pub fn Buffer.seal(edit self) -> File? {
  claim if (old self).is_all_sequential() {
    (if result is some(file) { file.is_certain() }) and every key: Int {
      (old self).is_last_entry(entry_in(result?.spans else [], key), key)
    }
  }

  // Each sequential pattern carries on from the key after its last, wherever the buffer ended.
  claim every pattern: Pattern {
    if pattern.order is :sequential {
      @key_of(pattern, 0) == (old self).key_of(pattern, (old self).entries(pattern))
    }
  }

  claim @tallies.is_empty()

  var (layers, laps) = layers_of(@tallies, edit @offsets)

  // The order of sequential entries only matters if some key got both kinds.
  laps.sort_by_int(lap => lap.keys.start)
  prove are_laps_of(laps, @tallies, old @offsets)
  history = replace(edit @history, History())
  spans = if not are_contested(laps) {
    stacked = stack(layers, lap => [Span { keys: lap.keys, mix: lap.action.mix(1.0) }])
    proof if (old self).is_all_sequential() { any_laps_have_last_entries(old self, laps, stacked) }
    stacked
  } else {
    timelines = history.into_timelines(@tallies.size)
    last = last_entries(laps, timelines)
    proof if (old self).is_all_sequential() {
      last_laps_have_last_entries(old self, laps, timelines, last)
    }

    // Layers then only decide which random entries are over these.
    if layers.all(layer => layer is :swept(_)) {
      last
    } else {
      stack(layers, lap => within(last, lap.keys))
    }
  }

  @tallies.clear()
  @bytes = 0
  File.of(spans, @sizes)
}

// Returns the layers, oldest first, and the laps among them. It advances the offsets past those.
fn layers_of(
  tallies: Map<Pattern, Tally>,
  edit offsets: Map<Pattern, Int>,
) -> (List<Layer>, List<Lap>) {
  proved require every _, offset in offsets { offset >= 0 }
  proved require every pattern, tally in tallies {
    pattern.keys.is_valid() and (pattern.order is :random or tally.count >= 0)
  }

  claim every _, offset in offsets { offset >= 0 }
  claim every pattern: Pattern {
    has_advanced(pattern, tallies.get(pattern), offsets, old offsets)
  }

  claim are_laps_of(result.1, tallies, old offsets)
  claim if every pattern, _ in tallies { pattern.order is :sequential } {
    are_just(result.0, result.1)
  }

  var layers = List<Layer>(), laps = List<Lap>()
  entries = tallies.entry_list().sorted_by(tally => tally.value.position)
  prove every entry in entries { tallies.get(entry.key) == entry.value }

  prove every j in 0..entries.size {
    every i in 0..j { entries[i].key != entries[j].key }
  }

  for at, entry in entries {
    invariant every i in 0..at {
      has_advanced(entries[i].key, entries[i].value, offsets, old offsets)
    }

    invariant every other: Pattern {
      (any i in 0..at { entries[i].key == other }) or offsets.get(other) == (old offsets).get(other)
    }

    invariant every lap in laps { is_from(lap, tallies, old offsets) }
    invariant every i in 0..at {
      reach_all(laps, entries[i].key, entries[i].value, (old offsets).get(entries[i].key) else 0)
    }

    (pattern, tally) = (entry.key, entry.value)
    match pattern.order {
      :random => layers.push(:scattered(scatter(pattern, tally.count)))
      :sequential => {
        prove offsets.get(pattern) == (old offsets).get(pattern)
        swept = sweep(pattern, tally, edit offsets.get_or_insert(pattern, 0))
        layers.append(swept.map(lap => :swept(lap)))
        laps.append(swept)
      }
    }
  }

  (layers, laps)
}

// Lays each layer over those before it.
fn stack(layers: [Layer], entries_of: pure fn(Lap) -> List<Span>) -> List<Span> {
  spec are_whole = every layer in layers {
    layer is :swept(lap)
      and entries_of(lap) returns own
      and own.size == 1
      and are_certain(own)
      and own[0].keys == lap.keys
      and own[0].striped is none
      and own[0].mix.entry() == lap.action
  }

  claim if are_whole {
    are_certain(result)
      and are_in_order(result, 0, Int.max_value())
      and every key: Int { is_in_some(entry_in(result, key), key, layers) }
  }

  var contents = Contents(all_keys)
  for at, layer in layers {
    invariant if are_whole {
      are_certain(contents.spans)
        and every key: Int { is_in_some(entry_in(contents.spans, key), key, layers[..at]) }
    }

    match layer {
      :scattered(span) => contents.overwrite([span])
      :swept(lap) => contents.overwrite(entries_of(lap))
    }
  }

  contents.spans
}

// Each of `count` random entries misses a given key with a chance of 1 - 1 / width. Logarithms keep
// that from rounding to 1 in a wide range.
fn scatter(pattern: Pattern, count: Int) -> Span {
  log_of_miss = (-1.0 / F64(pattern.keys.width())).log1p()
  share = -(F64(count) * log_of_miss).expm1()
  Span { keys: pattern.keys, mix: pattern.action.mix(share) }
}

// Covers the next keys from `offset`, which it advances. If that takes it around the range more
// than once, only its last visit to each key is returned.
fn sweep(pattern: Pattern, tally: Tally, edit offset: Int) -> List<Lap> {
  proved require pattern.keys.is_valid()
    and pattern.order is :sequential
    and tally.count >= 0
    and offset >= 0
  claim offset >= 0
    and key_at(pattern.keys, offset) == key_at(pattern.keys, old offset + tally.count)
  claim every lap in result { is_of(lap, pattern, tally, old offset) }
  claim reach_all(result, pattern, tally, old offset)

  Pattern { action, keys, .. } = pattern
  Tally { source, count, .. } = tally
  offset = Int((i128(offset) + count) % keys.width())
  since_wrap = min(count, offset)
  before_wrap = min(count, keys.width()) - since_wrap

  var laps = List<Lap>(), first_entry = count
  for (end, width) in [(keys.start + offset, since_wrap), (keys.end, before_wrap)] {
    first_entry -= width
    if width > 0 {
      laps.push(Lap { source, action, keys: KeyRange(end - width, end), first_entry })
    }
  }

  prove every back in 1..=min(count, keys.end - keys.start) {
    key_at(keys, old offset + count - back)
      == if back <= offset { keys.start + offset - back } else { keys.end + offset - back }
  }

  prove every number in 0..count {
    any lap in laps {
      reaches(lap, tally.source, key_at(keys, old offset + number), number)
    }
  }

  laps
}
