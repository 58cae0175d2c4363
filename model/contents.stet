// What an imaginary file holds. No key is stored. Each stretch of keys has the share of them that
// is expected to have a value, and the share that is expected to have a tombstone, which is the
// record of a deletion.

part blending, proofs/contents

import ./keys { KeyRange, KeySet }
import ./stripes { Stripes }
import ./workload { Action }

// Shares that are this close, relative to their size, differ only by rounding.
pub const rounding_error = 1e-9

pub data EntrySizes { value_bytes: Int, tombstone_bytes: Int }

// Shares of some keys, each from 0 to 1. The remaining keys have no entry.
pub data Mix { values: F64 = 0.0, tombstones: F64 = 0.0 }

// Its keys have the same mix, apart from any that are on stripes.
pub data Span { keys: KeyRange, mix: Mix, striped: Frozen<Striped>? = none }

// The stripes always have some entries, though the keys between them may have none.
pub data Striped { stripes: Stripes, mix: Mix }

// Whether all of the keys have a value, or all a tombstone, or all nothing. Only a random stream or
// existing data leaves that in doubt, and the claims about each key's entry are for when it isn't.
pub spec fn Mix.is_certain(self) -> Bool {
  self == Mix {} or self == Mix { values: 1.0 } or self == Mix { tombstones: 1.0 }
}

pub spec fn Span.is_certain(self) -> Bool {
  0 <= @keys.start < @keys.end
    and @mix.is_certain()
    and if @striped is some(striped) { striped.mix.is_certain() and striped.stripes.is_sound() }
}

pub spec fn are_certain(spans: [Span]) -> Bool {
  every span in spans { span.is_certain() }
}

pub spec fn Mix.entry(self) -> Action? {
  if @values == 1.0 { :write } else if @tombstones == 1.0 { :delete } else { none }
}

pub spec fn Span.mix_of(self, key: Int) -> Mix {
  if @striped is some(striped) and striped.stripes.has(key) { striped.mix } else { @mix }
}

pub spec fn Span.entry_of(self, key: Int) -> Action? { @mix_of(key).entry() }

// What some ordered spans hold for a key.
pub spec fn entry_in(spans: [Span], key: Int) -> Action? {
  span = spans.last() else return none
  if key < span.keys.start {
    entry_in(spans[..spans.size - 1], key)
  } else if key < span.keys.end {
    span.entry_of(key)
  } else {
    none
  }
}

pub fn Mix.bytes_per_key(self, sizes: EntrySizes) -> F64 {
  @values * F64(sizes.value_bytes) + @tombstones * F64(sizes.tombstone_bytes)
}

// Adds up an amount for each key.
pub fn Span.total(self, amount: pure fn(Mix) -> F64) -> F64 {
  striped = @striped else return F64(@keys.width()) * amount(@mix)
  count = striped.stripes.count_in(@keys)
  F64(count) * amount(striped.mix) + F64(@keys.width() - count) * amount(@mix)
}

pub fn Span.bytes(self, sizes: EntrySizes) -> F64 { @total(mix => mix.bytes_per_key(sizes)) }

// Returns the same entries on other keys, and drops the stripes if they make no difference there.
pub fn Span.on(self, keys: KeyRange) -> Span {
  claim result.keys == keys
  claim if @is_certain() and keys.is_valid() {
    result.is_certain()
      and every key in keys.start..keys.end { result.entry_of(key) == @entry_of(key) }
  }

  if @striped is some(striped) and not striped.mix.is_like(@mix) {
    count = striped.stripes.count_in(keys)
    if count == keys.width() { return Span { keys, mix: striped.mix } }
    if count > 0 { return Span { ..self, keys } }
  }

  Span { keys, mix: @mix }
}

// Returns a copy that has stripes of its own. Go asks its questions with a separate heap, which
// mustn't share a Frozen with the simulation's.
pub fn Span.unshared(self) -> Span {
  striped = @striped else return Span { keys: @keys, mix: @mix }
  Span { keys: @keys, mix: @mix, striped: Frozen.of(striped.value) }
}

fn Span.with_mixes(self, change: pure fn(Mix) -> Mix) -> Span {
  claim result.keys == @keys
  claim if @is_certain()
      and change(@mix).is_certain()
      and change(@striped?.mix else @mix).is_certain() {
    result.is_certain() and every key in @keys.start..@keys.end {
      result.entry_of(key) == change(@mix_of(key)).entry()
    }
  }

  striped = @striped else return Span { keys: @keys, mix: change(@mix) }
  changed = Frozen.of(Striped { stripes: striped.stripes, mix: change(striped.mix) })
  Span { keys: @keys, mix: change(@mix), striped: changed }.on(@keys)
}

// Returns the first key from `start` on that may have an entry, or else the span's end.
pub fn Span.next_entry(self, start: Int) -> Int {
  require start <= @keys.end
  claim start <= result <= @keys.end
  claim if @is_certain() and start >= 0 {
    every key in start..result { @entry_of(key) is none }
  }

  if @striped is none { return start }
  start + (@keys.end - start).partition_point(n => @on(KeyRange(start, start + n + 1)).is_empty())
}

// Returns the fewest keys at its start that take `bytes`, or that have all its entries.
pub fn Span.first_bytes(self, bytes: F64, sizes: EntrySizes) -> Span {
  require @keys.start < @keys.end
  claim result.keys.start == @keys.start and @keys.start < result.keys.end <= @keys.end
  claim if @is_certain() {
    result.is_certain()
      and every key in result.keys.start..result.keys.end { result.entry_of(key) == @entry_of(key) }
  }

  count = if @striped is none {
    (bytes / @mix.bytes_per_key(sizes)).ceil().to_int_clamped(1, @keys.width())
  } else {
    1 + (@keys.width() - 1).partition_point(n => {
      cut = @keys.start + n + 1
      @on(KeyRange(@keys.start, cut)).bytes(sizes) < bytes
        and not @on(KeyRange(cut, @keys.end)).is_empty()
    })
  }

  @on(KeyRange(@keys.start, @keys.start + count))
}

fn Span.is_empty(self) -> Bool { @striped is none and @mix.is_empty() }

fn Span.is_like(self, other: Span) -> Bool {
  @mix.is_like(other.mix) and match (@striped, other.striped) {
    (none, none) => true
    (some(own), some(others)) => own.stripes == others.stripes and own.mix.is_like(others.mix)
    else => false
  }
}

// Lays it over older entries that have the same keys. It may return just the first of them.
pub fn Span.over(self, older: Span) -> Span {
  require @keys == older.keys and @keys.start < @keys.end
  claim result.keys.start == @keys.start and @keys.start < result.keys.end <= @keys.end
  claim if @is_certain() and older.is_certain() {
    result.is_certain() and every key in result.keys.start..result.keys.end {
      result.entry_of(key) == (@entry_of(key) else older.entry_of(key))
    }
  }

  own = @striped else return older.with_mixes(mix => @mix.over(mix))
  if older.is_empty() or (@mix.is_full() and own.mix.is_full()) { return self }

  keys = own.stripes.first_stretch(@keys)
  older.on(keys).with_mixes(mix => @on(keys).mix.over(mix))
}

// An older entry survives only if its key has no newer one.
pub fn Mix.over(self, older: Mix) -> Mix {
  claim if @is_certain() and older.is_certain() {
    result.is_certain() and result.entry() == (@entry() else older.entry())
  }

  untouched = max(1.0 - @values - @tombstones, 0.0)  // Rounding can take the sum just past 1.
  Mix {
    values: @values + older.values * untouched,
    tombstones: @tombstones + older.tombstones * untouched,
  }
}

fn Mix.is_empty(self) -> Bool { @values == 0.0 and @tombstones == 0.0 }

fn Mix.is_full(self) -> Bool { @values + @tombstones >= 1.0 - rounding_error }

fn Mix.is_like(self, other: Mix) -> Bool {
  claim if @is_certain() and other.is_certain() { result == (@entry() == other.entry()) }

  // Keys take on the mix of others that they're like, and that mustn't add or remove any doubt.
  claim if result { @is_certain() == other.is_certain() }

  @is_within(rounding_error, other)
}

// The tolerance is relative to its own share of entries. What's certain is never close to what
// isn't.
fn Mix.is_within(self, tolerance: F64, other: Mix) -> Bool {
  difference = (@values - other.values).abs() + (@tombstones - other.tombstones).abs()
  difference <= (@values + @tombstones) * tolerance and @has_doubt() == other.has_doubt()
}

fn Mix.has_doubt(self) -> Bool {
  not (@is_empty() or self == Mix { values: 1.0 } or self == Mix { tombstones: 1.0 })
}

// The entries in a range of keys, which are built up in layers, oldest first.
pub type Contents { pub readonly keys: KeyRange, pub readonly spans: List<Span> }
  claim are_in_order(@spans, @keys.start, @keys.end)

pub spec fn are_in_order(spans: [Span], start: Int, end: Int) -> Bool {
  (every span in spans { start <= span.keys.start < span.keys.end <= end })
    and every j in 0..spans.size {
      every i in 0..j { spans[i].keys.end <= spans[j].keys.start }
    }
}

// Where the spans from position `at` on begin.
pub spec fn Contents.start_of(self, at: Int) -> Int {
  if 0 <= at < @spans.size { @spans[at].keys.start } else { @keys.end }
}

pub fn Contents.new(keys: KeyRange) -> Contents { Contents { keys, spans: [] } }

// Lays newer entries over the present ones. The newer spans have to be in order of their keys.
pub fn Contents.overwrite(edit self, newer: [Span]) {
  claim @keys == old @keys
  spec is_known = are_certain(old @spans)
    and are_certain(newer)
    and old @keys.start >= 0
    and are_in_order(newer, old @keys.start, old @keys.end)
  claim if is_known {
    are_certain(@spans) and every key: Int {
      entry_in(@spans, key) == (entry_in(newer, key) else entry_in(old @spans, key))
    }
  }

  if newer.is_empty() { return }

  // Only the spans that the newer ones touch are rebuilt, since a flush may lay a thousand streams.
  from = @spans.partition_point(span => span.keys.end < newer[0].keys.start)
  to = from
    + @spans[from..].partition_point(span => span.keys.start <= newer[newer.size - 1].keys.end)
  start = if from > 0 { @spans[from - 1].keys.end } else { @keys.start }
  end = if to < @spans.size { @spans[to].keys.start } else { @keys.end }
  laid = overlay(newer, @spans[from..to], KeyRange(start, end))
  proof if is_known {
    splice(@spans[..from], @spans[from..to], @spans[to..], newer, laid, KeyRange(start, end))
  }

  @spans.replace_range(from, to, laid)
}

// Returns what's left within `keys` of two layers of entries.
fn overlay(newer: [Span], older: [Span], keys: KeyRange) -> List<Span> {
  claim are_in_order(result, keys.start, keys.end)
  spec is_known = are_certain(newer)
    and are_certain(older)
    and keys.start >= 0
    and are_in_order(newer, keys.start, keys.end)
    and are_in_order(older, keys.start, keys.end)
  claim if is_known {
    are_certain(result) and every k in keys.start..keys.end {
      entry_in(result, k) == (entry_in(newer, k) else entry_in(older, k))
    }
  }

  var merged = List<Span>(), key = keys.start, newer_at = 0, older_at = 0
  while key < keys.end {
    invariant keys.start <= key
    invariant are_in_order(merged, keys.start, min(key, keys.end))
    invariant if is_known {
      are_certain(merged)
        and are_behind(newer, newer_at, key)
        and are_behind(older, older_at, key)
        and every k in keys.start..key {
          entry_in(merged, k) == (entry_in(newer, k) else entry_in(older, k))
        }
    }

    top = stretch_from(key, newer, edit newer_at)
    bottom = stretch_from(key, older, edit older_at)
    both = KeyRange(key, min(min(top.keys.end, bottom.keys.end), keys.end))

    // Most spans have no stripes, and the first branch is just a quicker way to lay those.
    span = if top.striped is none and bottom.striped is none {
      Span { keys: both, mix: top.mix.over(bottom.mix) }
    } else {
      top.on(both).over(bottom.on(both))
    }

    key = span.keys.end
    append(edit merged, span)
  }

  merged
}

pub spec fn value_only(entry: Action?) -> Action? {
  if entry == Action.write { entry } else { none }
}

pub fn Contents.drop_tombstones(edit self) {
  claim @keys == old @keys
  claim if are_certain(old @spans) {
    are_certain(@spans) and every key: Int {
      entry_in(@spans, key) == value_only(entry_in(old @spans, key))
    }
  }

  var kept = List<Span>()
  for at, span in @spans {
    invariant are_in_order(kept, @keys.start, @start_of(at))
    invariant if are_certain(@spans) {
      are_certain(kept) and every key: Int {
        entry_in(kept, key) == value_only(entry_in(@spans[..at], key))
      }
    }

    append(edit kept, span.with_mixes(mix => Mix { values: mix.values }))
  }

  @spans = kept
}

// Returns the part of some ordered spans that's within `keys`.
pub fn within(spans: [Span], keys: KeyRange) -> List<Span> {
  from = spans.partition_point(span => span.keys.end <= keys.start)
  to = spans.partition_point(span => span.keys.start < keys.end)
  spans[from..to].map(
    span => span.on(KeyRange(max(span.keys.start, keys.start), min(span.keys.end, keys.end)))
  )
}

// Returns the rest of the span, or of the gap between spans, that `key` is in. `at` is where to
// start looking, and it's moved past the spans that end before `key`.
fn stretch_from(key: Int, spans: [Span], edit at: Int) -> Span {
  require key < Int.max_value()
  claim result.keys.start == key and result.keys.end > key
  spec is_known = key >= 0
    and are_certain(spans)
    and are_in_order(spans, 0, Int.max_value())
    and are_behind(spans, old at, key)
  claim if is_known {
    result.is_certain()
      and are_behind(spans, at, key)
      and every k in key..result.keys.end { result.entry_of(k) == entry_in(spans, k) }
  }

  while spans.get(at) is some(span) {
    if key < span.keys.start {
      return Span { keys: KeyRange(key, span.keys.start), mix: Mix {} }
    }

    if key < span.keys.end { return Span { ..span, keys: KeyRange(key, span.keys.end) } }

    at += 1
  }

  Span { keys: KeyRange(key, Int.max_value()), mix: Mix {} }
}

// Joins neighbors that are alike. Otherwise every boundary that a file ever had would be kept.
pub inline fn append(edit spans: List<Span>, take span: Span) {
  claim if are_certain(old spans)
      and span.is_certain()
      and ((old spans).last()?.keys.end else 0) <= span.keys.start {
    are_certain(spans) and every key: Int {
      entry_in(spans, key)
        == if key < span.keys.start {
          entry_in(old spans, key)
        } else if key < span.keys.end {
          span.entry_of(key)
        } else {
          none
        }
    }
  }

  if span.is_empty() { return }

  if spans.last() is some(last) and last.carries_on_as(span) {
    spans[spans.size - 1].keys.end = span.keys.end
  } else {
    spans.push(span)
  }
}

// Whether it would have the same entries as a later span, and none before that, if it went on.
inline fn Span.carries_on_as(self, next: Span) -> Bool {
  claim if result and @is_certain() and next.is_certain() and @keys.end <= next.keys.start {
    (every key in @keys.end..next.keys.start { @entry_of(key) is none })
      and every key in next.keys.start..next.keys.end { @entry_of(key) == next.entry_of(key) }
  }

  if @striped is none {
    return @keys.end == next.keys.start and next.striped is none and @mix.is_like(next.mix)
  }

  (@keys.end == next.keys.start or @on(KeyRange(@keys.end, next.keys.start)).is_empty())
    and @on(next.keys).is_like(next)
}
