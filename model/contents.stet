// What an imaginary file holds. No key is stored. Each stretch of keys has the share of them that
// is expected to have a value, and the share that is expected to have a tombstone, which is the
// record of a deletion.

import ./keys { KeyRange }

// Shares that are this close, relative to their size, differ only by rounding.
const rounding_error = 1e-9

pub data EntrySizes { value_bytes: Int, tombstone_bytes: Int }

// Shares of some keys, each from 0 to 1. The remaining keys have no entry.
pub data Mix { values: F64 = 0.0, tombstones: F64 = 0.0 }

pub data Span { keys: KeyRange, mix: Mix }

pub fn Mix.bytes_per_key(self, sizes: EntrySizes) -> F64 {
  @values * F64(sizes.value_bytes) + @tombstones * F64(sizes.tombstone_bytes)
}

pub fn Span.bytes(self, sizes: EntrySizes) -> F64 { F64(@keys.width()) * @mix.bytes_per_key(sizes) }

// An older entry survives only if its key has no newer one.
fn Mix.over(self, older: Mix) -> Mix {
  untouched = max(1.0 - @values - @tombstones, 0.0)  // Rounding can take the sum just past 1.
  Mix {
    values: @values + older.values * untouched,
    tombstones: @tombstones + older.tombstones * untouched,
  }
}

fn Mix.is_empty(self) -> Bool { @values == 0.0 and @tombstones == 0.0 }

fn Mix.is_like(self, other: Mix) -> Bool {
  difference = (@values - other.values).abs() + (@tombstones - other.tombstones).abs()
  difference <= (@values + @tombstones) * rounding_error
}

// The entries in a range of keys, which are built up in layers, oldest first.
pub type Contents { pub readonly keys: KeyRange, pub readonly spans: List<Span> }
  claim are_in_order(@spans, @keys.start, @keys.end)

pub spec fn are_in_order(spans: [Span], start: Int, end: Int) -> Bool {
  (every span in spans { start <= span.keys.start < span.keys.end <= end })
    and every j in 0..spans.size {
      every i in 0..j { spans[i].keys.end <= spans[j].keys.start }
    }
}

// Where the spans from position `at` on begin.
pub spec fn Contents.start_of(self, at: Int) -> Int {
  if 0 <= at < @spans.size { @spans[at].keys.start } else { @keys.end }
}

pub fn Contents.new(keys: KeyRange) -> Contents { Contents { keys, spans: [] } }

// Lays newer entries over the present ones. The newer spans have to be in order of their keys.
pub fn Contents.overwrite(edit self, newer: [Span]) {
  claim @keys == old @keys

  if newer.is_empty() { return }

  // Only the spans that the newer ones touch are rebuilt, since a flush may lay a thousand streams.
  from = @spans.partition_point(span => span.keys.end < newer[0].keys.start)
  to = from
    + @spans[from..].partition_point(span => span.keys.start <= newer[newer.size - 1].keys.end)
  start = if from > 0 { @spans[from - 1].keys.end } else { @keys.start }
  end = if to < @spans.size { @spans[to].keys.start } else { @keys.end }
  @spans.replace_range(from, to, overlay(newer, @spans[from..to], KeyRange(start, end)))
}

// Returns what's left within `keys` of two layers of entries.
fn overlay(newer: [Span], older: [Span], keys: KeyRange) -> List<Span> {
  claim are_in_order(result, keys.start, keys.end)

  var merged = List<Span>(), key = keys.start, newer_at = 0, older_at = 0
  while key < keys.end {
    invariant keys.start <= key
    invariant are_in_order(merged, keys.start, min(key, keys.end))

    top = stretch_from(key, newer, edit newer_at)
    bottom = stretch_from(key, older, edit older_at)
    end = min(min(top.keys.end, bottom.keys.end), keys.end)
    append(edit merged, Span { keys: KeyRange(key, end), mix: top.mix.over(bottom.mix) })
    key = end
  }

  merged
}

pub fn Contents.drop_tombstones(edit self) {
  claim @keys == old @keys

  var kept = List<Span>()
  for at, span in @spans {
    invariant are_in_order(kept, @keys.start, @start_of(at))

    append(edit kept, Span { keys: span.keys, mix: Mix { values: span.mix.values } })
  }

  @spans = kept
}

// Returns the part of some ordered spans that's within `keys`.
pub fn within(spans: [Span], keys: KeyRange) -> List<Span> {
  from = spans.partition_point(span => span.keys.end <= keys.start)
  to = spans.partition_point(span => span.keys.start < keys.end)
  spans[from..to].map(span => Span {
    ..span,
    keys: KeyRange(max(span.keys.start, keys.start), min(span.keys.end, keys.end)),
  })
}

// Returns the rest of the span, or of the gap between spans, that `key` is in. `at` is where to
// start looking, and it's moved past the spans that end before `key`.
fn stretch_from(key: Int, spans: [Span], edit at: Int) -> Span {
  require key < Int.max_value()
  claim result.keys.end > key

  while spans.get(at) is some(span) {
    if key < span.keys.start {
      return Span { keys: KeyRange(key, span.keys.start), mix: Mix {} }
    }

    if key < span.keys.end {
      return Span { keys: KeyRange(key, span.keys.end), mix: span.mix }
    }

    at += 1
  }

  Span { keys: KeyRange(key, Int.max_value()), mix: Mix {} }
}

// Joins neighbors that are alike. Otherwise every boundary that a file ever had would be kept.
pub fn append(edit spans: List<Span>, span: Span) {
  if span.mix.is_empty() { return }

  if spans.last() is some(last)
      and last.keys.end == span.keys.start
      and last.mix.is_like(span.mix) {
    spans[spans.size - 1].keys.end = span.keys.end
  } else {
    spans.push(span)
  }
}
