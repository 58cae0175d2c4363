// What the tests of the model's parts share. Those of whole runs use it too.

import random
import ./contents { Mix, Span }
import ./inventory { ExistingData, load_tree }
import ./keys { KeyRange }
import ./level { File }
import ./merge { Source }
import ./settings { Settings }
import ./tree { Tree }

// A database that's small enough to work out by hand: ten writes fill a buffer or a file.
pub const tiny = Settings {
  disk_bytes: 100_000,
  value_bytes: 10,
  tombstone_bytes: 2,
  buffer_bytes: 100,
  file_bytes: 100,
  level_count: 4,
  base_level_bytes: 200,
  level_growth: 3,
  merge_at_files: 2,
  stall_at_files: 4,
}

pub fn file_of(start: Int, end: Int, mix: Mix = Mix { values: 1.0 }) -> File {
  File.of([Span { keys: KeyRange(start, end), mix }], tiny.entry_sizes()) else panic("has a span")
}

// Existing data with a value on every key.
pub fn filled(level: Int, start: Int, end: Int) -> ExistingData {
  ExistingData { level, keys: KeyRange(start, end), values: end - start }
}

// Draws data for any of the levels, in no order. Some ranges are full of values or of tombstones,
// and the rest have any mix.
pub fn random_existing(
  edit rng: random.Rng,
  settings: Settings,
  within: KeyRange,
) -> List<ExistingData> {
  var existing = List<ExistingData>()
  for _ in 0..rng.below(10) {
    level = rng.below(settings.level_count)
    start = within.start + rng.below(within.width())
    keys = KeyRange(start, start + 1 + rng.below(min(within.end - start, [10, 100][rng.below(2)])))
    if level > 0 and existing.any(other => other.level == level and other.keys.overlaps(keys)) {
      continue
    }

    values = [keys.width(), 0, rng.below(keys.width())][rng.below(3)]
    unused = keys.width() - values
    tombstones = [unused, rng.below(unused + 1)][rng.below(2)]
    existing.push(ExistingData { level, keys, values, tombstones })
  }

  existing
}

// Draws up to three ranges to clean up, some narrow and some wide.
pub fn random_cleanups(edit rng: random.Rng, key_count: Int) -> List<KeyRange> {
  List.filled_by(rng.below(4), _ => {
    start = rng.below([10, key_count][rng.below(2)])
    KeyRange(start, start + 1 + rng.below([20, key_count][rng.below(2)]))
  })
}

// The room that the data takes once it's in files.
pub fn room_for(settings: Settings, existing: [ExistingData]) -> Int {
  load_tree(Settings { ..settings, disk_bytes: 1 << 40 }, existing).used_bytes
}

pub fn flush_now(edit tree: Tree, file: File) {
  expect tree.start_flush(file)
  expect tree.work_on_flush(file.bytes) == file.bytes
}

pub fn finish_merges(edit tree: Tree) {
  while not tree.merges.is_empty() {
    _ = tree.work_on_merges(1000)
    if tree.merges.find_where(merge => merge.work_left == 0) is some(at) { tree.finish_merge(at) }
  }
}

pub fn merge_now(edit tree: Tree, source: Source) {
  expect tree.start_merge(source) == :started
  finish_merges(edit tree)
}

pub fn mix_at(spans: [Span], key: Int) -> Mix {
  span = spans.first_where(candidate => candidate.keys.has(key)) else return Mix {}
  striped = span.striped else return span.mix
  is_on_stripe = striped.stripes.ranges.any(range => range.has(key % striped.stripes.period))
  if is_on_stripe { striped.mix } else { span.mix }
}

// Looks a key up as a reader would, newest file first.
pub fn chance_of_value(tree: Tree, key: Int) -> F64 {
  var files = tree.first.reversed()
  for number in 1..tree.settings.level_count {
    files.append(tree.level(number).files.filter(file => file.keys.has(key)))
  }

  var found = 0.0, still_looking = 1.0
  for file in files {
    mix = mix_at(file.spans, key)
    found += still_looking * mix.values
    still_looking *= 1.0 - mix.values - mix.tombstones
  }

  found
}

// How far a prediction is from the mean of some real runs.
pub fn percent_off(predicted: Int, real: [Int]) -> F64 {
  mean = F64(real.sum()) / F64(real.size)
  100.0 * (F64(predicted) - mean).abs() / mean
}
