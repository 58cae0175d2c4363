import random
import ./contents { Striped }
import ./fixtures { chance_of_value, flush_now, mix_at, random_existing, tiny }
import ./inventory { ExistingData, load_tree }
import ./keys { all_keys }
import ./settings { Settings }
import ./stripes { Stripes }

fn striped_file(edit rng: random.Rng) -> File {
  start = rng.below(100)
  stripes = Stripes { period: 2 + rng.below(6), ranges: [KeyRange(0, 1)] }
  span = Span {
    keys: KeyRange(start, start + 10 + rng.below(50)),
    mix: [Mix {}, Mix { tombstones: 1.0 }][rng.below(2)],
    striped: Frozen.of(Striped { stripes, mix: Mix { values: 1.0 } }),
  }

  File.of([span], tiny.entry_sizes()) else panic("has a span")
}

test "live and dead bytes are those found by looking each key up" (seed: u32) {
  var rng = random.new(seed)
  var tree = load_tree(tiny, random_existing(edit rng, tiny, KeyRange(0, 100)))
  for _ in 0..rng.below(3) { flush_now(edit tree, striped_file(edit rng)) }

  var files = copy tree.first
  for number in 1..tiny.level_count { files.extend(tree.level(number).files) }

  start = rng.below(100)
  keys = KeyRange(start, start + 1 + rng.below(100))
  var live = 0.0, held = 0.0
  for key in keys.start..keys.end {
    live += chance_of_value(tree, key) * F64(tiny.value_bytes)
    held += files.sum(file => mix_at(file.spans, key).bytes_per_key(tiny.entry_sizes()))
  }

  // A figure that ends in exactly a half may go either way.
  space = space_in(tree, keys)
  expect (F64(space.live_bytes) - live).abs() <= 0.500001
  expect (F64(space.dead_bytes) - (held - live)).abs() <= 0.500001
}

test "a vast database's figures are right to the byte" {
  // Their shares are within a billionth, and no file's size is whole.
  (width, values) = (1_000_000_000_000, 700_000_000_000)
  tree = load_tree(Settings { disk_bytes: 1 << 56, file_bytes: 1 << 39 }, [
    ExistingData { level: 6, keys: KeyRange(0, width), values },
    ExistingData { level: 6, keys: KeyRange(width, 2 * width), values: values + 100 },
  ])

  expect space_in(tree, all_keys) == Space { live_bytes: (2 * values + 100) * 1024, dead_bytes: 0 }
}
