// What may change when neighbors share a figure, and what may not.

import random
import ../mergedebt { Simulation }
import ../model/contents { Mix, Span, Striped, blend }
import ../model/fixtures { mix_at, tiny }
import ../model/inventory { ExistingData }
import ../model/keys { KeyRange, KeySet, all_keys }
import ../model/settings { Settings }
import ../model/stripes { Stripes }
import ../model/workload { Action, Phase, Stream }

fn blended(take spans: List<Span>, keys: KeyRange) -> List<Span> {
  var blendable = KeySet()
  blendable.add(keys)
  blend(edit spans, blendable)
  spans
}

// Each step is 0.4% of the first.
fn staircase(steps: Int) -> List<Span> {
  List.filled_by(steps, n => Span {
    keys: KeyRange(n, n + 1),
    mix: Mix { values: F64(256 + n) / 512.0 },
  })
}

test "a run ends where it's over 1% from its first, and a file with few figures keeps them" {
  expect blended(staircase(16), all_keys) == staircase(16)
  expect blended(staircase(18), all_keys)
      .map(span => (span.keys.end, (span.mix.values * 512.0).round()))
    == [(3, 257.0), (6, 260.0), (9, 263.0), (12, 266.0), (15, 269.0), (18, 272.0)]
}

// Draws spans whose shares drift, with some jumps, gaps, stripes and certain entries.
fn drifting_spans(edit rng: random.Rng) -> List<Span> {
  mixes = [
    Mix { values: 1.0 },
    Mix { tombstones: 1.0 },
    Mix { values: 0.999, tombstones: 0.001 },
    Mix { values: 0.001, tombstones: 0.999 },
    Mix { values: 0.5, tombstones: 0.25 },
    Mix { values: 1e-12 },
    Mix {},
  ]

  var spans = List<Span>(), key = 0
  for _ in 0..12 {
    (on_stripes, between) = (mixes[rng.below(mixes.size - 1)], mixes[rng.below(mixes.size)])
    stripes = Stripes { period: 1 + rng.below(3), ranges: [KeyRange(0, 1)] }
    var scale = 1.0
    for _ in 0..rng.below(20) {
      key += Int(rng.below(10) == 0)
      keys = KeyRange(key, key + 1 + rng.below([2, 10][rng.below(2)]))
      striped = Frozen.of(Striped { stripes, mix: scaled(on_stripes, scale) })
      span = Span { keys, mix: scaled(between, scale), striped }.on(keys)
      if span.total(mix => mix.values + mix.tombstones) > 0.0 { spans.push(span) }
      key = keys.end
      scale -= rng.float() * 0.008
    }
  }

  spans
}

fn scaled(mix: Mix, scale: F64) -> Mix {
  Mix { values: mix.values * scale, tombstones: mix.tombstones * scale }
}

test "blending keeps the totals, and moves only doubtful chances of blendable keys, by under 2.1%" (
  seed: u32,
) {
  var rng = random.new(seed)
  before = drifting_spans(edit rng)
  blendable = KeyRange(rng.below(50), 50 + rng.below(500))
  after = blended(before, blendable)

  var values = 0.0, tombstones = 0.0
  for key in 0..=(before.last()?.keys.end else 0) {
    (was, now) = (mix_at(before, key), mix_at(after, key))
    if not blendable.has(key) or was.values == 1.0 or was.tombstones == 1.0 { expect now == was }
    expect (now.values > 0.0, now.tombstones > 0.0) == (was.values > 0.0, was.tombstones > 0.0)
    expect (now.values - was.values).abs() + (now.tombstones - was.tombstones).abs()
      <= 0.021 * (was.values + was.tombstones)
    values += now.values - was.values
    tombstones += now.tombstones - was.tombstones
  }

  expect values.abs() < 1e-9 and tombstones.abs() < 1e-9
}

// Its files are large enough to have many figures.
const coarse = Settings {
  ..tiny,
  disk_bytes: 1 << 40,
  file_bytes: 3000,
  base_level_bytes: 2000,
  level_growth: 2,
}

fn on_fast_disk(seconds: Int, streams: [Stream]) -> Phase {
  Phase { seconds, disk_bytes_per_second: 1 << 40, streams }
}

test "sparse data that no random stream touches keeps its own figures" {
  existing = List.filled_by(40, n => ExistingData {
    level: 1,
    keys: KeyRange(n * 1000, n * 1000 + 1000),
    values: 500 + n,
  })

  var simulation = Simulation(Settings { ..coarse, file_bytes: 1 << 20, level_count: 2 }, existing)
  simulation.run(on_fast_disk(10, [
    Stream { keys: existing[0].keys, per_second: 10 },
    Stream { keys: existing[39].keys, per_second: 10 },
    Stream { keys: all_keys, per_second: 0 },
  ]))

  expect simulation.snapshot().totals.merge_bytes > 0
  for entries in existing[1..39] {
    expect simulation.space(entries.keys).live_bytes == entries.values * coarse.value_bytes
  }
}

test "neither a cleanup nor the merges that it sets off move any tenant's live bytes" (seed: u32) {
  var rng = random.new(seed)
  keys = KeyRange(0, 4000)
  parts = List.filled_by(40, n => KeyRange(n * 100, n * 100 + 100))
  streams = [Stream { action: Action.all[rng.below(2)], keys, per_second: 1 + rng.below(8) }]
    + List.filled_by(4, n => Stream {
      action: Action.all[rng.below(2)],
      order: :sequential,
      keys: KeyRange(n * 1000, n * 1000 + 1000),
      per_second: 1 + rng.below(5),
    })

  var simulation = Simulation(coarse, [ExistingData { level: 3, keys, values: rng.below(2000) }])
  simulation.run(on_fast_disk(20 + rng.below(60), streams))
  before = parts.map(part => simulation.space(part).live_bytes)
  cleaned = KeyRange(rng.below(2000), 2000 + rng.below(2000))
  simulation.request_cleanup(cleaned)
  simulation.run(on_fast_disk(1, []))

  expect simulation.space(cleaned).dead_bytes == 0
  for at, part in parts {
    expect (simulation.space(part).live_bytes - before[at]).abs() <= 1
  }
}
