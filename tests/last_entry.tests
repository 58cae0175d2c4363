// Any sequential streams, against a plain list of every entry in the order that it's accepted.

import random
import ../model/database { Database }
import ../model/fixtures { chance_of_value, random_existing, tiny }
import ../model/inventory { ExistingData, load_tree }
import ../model/keys { KeyRange }
import ../model/settings { Settings }
import ../model/tree { Tree }
import ../model/workload { Action, Order, Phase, Stream }
import ./scenario { Scenario, after }

// The key of a random stream's entry isn't known.
data Entry { key: Int?, action: Action }

const catching_up = Phase { seconds: 1, disk_bytes_per_second: 1 << 40 }

// Streams share a few ranges and often a rate, so that they repeat, wrap around, overtake each
// other and run side by side. Some phases stall, and the last lets every full buffer be flushed.
fn scenario(seed: u32, orders: [Order]) -> Scenario {
  var rng = random.new(seed)
  settings = Settings {
    ..tiny,
    tombstone_bytes: 1 + rng.below(12),
    buffer_bytes: 1 + rng.below([100, 2000][rng.below(2)]),
    file_bytes: 1 + rng.below(400),
  }

  lowest = [0, Int.max_value() - 410][rng.below(2)]
  ranges = List.filled_by(1 + rng.below(4), _ => {
    start = lowest + rng.below(10)
    KeyRange(start, start + 1 + rng.below([10, 400][rng.below(2)]))
  })

  usual_rate = 1 + rng.below(8)
  phases = List.filled_by(1 + rng.below(4), _ => Phase {
    seconds: rng.below(40),
    disk_bytes_per_second: [0, 50, 10_000][rng.below(3)],
    streams: List.filled_by(rng.below(6), _ => Stream {
      action: Action.all[rng.below(2)],
      order: orders[rng.below(orders.size)],
      keys: ranges[rng.below(ranges.size)],
      per_second: if rng.below(4) == 0 { rng.below(12) } else { usual_rate },
    }),
  })

  Scenario { settings, phases: phases + [catching_up] }
}

fn Scenario.entries(self) -> List<Entry> {
  var entries = List<Entry>(), counts = Map<(Action, KeyRange), Int>()
  for Stream { action, order, keys, per_second } in @single_seconds().flat_map(it => it.streams) {
    for _ in 0..per_second {
      if order is :random {
        entries.push(Entry { key: none, action })
        continue
      }

      edit count = counts.get_or_insert((action, keys), 0)
      entries.push(Entry { key: keys.start + count % (keys.end - keys.start), action })
      count += 1
    }
  }

  entries
}

fn Scenario.bytes_of(self, action: Action) -> Int {
  if action is :write { @settings.value_bytes } else { @settings.tombstone_bytes }
}

// Returns each key's last entry in each buffer that fills.
fn Scenario.buffers(self) -> List<Map<Int, Action>> {
  var full = List<Map<Int, Action>>(), filling = Map<Int, Action>(), bytes = 0
  for entry in @entries() {
    if entry.key is some(key) { filling[key] = entry.action }
    bytes += @bytes_of(entry.action)
    if bytes >= @settings.buffer_bytes {
      full.push(replace(edit filling, Map()))
      bytes = 0
    }
  }

  full
}

test "each flushed file has its keys' last entries, whether phases run whole or in parts" (
  seed: u32,
) {
  given = scenario(seed, [:sequential])
  never_merging = Settings { ..given.settings, merge_at_files: 1 << 20, stall_at_files: 1 << 20 }
  files = after(never_merging, each(given.phases, given.single_seconds())).files()
  buffers = given.buffers()
  expect files.size == buffers.size
  for at, buffer in buffers {
    keys = buffer.keys().sorted()
    expect files[at].keys == KeyRange(keys[0], keys[keys.size - 1] + 1)
    expect files[at].values == F64(buffer.count((_, action) => action is :write))
    expect files[at].tombstones == F64(buffer.count((_, action) => action is :delete))
    expect files[at].bytes == buffer.values().sum(action => given.bytes_of(action))
  }
}

// Returns each key's last entry in any buffer that fills.
fn Scenario.last_actions(self) -> Map<Int, Action> {
  var last = Map<Int, Action>()
  for buffer in @buffers() {
    for key, action in buffer { last[key] = action }
  }

  last
}

fn Scenario.final_tree(self, existing: [ExistingData]) -> Tree {
  var database = Database(load_tree(@settings, existing))
  for second, phase in @single_seconds() {
    database.offer(phase.streams)
    var budget = phase.disk_bytes_per_second
    loop {
      database.start_jobs(second)
      spent = database.work(budget) else break
      budget -= spent
    }
  }

  database.tree
}

test "a key that only sequential streams touch has a value exactly when it was written last" (
  seed: u32,
) {
  given = scenario(seed, [:sequential, :sequential, :sequential, :random])
  tree = given.final_tree([])
  last = given.last_actions()
  streams = given.phases.flat_map(phase => phase.streams)
  for keys in Set.of(streams.map(stream => stream.keys)) {
    for key in keys.start..keys.end {
      if streams.any(stream => stream.order is :random and stream.keys.has(key)) { continue }
      chance = if last.get(key) == :write { 1.0 } else { 0.0 }
      expect chance_of_value(tree, key) == chance
    }
  }
}

// The chance that the existing data gave a key a value. Deeper levels are older.
fn first_chance(existing: [ExistingData], key: Int) -> F64 {
  var chance = 0.0
  for ExistingData { keys, values, tombstones, .. } in existing.sorted_by(it => -it.level) {
    if keys.has(key) {
      chance = (F64(values) + chance * F64(keys.width() - values - tombstones)) / F64(keys.width())
    }
  }

  chance
}

test "existing data keeps its values through merges, until newer entries replace them" (seed: u32) {
  given = scenario(seed, [:sequential])
  lowest = given.phases.flat_map(it => it.streams).first()?.keys.start else 0
  keys = KeyRange(lowest, lowest + 200)
  var rng = random.new(seed)
  existing = random_existing(edit rng, given.settings, keys)
  tree = given.final_tree(existing)
  last = given.last_actions()

  for key in keys.start..keys.end {
    chance = match last.get(key) {
      some(action) => if action is :write { 1.0 } else { 0.0 }
      none => first_chance(existing, key)
    }

    // Only a share that's neither 0 nor 1 can be rounded.
    rounding = if 0.0 < chance < 1.0 { 1e-8 } else { 0.0 }
    expect (chance_of_value(tree, key) - chance).abs() <= rounding
  }
}
