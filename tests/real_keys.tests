// Compares the model's predictions with a plain database that stores every key, and merges at once.

import random
import ../model/fixtures { percent_off }
import ../model/keys { KeyRange }
import ../model/settings { Settings }
import ../model/workload { Phase, Stream }
import ./scenario { after }

const setup = Settings {
  disk_bytes: 1 << 30,
  value_bytes: 10,
  tombstone_bytes: 2,
  buffer_bytes: 2000,
  file_bytes: 2000,
  level_count: 4,
  base_level_bytes: 8000,
  level_growth: 4,
  max_merges: 1,
}

// Whether each key has a value, and not a tombstone.
type Entries = Map<Int, Bool>

data RealFile { low: Int, high: Int, bytes: Int = 0, entries: Entries = Map() }

data RealDatabase {
  buffer: Entries = Map(),
  buffered_bytes: Int = 0,
  // There's an extra one at the end, which stays empty.
  levels: List<List<RealFile>> = [[], [], [], [], []],
  last_merged_keys: List<Int> = [-1, -1, -1],
  round_ends: List<Int> = [-1, -1, -1],
  merge_bytes: Int = 0,
  peak_bytes: Int = 0,
}

fn entry_bytes(is_value: Bool) -> Int {
  if is_value { setup.value_bytes } else { setup.tombstone_bytes }
}

fn bytes_of(files: [RealFile]) -> Int { files.sum(file => file.bytes) }

fn cut(entries: Entries, limit: Int, below: [RealFile]) -> List<RealFile> {
  var files = List<RealFile>(), stop = 0
  for key in entries.keys().sorted() {
    if (files.last()?.bytes else limit) >= limit or key >= stop {
      files.push(RealFile { low: key, high: key })
      first = below.count(lower => lower.high < key)
      stop = below.get(first + 25)?.low else Int.max_value()
    }

    is_value = entries.get(key) == true
    edit file = files[files.size - 1]
    file.entries[key] = is_value
    file.high = key
    file.bytes += entry_bytes(is_value)
  }

  files
}

fn touches(file: RealFile, others: [RealFile]) -> Bool {
  others.any(other => other.low <= file.high) and others.any(other => file.low <= other.high)
}

fn RealDatabase.used_bytes(self) -> Int { @levels.sum(files => bytes_of(files)) }

fn RealDatabase.put(edit self, key: Int, is_value: Bool) {
  @buffer[key] = is_value
  @buffered_bytes += entry_bytes(is_value)
  if @buffered_bytes < setup.buffer_bytes { return }

  @levels[0].append(cut(@buffer, Int.max_value(), []))
  @buffer.clear()
  @buffered_bytes = 0
  if @levels[0].size == setup.merge_at_files { @merge_into(1, @levels[0].take()) }

  // Level 1 is scaled up, so that both can be compared with level 2's target.
  loop {
    sizes = (bytes_of(@levels[1]) * setup.level_growth, bytes_of(@levels[2]))
    if max(sizes.0, sizes.1) <= setup.base_level_bytes * setup.level_growth { return }
    level = if sizes.0 >= sizes.1 { 1 } else { 2 }
    chosen = @take_next_file(level)
    @merge_into(level + 1, [chosen])
  }
}

fn RealDatabase.take_next_file(edit self, level: Int) -> RealFile {
  edit files = @levels[level]
  at = files.find_where(
    file => file.high > @last_merged_keys[level] and file.low <= @round_ends[level]
  )
  if at is none { @round_ends[level] = files[files.size - 1].high }
  chosen = files.remove(at else 0)
  @last_merged_keys[level] = chosen.high
  chosen
}

fn RealDatabase.merge_into(edit self, level: Int, newer: List<RealFile>) {
  inputs = @levels[level].filter(file => touches(file, newer)) + newer
  var merged: Entries = Map()
  for file in inputs {
    for key, is_value in file.entries { merged[key] = is_value }
  }

  if not @levels[level + 1..].any(files => files.any(file => touches(file, inputs))) {
    merged.retain((_, is_value) => is_value)
  }

  output = cut(merged, setup.file_bytes, @levels[level + 1])
  is_move = inputs.size == 1 and output == inputs
  if not is_move { @merge_bytes += bytes_of(inputs) + bytes_of(output) }
  @levels[level].retain(file => not touches(file, newer))
  @levels[level].append(output)
  @levels[level].sort_by(file => file.low)
  @peak_bytes = max(@peak_bytes, @used_bytes() + bytes_of(inputs))
}

fn really_run(phase: Phase, seed: Int) -> RealDatabase {
  var database = RealDatabase {}, rng = random.new(seed)
  for second in 0..phase.seconds {
    for stream in phase.streams {
      width = stream.keys.end - stream.keys.start
      for n in 0..stream.per_second {
        offset = match stream.order {
          :random => rng.below(width)
          :sequential => (second * stream.per_second + n) % width
        }

        database.put(stream.keys.start + offset, stream.action is :write)
      }
    }
  }

  database
}

const updates = Stream { keys: KeyRange(0, 20_000), per_second: 40 }

const workloads: List<List<Stream>> = [
  [updates],
  [Stream { ..updates, keys: KeyRange(0, 1 << 50) }],
  [Stream { ..updates, order: :sequential, keys: KeyRange(0, 1 << 50) }],
  [updates, Stream { keys: KeyRange(5_000, 5_100), per_second: 20 }],
  [updates, Stream { ..updates, action: :delete, per_second: 20 }],
  [updates, Stream { ..updates, action: :delete, order: :sequential, per_second: 20 }],
]

test "space and merge work are close to those of a database with real keys" {
  phase = Phase { seconds: 1000, disk_bytes_per_second: 1 << 30, streams: workloads[each(0..6)] }
  simulation = after(setup, [phase])
  now = simulation.snapshot()
  peak = simulation.report().peak

  // The model predicts an average, and one real run's peak can be 8% from another's.
  runs = List.filled_by(6, n => really_run(phase, n + 1))
  expect percent_off(now.used_bytes, runs.map(real => real.used_bytes())) <= 5.0
  expect percent_off(peak.used_bytes, runs.map(real => real.peak_bytes)) <= 5.0

  // The model has no noise, so under a steady load its file boundaries can settle into a cycle,
  // which takes less work than real keys do.
  expect percent_off(now.totals.merge_bytes, runs.map(real => real.merge_bytes)) <= 10.0
}
