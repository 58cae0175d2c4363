// Compares the stalls that are predicted for random streams with those of the plain database.

import ../model/fixtures { percent_off }
import ../model/keys { KeyRange }
import ../model/report { Report }
import ../model/settings { Settings }
import ../model/workload { Phase, Stream }
import ./plain_database { PlainDatabase }
import ./scenario { after }

const setup = Settings {
  disk_bytes: 1 << 30,
  value_bytes: 10,
  tombstone_bytes: 2,
  buffer_bytes: 1000,
  file_bytes: 1000,
  level_count: 4,
  base_level_bytes: 4000,
  level_growth: 4,
  stall_at_files: 12,
}

const run_seconds = 1000

const updates = Stream { keys: KeyRange(0, 20_000), per_second: 20 }

const workloads: List<List<Stream>> = [
  [updates],
  [Stream { ..updates, keys: KeyRange(0, 1 << 50) }],
  [updates, Stream { keys: KeyRange(5_000, 5_100), per_second: 10 }],
  [updates, Stream { ..updates, action: :delete, per_second: 10 }],
  [updates, Stream { ..updates, action: :delete, order: :sequential, per_second: 10 }],
]

fn really_run(settings: Settings, phase: Phase, seed: Int) -> Report {
  var plain = PlainDatabase(settings, [], seed)
  for _ in 0..phase.seconds { plain.run_second(phase) }
  plain.report else panic("it's made at the start")
}

fn first_stall(report: Report) -> Int { report.stalls[0].start.second }

fn seconds_stalled(report: Report) -> Int { report.stalls.sum(stall => stall.seconds) }

fn seconds_until_full(report: Report) -> Int { report.full?.second else run_seconds }

test "stalls and full disks come close to when they do with real keys" {
  set_time_limit(120s)
  (disk_bytes_per_second, disk_bytes) = each((1000, 1 << 30), (2000, 1 << 30), (3000, 80_000))
  settings = Settings { ..setup, disk_bytes }
  phase = Phase { seconds: run_seconds, disk_bytes_per_second, streams: workloads[each(0..5)] }
  predicted = after(settings, [phase]).report()

  // One real run's first stall can be 20% later than another's.
  runs = List.filled_by(4, n => really_run(settings, phase, n + 1))
  expect percent_off(first_stall(predicted), runs.map(first_stall)) <= 20.0
  expect percent_off(seconds_stalled(predicted), runs.map(seconds_stalled)) <= 10.0
  expect percent_off(seconds_until_full(predicted), runs.map(seconds_until_full)) <= 10.0
}
