// Keys that sequential streams both write and delete.

import ../mergedebt { Simulation }
import ../model/inventory { ExistingData }
import ../model/keys { KeyRange }
import ../model/settings { Settings }
import ../model/workload { Phase, Stream }
import ./scenario { after }

const roomy = Settings {
  disk_bytes: 1_000_000,
  value_bytes: 10,
  tombstone_bytes: 1,
  buffer_bytes: 100,
}

// A file's keys, values, tombstones and bytes.
type Summary = (KeyRange, F64, F64, Int)

fn writes(per_second: Int, keys: KeyRange = KeyRange(0, 1000)) -> Stream {
  Stream { action: :write, order: :sequential, keys, per_second }
}

fn deletes(per_second: Int, keys: KeyRange = KeyRange(0, 1000)) -> Stream {
  Stream { action: :delete, order: :sequential, keys, per_second }
}

fn phase(seconds: Int, streams: [Stream], disk_bytes_per_second: Int = 1_000_000) -> Phase {
  Phase { seconds, disk_bytes_per_second, streams }
}

fn flushed(phases: [Phase], settings: Settings = roomy) -> List<Summary> {
  files = after(settings, phases).files()
  expect files.all(file => file.level == 0)
  files.map(file => (file.keys, file.values, file.tombstones, file.bytes))
}

test "keys that are deleted after they're written stay deleted when a buffer fills in mid-second" {
  expect flushed([phase(4, [writes(3), deletes(3)])]) == [(KeyRange(0, 10), 1.0, 9.0, 19)]
}

test "keys that are written after they're deleted keep their values" {
  expect flushed([phase(4, [deletes(3), writes(3)])]) == [(KeyRange(0, 10), 9.0, 1.0, 91)]
}

test "deletions follow the writes of an earlier phase" {
  expect flushed([phase(1, [writes(3)]), phase(3, [writes(3), deletes(3)])])
    == [(KeyRange(0, 10), 4.0, 6.0, 46)]
}

test "streams wrap around at different rates" {
  keys = KeyRange(0, 4)
  expect flushed([phase(4, [writes(3, keys), deletes(2, keys)])]) == [(keys, 3.0, 1.0, 31)]
}

test "streams with different ranges pass each other in every second" {
  expect flushed([phase(4, [writes(3), deletes(3, KeyRange(2, 1000))])])
    == [(KeyRange(0, 11), 7.0, 4.0, 74)]
}

test "streams pass each other in the same way with trillions of keys a second, up to the last key" {
  unit = 10_000_000_000_000
  (start, end) = (Int.max_value() - 11 * unit, Int.max_value())
  streams = [
    writes(3 * unit, KeyRange(start, end)),
    deletes(3 * unit, KeyRange(start + 2 * unit, end)),
  ]
  settings = Settings { ..roomy, disk_bytes: 100 * unit, buffer_bytes: 99 * unit }
  expect flushed([phase(3, streams, 100 * unit)], settings)
    == [(KeyRange(start, end), F64(6 * unit), F64(5 * unit), 65 * unit)]
}

test "entries that waited in a stall keep their order" {
  expect flushed([phase(10, [writes(3), deletes(3)], 0), phase(1, [])]) == [
    (KeyRange(0, 10), 1.0, 9.0, 19),
    (KeyRange(9, 20), 2.0, 9.0, 29),
    (KeyRange(18, 30), 3.0, 9.0, 39),
  ]
}

test "a job queue doesn't fill the disk with the jobs that it has deleted" {
  jobs = KeyRange(0, 1_000_000_000_000)
  report = after(Settings { disk_bytes: 200 << 30 }, [
    phase(1, [writes(5000, jobs)], 300 << 20),
    phase(86_400, [writes(5000, jobs), deletes(5000, jobs)], 300 << 20),
  ]).report()

  expect report.stalls.is_empty() and report.short_of_room is none and report.full is none
  expect report.peak.used_bytes < 100 << 20
}

test "random deletions in one table take no values from the table that was written beside it" {
  (table, neighbor) = (KeyRange(0, 2_000_000_000), KeyRange(2_000_000_000, 100_000_000_000))
  settings = Settings {
    ..roomy,
    disk_bytes: 1 << 50,
    tombstone_bytes: 10,
    buffer_bytes: 10 * neighbor.width(),
    file_bytes: 1 << 50,
    level_count: 2,
    merge_at_files: 1,
  }

  var simulation =
    Simulation(settings, [ExistingData { level: 1, keys: table, values: table.width() }])
  one_deletion = Stream { action: :delete, keys: table, per_second: 1 }
  simulation.run(phase(1, [one_deletion, writes(neighbor.width() - 1, neighbor)], 1 << 50))

  // One value was added for each write, and the deletion removed one.
  expect simulation.snapshot().used_bytes == 10 * (100_000_000_000 - 2)
}
