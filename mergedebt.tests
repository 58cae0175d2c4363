import ./model/backlog { LevelStatus }
import ./model/database { Cause }
import ./model/fixtures { tiny }
import ./tests/scenario { after }

fn appending(seconds: Int, per_second: Int, disk_bytes_per_second: Int) -> Phase {
  stream = Stream { order: :sequential, keys: KeyRange(0, 1_000_000), per_second }
  Phase { seconds, disk_bytes_per_second, streams: [stream] }
}

test "a peak counts even if it's over within a second" {
  simulation = after(tiny, [appending(2, 10, 10_000)])
  expect simulation.snapshot().used_bytes == 200

  Report { stalls, peak, short_of_room, full, .. } = simulation.report()
  expect peak.second == 1 and peak.used_bytes == 400 and peak.backlog_bytes == 200
  expect stalls.is_empty() and short_of_room is none and full is none
}

test "a stopped disk stalls writes once the buffers fill, until it has caught up" {
  var simulation = after(tiny, [appending(5, 10, 0)])
  [stall] = simulation.report().stalls else panic("there's one stall")
  expect stall.start.second == 2 and stall.seconds == 3 and stall.cause == :slow_flush
  expect stall.most_waiting_writes == 30 and stall.longest_wait_seconds == 3 and not stall.is_over

  simulation.run(appending(1, 10, 10_000))
  expect simulation.report().stalls == [Stall { ..stall, is_over: true }]

  simulation.run(appending(3, 10, 0))
  expect simulation.report().stalls.map(found => (found.start.second, found.seconds))
    == [(2, 3), (8, 1)]
}

test "a stall comes with the backlog behind it" {
  // Flushes take all of the disk for 4 seconds, and then the two buffers take 2 more to fill.
  stall = after(tiny, [appending(20, 10, 100)]).report().stalls[0]
  expect stall.cause == :slow_merges and stall.start.second == 6
  expect stall.start.levels[0] == LevelStatus { files: 4, bytes: 400, backlog_bytes: 400 }
  expect stall.start.backlog_bytes == 400 and stall.seconds_without_room == 0
}

test "a stall behind a flush that started late is blamed on what held the flush up" {
  (settings, cause) = each(
    (tiny, Cause.slow_merges),
    (Settings { ..tiny, disk_bytes: 800, stall_at_files: 5 }, Cause.no_room),
  )

  // The disk is four times as fast as the writes. But merging these takes it 20 seconds, and by
  // then both buffers are full.
  existing = List.filled_by(4, n => {
    ExistingData { level: 0, keys: KeyRange(n * 10, n * 10 + 10), values: 10 }
  })

  var simulation = Simulation(settings, existing)
  simulation.run(appending(23, 1, 40))
  [stall] = simulation.report().stalls else panic("there's one stall")
  expect stall.start.second == 20 and stall.seconds == 2 and stall.seconds_without_room == 0
  expect stall.cause == cause
}

test "a disk runs short of room, then fills, and then stalls writes for good" {
  found = after(Settings { ..tiny, disk_bytes: 350 }, [appending(100, 10, 10_000)]).report()
  expect found.short_of_room?.second == 1 and found.full?.second == 3
  [stall] = found.stalls else panic("there's one stall")
  expect stall.cause == :no_room and stall.start.second == 5 and stall.seconds_without_room == 95
}

test "readers slow merging down, and go short themselves" {
  quiet = appending(100, 10, 400)
  expect after(tiny, [quiet]).report().stalls.is_empty()

  busy = after(tiny, [Phase { ..quiet, read_bytes_per_second: 300 }])
  expect busy.report().stalls[0].cause == :slow_merges

  // Only the first second has no merge to share the disk with.
  totals = busy.snapshot().totals
  expect totals.read_bytes == 300 + 99 * 200 and totals.missed_read_bytes == 99 * 100
}

test "a backlog that the database starts with is worked off, and deletions then free their room" {
  values = ExistingData { level: 2, keys: KeyRange(0, 50), values: 50 }
  deletions = ExistingData { level: 0, keys: KeyRange(0, 40), values: 0, tombstones: 40 }
  settings = Settings { ..tiny, level_count: 3, merge_at_files: 1, base_level_bytes: 1 }
  var simulation = Simulation(settings, [values, deletions])
  expect simulation.report().peak.used_bytes == 580 and simulation.snapshot().backlog_bytes == 80

  simulation.run(appending(1, 0, 100))
  expect simulation.files().map(file => file.is_merging) == [true, true, true, true, true, false]

  simulation.run(appending(4, 0, 100))
  expect simulation.snapshot().used_bytes == 100 and simulation.snapshot().backlog_bytes == 0
}

test "a database that deletes its oldest keys as it adds new ones doesn't keep growing" {
  // Tombstones this small could sit in level 1 for the whole run without making it due.
  settings = Settings { disk_bytes: 1 << 40, tombstone_bytes: 1, level_count: 3 }
  adding = Stream { order: :sequential, keys: KeyRange(0, 1 << 40), per_second: 100_000 }
  phase = Phase { seconds: 100, disk_bytes_per_second: 1 << 40, streams: [adding] }
  var simulation = after(settings, [phase])
  live_bytes = simulation.snapshot().used_bytes

  simulation.run(Phase {
    ..phase,
    seconds: 1000,
    streams: [adding, Stream { ..adding, action: :delete }],
  })

  expect simulation.report().peak.used_bytes < live_bytes * 3 / 2
}

test "bad input is refused" {
  expect Simulation(Settings { disk_bytes: 0 }, []) fails InvalidInput { field: "disk_bytes", .. }
  expect after(tiny, [appending(1, -1, 0)]) fails InvalidInput {
    field: "streams[0].per_second",
    ..,
  }
}

test "a phase is refused if a total would overflow" {
  phase =
    each(appending(64, 1 << 56, 0), Phase { ..appending(64, 0, 0), read_bytes_per_second: 1 << 56 })
  var simulation = after(tiny, [phase])
  expect simulation.run(phase) fails InvalidInput { field: "seconds", .. }
  expect simulation.run(appending(128, 0, 1 << 56)) fails InvalidInput { field: "seconds", .. }
  simulation.run(Phase { ..phase, seconds: 63 })
}
