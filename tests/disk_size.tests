// Disks whose size changes between phases, worked out by hand.

import ../mergedebt { Simulation }
import ../model/cleanup { Cleanup }
import ../model/database { Cause }
import ../model/fixtures { filled }
import ../model/input { InvalidInput }
import ../model/inventory { ExistingData }
import ../model/keys { KeyRange }
import ../model/report { Snapshot }
import ../model/settings { Settings }
import ../model/workload { Phase, Stream }
import ./small_database { burst, crowded_and_short_of_room, done, layout, purged, quiet, small }

fn four_files() -> List<ExistingData> { List.filled(4, filled(0, 0, 10)) }

fn second_and_size(moment: Snapshot?) -> (Int, Int)? {
  moment.map(it => (it.second, it.disk_bytes))
}

test "a larger disk rescues a full one, and each finding keeps the size of its own moment" {
  var simulation = Simulation(Settings { ..small, disk_bytes: 400 }, purged)
  simulation.run(burst())
  simulation.run(quiet(4))
  expect simulation.report().full?.second == 0

  simulation.set_disk_bytes(1000)
  now = simulation.snapshot()
  expect now.disk_bytes == 1000 and now.used_bytes == 315 and now.waiting_writes == 5

  simulation.run(quiet(10))
  expect simulation.snapshot().totals.accepted_writes == 25
  report = simulation.report()
  [stall] = report.stalls else panic("there's one stall")
  expect stall.seconds == 6 and stall.seconds_without_room == 5 and stall.is_over
  expect report.peak.used_bytes == 515 and second_and_size(report.peak) == (6, 1000)
  expect second_and_size(stall.start) == (0, 400)
  expect second_and_size(report.short_of_room) == (0, 400)
  expect second_and_size(report.full) == (0, 400)
}

test "a merge that was refused room starts once the disk is just large enough" {
  var simulation = Simulation(Settings { ..small, disk_bytes: 450 }, four_files())
  simulation.run(quiet(5))
  expect simulation.report().short_of_room?.second == 0

  simulation.set_disk_bytes(499)
  simulation.run(quiet(5))
  expect simulation.snapshot().running_merges == 0 and simulation.snapshot().totals.merge_bytes == 0

  simulation.set_disk_bytes(500)
  simulation.run(quiet(10))
  expect layout(simulation) == [(1, KeyRange(0, 10), 100)]
  expect simulation.report().peak.used_bytes == 500 and simulation.report().peak.second == 10
}

test "a stall that goes on after the disk has grown is no longer short of room" {
  var simulation =
    Simulation(Settings { ..small, disk_bytes: 450, stall_at_files: 4 }, four_files())
  simulation.run(burst())
  simulation.run(quiet(4))
  simulation.set_disk_bytes(1000)
  simulation.run(quiet(20))

  [stall] = simulation.report().stalls else panic("there's one stall")
  expect stall.seconds == 12 and stall.seconds_without_room == 5 and stall.is_over
  expect simulation.snapshot().used_bytes == 300
}

test "a cleanup that gave up stays ended, and a new one can use the room" {
  keys = KeyRange(0, 30)
  gave_up = Cleanup { keys, state: :out_of_room, began_second: 0, ended_second: 0 }
  var simulation = Simulation(Settings { ..small, disk_bytes: 364 }, purged)
  simulation.request_cleanup(keys)
  simulation.run(quiet(10))
  expect simulation.report().cleanups == [gave_up]

  simulation.set_disk_bytes(365)
  simulation.run(quiet(10))
  expect simulation.report().cleanups == [gave_up]
  expect simulation.files() == Simulation(small, purged).files()

  simulation.request_cleanup(keys)
  simulation.run(quiet(10))
  expect simulation.report().cleanups
    == [gave_up, done(keys, began: 20, ended: 23, work: 265, freed: 165)]
}

test "a disk may shrink below its peak, and then fills sooner" {
  var simulation = Simulation(small, purged)
  simulation.request_cleanup(KeyRange(0, 30))
  simulation.run(quiet(10))
  expect simulation.snapshot().used_bytes == 150

  simulation.set_disk_bytes(200)
  simulation.run(burst())
  report = simulation.report()
  expect second_and_size(report.full) == (10, 200) and simulation.snapshot().waiting_writes == 5
  expect report.peak.used_bytes == 365 and second_and_size(report.peak) == (0, 10_000)
}

test "a size is refused outside the limits that it has at the start" {
  var simulation = Simulation(small, [])
  for size in [0, -1, (1 << 56) + 1] {
    expect simulation.set_disk_bytes(size) fails InvalidInput { field: "disk_bytes", .. }
    expect simulation.snapshot().disk_bytes == 10_000
  }

  for size in [1, 1 << 56] {
    simulation.set_disk_bytes(size)
    expect simulation.snapshot().disk_bytes == size
  }
}

test "a disk can't shrink below the room in use, which includes a running merge's output" {
  (seconds, used_bytes) = each((0, 400), (1, 500))
  var simulation = Simulation(small, four_files())
  simulation.run(quiet(seconds))
  before = simulation.snapshot()
  expect simulation.set_disk_bytes(used_bytes - 1) fails InvalidInput { field: "disk_bytes", .. }
  expect simulation.snapshot() == before

  simulation.set_disk_bytes(used_bytes)
  expect simulation.snapshot() == Snapshot { ..before, disk_bytes: used_bytes }
}

test "only a change of size ends a shortage" {
  (size, cause) = each((1700, Cause.no_room), (1, Cause.no_room), (1701, Cause.slow_merges))
  var simulation = crowded_and_short_of_room()
  simulation.set_disk_bytes(size) catch _ { expect size == 1 }
  simulation.run(burst())
  expect simulation.report().stalls.map(stall => stall.cause) == [cause]
}

test "a stall behind a flush that a full disk held up is blamed on room, even after it grows" {
  // The disk is twice as fast as the writes. But it's full until both buffers are.
  trickle = Phase { ..burst(2), disk_bytes_per_second: 40 }
  var simulation = Simulation(Settings { ..small, disk_bytes: 400 }, purged)
  simulation.run(Phase { ..trickle, seconds: 10 })
  expect simulation.report().full?.second == 4 and simulation.report().stalls.is_empty()

  simulation.set_disk_bytes(1000)
  simulation.run(Phase { ..trickle, seconds: 10 })
  [stall] = simulation.report().stalls else panic("there's one stall")
  expect stall.start.second == 10 and stall.seconds == 2 and stall.seconds_without_room == 0
  expect stall.cause == :no_room
}

test "a level keeps its target when the disk grows past it" {
  // The disk starts smaller than level 1's target.
  var simulation = Simulation(Settings { ..small, disk_bytes: 50 }, [])
  var always_large = Simulation(small, [])
  simulation.set_disk_bytes(small.disk_bytes)
  for _ in 0..40 {
    simulation.run(burst(3))
    always_large.run(burst(3))
    expect simulation.snapshot() == always_large.snapshot()
  }

  // Level 0 merges four files and then five, and they all stay in level 1.
  simulation.run(quiet(100))
  expect simulation.snapshot().levels.map(level => level.bytes) == [300, 900, 0, 0]
}

test "days of updates fill a large disk, unless it grows in time" {
  keys = KeyRange(0, 300_000_000)
  updates = Stream { order: :random, keys, per_second: 3000 }
  day = Phase { seconds: 86_400, disk_bytes_per_second: 400 << 20, streams: [updates] }
  var fixed = Simulation(Settings { disk_bytes: 500 << 30 }, [filled(5, 0, keys.end)])
  fixed.run(day)
  var enlarged = copy fixed
  enlarged.set_disk_bytes(700 << 30)
  for _ in 0..3 {
    fixed.run(day)
    enlarged.run(day)
  }

  expect fixed.report().full?.second == 115_452
  report = enlarged.report()
  expect report.short_of_room is none and report.stalls.is_empty()
  expect report.peak.used_bytes == 612_491_512_560 and report.peak.second == 262_613
}
