// Purges and their cleanups, worked out by hand.

import ../mergedebt { Simulation }
import ../model/cleanup { Cleanup }
import ../model/fixtures { filled }
import ../model/input { InvalidInput }
import ../model/inventory { ExistingData }
import ../model/keys { KeyRange }
import ../model/settings { Settings }
import ../model/workload { Phase, Stream }
import ./small_database { burst, crowded_and_short_of_room, done, layout, purged, quiet, small }

fn live_and_dead(simulation: Simulation, start: Int, end: Int) -> (Int, Int) {
  space = simulation.space(KeyRange(start, end))
  (space.live_bytes, space.dead_bytes)
}

test "hidden values and tombstones are dead" {
  simulation = Simulation(small, purged)
  expect live_and_dead(simulation, 0, 30) == (150, 165)
  expect live_and_dead(simulation, 10, 20) == (50, 55)
  expect live_and_dead(simulation, 40, 50) == (0, 0)
}

test "a range that a stream couldn't have is refused" {
  keys = each(KeyRange(5, 5), KeyRange(6, 5), KeyRange(-1, 5))
  var simulation = Simulation(small, purged)
  expect simulation.space(keys) fails InvalidInput { field: "keys", .. }
  expect simulation.request_cleanup(keys) fails InvalidInput { field: "keys", .. }
  expect simulation.report().cleanups.is_empty()
}

test "a cleanup waits for a phase, and frees nothing until its merge finishes" {
  keys = KeyRange(0, 30)
  var simulation = Simulation(Settings { ..small, disk_bytes: each(10_000, 365) }, purged)
  simulation.request_cleanup(keys)
  expect simulation.report().cleanups == [Cleanup { keys, state: :waiting }]
  expect simulation.files() == Simulation(small, purged).files()

  simulation.run(quiet(2))
  expect simulation.report().cleanups
    == [Cleanup { keys, state: :running, began_second: 0, work_bytes: 160 }]
  expect live_and_dead(simulation, 0, 30) == (150, 165)

  simulation.run(quiet(8))
  report = simulation.report()
  expect report.cleanups == [done(keys, began: 0, ended: 3, work: 265, freed: 165)]
  expect report.peak.used_bytes == 365 and report.short_of_room is none
  expect layout(simulation) == [(2, KeyRange(15, 20), 50), (2, KeyRange(20, 30), 100)]
  expect live_and_dead(simulation, 0, 30) == (150, 0)
}

test "a cleanup that can't get room gives up, and the next begins" {
  var simulation = Simulation(Settings { ..small, disk_bytes: 364 }, purged)
  simulation.request_cleanup(KeyRange(0, 30))
  simulation.request_cleanup(KeyRange(20, 30))
  simulation.run(quiet(10))

  report = simulation.report()
  expect report.cleanups == [
    Cleanup { keys: KeyRange(0, 30), state: :out_of_room, began_second: 0, ended_second: 0 },
    done(KeyRange(20, 30), began: 0, ended: 0, work: 0, freed: 0),
  ]
  expect report.short_of_room?.second == 0 and report.full is none
  expect simulation.files() == Simulation(small, purged).files()
}

test "a file moves down for free until it meets what it hides, and one that hides nothing stays" {
  var simulation = Simulation(small, [filled(3, 0, 10), filled(0, 0, 10), filled(1, 50, 60)])
  simulation.request_cleanup(KeyRange(0, 100))
  simulation.run(quiet(10))
  expect simulation.report().cleanups
    == [done(KeyRange(0, 100), began: 0, ended: 3, work: 300, freed: 100)]
  expect layout(simulation) == [(1, KeyRange(50, 60), 100), (3, KeyRange(0, 10), 100)]
}

test "a file whose tombstones hide nothing is rewritten in its own level" {
  (low, high) = (KeyRange(0, 10), KeyRange(20, 30))
  var simulation = Simulation(small, [
    ExistingData { level: 3, keys: low, values: 5, tombstones: 5 },
    ExistingData { level: 1, keys: high, values: 5, tombstones: 5 },
  ])

  simulation.request_cleanup(high)
  simulation.request_cleanup(low)
  simulation.run(quiet(10))
  expect simulation.report().cleanups == [
    done(high, began: 0, ended: 1, work: 105, freed: 5),
    done(low, began: 1, ended: 2, work: 105, freed: 5),
  ]
  expect layout(simulation) == [(1, high, 50), (3, low, 50)]
  expect simulation.files().all(file => file.tombstones == 0.0)
}

test "a cleanup goes before a level that's due, and shares the disk if both may run" {
  (max_merges, early_work, ended) = each((1, 240, 3), (2, 120, 6))
  existing = purged + List.filled(4, filled(0, 100, 110))
  var simulation = Simulation(Settings { ..small, max_merges }, existing)
  simulation.request_cleanup(KeyRange(0, 30))
  simulation.run(quiet(3))
  expect simulation.report().cleanups[0].work_bytes == early_work

  simulation.run(quiet(10))
  expect simulation.report().cleanups
    == [done(KeyRange(0, 30), began: 0, ended: ended, work: 265, freed: 165)]
  expect simulation.snapshot().totals.merge_bytes == 765
}

test "a cleanup rescues a full disk" {
  var simulation = Simulation(Settings { ..small, disk_bytes: 400 }, purged)
  simulation.run(burst())
  simulation.run(quiet(4))
  full = simulation.report().full
  expect full?.second == 0 and simulation.snapshot().waiting_writes == 5

  simulation.request_cleanup(KeyRange(0, 30))
  simulation.run(quiet(10))
  (report, now) = (simulation.report(), simulation.snapshot())
  expect report.cleanups == [done(KeyRange(0, 30), began: 5, ended: 8, work: 265, freed: 165)]
  expect now.totals.accepted_writes == 25 and now.levels[0].files == 2
  [stall] = report.stalls else panic("there's one stall")
  expect stall.start.second == 0
    and stall.cause == :no_room
    and stall.seconds == 9
    and stall.is_over
  expect report.full == full
}

test "a large purge frees nothing until it's cleaned up, and then all but what's in the buffer" {
  (key_count, deleted) = (1_000_000_000, KeyRange(0, 500_000_000))
  (live, dead) = (512_898_891_776, 527_073_017_856)
  day = Phase { seconds: 86_400, disk_bytes_per_second: 400 << 20 }
  deletions = Stream { action: :delete, order: :sequential, keys: deleted, per_second: 100_000 }
  var simulation = Simulation(Settings { disk_bytes: 1200 << 30 }, [filled(5, 0, key_count)])
  simulation.run(Phase { ..day, seconds: 5000, streams: [deletions] })
  simulation.run(day)
  expect live_and_dead(simulation, 0, key_count) == (live, dead)

  simulation.request_cleanup(deleted)
  simulation.run(day)
  [cleanup] = simulation.report().cleanups else panic("there's one cleanup")
  expect cleanup.state == :done and cleanup.freed_bytes == dead
  expect simulation.snapshot().used_bytes == live
  expect live_and_dead(simulation, 0, key_count) == (live, 0)
}

test "a request doesn't end a shortage, since no job has ended" {
  var simulation = crowded_and_short_of_room()
  simulation.request_cleanup(KeyRange(500, 600))
  simulation.run(burst(keys: KeyRange(300, 400)))
  expect simulation.report().stalls.map(stall => stall.cause) == [:no_room]
}
