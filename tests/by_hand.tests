// How streams, readers and merges that lack room behave in runs that are worked out by hand.

import ../mergedebt { Simulation }
import ../model/fixtures { filled }
import ../model/inventory { ExistingData }
import ../model/keys { KeyRange }
import ../model/settings { Settings }
import ../model/workload { Phase, Stream }
import ./scenario { after }
import ./small_database { layout, small }

fn writing(seconds: Int, per_second: Int, keys: KeyRange = KeyRange(0, 100)) -> Phase {
  stream = Stream { order: :sequential, keys, per_second }
  Phase { seconds, disk_bytes_per_second: 1000, streams: [stream] }
}

test "a stream carries on after a pause and at another rate, but not in another range" {
  pause = Phase { seconds: 1, disk_bytes_per_second: 1000 }
  simulation = after(small, [writing(1, 10), pause, writing(2, 5), writing(1, 10, KeyRange(0, 99))])
  expect layout(simulation)
    == [(0, KeyRange(0, 10), 100), (0, KeyRange(10, 20), 100), (0, KeyRange(0, 10), 100)]
}

// The readers and the flushes each want all of the disk.
fn contended(reader_percent: Int) -> Simulation {
  phase = Phase { ..writing(3, 10), disk_bytes_per_second: 100, read_bytes_per_second: 100 }
  after(Settings { ..small, reader_percent }, [phase])
}

test "readers whose share is the whole disk keep anything from being flushed" {
  simulation = contended(100)
  now = simulation.snapshot()
  expect now.totals.read_bytes == 300 and now.totals.missed_read_bytes == 0
  expect now.totals.flush_bytes == 0 and now.waiting_writes == 10
  expect simulation.report().stalls.map(stall => (stall.start.second, stall.cause))
    == [(2, :slow_flush)]
}

test "readers with no share get nothing from a busy disk" {
  simulation = contended(0)
  now = simulation.snapshot()
  expect now.totals.read_bytes == 0 and now.totals.missed_read_bytes == 300
  expect now.levels[0].files == 3 and simulation.report().stalls.is_empty()
}

// Level 1 is due. Its first file's merge needs 90 bytes of room, and its second's would need 50.
const dented: List<ExistingData> = [
  filled(2, 0, 10),
  ExistingData { level: 1, keys: KeyRange(0, 1), values: 0, tombstones: 1 },
  filled(1, 20, 25),
]

fn dented_after_a_second(disk_bytes: Int) -> Simulation {
  var simulation = Simulation(Settings { ..small, disk_bytes, base_level_bytes: 10 }, dented)
  simulation.run(Phase { seconds: 1, disk_bytes_per_second: 10_000 })
  simulation
}

test "a merge that lacks room holds up its level, though a later file's would fit" {
  simulation = dented_after_a_second(240)
  expect simulation.report().short_of_room?.second == 0
  expect simulation.files() == Simulation(small, dented).files()
}

test "a level drains once its first merge has just enough room" {
  simulation = dented_after_a_second(241)
  expect simulation.report().peak.used_bytes == 241
  expect simulation.snapshot().totals.merge_bytes == 191
  expect layout(simulation) == [(2, KeyRange(20, 25), 50), (3, KeyRange(1, 10), 90)]
}
