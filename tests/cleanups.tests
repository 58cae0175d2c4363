// Purges and their cleanups, worked out by hand.

import ../mergedebt { Simulation }
import ../model/input { InvalidInput }
import ../model/inventory { ExistingData }
import ../model/keys { KeyRange }
import ../model/settings { Settings }

const small = Settings {
  disk_bytes: 10_000,
  value_bytes: 10,
  tombstone_bytes: 1,
  buffer_bytes: 100,
  file_bytes: 100,
  level_count: 4,
  base_level_bytes: 1000,
}

const purged: List<ExistingData> = [
  ExistingData { level: 2, keys: KeyRange(0, 30), values: 30 },
  ExistingData { level: 1, keys: KeyRange(0, 15), values: 0, tombstones: 15 },
]

fn live_and_dead(simulation: Simulation, start: Int, end: Int) -> (Int, Int) {
  space = simulation.space(KeyRange(start, end))
  (space.live_bytes, space.dead_bytes)
}

test "hidden values and tombstones are dead" {
  simulation = Simulation(small, purged)
  expect live_and_dead(simulation, 0, 30) == (150, 165)
  expect live_and_dead(simulation, 10, 20) == (50, 55)
  expect live_and_dead(simulation, 40, 50) == (0, 0)
}

test "a range that a stream couldn't have is refused" {
  keys = each(KeyRange(5, 5), KeyRange(6, 5), KeyRange(-1, 5))
  simulation = Simulation(small, purged)
  expect simulation.space(keys) fails InvalidInput { field: "keys", .. }
}
