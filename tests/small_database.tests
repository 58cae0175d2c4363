// The database that the tests of whole runs work out by hand, with some data and phases for it.

import ../mergedebt { Simulation }
import ../model/cleanup { Cleanup }
import ../model/fixtures { filled }
import ../model/inventory { ExistingData }
import ../model/keys { KeyRange }
import ../model/settings { Settings }
import ../model/workload { Phase, Stream }

pub const small = Settings {
  disk_bytes: 10_000,
  value_bytes: 10,
  tombstone_bytes: 1,
  buffer_bytes: 100,
  file_bytes: 100,
  level_count: 4,
  base_level_bytes: 1000,
}

// These take 315 bytes, of which 165 are dead.
pub const purged: List<ExistingData> = [
  ExistingData { level: 2, keys: KeyRange(0, 30), values: 30 },
  ExistingData { level: 1, keys: KeyRange(0, 15), values: 0, tombstones: 15 },
]

// Level 0 is crowded and has no room to merge. Level 1 then takes the only turn at merging, so
// level 0 isn't refused again while that merge runs.
pub fn crowded_and_short_of_room() -> Simulation {
  settings = Settings {
    ..small,
    disk_bytes: 1700,
    stall_at_files: 4,
    merge_at_files: 1,
    max_merges: 1,
  }

  crowded = List.filled_by(4, n => filled(0, 200 + n * 10, 210 + n * 10))
  var simulation = Simulation(settings, crowded + [filled(1, 0, 110), filled(2, 0, 10)])
  simulation.run(quiet(1))
  simulation
}

pub fn quiet(seconds: Int) -> Phase { Phase { seconds, disk_bytes_per_second: 80 } }

// One second of writes to new keys. Both buffers together hold 20.
pub fn burst(writes: Int = 25, keys: KeyRange = KeyRange(100, 200)) -> Phase {
  Phase { ..quiet(1), streams: [Stream { order: :sequential, keys, per_second: writes }] }
}

pub fn done(keys: KeyRange, began: Int, ended: Int, work: Int, freed: Int) -> Cleanup {
  Cleanup {
    keys,
    state: :done,
    began_second: began,
    ended_second: ended,
    work_bytes: work,
    freed_bytes: freed,
  }
}

// Each file's level, keys and bytes.
pub fn layout(simulation: Simulation) -> List<(Int, KeyRange, Int)> {
  simulation.files().map(file => (file.level, file.keys, file.bytes))
}
