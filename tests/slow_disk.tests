// Whole runs on slow and cramped disks, which have to match the plain database exactly.

import random
import ../model/cleanup { Cleanup, CleanupState }
import ../model/database { Cause }
import ../model/fixtures { random_cleanups, random_existing, room_for }
import ../model/inventory { ExistingData }
import ../model/keys { KeyRange, all_keys }
import ../model/report { Report }
import ../model/settings { Settings }
import ../model/workload { Action, Phase, Stream }
import ./plain_database { PlainDatabase }
import ./scenario { Scenario, accepts_size }

fn scenario(seed: Int) -> Scenario {
  var rng = random.new(seed)
  merge_at_files = 1 + rng.below(3)
  settings = Settings {
    disk_bytes: 1 << 40,
    value_bytes: 1 + rng.below(12),
    tombstone_bytes: 1 + rng.below(6),
    buffer_bytes: 1 + rng.below(150),
    file_bytes: 1 + rng.below([10, 150][rng.below(2)]),
    level_count: 2 + rng.below(4),
    base_level_bytes: 1 + rng.below(300),
    level_growth: 2 + rng.below(3),
    merge_at_files,
    stall_at_files: merge_at_files + rng.below(4),
    max_merges: 1 + rng.below(4),
    reader_percent: rng.below(101),
  }

  existing = random_existing(edit rng, settings, KeyRange(0, 300))
    .filter(it => max(it.values, it.tombstones) == it.keys.width())

  // In narrow ranges, merges free room.
  widest = [20, 150][rng.below(2)]
  ranges = List.filled_by(1 + rng.below(5), _ => {
    start = rng.below(widest)
    KeyRange(start, start + 1 + rng.below(widest))
  })

  usual_rate = 1 + rng.below(6)
  phases = List.filled_by(1 + rng.below(5), _ => Phase {
    seconds: rng.below(25),
    disk_bytes_per_second: rng.below([1, 150, 600, 3000][rng.below(4)]),
    read_bytes_per_second: rng.below(300),
    streams: List.filled_by(rng.below(5), _ => Stream {
      action: if rng.below(3) == 0 { :delete } else { :write },
      order: :sequential,
      keys: ranges[rng.below(ranges.size)],
      per_second: if rng.below(2) == 0 { rng.below(12) } else { usual_rate },
    }),
  })

  // A disk that's a little too small runs short of room and may recover, where a far smaller one
  // just fills.
  needed = Scenario { settings, existing, phases }.finished().report().peak.used_bytes
  percent = [100, 90 + rng.below(10), 70 + rng.below(30), rng.below(70)][rng.below(4)]
  disk_bytes = max(needed * percent / 100, max(room_for(settings, existing), 1))
  Scenario { settings: Settings { ..settings, disk_bytes }, existing, phases }
}

fn scenario_with_cleanups(seed: Int) -> Scenario {
  var given = scenario(seed), rng = random.new(seed + 1)
  given.cleanups = given.phases.map(_ => random_cleanups(edit rng, 300))

  // With old values under everything on a nearly full disk, a cleanup may run out of room partway.
  if rng.below(2) == 0 {
    last = given.settings.level_count - 1
    given.existing.retain(entries => entries.level < last)
    given.existing.push(ExistingData { level: last, keys: KeyRange(0, 300), values: 300 })
    given.settings.disk_bytes = room_for(given.settings, given.existing) + rng.below(300)
  }

  given
}

fn scenario_with_sizes(seed: Int) -> Scenario {
  var rng = random.new(seed + 2)
  var given = if rng.below(2) == 0 { scenario(seed) } else { scenario_with_cleanups(seed) }
  var simulation = given.started()
  for at in 0..given.phases.size {
    // Most are close to the present size, or to the room in use.
    now = simulation.snapshot()
    given.sizes.push(List.filled_by(rng.below(3), _ => {
      [now.disk_bytes, now.used_bytes][rng.below(2)]
        + [0, -1, 1, rng.below(200) - 50, rng.below(2000)][rng.below(5)]
    }))

    given.run_phase(edit simulation, at)
  }

  given
}

fn Scenario.compare(self) {
  var simulation = @started(), plain = PlainDatabase(@settings, @existing)
  for at, phase in @phases {
    for size in @sizes.get(at) else [] {
      expect accepts_size(edit simulation, size) == plain.set_disk_bytes(size)
      expect simulation.snapshot() == plain.snapshot() and simulation.files() == plain.files()
    }

    for keys in @cleanups.get(at) else [] {
      expect simulation.space(keys) == plain.space(keys)
      simulation.request_cleanup(keys)
      plain.cleanups.push(Cleanup { keys })
    }

    for _ in 0..phase.seconds {
      simulation.run(Phase { ..phase, seconds: 1 })
      plain.run_second(phase)
      expect simulation.snapshot() == plain.snapshot()
      expect simulation.files() == plain.files()
      expect simulation.report().cleanups == plain.cleanups
    }
  }

  expect simulation.space(all_keys) == plain.space(all_keys)
  expect @finished().report()
    == plain.report.map(found => Report { ..found, cleanups: plain.cleanups })
}

test "every second's files and totals, and the report, are those of the plain database" (
  seed: u32,
) {
  scenario(seed).compare()
}

test "the drawn runs have every kind of finding" {
  reports = List.filled_by(200, seed => scenario(seed).finished().report())
  stalls = reports.flat_map(report => report.stalls)
  for cause in Cause.all {
    expect stalls.any(stall => stall.cause == cause and stall.is_over)
  }

  expect reports.any(report => report.full is not none)
  expect reports.any(report => report.short_of_room is not none and report.full is none)
  expect reports.any(report => report.peak.running_merges >= 3)
}

test "runs with cleanups match the plain database too" (seed: u32) {
  scenario_with_cleanups(seed).compare()
}

test "the drawn cleanups have every kind of outcome" {
  runs = List.filled_by(200, seed => scenario_with_cleanups(seed).finished())
  cleanups = runs.flat_map(run => run.report().cleanups)
  for state in CleanupState.all { expect cleanups.any(cleanup => cleanup.state == state) }
  expect cleanups.any(cleanup => cleanup.state is :out_of_room and cleanup.freed_bytes > 0)

  // Some full disk was rescued.
  expect runs.any(run => {
    run.report().full is some(full) and full.totals.flush_bytes < run.snapshot().totals.flush_bytes
  })
}

test "runs whose disks change size match the plain database too" (seed: u32) {
  scenario_with_sizes(seed).compare()
}

test "the drawn sizes rescue full disks, and shrink others below their peaks" {
  runs = List.filled_by(200, seed => scenario_with_sizes(seed).finished())
  expect runs.any(run => run.snapshot().disk_bytes < run.report().peak.used_bytes)
  expect runs.any(run => {
    run.report().cleanups.is_empty()
      and run.report().full is some(full)
      and full.totals.flush_bytes < run.snapshot().totals.flush_bytes
  })
}
