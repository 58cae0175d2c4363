// Rules that hold for any workload on any small database.

import random
import ../mergedebt { Simulation }
import ../model/database { Cause }
import ../model/fixtures { random_cleanups, random_existing, room_for, tiny }
import ../model/inventory { ExistingData }
import ../model/keys { KeyRange, all_keys }
import ../model/report { Snapshot, Totals }
import ../model/settings { Settings }
import ../model/workload { Action, Order, Phase, Stream }
import ./scenario { Scenario }

fn random_stream(edit rng: random.Rng) -> Stream {
  start = rng.below(300)
  Stream {
    action: Action.all[rng.below(2)],
    order: Order.all[rng.below(2)],
    keys: KeyRange(start, start + 1 + rng.below(300)),
    per_second: rng.below(30),
  }
}

fn scenario(seed: u32) -> Scenario {
  var rng = random.new(seed)
  merge_at_files = 1 + rng.below(3)
  settings = Settings {
    ..tiny,
    disk_bytes: 1 + rng.below(6000),
    tombstone_bytes: 1 + rng.below(12),
    buffer_bytes: 1 + rng.below(200),
    file_bytes: 1 + rng.below(200),
    level_count: 2 + rng.below(4),
    merge_at_files,
    stall_at_files: merge_at_files + rng.below(4),
    max_merges: 1 + rng.below(4),
    reader_percent: rng.below(101),
  }

  phases = List.filled_by(4, _ => Phase {
    seconds: rng.below(20),
    disk_bytes_per_second: rng.below(1000),
    read_bytes_per_second: rng.below(500),
    streams: List.filled_by(rng.below(4), _ => random_stream(edit rng)),
  })

  // A disk that starts with data may be nearly full.
  existing = if rng.below(4) == 0 {
    []
  } else {
    random_existing(edit rng, settings, KeyRange(0, 600))
  }

  disk_bytes = room_for(settings, existing) + settings.disk_bytes
  Scenario { settings: Settings { ..settings, disk_bytes }, existing, phases }
}

fn background_bytes(totals: Totals) -> Int { totals.flush_bytes + totals.merge_bytes }

test "the report agrees with watching every second" (seed: u32) {
  given = scenario(seed)
  whole = given.finished()
  report = whole.report()
  var simulation = given.started(), offered = 0, stalled = List<Int>()
  for second, phase in given.single_seconds() {
    simulation.run(phase)
    now = simulation.snapshot()
    offered += phase.streams.sum(stream => stream.per_second)
    expect now.totals.accepted_writes + now.waiting_writes == offered
    expect simulation.files().sum(file => file.bytes) <= now.used_bytes <= report.peak.used_bytes
    if now.waiting_writes > 0 { stalled.push(second) }
  }

  expect simulation.report() == report
  expect simulation.snapshot() == whole.snapshot() and simulation.files() == whole.files()
  expect report.stalls.flat_map(stall => List.filled_by(stall.seconds, n => stall.start.second + n))
    == stalled
}

test "the listed files add up to the levels, and don't overlap below the first" (seed: u32) {
  given = scenario(seed)
  var simulation = given.started()
  for phase in given.single_seconds() {
    files = simulation.files()
    now = simulation.snapshot()
    for number, level in now.levels {
      own = files.filter(file => file.level == number)
      expect own.size == level.files and own.sum(file => file.bytes) == level.bytes
      for at in 1..own.size {
        expect number == 0 or own[at - 1].keys.end <= own[at].keys.start
      }
    }

    expect files.any(file => file.is_merging) == (now.running_merges > 0)
    simulation.run(phase)
  }
}

test "in each second, readers and merges get their shares and no more than the disk has" (
  seed: u32,
) {
  given = scenario(seed)
  var simulation = given.started()
  for phase in given.single_seconds() {
    before = simulation.snapshot().totals
    simulation.run(phase)
    now = simulation.snapshot()
    reads = now.totals.read_bytes - before.read_bytes
    work = background_bytes(now.totals) - background_bytes(before)
    speed = phase.disk_bytes_per_second
    reader_share = speed * given.settings.reader_percent / 100

    expect reads + work <= speed
    expect reads >= min(phase.read_bytes_per_second, reader_share)
    if now.running_merges > 0 {
      expect reads + work == speed and work >= speed - reader_share
    }
  }
}

// Returns the phase on a disk that has time for its reads, and for its entries `times` over.
fn with_time_for(phase: Phase, settings: Settings, times: Int) -> Phase {
  bytes = phase.streams.sum(stream => match stream.action {
    :write => stream.per_second * settings.value_bytes
    :delete => stream.per_second * settings.tombstone_bytes
  })

  Phase { ..phase, disk_bytes_per_second: phase.read_bytes_per_second + bytes * times }
}

test "a stall is never blamed on something that was ample" (seed: u32) {
  given = scenario(seed)
  Scenario { settings, phases, .. } = given
  cause = each(Cause.all)
  eased = match cause {
    :slow_flush => Scenario {
      ..given,
      phases: phases.map(phase => with_time_for(phase, settings, 1 + seed % 4)),
    }
    :slow_merges => Scenario { ..given, settings: Settings { ..settings, stall_at_files: 1 << 40 } }
    :no_room => Scenario { ..given, settings: Settings { ..settings, disk_bytes: 1 << 40 } }
  }

  expect eased.finished().report().stalls.all(stall => stall.cause != cause)
}

test "a stall isn't blamed on ample speed when the disk changes size either" (seed: u32) {
  given = scenario(seed)
  var simulation = given.started(), rng = random.new(Int(seed) + 1)
  for phase in given.single_seconds() {
    if rng.below(4) == 0 {
      simulation.set_disk_bytes(simulation.snapshot().used_bytes + 1 + rng.below(400))
    }

    simulation.run(with_time_for(phase, given.settings, 1 + seed % 4))
  }

  expect simulation.report().stalls.all(stall => stall.cause != :slow_flush)
}

test "a large enough disk rescues any run, and loses no write" (seed: u32) {
  var simulation = scenario(seed).finished()
  (before, files, report) = (simulation.snapshot(), simulation.files(), simulation.report())
  simulation.set_disk_bytes(1 << 40)
  expect simulation.snapshot() == Snapshot { ..before, disk_bytes: 1 << 40 }
  expect simulation.files() == files and simulation.report() == report

  simulation.run(Phase { seconds: 1, disk_bytes_per_second: 1 << 40 })
  now = simulation.snapshot()
  expect now.running_merges == 0 and now.backlog_bytes == 0 and now.waiting_writes == 0
  expect now.totals.accepted_writes == before.totals.accepted_writes + before.waiting_writes
  expect simulation.report().short_of_room == report.short_of_room
  expect simulation.report().full == report.full
}

test "a quiet spell clears every stall and backlog, unless room ran short" (seed: u32) {
  var simulation = scenario(seed).finished()
  simulation.run(Phase { seconds: 1, disk_bytes_per_second: 1 << 40 })
  report = simulation.report()
  now = simulation.snapshot()

  expect now.running_merges == 0
  expect now.backlog_bytes == 0 or report.short_of_room is not none
  if report.full is some(full) {
    expect background_bytes(now.totals) == background_bytes(full.totals)
    expect report.short_of_room is some(short) and short.second <= full.second
  } else {
    expect now.waiting_writes == 0 and report.stalls.all(stall => stall.is_over)
  }
}

test "cleanups all end in a quiet spell, leave no dead bytes if they're done, and keep the live ones" (
  seed: u32,
) {
  var simulation = scenario(seed).finished(), rng = random.new(Int(seed) + 1)
  quiet = Phase { seconds: 1, disk_bytes_per_second: 1 << 40 }
  simulation.run(quiet)
  for at, keys in random_cleanups(edit rng, 600) {
    (before, flushed) = (simulation.space(all_keys), simulation.snapshot().totals.flush_bytes)
    simulation.request_cleanup(keys)
    simulation.run(quiet)
    state = simulation.report().cleanups[at].state
    expect state is :done
      or (state is :out_of_room and simulation.report().short_of_room is not none)

    // Nothing is flushed unless a full disk was rescued.
    has_flushed = simulation.snapshot().totals.flush_bytes > flushed
    expect not has_flushed or simulation.report().full is not none
    if not has_flushed {
      expect (simulation.space(all_keys).live_bytes - before.live_bytes).abs() <= 1
      expect state is :out_of_room or simulation.space(keys).dead_bytes == 0
    }
  }
}

test "a cleanup misses nothing while other merges carry its keys down" (seed: u32) {
  var rng = random.new(Int(seed) + 1)
  settings = Settings { ..scenario(seed).settings, disk_bytes: 1 << 40 }
  var simulation = Simulation(settings, random_existing(edit rng, settings, KeyRange(0, 150)))

  // The streams are on both sides of the range, so their files span it but have none of its keys.
  keys = KeyRange(1 + rng.below(70), 71 + rng.below(70))
  streams = [KeyRange(0, keys.start), KeyRange(keys.end, 150)].map(side => Stream {
    ..random_stream(edit rng),
    keys: side,
  })

  live_bytes = simulation.space(keys).live_bytes
  busy = Phase { seconds: 1, disk_bytes_per_second: rng.below(2000), streams }
  simulation.run(Phase { ..busy, seconds: rng.below(3) })
  simulation.request_cleanup(keys)
  for phase in List.filled(20, busy) + [Phase { seconds: 1, disk_bytes_per_second: 1 << 40 }] {
    simulation.run(phase)
    space = simulation.space(keys)
    expect (space.live_bytes - live_bytes).abs() <= 1
    expect simulation.report().cleanups[0].state is :running or space.dead_bytes == 0
  }

  expect simulation.report().cleanups[0].state == :done
}
