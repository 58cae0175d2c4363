// Predicts when a database's postponed file merging will fill its disk or make writers wait.

part proofs/in_parts

import ./model/backlog { level_statuses }
import ./model/database { Database }
import ./model/disk { DiskTime }
import ./model/input { InvalidInput, check_keys, check_range }
import ./model/inventory { ExistingData, FileStatus, file_statuses, load_tree }
import ./model/keys { KeyRange }
import ./model/report { Report, Snapshot, Stall, Totals }
import ./model/settings { Settings }
import ./model/space { Space, space_in }
import ./model/workload { Phase, Stream, are_sound, rate_of }

data Reads { served: Int = 0, missed: Int = 0 }

// An imaginary database, which is run one second at a time.
pub type Simulation {
  database: Database,
  second: Int = 0,
  reads: Reads = Reads {},
  // All but the cleanups, which the database keeps.
  findings: Report,
}
  claim @findings.peak.used_bytes == @database.tree.peak_bytes
  claim @findings.peak.used_bytes <= @findings.peak.disk_bytes
  claim every stall in @findings.stalls { stall.seconds > 0 and stall.end() <= @second }
  claim if @findings.stalls.last() is some(latest) and not latest.is_over {
    latest.end() == @second
  }

// Returns the usual settings for a disk of this size.
export fn default_settings(disk_bytes: Int) -> Settings { Settings { disk_bytes } }

export fn Simulation.new(settings: Settings, existing: [ExistingData]) -> Simulation
    fails InvalidInput {
  claim if succeeds {
    result.is_now(result.findings.peak) and result.findings.stalls.is_empty()
  }

  settings.check()
  database = Database(load_tree(settings, existing))
  Simulation { findings: Report { peak: snapshot_of(database, 0, Reads {}) }, database }
}

// Runs a phase after those that have run. Running it in several parts gives the same result.
export fn Simulation.run(edit self, phase: Phase) fails InvalidInput {
  claim succeeds == (phase.is_valid() and (old self).has_range_for(phase))
  claim if fails { identical(self, old self) }
  claim if succeeds { @has_counted(old self, phase.seconds, phase) }

  // A phase is nothing more than its seconds, one after another.
  claim if succeeds {
    identical(self, (old self).after(phase.seconds, phase.streams, (old self).disk_time(phase)))
  }

  phase.check()
  if not @can_count(phase) {
    fail InvalidInput {
      field: "seconds",
      reason: "would take a total past 2^63 - 1 at these rates",
    }
  }

  time = @disk_time(phase)
  for done in 0..phase.seconds {
    invariant @has_counted(old self, done, phase)
    invariant identical(self, (old self).after(done, phase.streams, time))

    @run_second(phase.streams, time)
  }
}

// Asks for these keys to be merged until they have no dead bytes. That happens in the phases that
// follow, once the cleanups that were requested earlier have ended.
export fn Simulation.request_cleanup(edit self, keys: KeyRange) fails InvalidInput {
  claim succeeds == keys.is_valid()
  claim if fails { identical(self, old self) }
  claim identical(@database.tree, old @database.tree)

  check_keys("keys", keys)
  @database.request_cleanup(keys)
}

// Sets the disk's size from now on. It can't be less than the room in use. Jobs that were waiting
// for room are tried again when the next second runs.
export fn Simulation.set_disk_bytes(edit self, disk_bytes: Int) fails InvalidInput {
  claim succeeds == (1 <= disk_bytes <= 1 << 56 and disk_bytes >= old @database.tree.used_bytes)
  claim if fails or disk_bytes == old @database.tree.settings.disk_bytes {
    identical(self, old self)
  }

  claim if succeeds { @database.is_resized_from(old @database, disk_bytes) }
  claim identical(self, Simulation { ..old self, database: @database })

  check_range("disk_bytes", disk_bytes, 1)
  if not @database.set_disk_bytes(disk_bytes) {
    fail InvalidInput {
      field: "disk_bytes",
      reason: "must be at least the {@database.tree.used_bytes} bytes in use, but is {disk_bytes}",
    }
  }
}

// Returns the stalls, the peak and the cleanups so far.
export fn Simulation.report(self) -> Report {
  Report { ..@findings, cleanups: @database.cleaner.report(@database.tree) }
}

// Returns the present state.
export fn Simulation.snapshot(self) -> Snapshot {
  claim @is_now(result)

  snapshot_of(@database, @second, @reads)
}

spec fn Simulation.is_now(self, moment: Snapshot) -> Bool {
  moment.second == @second
    and moment.describes(@database.tree)
    and moment.waiting_writes == @database.queue.waiting
    and moment.totals.accepted_writes == @database.queue.accepted
}

// Returns the finished files by level. Level 0's are oldest first, and the rest are in key order.
export fn Simulation.files(self) -> List<FileStatus> { file_statuses(@database.tree) }

// Returns the live and dead bytes that the finished files have for these keys.
export fn Simulation.space(self, keys: KeyRange) -> Space fails InvalidInput {
  claim succeeds == keys.is_valid()

  check_keys("keys", keys)
  space_in(@database.tree, keys)
}

fn Simulation.disk_time(self, phase: Phase) -> DiskTime {
  claim result.speed == phase.disk_bytes_per_second
    and result.reads_wanted == phase.read_bytes_per_second
    and result.reader_percent == @database.tree.settings.reader_percent

  DiskTime {
    speed: phase.disk_bytes_per_second,
    reads_wanted: phase.read_bytes_per_second,
    reader_percent: @database.tree.settings.reader_percent,
  }
}

// Whether the totals are right for so many seconds of a phase since `earlier`. Every write that was
// made has been accepted or is still waiting, and every read was served or missed.
spec fn Simulation.has_counted(self, earlier: Simulation, seconds: Int, phase: Phase) -> Bool {
  @second == earlier.second + seconds
    and @database.offered() == earlier.database.offered() + seconds * rate_of(phase.streams, none)
    and @reads.wanted() == earlier.reads.wanted() + seconds * phase.read_bytes_per_second
    and @background_work() <= earlier.background_work() + seconds * phase.disk_bytes_per_second
    and @database.tree.settings == earlier.database.tree.settings
}

spec fn Simulation.has_range_for(self, phase: Phase) -> Bool {
  @second + phase.seconds <= Int.max_value()
    and @database.offered() + phase.seconds * rate_of(phase.streams, none) <= Int.max_value()
    and @background_work() + phase.seconds * phase.disk_bytes_per_second <= Int.max_value()
    and @reads.wanted() + phase.seconds * phase.read_bytes_per_second <= Int.max_value()
}

fn Simulation.can_count(self, phase: Phase) -> Bool {
  claim if phase.is_valid() { result == @has_range_for(phase) }

  queue = @database.queue
  writes_per_second = phase.streams.sum(stream => i128(stream.per_second))
  stays_in_range(@second, 1, phase)
    and stays_in_range(queue.accepted + queue.waiting, writes_per_second, phase)
    and stays_in_range(
      @database.flush_work + @database.merge_work,
      phase.disk_bytes_per_second,
      phase,
    )
    and stays_in_range(@reads.served + @reads.missed, phase.read_bytes_per_second, phase)
}

fn stays_in_range(total: Int, per_second: i128, phase: Phase) -> Bool {
  claim if phase.seconds >= 0 {
    result == (total + phase.seconds * per_second <= Int.max_value())
  }

  phase.seconds == 0 or per_second <= (Int.max_value() - total) / phase.seconds
}

spec fn Reads.wanted(self) -> Int { @served + @missed }

spec fn Simulation.background_work(self) -> Int { @database.flush_work + @database.merge_work }

spec fn Simulation.disk_work(self) -> Int { @background_work() + @reads.served }

// The second since then is in a stall if it left writes waiting, and no other second has changed.
spec fn Simulation.has_noted_stall_since(self, earlier: Simulation) -> Bool {
  opaque

  every second: Int {
    @findings.has_stall_in(second)
      == if second == earlier.second {
        @database.queue.waiting != 0
      } else {
        earlier.findings.has_stall_in(second)
      }
  }
}

// If readers went short, or a job is still running, that side had its share of a busy disk.
spec fn Simulation.has_shared_since(self, earlier: Simulation, time: DiskTime) -> Bool {
  opaque

  served = @reads.served - earlier.reads.served
  worked = @background_work() - earlier.background_work()
  is_busy = served + worked == time.speed
  (served == time.reads_wanted
      or (is_busy and (served + 1) * 100 > time.speed * time.reader_percent))
    and (@database.is_idle()
      or (is_busy and worked * 100 >= time.speed * (100 - time.reader_percent)))
}

fn Simulation.run_second(edit self, streams: [Stream], time: DiskTime) {
  proved require are_sound(streams)
  claim @second == old @second + 1
  claim @has_noted_stall_since(old self)
  claim @disk_work() <= (old self).disk_work() + time.speed
  claim @reads.wanted() == (old @reads).wanted() + time.reads_wanted
    and @reads.served >= old @reads.served
  claim @database.tree.settings == old @database.tree.settings
  claim @has_shared_since(old self, time)

  @database.offer(streams)
  budget = time.background_budget()
  var spent = 0
  loop {
    invariant @disk_work() == (old self).disk_work() + spent
    invariant @database.offered() == (old @database).offered() + rate_of(streams, none)

    @start_jobs()
    work = @database.work(budget - spent) else break
    spent += work
  }

  served = time.reads_served(spent)
  @reads.served += served
  @reads.missed += time.reads_wanted - served
  @end_second()
}

// Room is only taken when a job starts, so this is where a peak or a shortage shows.
fn Simulation.start_jobs(edit self) {
  // Each finding has the backlog of the moment that it was made at, and then stays as it is.
  spec earlier = old @findings
  claim if @database.tree.peak_bytes > earlier.peak.used_bytes {
    @is_now(@findings.peak)
  } else {
    @findings.peak == earlier.peak
  }

  claim @is_first(@findings.short_of_room, earlier.short_of_room, @database.is_short_of_room())
  claim @is_first(@findings.full, earlier.full, @database.is_full())
  claim @findings.stalls == earlier.stalls

  @database.start_jobs(@second)
  if @database.tree.peak_bytes > @findings.peak.used_bytes {
    @findings.peak = snapshot_of(@database, @second, @reads)
  }

  if @findings.short_of_room is none and @database.is_short_of_room() {
    @findings.short_of_room = @snapshot()
  }

  if @findings.full is none and @database.is_full() { @findings.full = @snapshot() }
}

spec fn Simulation.is_first(
  self,
  finding: Snapshot?,
  earlier: Snapshot?,
  is_happening: Bool,
) -> Bool {
  if earlier is none and is_happening {
    finding is some(moment) and @is_now(moment)
  } else {
    finding == earlier
  }
}

fn Simulation.end_second(edit self) {
  claim identical(@findings, Report { ..old @findings, stalls: @findings.stalls })
  claim @second == old @second + 1
  claim @has_noted_stall_since(old self)

  // The stalls add up to the seconds that ended with writes waiting.
  claim @findings.stalls.sum(stall => stall.seconds)
    == (old @findings).stalls.sum(stall => stall.seconds) + Int(@database.queue.waiting != 0)

  // A stall has the backlog of the second that it began in.
  claim every at, stall in @findings.stalls {
    if (old @findings).stalls.get(at) is some(earlier) {
      stall.start == earlier.start
    } else {
      (old self).is_now(stall.start)
    }
  }

  cause = @database.stall_cause() else {
    if edit @findings.stalls.last() is some(latest) { latest.is_over = true }
    @second += 1
    return
  }

  if @findings.stalls.last()?.is_over else true {
    @findings.stalls.push(Stall { start: @snapshot(), cause })
  }

  edit stall = @findings.stalls[@findings.stalls.size - 1]
  stall.seconds += 1
  if @database.obstacle() == :no_room { stall.seconds_without_room += 1 }
  stall.most_waiting_writes = max(stall.most_waiting_writes, @database.queue.waiting)
  stall.longest_wait_seconds = max(stall.longest_wait_seconds, @database.queue.seconds)
  @second += 1
  spec last = @findings.stalls.size - 1
  prove @findings.stalls[last].start.second <= old @second < @findings.stalls[last].end()
  prove every at, earlier in (old @findings).stalls {
    @findings.stalls[at].start.second == earlier.start.second
      and @findings.stalls[at].end() >= earlier.end()
  }
}

fn snapshot_of(database: Database, second: Int, reads: Reads) -> Snapshot {
  claim result.second == second and result.describes(database.tree)
  claim result.waiting_writes == database.queue.waiting
  claim result.totals.accepted_writes == database.queue.accepted

  levels = level_statuses(database.tree)
  Snapshot {
    second,
    disk_bytes: database.tree.settings.disk_bytes,
    used_bytes: database.tree.used_bytes,
    backlog_bytes: levels.sum(level => level.backlog_bytes),
    levels,
    running_merges: database.tree.merges.size,
    waiting_writes: database.queue.waiting,
    totals: Totals {
      accepted_writes: database.queue.accepted,
      flush_bytes: database.flush_work,
      merge_bytes: database.merge_work,
      read_bytes: reads.served,
      missed_read_bytes: reads.missed,
    },
  }
}
