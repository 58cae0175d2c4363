// A slow, plain database that stores every key, and follows NOTES.md and README.md to the byte and
// the second. It draws a real key for each entry of a random stream, and takes only existing data
// that has an entry on every key. It shares no code with the model.

import random
import ../model/backlog { LevelStatus }
import ../model/cleanup { Cleanup, CleanupState }
import ../model/database { Cause }
import ../model/inventory { ExistingData, FileStatus }
import ../model/keys { KeyRange }
import ../model/report { Report, Snapshot, Stall, Totals }
import ../model/settings { Settings }
import ../model/space { Space }
import ../model/workload { Action, Phase }

type Entries = Map<Int, Action>

data Write { second: Int, key: Int, action: Action }
data PlainFile { keys: KeyRange, bytes: Int, entries: Entries }
data PlainFlush { file: PlainFile, work: Int }

data PlainMerge {
  level: Int,
  output_level: Int,
  newer: List<PlainFile>,
  older: List<PlainFile>,
  output: List<PlainFile>,
  work: Int,
  // The position of the cleanup that it's for.
  cleanup: Int? = none,
}

pub data PlainDatabase {
  settings: Settings,
  levels: List<List<PlainFile>>,
  rng: random.Rng,
  second: Int = 0,
  made: Map<(Action, KeyRange), Int> = Map(),
  queue: Deque<Write> = Deque(),
  buffer: Entries = Map(),
  buffered_bytes: Int = 0,
  sealed: PlainFile? = none,
  flush: PlainFlush? = none,
  merges: List<PlainMerge> = [],
  // The keys of each level that are left in its round.
  rounds: Map<Int, KeyRange> = Map(),
  cleanups: List<Cleanup> = [],
  // The level that the running cleanup has reached, and the files that it has taken there.
  cleanup_level: Int = 0,
  cleanup_taken: List<KeyRange> = [],
  // Whether a merge has been refused room since a job last ended or the disk's size changed.
  was_refused: Bool = false,
  // What's to blame if writes wait for a running flush.
  blame: Cause = :slow_flush,
  totals: Totals = Totals {
    accepted_writes: 0,
    flush_bytes: 0,
    merge_bytes: 0,
    read_bytes: 0,
    missed_read_bytes: 0,
  },
  report: Report? = none,
}

fn bytes_of(files: [PlainFile]) -> Int { files.sum(file => file.bytes) }

fn meet(one: KeyRange, other: KeyRange) -> Bool { one.start < other.end and other.start < one.end }

fn extent(files: [PlainFile]) -> KeyRange {
  edges = files.flat_map(file => [file.keys.start, file.keys.end]).sorted()
  KeyRange(edges[0], edges[edges.size - 1])
}

pub fn PlainDatabase.new(
  settings: Settings,
  existing: [ExistingData],
  seed: Int = 0,
) -> PlainDatabase {
  levels = List<List<PlainFile>>.filled(settings.level_count, [])
  var database = PlainDatabase { settings, levels, rng: random.new(seed) }
  for ExistingData { level, keys, values, .. } in existing {
    var entries: Entries = Map()
    for key in keys.start..keys.end {
      entries[key] = if values > 0 { :write } else { :delete }
    }

    limit = if level == 0 { Int.max_value() } else { settings.file_bytes }
    database.add_files(level, database.cut(entries, limit, []))
  }

  database.report = Report { peak: database.snapshot() }
  database
}

fn PlainDatabase.add_files(edit self, level: Int, files: [PlainFile]) {
  @levels[level].extend(files)
  if level > 0 { @levels[level].sort_by(file => file.keys.start) }
}

fn PlainDatabase.entry_bytes(self, action: Action) -> Int {
  if action is :write { @settings.value_bytes } else { @settings.tombstone_bytes }
}

fn PlainDatabase.cut(self, entries: Entries, limit: Int, below: [PlainFile]) -> List<PlainFile> {
  var files = List<PlainFile>()
  for entry in entries.entry_list().sorted_by(entry => entry.key) {
    (key, action) = (entry.key, entry.value)
    fits = files.last() is some(last)
      and last.bytes < limit
      and below.count(lower => meet(lower.keys, KeyRange(last.keys.start, key + 1))) <= 25
    if not fits {
      files.push(PlainFile { keys: KeyRange(key, key), bytes: 0, entries: Map() })
    }

    edit file = files[files.size - 1]
    file.entries[key] = action
    file.keys.end = key + 1
    file.bytes += @entry_bytes(action)
  }

  files
}

fn PlainDatabase.used_bytes(self) -> Int {
  @levels.sum(files => bytes_of(files))
    + (@flush?.file.bytes else 0)
    + @merges.sum(merge => bytes_of(merge.output))
}

fn PlainDatabase.has_room(self, bytes: Int) -> Bool {
  @used_bytes() + bytes <= @settings.disk_bytes
}

// Returns whether the size is accepted.
pub fn PlainDatabase.set_disk_bytes(edit self, disk_bytes: Int) -> Bool {
  if disk_bytes < 1 or disk_bytes > 1 << 56 or disk_bytes < @used_bytes() { return false }
  if disk_bytes == @settings.disk_bytes { return true }
  if @sealed is not none and @is_idle() { @blame = :no_room }
  @was_refused = false
  @settings.disk_bytes = disk_bytes
  true
}

fn PlainDatabase.target(self, level: Int) -> Int {
  @settings.base_level_bytes * @settings.level_growth.pow(level - 1)
}

pub fn PlainDatabase.run_second(edit self, phase: Phase) {
  for stream in phase.streams {
    edit made = @made.get_or_insert((stream.action, stream.keys), 0)
    for _ in 0..stream.per_second {
      width = stream.keys.end - stream.keys.start
      offset = if stream.order is :random { @rng.below(width) } else { made % width }
      @queue.push_back(Write {
        second: @second,
        key: stream.keys.start + offset,
        action: stream.action,
      })

      if stream.order is :sequential { made += 1 }
    }
  }

  kept_for_readers =
    min(phase.read_bytes_per_second, phase.disk_bytes_per_second * @settings.reader_percent / 100)
  var left = phase.disk_bytes_per_second - kept_for_readers
  loop {
    @start_flush()
    lacks_room = @clean_up()
    while @start_a_merge() {}
    if lacks_room and @is_idle() {
      @end_cleanup(:out_of_room)
      continue
    }

    @note_room()
    if @finish_a_merge() { continue }
    if left == 0 or @is_idle() { break }
    @work(edit left)
  }

  served = min(phase.read_bytes_per_second, kept_for_readers + left)
  @totals.read_bytes += served
  @totals.missed_read_bytes += phase.read_bytes_per_second - served
  @note_stall()
  @second += 1
}

fn PlainDatabase.start_flush(edit self) {
  loop {
    if @buffered_bytes < @settings.buffer_bytes {
      write = @queue.pop_front() else break
      @buffer[write.key] = write.action
      @buffered_bytes += @entry_bytes(write.action)
      @totals.accepted_writes += 1
    } else {
      if @sealed is not none or @flush is not none { break }
      @sealed = @cut(@buffer, Int.max_value(), [])[0]
      (@buffer, @buffered_bytes) = (Map(), 0)
    }
  }

  if @sealed is some(file) and not @is_crowded() and @has_room(file.bytes) {
    @flush = PlainFlush { file, work: file.bytes }
    @sealed = none
  }

  if @sealed is none and @flush is none { @blame = :slow_flush }
}

fn PlainDatabase.is_crowded(self) -> Bool { @levels[0].size >= @settings.stall_at_files }

fn PlainDatabase.is_idle(self) -> Bool { @flush is none and @merges.is_empty() }

// What a level holds that isn't on its way down, and the target for that, or none if it isn't due.
fn PlainDatabase.pressure(self, level: Int) -> (Int, Int)? {
  leaving = @merges
    .filter(merge => merge.level == level < merge.output_level)
    .flat_map(merge => merge.newer)
  if level == 0 {
    files = @levels[0].size - leaving.size
    return if files >= @settings.merge_at_files { (files, @settings.merge_at_files) } else { none }
  }

  bytes = bytes_of(@levels[level]) - bytes_of(leaving)
  if bytes > @target(level) { (bytes, @target(level)) } else { none }
}

fn PlainDatabase.start_a_merge(edit self) -> Bool {
  if @merges.size == @settings.max_merges { return false }

  var due = List<(Int, Int, Int)>()
  for level in 0..@levels.size - 1 {
    if @pressure(level) is some((held, target)) { due.push((level, held, target)) }
  }

  due.sort_with((a, b) => a.1 * b.2 > b.1 * a.2)
  for (level, _, _) in due {
    files = @levels[level]
    round = @rounds.get(level) else KeyRange(0, 0)
    turns = files.filter(file => meet(file.keys, round)) + files
    choices: List<List<PlainFile>> = if level == 0 { [files] } else { turns.map(file => [file]) }
    newer = choices.first_where(choice => @is_free(level, level + 1, choice)) else continue
    merge = @plan(level, level + 1, newer)
    if not @has_room(bytes_of(merge.output)) {
      @was_refused = true
      continue
    }

    taken = extent(newer)
    @rounds[level] =
      KeyRange(taken.end, if meet(taken, round) { round.end } else { extent(files).end })
    @merges.push(merge)
    return true
  }

  false
}

// Takes the cleanups as far as they can go for now, and returns whether one was refused room.
fn PlainDatabase.clean_up(edit self) -> Bool {
  while @merges.all(merge => merge.cleanup is none) {
    at = @cleanups.find_where(cleanup => cleanup.ended_second is none) else break
    @cleanups[at].state = :running
    @cleanups[at].began_second = @cleanups[at].began_second else @second
    level = @cleanup_level
    if level == @levels.size {
      @end_cleanup(:done)
      continue
    }

    left = @levels[level].filter(file => {
      meet(file.keys, @cleanups[at].keys) and @cleanup_taken.all(taken => file.keys.end > taken.end)
    })

    if left.is_empty() or (level == 0 and not @cleanup_taken.is_empty()) {
      (@cleanup_level, @cleanup_taken) = (level + 1, [])
      continue
    }

    file = left[0]
    moves_down = level == 0 or @has_deeper(level, file.keys)
    if moves_down or file.entries.any((_, action) => action is :delete) {
      output_level = level + Int(moves_down)
      newer: List<PlainFile> = if level == 0 { @levels[0] } else { [file] }
      if @merges.size == @settings.max_merges or not @is_free(level, output_level, newer) { break }
      merge = @plan(level, output_level, newer)
      if not @has_room(bytes_of(merge.output)) {
        @was_refused = true
        return true
      }

      @merges.push(PlainMerge { ..merge, cleanup: at })
    }

    @cleanup_taken.push(file.keys)
  }

  false
}

fn PlainDatabase.end_cleanup(edit self, state: CleanupState) {
  edit cleanup = @cleanups.first_where(it => it.state is :running) else panic("one is running")
  cleanup.state = state
  cleanup.ended_second = @second
  (@cleanup_level, @cleanup_taken) = (0, [])
}

fn PlainDatabase.has_deeper(self, level: Int, keys: KeyRange) -> Bool {
  @levels[level + 1..].any(files => files.any(file => meet(file.keys, keys)))
}

fn PlainDatabase.under(self, level: Int, output_level: Int, keys: KeyRange) -> List<PlainFile> {
  @levels[output_level].filter(file => output_level > level and meet(file.keys, keys))
}

// A merge holds its own files' keys in their level, and all of its inputs' keys in its output's.
fn PlainDatabase.is_free(self, level: Int, output_level: Int, newer: [PlainFile]) -> Bool {
  (upper, lower) = (extent(newer), extent(@under(level, output_level, extent(newer)) + newer))
  not @merges.any(other => other.holds(level, upper) or other.holds(output_level, lower))
}

fn PlainMerge.holds(self, level: Int, keys: KeyRange) -> Bool {
  (level == @level and (level == 0 or meet(extent(@newer), keys)))
    or (level == @output_level and meet(extent(@older + @newer), keys))
}

fn PlainDatabase.plan(self, level: Int, output_level: Int, newer: List<PlainFile>) -> PlainMerge {
  older = @under(level, output_level, extent(newer))
  inputs = older + newer
  var merged: Entries = Map()
  for file in inputs {
    for key, action in file.entries { merged[key] = action }
  }

  if not @has_deeper(output_level, extent(inputs)) {
    merged.retain((_, action) => action is :write)
  }

  output = @cut(merged, @settings.file_bytes, @levels.get(output_level + 1) else [])
  work = if inputs.size == 1 and output == inputs { 0 } else { bytes_of(inputs) + bytes_of(output) }
  PlainMerge { level, output_level, newer, older, output, work }
}

fn PlainDatabase.work(edit self, edit left: Int) {
  if edit @flush is some(flush) {
    spent = min(left, flush.work)
    flush.work -= spent
    left -= spent
    @totals.flush_bytes += spent
    if flush.work == 0 {
      @levels[0].push(flush.file)
      (@flush, @was_refused) = (none, false)
    }

    return
  }

  if @sealed is not none { @blame = @holdup() }
  var share = left.ceil_div(@merges.size)
  for merge in @merges { share = min(share, merge.work) }
  for edit merge in @merges {
    spent = min(left, share)
    merge.work -= spent
    left -= spent
    @totals.merge_bytes += spent
    if merge.cleanup is some(at) { @cleanups[at].work_bytes += spent }
  }
}

fn PlainDatabase.finish_a_merge(edit self) -> Bool {
  at = @merges.find_where(merge => merge.work == 0) else return false
  PlainMerge { level, output_level, newer, older, output, cleanup, .. } = @merges.remove(at)
  if cleanup is some(own) {
    @cleanups[own].freed_bytes += bytes_of(newer + older) - bytes_of(output)
  }

  for file in newer {
    @levels[level].remove(@levels[level].find(file) else panic("it's there"))
  }

  @levels[output_level].retain(file => not older.has(file))
  @add_files(output_level, output)
  @was_refused = false
  true
}

fn PlainDatabase.is_short_of_room(self) -> Bool {
  @was_refused or (@sealed is not none and not @is_crowded())
}

fn PlainDatabase.holdup(self) -> Cause {
  if @is_short_of_room() { :no_room } else { :slow_merges }
}

fn PlainDatabase.note_room(edit self) {
  now = @snapshot()
  (is_short, is_full) = (@is_short_of_room(), @sealed is not none and @is_idle())
  edit report = @report else panic("it's made at the start")
  if now.used_bytes > report.peak.used_bytes { report.peak = now }
  if is_short { report.short_of_room = report.short_of_room else now }
  if is_full { report.full = report.full else now }
}

fn PlainDatabase.note_stall(edit self) {
  now = @snapshot()
  cause = if @flush is none { @holdup() } else { @blame }
  edit report = @report else panic("it's made at the start")
  oldest = @queue.first() else {
    for edit stall in report.stalls { stall.is_over = true }
    return
  }

  if report.stalls.all(stall => stall.is_over) { report.stalls.push(Stall { start: now, cause }) }
  edit stall = report.stalls[report.stalls.size - 1]
  stall.seconds += 1
  stall.seconds_without_room += Int(cause is :no_room and @flush is none)
  stall.most_waiting_writes = max(stall.most_waiting_writes, @queue.size)
  stall.longest_wait_seconds = max(stall.longest_wait_seconds, @second + 1 - oldest.second)
}

pub fn PlainDatabase.snapshot(self) -> Snapshot {
  levels = List.filled_by(@levels.size, level => {
    (files, bytes) = (@levels[level].size, bytes_of(@levels[level]))
    backlog_bytes = if level == 0 {
      if files >= @settings.merge_at_files { bytes } else { 0 }
    } else if level < @levels.size - 1 {
      max(bytes - @target(level), 0)
    } else {
      0
    }

    LevelStatus { files, bytes, backlog_bytes }
  })

  Snapshot {
    second: @second,
    disk_bytes: @settings.disk_bytes,
    used_bytes: @used_bytes(),
    backlog_bytes: levels.sum(level => level.backlog_bytes),
    levels,
    running_merges: @merges.size,
    waiting_writes: @queue.size,
    totals: @totals,
  }
}

pub fn PlainDatabase.files(self) -> List<FileStatus> {
  var statuses = List<FileStatus>()
  for level, files in @levels {
    merging = @merges.flat_map(merge => if merge.level == level {
      merge.newer
    } else if merge.output_level == level {
      merge.older
    } else {
      []
    })

    for at, file in files {
      statuses.push(FileStatus {
        level,
        keys: file.keys,
        bytes: file.bytes,
        values: F64(file.entries.count((_, action) => action is :write)),
        tombstones: F64(file.entries.count((_, action) => action is :delete)),
        is_merging: if level == 0 { at < merging.size } else { merging.has(file) },
      })
    }
  }

  statuses
}

pub fn PlainDatabase.space(self, keys: KeyRange) -> Space {
  var space = Space { live_bytes: 0, dead_bytes: 0 }, seen = Set<Int>()
  for files in @levels {
    for file in reverse files {
      for key, action in file.entries {
        if not keys.start <= key < keys.end { continue }
        if action is :write and not seen.has(key) {
          space.live_bytes += @entry_bytes(action)
        } else {
          space.dead_bytes += @entry_bytes(action)
        }

        seen.add(key)
      }
    }
  }

  space
}
