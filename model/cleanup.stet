// Merges the key ranges that the caller asks for, so that their dead entries are dropped.

import ./keys { KeyRange }
import ./merge { Inputs, Merge, Source }
import ./tree { Tree }

pub type CleanupState =
  // It hasn't begun.
  | waiting
  // It has begun, though its next merge may be waiting.
  | running
  | done
  // It gave up, since its next merge had no room and no job was left that could free any.
  | out_of_room

// A cleanup that was requested, and what has come of it.
pub data Cleanup {
  keys: KeyRange,
  state: CleanupState = :waiting,
  // The whole seconds that had passed when it began, and when it ended.
  began_second: Int? = none,
  ended_second: Int? = none,
  // What its merges have read and written so far.
  work_bytes: Int = 0,
  // The inputs of its finished merges, less their outputs.
  freed_bytes: Int = 0,
}

// How far a cleanup has got. It keeps a key and not a file, since other merges cut new files.
data Cursor { level: Int = 0, key: Int = Int.min_value() }

spec fn Cursor.has_passed(self, level: Int, keys: KeyRange) -> Bool {
  level < @level or (0 < level == @level and keys.end <= @key)
}

// No file of the range that it has passed has a tombstone, or could hide another file's value.
spec fn Cursor.has_skipped_nothing_since(
  self,
  earlier: Cursor,
  tree: Tree,
  keys: KeyRange,
) -> Bool {
  every level in 0..tree.settings.level_count {
    every file in tree.files_in(level) {
      if file.keys.overlaps(keys)
          and @has_passed(level, file.keys)
          and not earlier.has_passed(level, file.keys) {
        level > 0 and tree.is_clear_below(level, file.keys) and not file.has_tombstones()
      }
    }
  }
}

// Moves past the files that stay, and returns the next merge, or none after the last level.
fn Cursor.seek(edit self, tree: Tree, keys: KeyRange) -> Source? {
  claim @has_skipped_nothing_since(old self, tree, keys)
  claim (result is none) == (@level >= tree.settings.level_count)

  if @level == 0 {
    if tree.first.any(file => file.keys.overlaps(keys)) { return :first_level }
    @descend()
  }

  while @level < tree.settings.level_count {
    files = tree.level(@level).files
    from = files.partition_point(file => file.keys.end <= max(@key, keys.start))
    for at in from..files.size {
      invariant @has_skipped_nothing_since(old self, tree, keys)
      invariant every before in 0..at { files[before].keys.end <= max(@key, keys.start) }

      file = files[at]
      if file.keys.start >= keys.end { break }
      if tree.has_files_below(@level, file.keys) { return :file(@level, at) }
      if file.has_tombstones() { return :in_place(@level, at) }
      @key = file.keys.end
    }

    @descend()
  }

  none
}

fn Cursor.pass(edit self, tree: Tree, source: Source) {
  match source {
    :first_level => @descend()
    :file(level, at) | :in_place(level, at) => @key = tree.level(level).files[at].keys.end
  }
}

fn Cursor.descend(edit self) { self = Cursor { level: @level + 1 } }

pub type Cleaner {
  // In the order requested. A merge's work is added here when it finishes.
  cleanups: List<Cleanup> = [],
  // The position of the first that hasn't ended. The cursor and the running merge are its own.
  current: Int = 0,
  cursor: Cursor = Cursor {},
  merge: Inputs? = none,
}
  claim 0 <= @current <= @cleanups.size
  // They run one at a time, in the order requested.
  claim every at, cleanup in @cleanups {
    match cleanup.state {
      :waiting => at >= @current
      :running => at == @current
      :done | :out_of_room => at < @current
    }
  }

pub fn Cleaner.new() -> Cleaner { Cleaner {} }

pub fn Cleaner.request(edit self, keys: KeyRange) {
  claim @cleanups == old @cleanups + [Cleanup { keys }]

  @cleanups.push(Cleanup { keys })
}

// Tries to start a cleanup's next merge, after ending those that need no more. Returns whether it
// had to wait for room.
pub fn Cleaner.start_merge(edit self, edit tree: Tree, second: Int) -> Bool {
  claim tree.has_grown_from(old tree)
  claim tree.merges.size <= max((old tree).merges.size, tree.settings.max_merges)

  if @merge is not none { return false }
  source = @next_merge(tree, second) else return false
  if tree.merges.size >= tree.settings.max_merges { return false }

  attempt = tree.start_merge(source)
  if attempt is :started {
    @merge = tree.merges[tree.merges.size - 1].inputs
    @cursor.pass(tree, source)
  }

  attempt is :no_room
}

fn Cleaner.next_merge(edit self, tree: Tree, second: Int) -> Source? {
  while @current < @cleanups.size {
    edit cleanup = @cleanups[@current]
    if cleanup.state is :waiting {
      cleanup.state = :running
      cleanup.began_second = second
    }

    if @cursor.seek(tree, cleanup.keys) is some(source) { return source }
    @end(:done, second)
  }

  none
}

pub fn Cleaner.give_up(edit self, second: Int) { @end(:out_of_room, second) }

fn Cleaner.end(edit self, state: CleanupState, second: Int) {
  proved require state is :done | :out_of_room

  edit cleanup = @cleanups[@current]
  cleanup.state = state
  cleanup.ended_second = second
  @current += 1
  @cursor = Cursor {}
}

// Whether a running merge is a cleanup's. No two have the same inputs.
pub fn Cleaner.owns(self, merge: Merge) -> Bool { @merge == merge.inputs }

pub fn Cleaner.note_finished(edit self, merge: Merge) {
  require @owns(merge)

  edit cleanup = @cleanups[@current]
  cleanup.work_bytes += merge.work_done
  cleanup.freed_bytes += merge.input_bytes - merge.output.bytes
  @merge = none
}

// Returns every cleanup, with the work of the merge that's still running.
pub fn Cleaner.report(self, tree: Tree) -> List<Cleanup> {
  var cleanups = @cleanups
  if tree.merges.first_where(merge => @merge == merge.inputs) is some(running) {
    cleanups[@current].work_bytes += running.work_done
  }

  cleanups
}
