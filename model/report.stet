// What a simulation tells its caller. Writes include deletions here.

import ./backlog { LevelStatus }
import ./cleanup { Cleanup }
import ./database { Cause }
import ./tree { Tree }

// The state of the database at one moment.
pub data Snapshot {
  // The whole seconds that had passed.
  second: Int,
  // The disk's size at that moment.
  disk_bytes: Int,
  // The room for all files, and for the whole output of each running flush or merge.
  used_bytes: Int,
  // The sum of the levels' backlogs.
  backlog_bytes: Int,
  levels: List<LevelStatus>,
  running_merges: Int,
  waiting_writes: Int,
  totals: Totals,
}

// Whether its space and its backlog are those of this tree.
pub spec fn Snapshot.describes(self, tree: Tree) -> Bool {
  @disk_bytes == tree.settings.disk_bytes
    and @used_bytes == tree.used_bytes
    and @levels.size == tree.settings.level_count
    and (every number, status in @levels { status.describes(tree, number) })
    and @backlog_bytes == @levels.sum(status => status.backlog_bytes)
}

// Counts since the simulation began.
pub data Totals {
  accepted_writes: Int,
  // What flushes wrote.
  flush_bytes: Int,
  // What merges read and wrote.
  merge_bytes: Int,
  // What readers got.
  read_bytes: Int,
  // What readers wanted and didn't get.
  missed_read_bytes: Int,
}

// Consecutive seconds that each ended with writes waiting.
pub data Stall {
  // The state as its first second ended, with the backlog behind it.
  start: Snapshot,
  // Why it began.
  cause: Cause,
  seconds: Int = 0,
  // How many of those seconds ended with a flush held up for want of room.
  seconds_without_room: Int = 0,
  most_waiting_writes: Int = 0,
  longest_wait_seconds: Int = 0,
  // Whether the database has caught up.
  is_over: Bool = false,
}

pub data Report {
  stalls: List<Stall> = [],
  // The first moment at which the most room was in use.
  peak: Snapshot,
  // The first moment at which a flush or a merge was put off for want of room.
  short_of_room: Snapshot? = none,
  // The first moment at which nothing more could be flushed, since no job had room to run. Only a
  // later cleanup or a larger disk can change that.
  full: Snapshot? = none,
  // In the order requested.
  cleanups: List<Cleanup> = [],
}

pub spec fn Stall.end(self) -> Int { @start.second + @seconds }

pub spec fn Report.has_stall_in(self, second: Int) -> Bool {
  any stall in @stalls { stall.start.second <= second < stall.end() }
}
