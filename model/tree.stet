// The files on the disk, and the jobs that are writing new ones. Only this module changes them, so
// the rules about files and room are stated here.

import ./level { File, Level }
import ./settings { Settings }

// A full write buffer on its way to the first level. Work is counted in bytes read or written.
pub data Flush { file: File, work_left: Int }

pub type Tree {
  pub readonly settings: Settings,
  // Level 0, oldest file first. These files may overlap.
  pub readonly first: List<File> = [],
  // The levels from 1 down. `level` finds one by its number.
  deeper: List<Level>,
  pub readonly flush: Flush? = none,
  pub readonly used_bytes: Int = 0,
}
  claim @deeper.size == @settings.level_count - 1
  claim @used_bytes
    == @first.sum(file => file.bytes)
      + @deeper.sum(level => level.bytes)
      + (@flush?.file.bytes else 0)
  claim @used_bytes <= @settings.disk_bytes

pub fn Tree.new(settings: Settings) -> Tree {
  require settings.level_count >= 2 and settings.disk_bytes >= 0

  Tree { settings, deeper: List.filled(settings.level_count - 1, Level()) }
}

pub fn Tree.level(self, number: Int) -> read Level { @deeper[number - 1] }

pub fn Tree.has_room_for(self, bytes: Int) -> Bool { bytes <= @settings.disk_bytes - @used_bytes }

// Returns false if there's no room for the file.
pub fn Tree.start_flush(edit self, file: File) -> Bool {
  require @flush is none
  claim result == (old @used_bytes + file.bytes <= @settings.disk_bytes)

  if not @has_room_for(file.bytes) { return false }
  @used_bytes += file.bytes
  @flush = Flush { file, work_left: file.bytes }
  true
}

// Spends up to `budget` bytes of disk time on the flush, and returns how many it spent.
pub fn Tree.work_on_flush(edit self, budget: Int) -> Int {
  edit flush = @flush else return 0
  spent = min(budget, flush.work_left)
  flush.work_left -= spent
  if flush.work_left == 0 and @flush.take() is some(finished) { @first.push(finished.file) }
  spent
}
