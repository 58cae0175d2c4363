// A merge rewrites files of one level, and those that they overlap in the next, as new files of
// the next level. One that leaves a file in its own level is a merge into that level that takes
// nothing from the one above.

import ./keys { KeyRange }
import ./level { ByteCount, File, Level }

// What a merge reads. It holds ranges of keys and not just files, so that no other merge can put a
// file in a gap that this one's output will cover.
pub data Inputs {
  // The upper of the two levels.
  level: Int,
  // How many of level 0's files it takes, counting from the oldest.
  first_count: Int,
  // The keys that it holds in the upper level, if it moves anything down.
  upper: KeyRange?,
  // The keys that it holds in the lower level.
  lower: KeyRange,
}

// Work is counted in bytes read or written.
pub data Merge {
  inputs: Inputs,
  input_bytes: Int,
  output: Level,
  work_done: Int = 0,
  work_left: ByteCount,
}

// Whether a file of a level below the first takes part in the merge.
pub fn Inputs.takes(self, level: Int, file: File) -> Bool {
  (level == @level and @moves_any_of(file.keys))
    or (level > 0 and level - 1 == @level and @lower.overlaps(file.keys))
}

fn Inputs.moves_any_of(self, keys: KeyRange) -> Bool {
  @upper is some(upper) and upper.overlaps(keys)
}

pub fn Inputs.conflicts_with(self, other: Inputs) -> Bool {
  if @level < other.level {
    return @level + 1 == other.level and other.moves_any_of(@lower)
  }

  if @level > other.level {
    return other.level + 1 == @level and @moves_any_of(other.lower)
  }

  // Level 0 has one merge at a time, or newer entries could sink below older ones.
  (@level == 0 and @upper is not none and other.upper is not none) or @lower.overlaps(other.lower)
}
