// A merge rewrites files of one level, and those that they overlap in the next, as new files of
// the next level. Or else it rewrites one file in its own level.

import ./keys { KeyRange }
import ./level { ByteCount, File, Level }

// The merge that the tree is asked to start.
pub type Source =
  // All of level 0, which moves down.
  | first_level
  // A deeper level's file at some position, which moves down.
  | file(level: Int, at: Int)
  // The same, but it's rewritten in its own level.
  | in_place(level: Int, at: Int)

// The same three kinds, with what the tree has found that they read. Positions change as other
// merges finish, so these have keys. `output_keys` includes the gaps between files, so that no
// other merge can put a file where this one's output will go.
pub type Inputs =
  // The oldest `count` files of level 0.
  | first_level(count: Int, output_keys: KeyRange)
  // The file on `keys` in its level.
  | file(level: Size, keys: KeyRange, output_keys: KeyRange)
  | in_place(level: Size, keys: KeyRange)

// Work is counted in bytes read or written.
pub data Merge {
  inputs: Inputs,
  input_bytes: Int,
  output: Level,
  work_done: Int = 0,
  work_left: ByteCount,
}

pub fn Inputs.output_level(self) -> Int {
  match self {
    :first_level(_, _) => 1
    :file(level, _, _) => level + 1
    :in_place(level, _) => level
  }
}

// The keys of the output's level whose files it reads and replaces.
pub fn Inputs.output_keys(self) -> KeyRange {
  match self {
    :first_level(_, keys) | :file(_, _, keys) | :in_place(_, keys) => keys
  }
}

// How many of level 0's files it takes, counting from the oldest.
pub fn Inputs.first_count(self) -> Int {
  if self is :first_level(count, _) { count } else { 0 }
}

// Whether a file of a level below the first takes part in the merge.
pub fn Inputs.takes(self, level: Int, file: File) -> Bool { @holds_any_of(level, file.keys) }

fn Inputs.holds_any_of(self, level: Int, keys: KeyRange) -> Bool {
  match self {
    :first_level(_, output_keys) => level == 1 and output_keys.overlaps(keys)
    :file(own_level, own_keys, output_keys) => {
      (level == own_level and own_keys.overlaps(keys))
        or (level == own_level + 1 and output_keys.overlaps(keys))
    }
    :in_place(own_level, own_keys) => level == own_level and own_keys.overlaps(keys)
  }
}

// The scheduler may ask this about every file of a level, so it's inlined.
pub inline fn Inputs.conflicts_with(self, other: Inputs) -> Bool {
  match self {
    // Level 0 has one merge at a time, or newer entries could sink below older ones.
    :first_level(_, keys) => other is :first_level(_, _) or other.holds_any_of(1, keys)
    :file(level, keys, output_keys) => {
      other.holds_any_of(level + 1, output_keys) or other.holds_any_of(level, keys)
    }
    :in_place(level, keys) => other.holds_any_of(level, keys)
  }
}
