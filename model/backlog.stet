// How far merging has fallen behind.

import ./settings { Settings }
import ./tree { Tree }

pub data LevelStatus {
  files: Int,
  bytes: Int,
  // What has to move down before the level stops being due for merging.
  backlog_bytes: Int,
}

// The size above which a level is due for merging, unless it's the first or the last.
pub spec fn limit_of(settings: Settings, number: Int) -> Int {
  claim if settings.is_sound() { result >= 1 }

  if number <= 1 {
    settings.base_level_bytes
  } else {
    limit_of(settings, number - 1) * settings.level_growth
  }
}

// Level 0 merges as a whole, and the last level has nowhere to merge to.
pub spec fn backlog_of(tree: Tree, number: Int) -> Int {
  // A backlog is made of data that's really there.
  claim 0 <= result <= tree.bytes_in(number)

  if number == 0 {
    if tree.first.size >= tree.settings.merge_at_files { tree.bytes_in(0) } else { 0 }
  } else if number == tree.settings.level_count - 1 {
    0
  } else {
    max(tree.bytes_in(number) - limit_of(tree.settings, number), 0)
  }
}

pub spec fn LevelStatus.describes(self, tree: Tree, number: Int) -> Bool {
  @files == tree.files_in(number).size
    and @bytes == tree.bytes_in(number)
    and @backlog_bytes == backlog_of(tree, number)
}

// Returns the size that a level below the first should stay within. A level that has no limit of
// its own, or one that it could never reach, gets the size of the disk.
pub fn target_bytes(settings: Settings, number: Int) -> Int {
  proved require settings.is_sound()
  claim result
    == if number == settings.level_count - 1 {
      settings.disk_bytes
    } else {
      min(limit_of(settings, number), settings.disk_bytes)
    }

  if number == settings.level_count - 1 { return settings.disk_bytes }

  var target = min(settings.base_level_bytes, settings.disk_bytes)
  for level in 1..number {
    invariant target == min(limit_of(settings, level), settings.disk_bytes)

    target = Int(min(i128(target) * settings.level_growth, i128(settings.disk_bytes)))
  }

  target
}

// Returns a status for each level, starting with level 0.
pub fn level_statuses(tree: Tree) -> List<LevelStatus> {
  claim result.size == tree.settings.level_count
  claim every number, status in result { status.describes(tree, number) }

  first_bytes = tree.first.sum(file => file.bytes)
  var statuses = List<LevelStatus>()
  statuses.push(LevelStatus {
    files: tree.first.size,
    bytes: first_bytes,
    backlog_bytes: if tree.first.size >= tree.settings.merge_at_files { first_bytes } else { 0 },
  })

  for number in 1..tree.settings.level_count {
    level = tree.level(number)
    excess = max(level.bytes - target_bytes(tree.settings, number), 0)
    statuses.push(LevelStatus {
      files: level.files.size,
      bytes: level.bytes,
      backlog_bytes: excess,
    })
  }

  statuses
}
