// How far merging has fallen behind.

import ./settings { Settings }
import ./tree { Tree }

pub data LevelStatus {
  files: Int,
  bytes: Int,
  // What has to move down before the level stops being due for merging.
  backlog_bytes: Int,
}

// Returns the size that a level below the first should stay within. A level that has no limit of
// its own, or one that it could never reach, gets the size of the disk.
pub fn target_bytes(settings: Settings, number: Int) -> Int {
  if number == settings.level_count - 1 { return settings.disk_bytes }

  var target = min(settings.base_level_bytes, settings.disk_bytes)
  for _ in 1..number {
    target = Int(min(i128(target) * settings.level_growth, i128(settings.disk_bytes)))
  }

  target
}

// Returns a status for each level, starting with level 0.
pub fn level_statuses(tree: Tree) -> List<LevelStatus> {
  first_bytes = tree.first.sum(file => file.bytes)
  var statuses = List<LevelStatus>()
  statuses.push(LevelStatus {
    files: tree.first.size,
    bytes: first_bytes,
    backlog_bytes: if tree.first.size >= tree.settings.merge_at_files { first_bytes } else { 0 },
  })

  for number in 1..tree.settings.level_count {
    level = tree.level(number)
    excess = max(level.bytes - target_bytes(tree.settings, number), 0)
    statuses.push(LevelStatus {
      files: level.files.size,
      bytes: level.bytes,
      backlog_bytes: excess,
    })
  }

  statuses
}
