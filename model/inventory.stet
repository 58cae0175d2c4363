// Files as the caller sees them: those that a database starts with, and those that it has now.

import ./backlog { level_statuses }
import ./contents { Contents, Mix, Span }
import ./input { InvalidInput, check_keys, check_range }
import ./keys { KeyRange }
import ./level { File, Level }
import ./settings { Settings }
import ./tree { Tree }

// Entries that are on the disk at the start, spread evenly over their keys. They make one file in
// level 0, where older ones are listed first. In another level they're cut into files as usual.
pub data ExistingData { level: Int, keys: KeyRange, values: Int, tombstones: Int = 0 }

pub data FileStatus {
  level: Int,
  keys: KeyRange,
  bytes: Int,
  // The expected number of values, which needn't be whole.
  values: F64,
  // The expected number of tombstones.
  tombstones: F64,
  is_merging: Bool,
}

pub fn load_tree(settings: Settings, existing: [ExistingData]) -> Tree {
  proved require settings.is_sound()
  claim if succeeds { result.peak_bytes == result.used_bytes }

  var tree = Tree(settings)
  for at, entries in existing {
    field = "existing[{at}]"
    entries.check(field, settings)

    var contents = Contents(entries.keys)
    contents.overwrite([entries.span()])
    if entries.level == 0 {
      file = File.of(contents.spans, settings.entry_sizes()) else continue
      if not tree.load_first(file) { fail too_large(field) }
    } else if tree.level(entries.level).overlapping(entries.keys).is_empty() {
      if not tree.load_deeper(entries.level, contents) { fail too_large(field) }
    } else {
      fail InvalidInput { field, reason: "overlaps earlier data in its level" }
    }
  }

  tree
}

fn ExistingData.check(self, field: Str, settings: Settings) {
  check_range("{field}.level", @level, 0, settings.level_count - 1)
  check_keys("{field}.keys", @keys)

  // A key has at most one entry in a file.
  check_range("{field}.values", @values, 0, @keys.width())
  check_range("{field}.tombstones", @tombstones, 0, @keys.width() - @values)

  // The tree checks for room too, but only once the files have been made.
  bytes = i128(@values) * settings.value_bytes + i128(@tombstones) * settings.tombstone_bytes
  if bytes > settings.disk_bytes { fail too_large(field) }
}

fn too_large(field: Str) -> InvalidInput {
  InvalidInput { field, reason: "doesn't fit on the disk" }
}

fn ExistingData.span(self) -> Span {
  width = F64(@keys.width())
  Span {
    keys: @keys,
    mix: Mix { values: F64(@values) / width, tombstones: F64(@tombstones) / width },
  }
}

pub fn file_statuses(tree: Tree) -> List<FileStatus> {
  var statuses = List<FileStatus>()
  statuses.reserve_exact(level_statuses(tree).sum(level => level.files))
  for at, file in tree.first {
    statuses.push(status_of(file, 0, tree.merges.any(merge => at < merge.inputs.first_count())))
  }

  for level in 1..tree.settings.level_count {
    for file in tree.level(level).files {
      statuses.push(
        status_of(file, level, tree.merges.any(merge => merge.inputs.takes(level, file)))
      )
    }
  }

  statuses
}

fn status_of(file: File, level: Int, is_merging: Bool) -> FileStatus {
  values = file.spans.sum(span => span.total(mix => mix.values))
  tombstones = file.spans.sum(span => span.total(mix => mix.tombstones))
  FileStatus { level, keys: file.keys, bytes: file.bytes, values, tombstones, is_merging }
}
