import ./contents { EntrySizes }
import ./input { check_range }

const mebibyte = 1 << 20

// Each level is at least twice as large as the one above, so no disk could reach a deeper one.
const max_levels = 64

// The database and its disk. Levels are numbered from 0, which is the first.
pub data Settings {
  // The room that the database's files may use.
  disk_bytes: Int,
  // What one write takes on disk, with its key and after compression.
  value_bytes: Int = 1024,
  // What one deletion takes on disk until it's cleaned up.
  tombstone_bytes: Int = 32,
  // Writes collect in memory up to this size, and are then flushed as one file to level 0.
  buffer_bytes: Int = 64 * mebibyte,
  // The size of the files that a merge writes.
  file_bytes: Int = 64 * mebibyte,
  // The number of levels, including level 0. The last may grow to any size.
  level_count: Int = 7,
  // Level 1 is due for merging when it's larger than this.
  base_level_bytes: Int = 256 * mebibyte,
  // Each deeper level may hold this many times as much as the one above.
  level_growth: Int = 10,
  // Level 0 is due for merging when it has this many files.
  merge_at_files: Int = 4,
  // Flushes wait while level 0 has this many files.
  stall_at_files: Int = 36,
  // How many merges may run at once.
  max_merges: Int = 4,
  // The share of the disk's time that readers get when background work wants it too.
  reader_percent: Int = 50,
}

// What the claims need of the settings.
pub spec fn Settings.is_sound(self) -> Bool {
  @disk_bytes >= 0
    and @level_count >= 2
    and @base_level_bytes >= 1
    and @level_growth >= 2
    and @value_bytes >= 1
    and @tombstone_bytes >= 1
}

pub fn Settings.check(self) {
  claim if succeeds { @is_sound() }

  check_range("disk_bytes", @disk_bytes, 1)
  check_range("value_bytes", @value_bytes, 1)
  check_range("tombstone_bytes", @tombstone_bytes, 1)
  check_range("buffer_bytes", @buffer_bytes, 1)
  check_range("file_bytes", @file_bytes, 1)
  check_range("level_count", @level_count, 2, max_levels)
  check_range("base_level_bytes", @base_level_bytes, 1)
  check_range("level_growth", @level_growth, 2)
  check_range("merge_at_files", @merge_at_files, 1)

  // With fewer, flushes would wait for a merge that never becomes due.
  check_range("stall_at_files", @stall_at_files, @merge_at_files)
  check_range("max_merges", @max_merges, 1)
  check_range("reader_percent", @reader_percent, 0, 100)
}

pub fn Settings.entry_sizes(self) -> EntrySizes {
  EntrySizes { value_bytes: @value_bytes, tombstone_bytes: @tombstone_bytes }
}
