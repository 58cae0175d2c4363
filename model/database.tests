import ./fixtures { tiny }
import ./keys { KeyRange }
import ./settings { Settings }

// Offers some writes to new keys, and then gives the database `budget` bytes of disk time.
fn after_writes(settings: Settings, writes: Int, budget: Size) -> Database {
  var database = Database(Tree(settings)), left = budget
  database.offer([Stream { order: :sequential, keys: KeyRange(0, 10_000), per_second: writes }])
  loop {
    database.start_jobs(0)
    spent = database.work(left) else return database
    left -= spent
  }
}

test "with time and room, every full buffer reaches the disk" {
  database = after_writes(tiny, 1005, 1_000_000)
  expect database.stall_cause() is none and database.is_idle() and not database.is_short_of_room()
  expect database.tree.used_bytes == 10_000 and database.buffer.bytes == 50

  // Each byte is flushed, and rewritten into level 1. Below that, files in key order just move.
  expect database.flush_work == 10_000 and database.merge_work == 20_000
}

test "writes wait once both buffers are full" {
  expect after_writes(tiny, 20, 99).stall_cause() is none
  expect after_writes(tiny, 21, 99).stall_cause() == :slow_flush
  expect after_writes(tiny, 21, 100).stall_cause() is none
}

test "flushes go before merges until the first level is crowded" {
  database = after_writes(tiny, 100, 450)
  expect database.tree.first.size == 4 and database.merge_work == 50
  expect database.stall_cause() == :slow_merges and not database.is_full()
}

test "a disk isn't full while a running merge will free some room" {
  database = after_writes(Settings { ..tiny, disk_bytes: 500 }, 100, 350)
  expect database.stall_cause() == :no_room and not database.is_full()
}

test "a disk with free space is full if the merge that writes wait for doesn't fit" {
  database = after_writes(Settings { ..tiny, disk_bytes: 799, merge_at_files: 4 }, 100, 1_000_000)
  expect database.tree.used_bytes == 400
  expect database.stall_cause() == :no_room and database.is_full()
}
