// Whether the database is short of room or stalled, and what's to blame. The answers are for the
// state that `start_jobs` leaves.

part of database

// Why writes have to wait. If a flush was held up, that stays the cause until flushes catch up.
pub type Cause =
  // They arrive faster than the disk can flush them.
  | slow_flush
  // Level 0 has too many files, because merging has fallen behind.
  | slow_merges
  // A flush has no room, or level 0 has too many files while some merge has none.
  | no_room

// Writes wait for a flush. If it can't start, they blame what's in its way. If it's running, they
// blame what made it late, and only if nothing did, the disk's speed.
pub fn Database.stall_cause(self) -> Cause? {
  claim (result is none) == (@queue.waiting == 0)

  if @queue.waiting == 0 { return none }
  @obstacle() else @late_from else :slow_flush
}

// The moments at which flushes can catch up, or be found to be late.
type FlushEvent = flush_tried | merges_get_time | disk_resized

fn Database.update_blame(edit self, event: FlushEvent) {
  match event {
    // Flushes have caught up if no full buffer is left to write.
    :flush_tried => if @sealed is none and @tree.flush is none { @late_from = none }
    // A flush that's waiting loses this time to the merges.
    :merges_get_time => if @obstacle() is some(cause) { @late_from = cause }
    // A full disk runs no merges, so the time that its flush has lost hasn't been noted yet.
    :disk_resized => if @is_full() { @late_from = :no_room }
  }
}

// Whether a flush or a merge is being put off for want of room.
pub fn Database.is_short_of_room(self) -> Bool {
  @merge_lacks_room or (@sealed is not none and not @is_crowded())
}

// Whether nothing more can be flushed without a new cleanup or a larger disk, since no job is left
// to free any room.
pub fn Database.is_full(self) -> Bool { @sealed is not none and @is_idle() }

// What keeps a full buffer's flush from starting, if one is waiting.
pub fn Database.obstacle(self) -> Cause? {
  if @sealed is none { return none }
  if @is_short_of_room() { :no_room } else { :slow_merges }
}
