// The path that writes take: from the queue to the write buffer, and then to files that are merged.

part stalls

import ./buffer { Buffer }
import ./cleanup { Cleaner }
import ./keys { KeyRange, KeySet }
import ./level { File }
import ./queue { Queue }
import ./scheduler { Scheduler }
import ./tree { Tree }
import ./workload { Stream, are_sound, rate_of }

pub type Database {
  pub readonly queue: Queue = Queue(),
  buffer: Buffer,
  // A full buffer whose flush hasn't started. There's memory for one full buffer, here or being
  // flushed, beside the one that's filling.
  sealed: File? = none,
  // The keys that merges may blend, which are those of the random entries in full buffers. Blending
  // can move the live bytes, so a cleanup request empties this for the merges that it sets off.
  blendable: KeySet = KeySet(),
  // Why flushes have lost time, if they haven't caught up since. Only `update_blame` changes it.
  late_from: Cause? = none,
  pub readonly tree: Tree,
  scheduler: Scheduler,
  pub readonly cleaner: Cleaner = Cleaner(),
  // The scheduler and the cleaner would make the same choices until a job ends, a cleanup is
  // requested or the disk's size changes, so they're only asked again then.
  needs_scheduling: Bool = true,
  // Whether a merge has been refused room since a job last ended or the disk's size changed.
  merge_lacks_room: Bool = false,
  // The disk time that was spent so far, in bytes read or written.
  pub readonly flush_work: Int = 0,
  pub readonly merge_work: Int = 0,
}

pub fn Database.new(take tree: Tree) -> Database {
  settings = tree.settings
  Database {
    buffer: Buffer(settings.buffer_bytes, settings.entry_sizes()),
    tree,
    scheduler: Scheduler(settings.level_count),
  }
}

pub spec fn Database.offered(self) -> Int { @queue.accepted + @queue.waiting }

pub fn Database.offer(edit self, streams: [Stream]) {
  proved require are_sound(streams)
  claim @offered() == (old self).offered() + rate_of(streams, none)

  @queue.offer(streams)
}

pub fn Database.request_cleanup(edit self, keys: KeyRange) {
  @cleaner.request(keys)
  @blendable = KeySet()
  @needs_scheduling = true
}

// Whether it has this size, and the same files, jobs, writes, turns and cleanups.
pub spec fn Database.is_resized_from(self, earlier: Database, disk_bytes: Int) -> Bool {
  @tree.is_resized_from(earlier.tree, disk_bytes) and identical(self, Database {
    ..earlier,
    tree: @tree,
    late_from: @late_from,
    needs_scheduling: @needs_scheduling,
    merge_lacks_room: @merge_lacks_room,
  })
}

// Returns false if the room in use wouldn't fit.
pub fn Database.set_disk_bytes(edit self, disk_bytes: Int) -> Bool {
  claim result == (disk_bytes >= old @tree.used_bytes)
  claim if result and disk_bytes != old @tree.settings.disk_bytes {
    @is_resized_from(old self, disk_bytes) and @needs_scheduling and not @merge_lacks_room
  } else {
    identical(self, old self)
  }

  if disk_bytes == @tree.settings.disk_bytes { return true }
  if not @tree.set_disk_bytes(disk_bytes) { return false }
  @reconsider_merges()
  @update_blame(:disk_resized)
  true
}

// Accepts the writes and starts the jobs that it can. A flush has the first claim on room.
pub fn Database.start_jobs(edit self, second: Int) {
  claim @tree.has_grown_from(old @tree)
  claim @offered() == (old self).offered()

  // A full buffer that's waiting isn't dropped or replaced, and only leaves to be flushed.
  claim if old @sealed is some(file) {
    identical(@sealed, old @sealed) or (@tree.flush is some(flush) and identical(flush.file, file))
  }

  @queue.drain_into(edit @buffer)
  if @buffer.is_full() and @sealed is none and @tree.flush is none {
    @buffer.add_random_keys_to(edit @blendable)
    @sealed = @buffer.seal()
    @queue.drain_into(edit @buffer)
  }

  if @sealed is some(file) and not @is_crowded() and @tree.start_flush(file) { @sealed = none }
  @update_blame(:flush_tried)

  if @needs_scheduling {
    @start_merges(second)
    @needs_scheduling = false
  }
}

// A cleanup goes before the levels that are due. It gives up if no job could make room for it.
fn Database.start_merges(edit self, second: Int) {
  claim @tree.has_grown_from(old @tree)

  loop {
    cleanup_lacks_room = @cleaner.start_merge(edit @tree, second)
    level_lacks_room = @scheduler.start_merges(edit @tree)
    if cleanup_lacks_room or level_lacks_room { @merge_lacks_room = true }
    if not (cleanup_lacks_room and @is_idle()) { return }
    @cleaner.give_up(second)
  }
}

// Works until a job ends or the budget is spent, and returns what it spent, or none if it can do
// nothing. A flush gets the disk before the merges, since writers may be waiting for it.
pub fn Database.work(edit self, budget: Size) -> Int? {
  claim if result is some(spent) { 0 <= spent <= budget }
  claim @flush_work + @merge_work == old @flush_work + old @merge_work + (result else 0)

  // Jobs get no further than the disk time that's counted for them.
  claim @tree.work_left() == (old @tree).work_left() - (result else 0)
  claim if result is none { budget == 0 or @is_idle() }

  if @tree.merges.find_where(merge => merge.work_left == 0) is some(at) {
    @finish_merge(at)
    return 0
  }

  if budget == 0 or @is_idle() { return none }
  if @tree.flush is none { @work_on_merges(budget) } else { @work_on_flush(budget) }
}

fn Database.work_on_flush(edit self, budget: Size) -> Int {
  spent = @tree.work_on_flush(budget)
  @flush_work += spent
  if @tree.flush is none { @reconsider_merges() }
  spent
}

fn Database.work_on_merges(edit self, budget: Size) -> Int {
  @update_blame(:merges_get_time)
  spent = @tree.work_on_merges(budget)
  @merge_work += spent
  spent
}

// A cleanup's merge is credited to it, and isn't blended, since that could move the live bytes.
fn Database.finish_merge(edit self, at: Int) {
  claim @tree.work_left() == (old @tree).work_left()

  if @cleaner.owns(@tree.merges[at]) {
    @cleaner.note_finished(@tree.merges[at])
  } else {
    @tree.blend_output(at, @blendable)
  }

  @tree.finish_merge(at)
  @reconsider_merges()
}

fn Database.reconsider_merges(edit self) {
  @needs_scheduling = true
  @merge_lacks_room = false
}

pub fn Database.is_idle(self) -> Bool { @tree.flush is none and @tree.merges.is_empty() }

fn Database.is_crowded(self) -> Bool { @tree.first.size >= @tree.settings.stall_at_files }
