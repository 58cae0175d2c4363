// The files on the disk, and the jobs that are writing new ones. Only this module changes them, so
// the rules about files and room are stated here.

part proofs/tree

import ./contents { Contents, are_certain, entry_in, value_only }
import ./keys { KeyRange, KeySet }
import ./level {
  ByteCount, File, Level, are_all_certain, join_files, look_up_in_files, newest_entry,
  spans_of_files,
}
import ./merge { Inputs, Merge, Source }
import ./refusals { Refusals }
import ./settings { Settings }
import ./workload { Action }

// A full write buffer on its way to the first level. Work is counted in bytes read or written.
pub data Flush { file: File, work_left: ByteCount }

pub type Attempt = started | conflict | no_room

pub type Tree {
  pub readonly settings: Settings,
  // Level 0, oldest file first. These files may overlap.
  pub readonly first: List<File> = [],
  // The levels from 1 down. `level` finds one by its number.
  deeper: List<Level>,
  pub readonly flush: Flush? = none,
  pub readonly merges: List<Merge> = [],
  refusals: Refusals = Refusals(),
  pub readonly used_bytes: Int = 0,
  // The most room that was ever in use.
  pub readonly peak_bytes: Int = 0,
  // Whether every file that it was ever given left no doubt about any key's entry.
  pub readonly is_certain: ProofOnly<Bool> = proof_only(true),
}
  claim @settings.is_sound()
  claim every method except [set_disk_bytes] { @settings == old @settings }
  claim @deeper.size == @settings.level_count - 1
  // The room in use is that of every file, and of the whole output of every running job.
  claim @used_bytes
    == @first.sum(file => file.bytes)
      + @deeper.sum(level => level.bytes)
      + (@flush?.file.bytes else 0)
      + @merges.sum(merge => merge.output.bytes)
  claim @used_bytes <= @settings.disk_bytes and @used_bytes <= @peak_bytes
  claim every method { @peak_bytes == max(old @peak_bytes, @used_bytes) }
  claim every merge in @merges { is_well_formed(merge, @first.size, @deeper) }
  claim every j in 0..@merges.size {
    every i in 0..j { not @merges[i].inputs.conflicts_with(@merges[j].inputs) }
  }
  claim if @is_certain {
    are_all_certain(@first)
      and (every level in @deeper { are_all_certain(level.files) })
      and (if @flush is some(flush) { flush.file.is_certain() })
      and every merge in @merges { is_faithful(merge, @first, @deeper) }
  }
  claim every method except [load_first, load_deeper, start_flush] {
    @is_certain == old @is_certain
  }
  // Only new files change which keys have a value, and merging never does.
  claim every method except [load_first, load_deeper, work_on_flush] {
    if @is_certain {
      every key: Int { @has_value(key) == (old self).has_value(key) }
    }
  }

// Whether a reader would find a value, looking from the newest file to the oldest.
pub spec fn Tree.has_value(self, key: Int) -> Bool {
  (newest_entry(@first, key) else entry_from(@deeper, 0, key)) == Action.write
}

spec fn entry_from(deeper: [Level], at: Int, key: Int) -> Action? {
  decreases deeper.size - at

  level = deeper.get(at) else return none
  newest_entry(level.files, key) else entry_from(deeper, at + 1, key)
}

spec fn is_well_formed(merge: Merge, first_size: Int, deeper: [Level]) -> Bool {
  output_keys = merge.inputs.output_keys()
  1 <= merge.inputs.output_level() <= deeper.size
    and output_keys.start < output_keys.end
    and (every file in merge.output.files { output_keys.covers(file.keys) })
    and deeper[merge.inputs.output_level() - 1].splits_no_file(output_keys)
    and match merge.inputs {
      :first_level(count, _) => 0 <= count <= first_size
      :file(level, keys, _) => {
        level >= 1
          and keys.start < keys.end
          and output_keys.covers(keys)
          and deeper[level - 1].splits_no_file(keys)
      }
      :in_place(_, _) => true
    }
}

pub proof fn no_file_is_in_two_merges(tree: Tree, i: Int, j: Int) {
  require 0 <= i < j < tree.merges.size

  spec one = tree.merges[i].inputs
  spec other = tree.merges[j].inputs
  claim one.first_count() == 0 or other.first_count() == 0
  claim every number in 1..tree.settings.level_count {
    every file in tree.level(number).files {
      not (one.takes(number, file) and other.takes(number, file))
    }
  }
}

// Room was only taken in between, so if there's a new peak, it's now.
pub spec fn Tree.has_grown_from(self, earlier: Tree) -> Bool {
  @used_bytes >= earlier.used_bytes and @peak_bytes == max(earlier.peak_bytes, @used_bytes)
}

pub fn Tree.new(settings: Settings) -> Tree {
  require settings.level_count >= 2 and settings.disk_bytes >= 0
  proved require settings.is_sound()

  Tree { settings, deeper: List.filled(settings.level_count - 1, Level()) }
}

pub fn Tree.level(self, number: Int) -> read Level { @deeper[number - 1] }

pub spec fn Tree.files_in(self, number: Int) -> [File] {
  if number == 0 { @first } else { @deeper.get(number - 1)?.files else [] }
}

pub spec fn Tree.bytes_in(self, number: Int) -> Int {
  claim 0 <= result <= @used_bytes

  @files_in(number).sum(file => file.bytes)
}

// The disk time that the running jobs still need.
pub spec fn Tree.work_left(self) -> Int {
  (@flush?.work_left else 0) + @merges.sum(merge => merge.work_left)
}

fn Tree.has_room_for(self, bytes: Int) -> Bool { bytes <= @settings.disk_bytes - @used_bytes }

// Whether nothing has changed but the disk's size, which is now this.
pub spec fn Tree.is_resized_from(self, earlier: Tree, disk_bytes: Int) -> Bool {
  identical(self, Tree { ..earlier, settings: Settings { ..earlier.settings, disk_bytes } })
}

// Returns false if the room in use wouldn't fit.
pub fn Tree.set_disk_bytes(edit self, disk_bytes: Int) -> Bool {
  claim result == (disk_bytes >= old @used_bytes)
  claim if result { @is_resized_from(old self, disk_bytes) } else { identical(self, old self) }

  if disk_bytes < @used_bytes { return false }
  @settings.disk_bytes = disk_bytes
  true
}

// Adds a file that level 0 starts with. Returns false if there's no room for it.
pub fn Tree.load_first(edit self, take file: File) -> Bool {
  claim @has_grown_from(old self)
  claim if old @is_certain and (old file).is_certain() { @is_certain }

  if not @has_room_for(file.bytes) { return false }
  @used_bytes += file.bytes
  @peak_bytes = max(@peak_bytes, @used_bytes)
  @is_certain = proof_only(@is_certain and file.is_certain())
  @refusals.note_added_to_first(file)
  @first.push(file)
  true
}

// Adds files that a deeper level starts with. Returns false if there's no room for them.
pub fn Tree.load_deeper(edit self, number: Int, contents: Contents) -> Bool {
  require @merges.is_empty() and @level(number).overlapping(contents.keys).is_empty()
  claim @has_grown_from(old self)
  claim if old @is_certain and contents.keys.start >= 0 and are_certain(contents.spans) {
    @is_certain
  }

  added = Level.of(contents, @settings.entry_sizes(), @settings.file_bytes)
  if not @has_room_for(added.bytes) { return false }
  @used_bytes += added.bytes
  @peak_bytes = max(@peak_bytes, @used_bytes)
  @is_certain = proof_only(@is_certain and contents.keys.start >= 0 and are_certain(contents.spans))
  _ = @deeper[number - 1].replace(contents.keys, added)
  true
}

// Returns false if there's no room for the file.
pub fn Tree.start_flush(edit self, file: File) -> Bool {
  require @flush is none
  claim result == (old @used_bytes + file.bytes <= @settings.disk_bytes)
  claim if result { @flush is some(flush) and identical(flush.file, file) }
  claim if old @is_certain and file.is_certain() { @is_certain }

  if not @has_room_for(file.bytes) { return false }
  @used_bytes += file.bytes
  @peak_bytes = max(@peak_bytes, @used_bytes)
  @is_certain = proof_only(@is_certain and file.is_certain())
  @flush = Flush { file, work_left: file.bytes }
  true
}

// Spends up to `budget` bytes of disk time on the flush, and returns how many it spent.
pub fn Tree.work_on_flush(edit self, budget: Size) -> Int {
  claim 0 <= result <= budget and @work_left() == (old self).work_left() - result

  // A flush only ends by adding its file to level 0.
  claim if old @flush is some(running) {
    match @flush {
      some(flush) => identical(flush.file, running.file)
      none => identical(@first, old @first + [running.file])
    }
  }

  edit flush = @flush else return 0
  spent = min(budget, flush.work_left)
  flush.work_left -= spent
  if flush.work_left == 0 and @flush.take() is some(finished) {
    @refusals.note_added_to_first(finished.file)
    @first.push(finished.file)
  }

  spent
}

// Whether a running merge is in the way of this one.
pub spec fn Tree.is_blocked(self, source: Source) -> Bool {
  any merge in @merges { merge.inputs.conflicts_with(@inputs_for(source)) }
}

// Whether nothing has changed but what it remembers of the merges that were refused room.
pub spec fn Tree.is_same_but_for_refusals(self, earlier: Tree) -> Bool {
  identical(self, Tree { ..earlier, refusals: @refusals })
}

pub fn Tree.start_merge(edit self, source: Source) -> Attempt {
  // The inputs stay, so the output needs room beside them.
  claim identical(@first, old @first) and identical(@deeper, old @deeper)
  claim @merges.size == old @merges.size + Int(result is :started)
  claim (result is :conflict) == (old self).is_blocked(source)
  claim if result is :started {
    @merges[@merges.size - 1].inputs == (old self).inputs_for(source)
  } else {
    @is_same_but_for_refusals(old self)
  }

  if @is_plainly_blocked(source) { return :conflict }
  inputs = @inputs_for(source)
  if @merges.any(merge => merge.inputs.conflicts_with(inputs)) { return :conflict }
  if @least_output(inputs) > F64(@settings.disk_bytes - @used_bytes) { return :no_room }

  merge = @plan(inputs)
  if not @has_room_for(merge.output.bytes) {
    @refusals.add(merge, @drops_tombstones(inputs))
    return :no_room
  }

  @used_bytes += merge.output.bytes
  @peak_bytes = max(@peak_bytes, @used_bytes)
  @merges.push(merge)
  :started
}

// Whether a running merge holds the file, or its keys in the next level. The scheduler may try
// every file of a level, and this passes over most of them without a search for their inputs.
fn Tree.is_plainly_blocked(self, source: Source) -> Bool {
  require if source is :file(level, _) { level < @settings.level_count - 1 }

  :file(level, at) = source else return false
  file = @level(level).files[at]
  @merges.any(merge => merge.inputs.takes(level, file) or merge.inputs.takes(level + 1, file))
}

// Quickly returns a size that a merge's output surely reaches, going by an earlier refusal.
fn Tree.least_output(self, inputs: Inputs) -> F64 {
  refusal = @refusals.find(inputs) else return 0.0
  files_below = @deeper.get(inputs.output_level())?.files.size else 0
  refusal.least_output(inputs, @drops_tombstones(inputs), files_below, @settings)
}

// A tombstone has to stay while a deeper file may hold the value that it hides.
fn Tree.drops_tombstones(self, inputs: Inputs) -> Bool {
  not @has_files_below(inputs.output_level(), inputs.output_keys())
}

fn Tree.inputs_for(self, source: Source) -> Inputs {
  match source {
    :first_level => {
      var keys = @first[0].keys
      for at, file in @first {
        invariant every earlier in @first[..at] { keys.covers(earlier.keys) }
        invariant if @is_certain { keys.start >= 0 }

        keys = keys.joined(file.keys)
      }

      :first_level(@first.size, @level(1).widened(keys))
    }
    :file(level, at) => {
      keys = @level(level).files[at].keys
      :file(level, keys, @level(level + 1).widened(keys))
    }
    :in_place(level, at) => :in_place(level, @level(level).files[at].keys)
  }
}

// Works out what a merge will write, and how much work that is.
fn Tree.plan(self, inputs: Inputs) -> Merge {
  claim result.inputs == inputs
  claim every file in result.output.files { inputs.output_keys().covers(file.keys) }
  spec is_known = @is_certain and can_merge(inputs, @first, @deeper)
  claim if is_known { is_faithful(result, @first, @deeper) }

  (output_level, output_keys) = (inputs.output_level(), inputs.output_keys())
  older = @level(output_level).overlapping(output_keys)
  newer: [File] = match inputs {
    :first_level(count, _) => @first[..count]
    :file(level, keys, _) => @level(level).overlapping(keys)
    :in_place(_, _) => []
  }

  var contents = Contents(output_keys)
  proof if is_known { spans_of_files(older, output_keys) }
  contents.overwrite(older.flat_map(file => file.spans))
  prove if is_known {
    are_all_certain(newer) and every file in newer { output_keys.covers(file.keys) }
  }

  for at, file in newer {
    invariant contents.keys == output_keys
    invariant if is_known {
      are_certain(contents.spans) and every key: Int {
        entry_in(contents.spans, key)
          == (newest_entry(newer[..at], key) else newest_entry(older, key))
      }
    }

    contents.overwrite(file.spans)
    prove identical(newer[..at + 1][..at], newer[..at])
  }

  prove if is_known {
    every key in output_keys.start..output_keys.end {
      entry_in(contents.spans, key)
        == (moving(inputs, @first, @deeper, key)
          else newest_entry(@deeper[output_level - 1].files, key))
    }
  }

  if @drops_tombstones(inputs) { contents.drop_tombstones() }

  sizes = @settings.entry_sizes()
  output = match @deeper.get(output_level) {
    some(below) => Level.of(contents, sizes, @settings.file_bytes, below)
    none => Level.of(contents, sizes, @settings.file_bytes)
  }

  input_bytes = newer.sum(file => file.bytes) + older.sum(file => file.bytes)

  // A lone file that would come out the same is just assigned to the next level.
  is_move =
    older.is_empty() and newer.size == 1 and output.files.size == 1 and output.bytes == input_bytes
  work_left = if is_move { 0 } else { input_bytes + output.bytes }
  Merge { inputs, input_bytes, output, work_left }
}

pub spec fn Tree.is_clear_below(self, number: Int, keys: KeyRange) -> Bool {
  every deeper in number + 1..@settings.level_count {
    every file in @files_in(deeper) { not keys.overlaps(file.keys) }
  }
}

pub fn Tree.has_files_below(self, number: Int, keys: KeyRange) -> Bool {
  claim result or @is_clear_below(number, keys)
  claim if @is_certain and not result {
    every key in keys.start..keys.end { entry_from(@deeper, number, key) is none }
  } by {
    nothing_below(@deeper, number, keys)
  }

  @deeper[number..].any(level => not level.overlapping(keys).is_empty())
}

// Shares up to `budget` bytes of disk time evenly among the merges, and returns how many it spent.
// It stops when one of them has no work left, since that may let another job start.
pub fn Tree.work_on_merges(edit self, budget: Size) -> Int {
  claim 0 <= result <= budget and @work_left() == (old self).work_left() - result

  shortest = @merges.min_by(merge => merge.work_left)?.work_left else return 0
  share = min(shortest, budget.ceil_div(@merges.size))

  var left = budget
  for at in 0..@merges.size {
    step = min(share, left)
    @advance_merge(at, step)
    left -= step
  }

  budget - left
}

fn Tree.advance_merge(edit self, at: Int, work: Int) {
  @merges[at].work_done += work
  @merges[at].work_left -= work
}

// Blends the files that a merge has written, which keeps their keys and their sizes.
pub fn Tree.blend_output(edit self, at: Int, blendable: KeySet) {
  @merges[at].output.blend(blendable)
}

// Replaces a merge's inputs with its output, and frees their room.
pub fn Tree.finish_merge(edit self, at: Int) {
  require @merges[at].work_left == 0

  // It removes no file but its own, so the other merges' inputs still exist.
  spec own = (old @merges)[at].inputs
  claim identical(@first, (old @first)[own.first_count()..])
  claim every number in 1..@settings.level_count {
    every file in (old self).level(number).files {
      own.takes(number, file) or @level(number).holds(file)
    }
  }

  @refusals.note_finished(@merges[at])
  Merge { inputs, output, .. } = @merges.remove(at)
  match inputs {
    :first_level(count, _) => {
      @used_bytes -= @first[..count].sum(file => file.bytes)
      @first.remove_range(0, count)
    }
    :file(level, keys, _) => @used_bytes -= @deeper[level - 1].replace(keys, Level())
    :in_place(_, _) => {}
  }

  @used_bytes -= @deeper[inputs.output_level() - 1].replace(inputs.output_keys(), output)
  proof if @is_certain { finishing_keeps_values(old self, at, @first, @deeper) }
}
