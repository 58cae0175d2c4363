// Remembers the merges that were refused room. They're tried again whenever a job ends, and working
// out a large one's output each time would take far longer than the rest of the run.
//
// This only says when a merge surely still has no room, so it mustn't ever overestimate an output.

import ./contents { rounding_error }
import ./level { File }
import ./merge { Inputs, Merge }
import ./settings { Settings }

// This is enough for a cleanup and every level. Forgetting one only costs time.
const most_kept = 128

pub type Refusal {
  inputs: Inputs,
  drops_tombstones: Bool,
  // The least that its output's entries could take by now.
  least_bytes: F64,
  // The most that rounded shares could add or remove, for each layer of inputs.
  drift_bytes: F64,
}

pub type Refusals { oldest_first: List<Refusal> = [] }

pub fn Refusals.new() -> Refusals { Refusals {} }

pub fn Refusals.add(edit self, merge: Merge, drops_tombstones: Bool, settings: Settings) {
  @oldest_first.retain(refusal => not refusal.is_for(merge.inputs))
  if @oldest_first.size == most_kept { @oldest_first.remove(0) }

  // Each file's size may have been rounded up. A layer rounds a share less than five times, both
  // in this output and in a later one.
  most_entries = most_read(merge) / F64(min(settings.value_bytes, settings.tombstone_bytes))
  @oldest_first.push(Refusal {
    inputs: merge.inputs,
    drops_tombstones,
    least_bytes: F64(merge.output.bytes - merge.output.files.size),
    drift_bytes: 10.0 * rounding_error * most_entries * largest_entry(settings),
  })
}

// A file's entries take less than twice its rounded size.
fn most_read(merge: Merge) -> F64 { 2.0 * F64(merge.input_bytes) }

fn largest_entry(settings: Settings) -> F64 {
  F64(max(settings.value_bytes, settings.tombstone_bytes))
}

// A new file joins level 0's merge, where each of its entries may hide an older one.
pub fn Refusals.note_flushed(edit self, file: File, settings: Settings) {
  for edit refusal in @oldest_first {
    if refusal.inputs is :first_level(_, _) {
      entries = file.spans.sum(span => span.total(mix => mix.values + mix.tombstones))
      refusal.least_bytes -= entries * largest_entry(settings)
    }
  }
}

// A deeper merge can only carry off older entries, and any other may have changed the newer ones.
pub fn Refusals.note_finished(edit self, merge: Merge) {
  @oldest_first.retain(refusal => {
    merge.inputs.output_level() > refusal.inputs.output_level()
      or not merge.inputs.conflicts_with(refusal.inputs)
  })

  for edit refusal in @oldest_first {
    if merge.inputs.conflicts_with(refusal.inputs) { refusal.least_bytes -= most_read(merge) }
  }
}

pub fn Refusals.find(self, inputs: Inputs) -> Refusal? {
  @oldest_first.first_where(refusal => refusal.is_for(inputs))
}

// Returns a size that the merge's output surely reaches. `files_below` is the number of files in
// the level under the one that it writes to.
pub fn Refusal.least_output(
  self,
  inputs: Inputs,
  drops_tombstones: Bool,
  files_below: Int,
  settings: Settings,
) -> F64 {
  if drops_tombstones and not @drops_tombstones { return 0.0 }

  // Each file may be rounded down. All but the last end at their full size, or at a file below.
  most_files = @least_bytes / F64(settings.file_bytes) + F64(files_below + 1)

  // Beside level 0's files, the layers are the older files, an upper file and dropping tombstones.
  @least_bytes - most_files - @drift_bytes * F64(inputs.first_count() + 3)
}

// Whether the inputs start from the same file, or from level 0 with any files that it has gained.
fn Refusal.is_for(self, inputs: Inputs) -> Bool {
  match @inputs {
    :first_level(_, _) => inputs is :first_level(_, _)
    :file(level, keys, _) =>
      inputs is :file(other_level, other_keys, _) and level == other_level and keys == other_keys
    :in_place(_, _) => inputs == @inputs
  }
}
