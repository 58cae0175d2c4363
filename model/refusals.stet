// Remembers the merges that were refused room. They're tried again whenever a job ends, and working
// out a large one's output each time would take far longer than the rest of the run.
//
// This only says when a merge surely still has no room, so it mustn't ever overestimate an output.

import ./contents { rounding_error }
import ./level { File }
import ./merge { Inputs, Merge }
import ./settings { Settings }

// This is enough for a cleanup and every level. Forgetting one only costs time.
const most_kept = 128

// These are plain facts, with no margins. `least_output` has all of those.
pub type Refusal {
  // The merge as it was planned.
  inputs: Inputs,
  drops_tombstones: Bool,
  input_bytes: Int,
  output_bytes: Int,
  output_files: Int,
  // The entries of the level 0 files that have joined it since.
  added_entries: F64 = 0.0,
  // The inputs of the deeper merges that have taken some of its files since.
  carried_off_bytes: F64 = 0.0,
}

// Returns a size that the merge's output surely reaches, now that it has these inputs.
// `files_below` is the number of files in the level under the one that it writes to.
pub fn Refusal.least_output(
  self,
  inputs: Inputs,
  drops_tombstones: Bool,
  files_below: Int,
  settings: Settings,
) -> F64 {
  // Tombstones that it no longer keeps could have been all of its output.
  if drops_tombstones and not @drops_tombstones { return 0.0 }

  smallest_entry = F64(min(settings.value_bytes, settings.tombstone_bytes))
  largest_entry = F64(max(settings.value_bytes, settings.tombstone_bytes))

  // Each planned file's size may have been rounded up, by less than a byte.
  planned = F64(@output_bytes - @output_files)

  // Each added entry may hide an older one. And a deeper merge may have taken all the entries that
  // it read, which are less than twice their files' rounded sizes.
  left = planned - @added_entries * largest_entry - 2.0 * @carried_off_bytes

  // Each new file may be rounded down. All but the last end at their full size, or at a file below.
  most_files = left / F64(settings.file_bytes) + F64(files_below + 1)

  // A layer rounds a share less than five times, both in the planned output and in the new one.
  // Beside level 0's files, the layers are the older files, an upper file and dropping tombstones.
  roundings = 10.0 * F64(inputs.first_count() + 3)
  most_entries = 2.0 * F64(@input_bytes) / smallest_entry
  drift = roundings * rounding_error * most_entries * largest_entry

  left - most_files - drift
}

pub type Refusals { oldest_first: List<Refusal> = [] }

pub fn Refusals.new() -> Refusals { Refusals {} }

pub fn Refusals.add(edit self, merge: Merge, drops_tombstones: Bool) {
  @oldest_first.retain(refusal => not refusal.is_for(merge.inputs))
  if @oldest_first.size == most_kept { @oldest_first.remove(0) }
  @oldest_first.push(Refusal {
    inputs: merge.inputs,
    drops_tombstones,
    input_bytes: merge.input_bytes,
    output_bytes: merge.output.bytes,
    output_files: merge.output.files.size,
  })
}

// A file that's flushed or loaded into level 0 joins that level's merge.
pub fn Refusals.note_added_to_first(edit self, file: File) {
  for edit refusal in @oldest_first {
    if refusal.inputs is :first_level(_, _) {
      refusal.added_entries += file.spans.sum(
        span => span.total(mix => mix.values + mix.tombstones)
      )
    }
  }
}

// A deeper merge can only carry off older entries, and any other may have changed the newer ones.
pub fn Refusals.note_finished(edit self, merge: Merge) {
  @oldest_first.retain(refusal => {
    merge.inputs.output_level() > refusal.inputs.output_level()
      or not merge.inputs.conflicts_with(refusal.inputs)
  })

  for edit refusal in @oldest_first {
    if merge.inputs.conflicts_with(refusal.inputs) {
      refusal.carried_off_bytes += F64(merge.input_bytes)
    }
  }
}

pub fn Refusals.find(self, inputs: Inputs) -> Refusal? {
  @oldest_first.first_where(refusal => refusal.is_for(inputs))
}

// Whether the inputs start from the same file, or from level 0 with any files that it has gained.
fn Refusal.is_for(self, inputs: Inputs) -> Bool {
  match @inputs {
    :first_level(_, _) => inputs is :first_level(_, _)
    :file(level, keys, _) => {
      inputs is :file(other_level, other_keys, _) and level == other_level and keys == other_keys
    }
    :in_place(_, _) => inputs == @inputs
  }
}
