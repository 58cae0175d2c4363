// Chooses which files to merge. The tree refuses any merge that would break a rule, so this policy
// can change freely.

import ./backlog { backlog_of, target_bytes }
import ./keys { KeyRange }
import ./level { Level }
import ./tree { Attempt, Tree }

// A level's files take turns in order of their keys. A round ends where the level did when it
// began, or else a workload that keeps adding higher keys would never let the lower ones have
// another turn.
data Turns { next_key: Int = 0, end_key: Int = 0 }

spec fn Turns.is_in_round(self, keys: KeyRange) -> Bool {
  @next_key < keys.end and keys.start < @end_key
}

// The rest of this round comes before the next, and each is in key order.
spec fn Turns.puts_before(self, one: KeyRange, other: KeyRange) -> Bool {
  if @is_in_round(one) == @is_in_round(other) { one.start < other.start } else { @is_in_round(one) }
}

pub type Scheduler { turns: List<Turns> }

pub fn Scheduler.new(level_count: Int) -> Scheduler {
  Scheduler { turns: List.filled(level_count, Turns {}) }
}

// Starts as many of the merges that are due as it can, most urgent first. Returns whether any had
// to wait for room.
pub fn Scheduler.start_merges(edit self, edit tree: Tree) -> Bool {
  claim tree.has_grown_from(old tree)

  var lacks_room = false
  while tree.merges.size < tree.settings.max_merges {
    running = tree.merges.size
    for number in due_levels(tree) {
      match @start_from(edit tree, number) {
        :started => break
        :no_room => lacks_room = true
        :conflict => {}
      }
    }

    if tree.merges.size == running { break }
  }

  lacks_room
}

// Tries the level's next file that no running merge is in the way of.
fn Scheduler.start_from(edit self, edit tree: Tree, number: Int) -> Attempt {
  claim tree.has_grown_from(old tree)

  // A file only misses its turn if a running merge is in its way.
  spec waiting = (old tree).level(number).files
  spec earlier = (old @turns)[number]
  claim if number > 0 and result is :conflict {
    every at in 0..waiting.size { (old tree).is_blocked(:file(number, at)) }
  }

  claim if number > 0 and result is :started {
    chosen = tree.merges[tree.merges.size - 1].inputs
    level_end = waiting[waiting.size - 1].keys.end
    chosen is :file(level, taken, _)
      and level == number
      and waiting.any(file => file.keys == taken)
      and @turns[number].next_key == taken.end
      and @turns[number].end_key
        == (if earlier.is_in_round(taken) { earlier.end_key } else { level_end })
      and every at, file in waiting {
        if earlier.puts_before(file.keys, taken) { (old tree).is_blocked(:file(number, at)) }
      }
  }

  claim if result is not :started { @turns == old @turns }

  if number == 0 { return tree.start_merge(:first_level) }

  count = tree.level(number).files.size
  edit turns = @turns[number]
  (from, to) = turns.still_to_go(tree.level(number))
  for turn in from..to + count {
    invariant tree.is_same_but_for_refusals(old tree) and turns == earlier
    invariant every at, file in waiting {
      if (earlier.is_in_round(file.keys) and at < turn) or at < turn - to {
        (old tree).is_blocked(:file(number, at))
      }
    }

    // After the rest of this round comes the whole of the next.
    at = if turn < to { turn } else { turn - to }
    attempt = tree.start_merge(:file(number, at))
    if attempt is :started {
      prove not (old tree).is_blocked(:file(number, at))
      prove earlier.is_in_round(waiting[at].keys) == (turn < to)
      files = tree.level(number).files
      turns.next_key = files[at].keys.end
      if turn >= to { turns.end_key = files[count - 1].keys.end }
    }

    if attempt is not :conflict { return attempt }
  }

  :conflict
}

// Returns the positions of the files that are left in this round. They include one that begins
// before the next key, or a steady workload could have the same keys skipped in every round.
fn Turns.still_to_go(self, level: Level) -> (Int, Int) {
  claim 0 <= result.0 <= result.1 <= level.files.size
  claim every at, file in level.files { (result.0 <= at < result.1) == @is_in_round(file.keys) }

  from = level.files.partition_point(file => file.keys.end <= @next_key)
  to = level.files.partition_point(file => file.keys.start < @end_key)

  // The last turn may have reached past the round's end, where there can be new files by now.
  (min(from, to), to)
}

// Returns the levels that need another merge, most urgent first.
fn due_levels(tree: Tree) -> List<Int> {
  var due = List<(Int, F64)>()
  for number in 0..tree.settings.level_count - 1 {
    if urgency(tree, number) is some(ratio) { due.push((number, ratio)) }
  }

  due.sort_by(((_, ratio)) => -ratio)
  due.map(((number, _)) => number)
}

// Returns how many times its target a level holds, apart from what running merges are moving down,
// or none if it isn't due.
fn urgency(tree: Tree, number: Int) -> F64? {
  // The backlog that's reported is the one that merging goes by.
  claim if 0 <= number < tree.settings.level_count - 1
      and tree.merges.is_empty()
      and tree.bytes_in(number) > 0 {
    (result is not none) == (backlog_of(tree, number) > 0)
  }

  if number == 0 {
    files = tree.first.size - tree.merges.sum(merge => merge.inputs.first_count())
    if files < tree.settings.merge_at_files { return none }
    return F64(files) / F64(tree.settings.merge_at_files)
  }

  level = tree.level(number)
  var staying = level.bytes
  for merge in tree.merges {
    invariant not tree.merges.is_empty() or staying == level.bytes

    if merge.inputs is :file(from, keys, _) and from == number {
      staying -= level.overlapping(keys).sum(file => file.bytes)
    }
  }

  target = target_bytes(tree.settings, number)
  if staying > target { F64(staying) / F64(target) } else { none }
}
