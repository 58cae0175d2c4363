// Why a merge changes no key's value, whatever other merges finish while it runs.

part of tree

spec fn can_merge(inputs: Inputs, first: [File], deeper: [Level]) -> Bool {
  output_keys = inputs.output_keys()
  1 <= inputs.output_level() <= deeper.size
    and output_keys.start >= 0
    and deeper[inputs.output_level() - 1].splits_no_file(output_keys)
    and match inputs {
      :first_level(count, _) => {
        0 <= count <= first.size and every at in 0..count { output_keys.covers(first[at].keys) }
      }
      :file(level, keys, _) => {
        level >= 1 and output_keys.covers(keys) and deeper[level - 1].splits_no_file(keys)
      }
      :in_place(_, _) => true
    }
}

// The entry that a merge moves down for a key.
spec fn moving(inputs: Inputs, first: [File], deeper: [Level], key: Int) -> Action? {
  match inputs {
    :first_level(count, _) => newest_entry(first[..count.clamp(0, first.size)], key)
    :file(level, keys, _) => {
      if keys.has(key) { newest_entry(deeper.get(level - 1)?.files else [], key) } else { none }
    }
    :in_place(_, _) => none
  }
}

spec fn agree(one: Action?, other: Action?) -> Bool {
  (one == Action.write) == (other == Action.write)
}

// Whether a reader would find the same values through the output as through the inputs.
spec fn is_faithful(merge: Merge, first: [File], deeper: [Level]) -> Bool {
  output_level = merge.inputs.output_level()
  output_keys = merge.inputs.output_keys()
  are_all_certain(merge.output.files)
    and (every at in 0..min(merge.inputs.first_count(), first.size) {
      output_keys.covers(first[at].keys)
    })
    and every key in output_keys.start..output_keys.end {
      agree(
        newest_entry(merge.output.files, key) else entry_from(deeper, output_level, key),
        moving(merge.inputs, first, deeper, key) else entry_from(deeper, output_level - 1, key),
      )
    }
}

proof fn nothing_below(deeper: [Level], from: Int, keys: KeyRange) {
  require from >= 0
  require every at in from..deeper.size {
    are_all_certain(deeper[at].files)
      and every file in deeper[at].files { not keys.overlaps(file.keys) }
  }

  decreases deeper.size - from
  claim every key in keys.start..keys.end { entry_from(deeper, from, key) is none }

  if from < deeper.size {
    look_up_in_files(deeper[from].files)
    nothing_below(deeper, from + 1, keys)
  }
}

// Whether `after` is `before` with the merge's inputs replaced by its output.
spec fn has_merged(merge: Merge, before: [Level], after: [Level]) -> Bool {
  after.size == before.size and every at in 0..before.size {
    every key: Int {
      newest_entry(after[at].files, key)
        == if at == merge.inputs.output_level() - 1 and merge.inputs.output_keys().has(key) {
          newest_entry(merge.output.files, key)
        } else if merge.inputs is :file(level, keys, _) and at == level - 1 and keys.has(key) {
          none
        } else {
          newest_entry(before[at].files, key)
        }
    }
  }
}

// A reader who starts at any level finds the same values, apart from those that have moved into it.
proof fn levels_keep_values(
  merge: Merge,
  first: [File],
  before: [Level],
  after: [Level],
  from: Int,
  key: Int,
) {
  require is_well_formed(merge, first.size, before)
    and is_faithful(merge, first, before)
    and has_merged(merge, before, after)
  require from >= 0 and Int.min_value() <= key <= Int.max_value()
  decreases before.size - from

  spec arrived = if from == merge.inputs.output_level() - 1
      and merge.inputs.output_keys().has(key) {
    moving(merge.inputs, first, before, key)
  } else {
    none
  }

  claim agree(entry_from(after, from, key), arrived else entry_from(before, from, key))

  if from < before.size {
    levels_keep_values(merge, first, before, after, from + 1, key)
  }
}

proof fn finishing_keeps_values(tree: Tree, at: Int, first: [File], deeper: [Level]) {
  require tree.is_certain and 0 <= at < tree.merges.size

  spec merge = tree.merges[at]

  require identical(first, tree.first[merge.inputs.first_count()..])
    and has_merged(merge, tree.deeper, deeper)

  claim every key: Int {
    ((newest_entry(first, key) else entry_from(deeper, 0, key)) == Action.write)
      == tree.has_value(key)
  } by {
    levels_keep_values(merge, tree.first, tree.deeper, deeper, 0, key)
    taken = tree.first[..merge.inputs.first_count()]
    join_files(taken, first)
    look_up_in_files(taken)
  }

  claim every other in 0..tree.merges.size {
    if other != at { is_faithful(tree.merges[other], first, deeper) }
  } by {
    stays_faithful(tree.merges[other], merge, tree.first, tree.deeper, deeper)
  }
}

proof fn stays_faithful(
  other: Merge,
  merge: Merge,
  first: [File],
  before: [Level],
  after: [Level],
) {
  require is_well_formed(merge, first.size, before)
    and is_faithful(merge, first, before)
    and has_merged(merge, before, after)
  require is_well_formed(other, first.size, before) and is_faithful(other, first, before)
  require not other.inputs.conflicts_with(merge.inputs)

  spec rest = first[merge.inputs.first_count()..]
  claim is_faithful(other, rest, after)

  spec output_level = other.inputs.output_level()
  spec output_keys = other.inputs.output_keys()
  prove every key in output_keys.start..output_keys.end {
    agree(
      newest_entry(other.output.files, key) else entry_from(after, output_level, key),
      moving(other.inputs, rest, after, key) else entry_from(after, output_level - 1, key),
    )
  } by {
    levels_keep_values(merge, first, before, after, output_level, key)
  }
}
