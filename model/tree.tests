import random
import ./contents { Mix }
import ./fixtures { file_of, finish_merges, flush_now, merge_now, random_existing, tiny }
import ./inventory { load_tree }

test "a flush takes its room at once, and joins the first level when it's written" {
  var tree = Tree(tiny)
  expect tree.start_flush(file_of(0, 10))
  expect tree.work_on_flush(60) == 60
  expect tree.used_bytes == 100 and tree.first.is_empty()
  expect tree.work_on_flush(60) == 40
  expect tree.used_bytes == 100 and tree.first == [file_of(0, 10)] and tree.flush is none
}

test "a flush may fill the disk, but not overfill it" {
  var tree = Tree(Settings { ..tiny, disk_bytes: 200 })
  flush_now(edit tree, file_of(0, 10))
  expect not tree.start_flush(file_of(0, 11))
  expect tree.start_flush(file_of(0, 10))
}

// Level 1 has the files 0..10 and 10..20, and level 2 has the file 5..15.
fn overlapping_levels() -> Tree {
  var tree = Tree(tiny)
  flush_now(edit tree, file_of(5, 15))
  merge_now(edit tree, :first_level)
  merge_now(edit tree, :file(1, 0))
  flush_now(edit tree, file_of(0, 20))
  merge_now(edit tree, :first_level)
  tree
}

test "a merge reads its inputs and writes its output, and frees the inputs last" {
  var tree = Tree(tiny)
  flush_now(edit tree, file_of(0, 10))
  flush_now(edit tree, file_of(5, 15))
  expect tree.start_merge(:first_level) == :started
  expect tree.work_on_merges(1000) == 200 + 150
  expect tree.used_bytes == 200 + 150
  tree.finish_merge(0)
  expect tree.used_bytes == 150 and tree.first.is_empty()
  expect tree.level(1).files == [file_of(0, 10), file_of(10, 15)]
}

test "a merge that would free room still needs room for its output" {
  (disk_bytes, attempt) = each((299, Attempt.no_room), (300, Attempt.started))
  var tree = Tree(Settings { ..tiny, disk_bytes })
  for _ in 0..2 { flush_now(edit tree, file_of(0, 10)) }
  expect tree.start_merge(:first_level) == attempt
}

test "a flush can't have the room that a merge is counting on" {
  var tree = Tree(Settings { ..tiny, disk_bytes: 399 })
  for _ in 0..2 { flush_now(edit tree, file_of(0, 10)) }
  expect tree.start_merge(:first_level) == :started
  expect not tree.start_flush(file_of(0, 10))
}

test "a file that's flushed during a merge waits for the next" {
  var tree = Tree(tiny)
  flush_now(edit tree, file_of(0, 10))
  expect tree.start_merge(:first_level) == :started
  flush_now(edit tree, file_of(50, 60))
  expect tree.start_merge(:first_level) == :conflict
  finish_merges(edit tree)
  expect tree.first == [file_of(50, 60)]
}

test "a merge can't take a file that another is reading, from any side" {
  var tree = overlapping_levels()
  flush_now(edit tree, file_of(9, 10))
  expect tree.start_merge(:file(1, 0)) == :started
  source = each(Source.first_level, :file(1, 0), :file(1, 1), :file(2, 0))
  expect tree.start_merge(source) == :conflict
}

test "merges of different files run together, and share the disk evenly" {
  var tree = overlapping_levels()
  flush_now(edit tree, file_of(10, 20))
  expect tree.start_merge(:file(1, 0)) == :started
  expect tree.start_merge(:first_level) == :started
  expect tree.work_on_merges(101) == 101
  expect tree.merges.map(merge => merge.work_left) == [350 - 51, 300 - 50]
  expect tree.work_on_merges(1000) == 500
}

test "a file that overlaps nothing moves down at no cost" {
  var tree = overlapping_levels()
  expect tree.start_merge(:file(2, 0)) == :started
  expect tree.merges[0].work_left == 0
}

test "a deletion frees nothing until its tombstone reaches the value" {
  var tree = Tree(tiny)
  flush_now(edit tree, file_of(0, 10))
  merge_now(edit tree, :first_level)
  merge_now(edit tree, :file(1, 0))
  flush_now(edit tree, file_of(0, 10, Mix { tombstones: 1.0 }))
  merge_now(edit tree, :first_level)
  expect tree.used_bytes == 120
  merge_now(edit tree, :file(1, 0))
  expect tree.used_bytes == 0
}

test "a file that's rewritten in its own level is read and written, even if it comes out the same" {
  var tree = overlapping_levels()
  expect tree.start_merge(:in_place(2, 0)) == :started
  expect tree.used_bytes == 400 and tree.work_on_merges(1000) == 200
  tree.finish_merge(0)
  expect tree.used_bytes == 300 and tree.level(2).files == [file_of(5, 15)]
}

test "a rewrite is in the way of just the merges that need its file, whichever starts first" {
  (other, attempt) = each(
    (Source.file(1, 0), Attempt.conflict),
    (Source.in_place(1, 0), Attempt.conflict),
    (Source.first_level, Attempt.started),
    (Source.file(1, 1), Attempt.started),
    (Source.in_place(1, 1), Attempt.started),
    (Source.in_place(2, 0), Attempt.started),
  )

  var tree = overlapping_levels()
  flush_now(edit tree, file_of(10, 20))
  rewrite = Source.in_place(1, 0)
  (earlier, later) = each((rewrite, other), (other, rewrite))
  expect tree.start_merge(earlier) == :started
  expect tree.start_merge(later) == attempt
}

fn sources_of(tree: Tree) -> List<Source> {
  var sources: List<Source> = if tree.first.is_empty() { [] } else { [:first_level] }
  for level in 1..tree.settings.level_count {
    for at in 0..tree.level(level).files.size {
      sources.push(:in_place(level, at))
      if level + 1 < tree.settings.level_count { sources.push(:file(level, at)) }
    }
  }

  sources
}

test "a merge starts exactly when it has room, whatever has changed since it was refused" (
  seed: u32,
) {
  var rng = random.new(seed)
  settings = Settings {
    ..tiny,
    disk_bytes: 1 << 40,
    value_bytes: [1, 10, 1000][rng.below(3)],
    tombstone_bytes: [1, 10, 1000][rng.below(3)],
  }

  file_bytes = (1 + rng.below(20)) * max(settings.value_bytes, settings.tombstone_bytes)
  existing = random_existing(edit rng, settings, KeyRange(0, 30))
  var tree = load_tree(Settings { ..settings, file_bytes }, existing)
  for _ in 0..12 {
    sources = sources_of(tree)
    for source in sources {
      needed = tree.plan(tree.inputs_for(source)).output.bytes
      expect tree.set_disk_bytes(tree.used_bytes + needed)
      var trial = copy tree
      expect trial.start_merge(source) == :started
      if needed > 0 and rng.below(2) == 0 {
        expect tree.set_disk_bytes(tree.used_bytes + [0, needed - 1][rng.below(2)])
        expect tree.start_merge(source) == :no_room
      }
    }

    expect tree.set_disk_bytes(settings.disk_bytes)
    if sources.is_empty() or rng.below(3) == 0 {
      (start, share) = (rng.below(20), [1.0, rng.float()][rng.below(2)])
      mix = Action.all[rng.below(2)].mix(share)
      flush_now(edit tree, file_of(start, start + 1 + rng.below(20), mix))
    } else {
      merge_now(edit tree, sources[rng.below(sources.size)])
    }
  }
}
