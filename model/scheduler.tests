import ./fixtures { file_of, finish_merges, flush_now, merge_now, tiny }
import ./settings { Settings }

fn tree_with_level_one(settings: Settings, files: Int) -> Tree {
  var tree = Tree(settings)
  for at in 0..files {
    flush_now(edit tree, file_of(at * 10, at * 10 + 10))
    merge_now(edit tree, :first_level)
  }

  tree
}

// The level and the first key of what each merge is moving down.
fn sources(tree: Tree) -> List<(Int, Int)> {
  tree.merges.map(merge => (merge.inputs.level, merge.inputs.upper.start))
}

fn chosen(take tree: Tree) -> List<(Int, Int)> {
  var scheduler = Scheduler(tiny.level_count)
  expect not scheduler.start_merges(edit tree)
  sources(tree)
}

test "levels that are within their targets are left alone" {
  var tree = tree_with_level_one(tiny, 2)
  flush_now(edit tree, file_of(0, 10))
  expect chosen(tree).is_empty()
}

test "just enough merges start to bring a level to its target, up to the limit" {
  expect chosen(tree_with_level_one(tiny, 4)) == [(1, 0), (1, 10)]
  expect chosen(tree_with_level_one(tiny, 9)).size == tiny.max_merges
}

test "the level that's furthest over its target goes first" {
  (files, expected) = each((3, 0), (5, 1))
  var tree = tree_with_level_one(Settings { ..tiny, max_merges: 1 }, files)
  for _ in 0..4 { flush_now(edit tree, file_of(0, 10)) }
  expect chosen(tree) == [(expected, 0)]
}

test "a file that's being merged is passed over" {
  var tree = tree_with_level_one(tiny, 3)
  for _ in 0..4 { flush_now(edit tree, file_of(0, 10)) }
  expect chosen(tree) == [(0, 0), (1, 10)]
}

test "files take turns" {
  var tree = tree_with_level_one(tiny, 3), scheduler = Scheduler(tiny.level_count)
  _ = scheduler.start_merges(edit tree)
  finish_merges(edit tree)
  flush_now(edit tree, file_of(0, 10))
  merge_now(edit tree, :first_level)
  _ = scheduler.start_merges(edit tree)
  expect sources(tree) == [(1, 10)]
}

test "no keys miss their turn when files are cut in new places" {
  var tree = tree_with_level_one(tiny, 3), scheduler = Scheduler(tiny.level_count)
  _ = scheduler.start_merges(edit tree)
  finish_merges(edit tree)
  flush_now(edit tree, file_of(5, 15))
  merge_now(edit tree, :first_level)
  _ = scheduler.start_merges(edit tree)
  expect sources(tree) == [(1, 5)]
}

test "a merge that lacks room doesn't hold up a smaller one in another level" {
  var tree = tree_with_level_one(Settings { ..tiny, disk_bytes: 800 }, 3)
  var scheduler = Scheduler(tiny.level_count)
  for at in 5..9 { flush_now(edit tree, file_of(at * 10, at * 10 + 10)) }
  expect scheduler.start_merges(edit tree)
  expect sources(tree) == [(1, 0)]
}
