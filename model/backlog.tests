import ./fixtures { file_of, flush_now, merge_now, tiny }

test "each level's target is a multiple of the last, up to the size of the disk" {
  expect [1, 2, 3].map(number => target_bytes(tiny, number)) == [200, 600, 100_000]
  expect target_bytes(Settings { ..tiny, level_count: 64, level_growth: 1 << 56 }, 62) == 100_000
}

fn backlogs(tree: Tree) -> List<Int> { level_statuses(tree).map(status => status.backlog_bytes) }

test "the backlog is all of a crowded first level, and a deeper level's excess" {
  var tree = Tree(tiny)
  flush_now(edit tree, file_of(0, 10))
  expect backlogs(tree) == [0, 0, 0, 0]
  flush_now(edit tree, file_of(10, 25))
  expect backlogs(tree) == [250, 0, 0, 0]
  merge_now(edit tree, :first_level)
  expect backlogs(tree) == [0, 50, 0, 0]
  expect level_statuses(tree)[1] == LevelStatus { files: 3, bytes: 250, backlog_bytes: 50 }
}
