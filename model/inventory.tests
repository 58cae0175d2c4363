import ./fixtures { filled, tiny }

test "existing data may come in any order, and is only cut into files below the first level" {
  tree = load_tree(tiny, [filled(3, 20, 35), filled(0, 0, 30), filled(3, 10, 20), filled(0, 5, 6)])
  expect file_statuses(tree).map(file => (file.level, file.keys.start, file.bytes))
    == [(0, 0, 300), (0, 5, 10), (3, 10, 100), (3, 20, 100), (3, 30, 50)]
}

test "a file's status has the entries that it was given" {
  keys = KeyRange(0, 16)
  expect file_statuses(load_tree(tiny, [ExistingData { level: 1, keys, values: 4, tombstones: 8 }]))
    == [FileStatus { level: 1, keys, bytes: 56, values: 4.0, tombstones: 8.0, is_merging: false }]
}

test "data that overlaps within a deeper level is refused" {
  expect load_tree(tiny, [filled(1, 0, 10), filled(1, 9, 20)]) fails InvalidInput {
    field: "existing[1]",
    reason: "overlaps earlier data in its level",
  }
}

test "data that doesn't fit is refused" {
  level = each(0, 1)
  expect load_tree(tiny, [filled(2, 0, 9_000), filled(level, 0, 1_000)]).used_bytes
    == tiny.disk_bytes
  expect load_tree(tiny, [
    filled(2, 0, 9_000),
    filled(level, 0, each(1_001, Int.max_value())),
  ]) fails InvalidInput { field: "existing[1]", reason: "doesn't fit on the disk" }
}

test "data that couldn't exist is refused" {
  expect load_tree(tiny, [filled(each(-1, 4), 0, 10)]) fails InvalidInput {
    field: "existing[0].level",
    ..,
  }

  expect load_tree(tiny, [filled(1, 5, 5)]) fails InvalidInput { field: "existing[0].keys", .. }
  expect load_tree(tiny, [ExistingData { ..filled(1, 0, 10), values: 11 }]) fails InvalidInput {
    field: "existing[0].values",
    ..,
  }

  expect load_tree(tiny, [ExistingData { ..filled(1, 0, 10), tombstones: 1 }]) fails InvalidInput {
    field: "existing[0].tombstones",
    ..,
  }
}
