import ./fixtures { file_of, flush_now, tiny }

test "a flush takes its room at once, and joins the first level when it's written" {
  var tree = Tree(tiny)
  expect tree.start_flush(file_of(0, 10))
  expect tree.work_on_flush(60) == 60
  expect tree.used_bytes == 100 and tree.first.is_empty()
  expect tree.work_on_flush(60) == 40
  expect tree.used_bytes == 100 and tree.first == [file_of(0, 10)] and tree.flush is none
}

test "a flush may fill the disk, but not overfill it" {
  var tree = Tree(Settings { ..tiny, disk_bytes: 200 })
  flush_now(edit tree, file_of(0, 10))
  expect not tree.start_flush(file_of(0, 11))
  expect tree.start_flush(file_of(0, 10))
}
