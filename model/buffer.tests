import random
import ./fixtures { file_of, tiny }

const appends = Stream { order: :sequential, keys: KeyRange(100, 115), per_second: 1 }

fn sealed(edit buffer: Buffer) -> File { buffer.seal() else panic("the buffer isn't empty") }

test "a buffer takes entries until it's full" {
  var buffer = Buffer(95, tiny.entry_sizes())
  expect buffer.add(Stream { ..appends, action: :delete }, 5) == 5
  expect buffer.add(appends, 50) == 9
  expect buffer.bytes == 100 and buffer.add(appends, 1) == 0
}

test "a sequential stream carries on in the next file, and wraps around" {
  var buffer = Buffer(100, tiny.entry_sizes())
  _ = buffer.add(appends, 10)
  expect sealed(edit buffer) == file_of(100, 110)
  _ = buffer.add(appends, 10)
  expect sealed(edit buffer).spans.map(span => span.keys)
    == [KeyRange(100, 105), KeyRange(110, 115)]
}

test "many writes to a few keys make a small file" {
  var buffer = Buffer(100_000, tiny.entry_sizes())
  width = each(1, 3)
  _ = buffer.add(Stream { order: each(Order.all), keys: KeyRange(0, width), per_second: 1 }, 10_000)
  expect sealed(edit buffer) == file_of(0, width)
}

test "random writes to the widest range are all kept" {
  var buffer = Buffer(100, tiny.entry_sizes())
  _ = buffer.add(Stream { keys: all_keys, per_second: 1 }, 10)
  expect sealed(edit buffer).bytes == 100
}

test "random writes collide as often as real random keys do" {
  var rng = random.new(1), written = Set<Int>()
  for _ in 0..20_000 { written.add(rng.below(10_000)) }

  var buffer = Buffer(200_000, tiny.entry_sizes())
  _ = buffer.add(Stream { keys: KeyRange(0, 10_000), per_second: 1 }, 20_000)

  // The count of distinct keys has a standard deviation of about 28.
  expect (sealed(edit buffer).bytes / 10 - written.size).abs() < 3 * 28
}

test "keys that are deleted and written again have values" {
  var buffer = Buffer(1000, tiny.entry_sizes())
  for action in [Action.write, :delete, :write] { _ = buffer.add(Stream { ..appends, action }, 15) }
  expect sealed(edit buffer) == file_of(100, 115)
}

test "all of a random stream's entries are newer than those of streams that stopped before it" {
  keys = KeyRange(0, 2)
  var buffer = Buffer(1000, tiny.entry_sizes())
  _ = buffer.add(Stream { ..appends, keys }, 2)
  _ = buffer.add(Stream { keys, per_second: 1 }, 1)
  _ = buffer.add(Stream { ..appends, keys, action: :delete }, 1)
  _ = buffer.add(Stream { keys, per_second: 1, action: :delete }, 1)

  // The sequential deletion hides the random write, and the random deletion is over everything.
  expect sealed(edit buffer).spans.map(span => (span.mix.values, span.mix.tombstones))
    == [(0.0, 1.0), (0.5, 0.5)]
}

test "values and tombstones that alternate in every second make only a few spans" {
  writes = Stream { ..appends, keys: all_keys }
  deletions = Stream { ..writes, action: :delete, keys: KeyRange(2, Int.max_value()) }
  var buffer = Buffer(1_000_000, tiny.entry_sizes())
  for _ in 0..1000 {
    for (stream, count) in [(writes, 2), (writes, 1), (deletions, 3)] {
      _ = buffer.add(stream, count)
    }

    buffer.end_second()
  }

  expect sealed(edit buffer).spans.size <= 3
}
