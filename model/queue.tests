import ./fixtures { file_of, tiny }
import ./keys { KeyRange }

fn appends(start: Int, per_second: Int) -> Stream {
  Stream { order: :sequential, keys: KeyRange(start, start + 100), per_second }
}

test "what doesn't fit waits, and goes in before later writes" {
  var queue = Queue(), buffer = Buffer(100, tiny.entry_sizes())
  queue.offer([appends(0, 20)])
  queue.offer([appends(500, 10)])

  for (start, waiting, seconds) in [(0, 20, 2), (10, 10, 1), (500, 0, 0)] {
    queue.drain_into(edit buffer)
    expect buffer.seal() == file_of(start, start + 10)
    expect queue.waiting == waiting and queue.accepted == 30 - waiting and queue.seconds == seconds
  }
}

test "seconds with no writes don't wait for a full buffer" {
  var queue = Queue(), buffer = Buffer(100, tiny.entry_sizes())
  queue.offer([appends(0, 10), appends(500, 0)])
  queue.offer([])
  queue.drain_into(edit buffer)
  expect buffer.is_full() and queue.waiting == 0 and queue.seconds == 0
}

test "a long stall is kept as one period" {
  var queue = Queue()
  for _ in 0..1000 { queue.offer([appends(0, 3), appends(500, 4)]) }
  expect queue.periods.size == 1 and queue.waiting == 7000
}
