// The writes and deletions that the application has made, and the database hasn't accepted yet.

import ./buffer { Buffer }
import ./workload { Stream }

// Consecutive seconds with the same streams, so that a long stall takes no more memory than a
// short.
data Period { streams: List<Stream>, seconds: Int }

pub type Queue {
  periods: Deque<Period> = Deque(),
  // The stream that the oldest second is up to, and how many of its entries were accepted.
  stream_at: Int = 0,
  taken: Int = 0,
  pub readonly waiting: Int = 0,
  pub readonly accepted: Int = 0,
  // How many seconds' entries are waiting, which is the age of the oldest.
  pub readonly seconds: Int = 0,
}

pub fn Queue.new() -> Queue { Queue {} }

// Adds one second of each stream.
pub fn Queue.offer(edit self, streams: [Stream]) {
  if edit @periods.last() is some(last) and last.streams == streams {
    last.seconds += 1
  } else {
    @periods.push_back(Period { streams, seconds: 1 })
  }

  @waiting += streams.sum(stream => stream.per_second)
  @seconds += 1
}

// Moves entries to the buffer, oldest first, until it's full or none are left.
pub fn Queue.drain_into(edit self, edit buffer: Buffer) {
  while not @periods.is_empty() {
    while @periods[0].streams.get(@stream_at) is some(stream) {
      count = buffer.add(stream, stream.per_second - @taken)
      @waiting -= count
      @accepted += count
      @taken += count
      if @taken < stream.per_second { return }
      @stream_at += 1
      @taken = 0
    }

    buffer.end_second()
    @stream_at = 0
    @seconds -= 1
    @periods[0].seconds -= 1
    if @periods[0].seconds == 0 { _ = @periods.pop_front() }
  }
}
