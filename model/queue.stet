// The writes and deletions that the application has made, and the database hasn't accepted yet.

import ./buffer { Buffer }
import ./workload { Pattern, Stream, are_sound, rate_of }

// Consecutive seconds with the same streams, so that a long stall takes no more memory than a
// short.
data Period { streams: List<Stream>, seconds: Int }

pub type Queue {
  periods: Deque<Period> = Deque(),
  // The stream that the oldest second is up to, and how many of its entries were accepted.
  stream_at: Int = 0,
  taken: Int = 0,
  pub readonly waiting: Int = 0,
  pub readonly accepted: Int = 0,
  // How many seconds' entries are waiting, which is the age of the oldest.
  pub readonly seconds: Int = 0,
}
  claim is_well_formed(@periods.items(), @stream_at, @taken)
  claim @waiting == entries_left(@periods.items(), @stream_at, @taken, none)
  claim @seconds == @periods.items().sum(period => period.seconds)

spec fn is_well_formed(periods: [Period], stream_at: Int, taken: Int) -> Bool {
  (every period in periods { period.seconds > 0 and are_sound(period.streams) })
    and if stream_at == 0 and taken == 0 {
      true
    } else {
      periods.size > 0
        and 0 <= stream_at <= periods[0].streams.size
        and 0 <= taken <= (periods[0].streams.get(stream_at)?.per_second else 0)
    }
}

spec fn entries_left(periods: [Period], stream_at: Int, taken: Int, only: Pattern?) -> Int {
  entries_in(periods, only) - entries_gone(periods.first()?.streams else [], stream_at, taken, only)
}

spec fn entries_in(periods: [Period], only: Pattern?) -> Int {
  periods.sum(period => period.seconds * rate_of(period.streams, only))
}

spec fn entries_gone(streams: [Stream], stream_at: Int, taken: Int, only: Pattern?) -> Int {
  rate_of(streams[..stream_at.clamp(0, streams.size)], only)
    + if streams.get(stream_at) is some(stream) and stream.is_among(only) { taken } else { 0 }
}

// How many entries of a pattern are waiting, or of all of them.
pub spec fn Queue.entries(self, only: Pattern?) -> Int {
  entries_left(@periods.items(), @stream_at, @taken, only)
}

pub fn Queue.new() -> Queue { Queue {} }

// Adds one second of each stream.
pub fn Queue.offer(edit self, streams: [Stream]) {
  proved require are_sound(streams)
  claim every only: Pattern? {
    @entries(only) == (old self).entries(only) + rate_of(streams, only)
  }

  claim @waiting == old @waiting + rate_of(streams, none) and @accepted == old @accepted

  if edit @periods.last() is some(last) and last.streams == streams {
    last.seconds += 1
  } else {
    @periods.push_back(Period { streams, seconds: 1 })
  }

  @waiting += streams.sum(stream => stream.per_second)
  @seconds += 1
}

// Moves entries to the buffer, oldest first, until it's full or none are left.
pub fn Queue.drain_into(edit self, edit buffer: Buffer) {
  // No entry is lost, repeated or given to another stream on the way.
  claim every only: Pattern? {
    @entries(only) + buffer.entries(only) == (old self).entries(only) + (old buffer).entries(only)
  }

  claim @accepted - old @accepted == buffer.entries(none) - (old buffer).entries(none)

  // Nothing waits unless it has to.
  claim @waiting == 0 or buffer.is_full()

  while not @periods.is_empty() {
    invariant every only: Pattern? {
      @entries(only) + buffer.entries(only) == (old self).entries(only) + (old buffer).entries(only)
    }

    invariant @accepted + @waiting == old @accepted + old @waiting

    if @periods[0].streams.get(@stream_at) is some(stream) {
      count = buffer.add(stream, stream.per_second - @taken)
      @take_entries(count)
      if @taken < stream.per_second { return }
      @next_stream()
    } else {
      buffer.end_second()
      @next_second()
    }
  }
}

fn Queue.take_entries(edit self, count: Int) {
  proved require @periods.size > 0 and @stream_at < @periods[0].streams.size
  spec stream = (old @periods)[0].streams[old @stream_at]
  proved require 0 <= count <= @periods[0].streams[@stream_at].per_second - @taken
  claim every only: Pattern? {
    @entries(only) == (old self).entries(only) - if stream.is_among(only) { count } else { 0 }
  }

  @waiting -= count
  @accepted += count
  @taken += count
}

fn Queue.next_stream(edit self) {
  proved require @periods.size > 0 and @periods[0].streams.get(@stream_at)?.per_second == @taken
  claim every only: Pattern? { @entries(only) == (old self).entries(only) }

  @stream_at += 1
  @taken = 0
}

fn Queue.next_second(edit self) {
  proved require @periods.size > 0 and @stream_at == @periods[0].streams.size
  claim every only: Pattern? { @entries(only) == (old self).entries(only) }

  spec first = @periods[0]
  spec rest = @periods.items()[1..]
  prove @periods.items() == [first] + rest
  @stream_at = 0
  @seconds -= 1
  @periods[0].seconds -= 1
  prove @periods.items() == [@periods[0]] + rest
  if @periods[0].seconds == 0 { _ = @periods.pop_front() }
}
