// What the application asks of the database.

import ./contents { Mix }
import ./input { check_keys, check_range, max_amount }
import ./keys { KeyRange }

pub type Action = write | delete

// What the action leaves if it's done to this share of some keys.
pub fn Action.mix(self, share: F64) -> Mix {
  claim if share == 1.0 { result.is_certain() and result.entry() == self }

  match self {
    :write => Mix { values: share }
    :delete => Mix { tombstones: share }
  }
}

pub type Order =
  // Each key in the range is equally likely, so some are chosen more than once.
  | random
  // Keys are taken in turn, starting again at the end of the range.
  | sequential

// A steady flow of writes or deletions. A sequential stream carries on from where earlier ones with
// the same action and keys stopped.
pub data Stream { action: Action = :write, order: Order = :random, keys: KeyRange, per_second: Int }

// A stream, whatever its rate.
pub data Pattern { action: Action, order: Order, keys: KeyRange }

pub fn Stream.pattern(self) -> Pattern { Pattern { action: @action, order: @order, keys: @keys } }

pub spec fn are_sound(streams: [Stream]) -> Bool {
  every stream in streams { stream.keys.is_valid() and stream.per_second >= 0 }
}

// Whether its entries are counted, when only those of one pattern may be wanted.
pub spec fn Stream.is_among(self, only: Pattern?) -> Bool { only is none or only == @pattern() }

// The entries that one second of the streams has.
pub spec fn rate_of(streams: [Stream], only: Pattern?) -> Int {
  claim if are_sound(streams) { result >= 0 }

  streams.sum(stream => if stream.is_among(only) { stream.per_second } else { 0 })
}

// A stretch of time in which the workload and the disk's speed don't change.
pub data Phase {
  seconds: Int,
  // What the disk can read and write in all.
  disk_bytes_per_second: Int,
  // What the application's readers want from the disk.
  read_bytes_per_second: Int = 0,
  streams: List<Stream> = [],
}

pub spec fn Phase.is_valid(self) -> Bool {
  0 <= @seconds <= max_amount
    and 0 <= @disk_bytes_per_second <= max_amount
    and 0 <= @read_bytes_per_second <= max_amount
    and every stream in @streams {
      stream.keys.is_valid() and 0 <= stream.per_second <= max_amount
    }
}

pub fn Phase.check(self) {
  claim succeeds == @is_valid()

  check_range("seconds", @seconds, 0)
  check_range("disk_bytes_per_second", @disk_bytes_per_second, 0)
  check_range("read_bytes_per_second", @read_bytes_per_second, 0)
  for at, stream in @streams {
    check_keys("streams[{at}].keys", stream.keys)
    check_range("streams[{at}].per_second", stream.per_second, 0)
  }
}
