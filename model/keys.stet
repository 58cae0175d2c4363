// Keys are numbers that stand for the real keys, in their sorted order.

// The keys from `start` up to, but not including, `end`.
pub data KeyRange { start: Int, end: Int }

pub const all_keys = KeyRange { start: 0, end: Int.max_value() }

pub fn KeyRange.new(start: Int, end: Int) -> KeyRange { KeyRange { start, end } }

// Ranges that callers supply have to pass this, so none inside the model is empty.
pub fn KeyRange.is_valid(self) -> Bool { 0 <= @start < @end }

pub fn KeyRange.width(self) -> Int { @end - @start }

pub fn KeyRange.has(self, key: Int) -> Bool { @start <= key < @end }

pub fn KeyRange.covers(self, other: KeyRange) -> Bool {
  @start <= other.start and other.end <= @end
}

pub fn KeyRange.overlaps(self, other: KeyRange) -> Bool {
  claim every key: Int {
    if @has(key) and other.has(key) { result }
  }

  claim if result and @is_valid() and other.is_valid() { @has(other.start) or other.has(@start) }

  @start < other.end and other.start < @end
}

// Returns the smallest range that covers both.
pub fn KeyRange.joined(self, other: KeyRange) -> KeyRange {
  KeyRange(min(@start, other.start), max(@end, other.end))
}

// Any keys, as ranges that are in order and have gaps between them.
pub type KeySet { ranges: List<KeyRange> = [] }

pub fn KeySet.new() -> KeySet { KeySet {} }

pub fn KeySet.is_empty(self) -> Bool { @ranges.is_empty() }

pub fn KeySet.add(edit self, keys: KeyRange) {
  from = @ranges.partition_point(range => range.end < keys.start)
  to = @ranges.partition_point(range => range.start <= keys.end)
  joined = if from == to { keys } else { keys.joined(@ranges[from]).joined(@ranges[to - 1]) }
  @ranges.replace_range(from, to, [joined])
}

pub fn KeySet.covers(self, keys: KeyRange) -> Bool {
  at = @ranges.partition_point(range => range.end <= keys.start)
  @ranges.get(at) is some(range) and range.covers(keys)
}
