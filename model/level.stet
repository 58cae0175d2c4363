// Files, and the levels that keep them in order of their keys.

part proofs/level

import ./contents {
  Contents, EntrySizes, Span, are_certain, are_in_order, blend, entry_in, look_up, look_up_in_join,
}
import ./keys { KeyRange, KeySet }
import ./workload { Action }

// How many files of the next level a merge's output file may overlap. With no limit, one that had a
// few old keys and a few new ones would later make a single merge rewrite a whole level.
const max_overlap = 25

// A file or a job can be a few times the largest setting, which is too much for a Size.
pub type ByteCount = Int where it >= 0

pub data File { keys: KeyRange, bytes: ByteCount, spans: List<Span> }

pub spec fn File.is_certain(self) -> Bool {
  @keys.start >= 0 and are_certain(@spans) and are_in_order(@spans, @keys.start, @keys.end)
}

pub spec fn are_all_certain(files: [File]) -> Bool {
  every file in files { file.is_certain() }
}

// What a reader finds for a key in some files, which are listed oldest first.
pub spec fn newest_entry(files: [File], key: Int) -> Action? {
  file = files.last() else return none
  entry_in(file.spans, key) else newest_entry(files[..files.size - 1], key)
}

// Returns none if there's nothing to store.
pub fn File.of(take spans: List<Span>, sizes: EntrySizes) -> File? {
  claim (result is none) == spans.is_empty()
  claim if result is some(file) {
    file.keys == KeyRange(spans[0].keys.start, spans[spans.size - 1].keys.end)
      and identical(file.spans, old spans)
  }

  keys = KeyRange((try spans.first()).keys.start, (try spans.last()).keys.end)
  expected = spans.sum(span => span.bytes(sizes))
  bytes = expected.round().to_int() else panic("a file is no larger than its entries")

  // Even a file whose keys are almost surely gone takes some room.
  File { keys, bytes: max(bytes, 1), spans }
}

pub fn File.has_tombstones(self) -> Bool {
  @spans.any(span => span.total(mix => mix.tombstones) > 0.0)
}

// A level below the first, or the files that a merge will add to one.
pub type Level { pub readonly files: List<File>, pub readonly bytes: Int }
  claim every file in @files { file.keys.start < file.keys.end }
  claim every j in 0..@files.size {
    every i in 0..j { @files[i].keys.end <= @files[j].keys.start }
  }
  claim @bytes == @files.sum(file => file.bytes)

pub fn Level.new() -> Level { Level { files: [], bytes: 0 } }

// Cuts contents into files. Each ends at the key that brings it to `file_bytes`, or sooner if it
// would overlap too many files of the level `below`.
pub fn Level.of(
  contents: Contents,
  sizes: EntrySizes,
  file_bytes: Int,
  below: Level = Level(),
) -> Level {
  claim every file in result.files { contents.keys.covers(file.keys) }

  // Cutting neither loses an entry nor makes one up.
  spec is_known = are_certain(contents.spans) and contents.keys.start >= 0
  claim if is_known {
    are_all_certain(result.files) and every key: Int {
      newest_entry(result.files, key) == entry_in(contents.spans, key)
    }
  }

  proof if is_known { look_up(contents.spans) }
  var level = Level(), unfiled = contents.spans.sum(span => span.bytes(sizes))

  // The file that's being filled, and the size and the key at which it ends.
  var pieces = List<Span>(), bytes = 0.0, byte_limit = 0.0, key_limit = 0
  spec var filed_to = contents.keys.start
  for at, span in contents.spans {
    invariant at == contents.spans.size or filed_to <= contents.spans[at].keys.start
    invariant are_in_order(pieces, filed_to, contents.start_of(at))
    invariant if is_known {
      has_filed(level.files, pieces, contents.spans, contents.start_of(at))
    }

    var start = span.next_entry(span.keys.start)
    while start < span.keys.end {
      invariant contents.keys.start <= filed_to <= start <= span.keys.end
      invariant level.is_between(contents.keys.start, filed_to)
      invariant are_in_order(pieces, filed_to, start)
      invariant if is_known { has_filed(level.files, pieces, contents.spans, start) }

      if bytes.round() >= byte_limit or start >= key_limit {
        if File.of(pieces.take(), sizes) is some(file) { level.push(file) }
        prove if is_known { has_filed(level.files, pieces, contents.spans, start) }
        pieces.reserve_exact(1)  // Most files have one span, and would keep room for more.
        spec filed_to = start
        unfiled -= bytes
        bytes = 0.0
        key_limit = below.overlap_limit(start)

        // A remainder of less than a byte comes from rounding, and stays in the last file.
        byte_limit = if unfiled < F64(file_bytes) + 1.0 { F64.infinity() } else { F64(file_bytes) }
      }

      rest = span.on(KeyRange(start, min(span.keys.end, key_limit)))
      piece = rest.first_bytes(byte_limit - bytes, sizes)
      bytes += piece.bytes(sizes)
      start = span.next_entry(piece.keys.end)

      pieces.push(piece)
    }
  }

  if File.of(pieces, sizes) is some(file) { level.push(file) }
  level
}

// Has neighbors among the `blendable` keys share a figure, where a file has many that are close.
pub fn Level.blend(edit self, blendable: KeySet) {
  claim @bytes == old @bytes and @files.size == old @files.size
  claim every at, file in @files {
    file.keys == (old @files)[at].keys and file.bytes == (old @files)[at].bytes
  }

  claim if are_all_certain(old @files) { identical(self, old self) }

  for at in 0..@files.size { blend(edit @files[at].spans, blendable) }
}

// Returns how far a file in the level above may reach if it begins at `start`.
fn Level.overlap_limit(self, start: Int) -> Int {
  first = @files.partition_point(file => file.keys.end <= start)
  @files.get(first + max_overlap)?.keys.start else Int.max_value()
}

spec fn Level.is_between(self, start: Int, end: Int) -> Bool {
  every file in @files { start <= file.keys.start and file.keys.end <= end }
}

fn Level.push(edit self, take file: File) {
  proved require file.keys.start < file.keys.end
  proved require every earlier in @files { earlier.keys.end <= file.keys.start }
  claim identical(@files, old @files + [old file])
  claim every key: Int {
    newest_entry(@files, key)
      == (entry_in((old file).spans, key) else newest_entry(old @files, key))
  }

  @bytes += file.bytes
  @files.push(file)
}

// Returns the positions from the first file that overlaps `keys` to just past the last.
fn Level.positions(self, keys: KeyRange) -> (Int, Int) {
  require keys.start < keys.end
  claim 0 <= result.0 <= result.1 <= @files.size
  claim every at, file in @files { (at < result.0) == (file.keys.end <= keys.start) }
  claim every at, file in @files { (at < result.1) == (file.keys.start < keys.end) }

  from = @files.partition_point(file => file.keys.end <= keys.start)
  to = @files.partition_point(file => file.keys.start < keys.end)
  (from, to)
}

pub fn Level.overlapping(self, keys: KeyRange) -> [File] {
  claim if are_all_certain(@files) and @splits_no_file(keys) { @has_within(result, keys) }
  claim if result.is_empty() {
    every file in @files { not keys.overlaps(file.keys) }
  }

  (from, to) = @positions(keys)
  proof if are_all_certain(@files) and @splits_no_file(keys) {
    look_up_in_thirds(self, keys, from, to)
  }

  @files[from..to]
}

// Whether the files are in order, and have just the entries that the level has within `keys`.
pub spec fn Level.has_within(self, files: [File], keys: KeyRange) -> Bool {
  are_all_certain(files) and are_apart(files, keys) and every key: Int {
    newest_entry(files, key) == if keys.has(key) { newest_entry(@files, key) } else { none }
  }
}

pub spec fn are_apart(files: [File], keys: KeyRange) -> Bool {
  (every file in files { keys.start <= file.keys.start < file.keys.end <= keys.end })
    and every j in 0..files.size {
      every i in 0..j { files[i].keys.end <= files[j].keys.start }
    }
}

pub spec fn Level.holds(self, file: File) -> Bool {
  any held in @files { identical(held, file) }
}

pub spec fn Level.splits_no_file(self, keys: KeyRange) -> Bool {
  every file in @files {
    if keys.overlaps(file.keys) { keys.covers(file.keys) }
  }
}

// Widens a range until it has the whole of each file that it overlaps.
pub fn Level.widened(self, keys: KeyRange) -> KeyRange {
  claim result.covers(keys) and @splits_no_file(result)

  (from, to) = @positions(keys)
  if from == to { keys } else { keys.joined(@files[from].keys).joined(@files[to - 1].keys) }
}

// Replaces the files that overlap `keys` with the added ones, and returns the bytes that it
// removed.
pub fn Level.replace(edit self, keys: KeyRange, take added: Level) -> Int {
  proved require every file in added.files { keys.covers(file.keys) }
  claim result >= 0 and @bytes == old @bytes + added.bytes - result
  claim every file in old @files { keys.overlaps(file.keys) or @holds(file) }
  claim every file in @files { added.holds(file) or (old self).holds(file) }
  spec is_known = are_all_certain(old @files)
    and are_all_certain((old added).files)
    and (old self).splits_no_file(keys)
  claim if is_known {
    are_all_certain(@files) and every key: Int {
      newest_entry(@files, key)
        == newest_entry(if keys.has(key) { (old added).files } else { old @files }, key)
    }
  }

  (from, to) = @positions(keys)
  proof if is_known {
    look_up_in_thirds(self, keys, from, to)
    look_up_in_files(added.files)
    join_files(@files[..from], added.files)
    join_files(@files[..from] + added.files, @files[to..])
  }

  removed = @files[from..to].sum(file => file.bytes)
  @bytes += added.bytes - removed
  @files.replace_range(from, to, added.files)
  removed
}
