// Lemmas about looking a key up in files.

part of level

// Whether the files, and the pieces of the next one, have just the spans' entries before `end`.
spec fn has_filed(files: [File], pieces: [Span], spans: [Span], end: Int) -> Bool {
  are_all_certain(files) and are_certain(pieces) and every key: Int {
    (entry_in(pieces, key) else newest_entry(files, key))
      == if key < end { entry_in(spans, key) } else { none }
  }
}

pub proof fn join_files(older: [File], newer: [File]) {
  claim every key: Int {
    newest_entry(older + newer, key) == (newest_entry(newer, key) else newest_entry(older, key))
  }

  if not newer.is_empty() { join_files(older, newer[..newer.size - 1]) }
}

pub proof fn look_up_in_files(files: [File]) {
  require are_all_certain(files)
  claim every key: Int {
    newest_entry(files, key) is none or any file in files { file.keys.has(key) }
  }

  if files.last() is some(file) { look_up_in_files(files[..files.size - 1]) }
}

// The files from `from` up to `to` have the level's entries within `keys`, and the rest have the
// others.
proof fn look_up_in_thirds(level: Level, keys: KeyRange, from: Int, to: Int) {
  spec files = level.files

  require are_all_certain(files) and level.splits_no_file(keys) and 0 <= from <= to <= files.size
  require every at, file in files {
    (at < from) == (file.keys.end <= keys.start) and (at < to) == (file.keys.start < keys.end)
  }

  claim level.has_within(files[from..to], keys)
  claim every key: Int {
    (newest_entry(files[to..], key) else newest_entry(files[..from], key))
      == if keys.has(key) { none } else { newest_entry(files, key) }
  }

  look_up_in_files(files[..from])
  look_up_in_files(files[from..to])
  look_up_in_files(files[to..])
  join_files(files[..from], files[from..to])
  join_files(files[..from] + files[from..to], files[to..])
}

pub proof fn spans_of_files(files: [File], keys: KeyRange) {
  require are_all_certain(files) and are_apart(files, keys)

  spec spans = files.flat_map(file => file.spans)
  claim are_certain(spans) and are_in_order(spans, keys.start, keys.end)
  claim every key: Int { entry_in(spans, key) == newest_entry(files, key) }

  if files.last() is some(last) {
    earlier = files[..files.size - 1]
    before = earlier.flat_map(file => file.spans)
    spans_of_files(earlier, KeyRange(keys.start, last.keys.start))
    look_up(last.spans)
    prove every key: Int { entry_in(spans, key) == newest_entry(files, key) } by {
      look_up_in_join(before, last.spans, last.keys.start, key)
    }
  }
}
