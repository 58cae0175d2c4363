import ./contents { Mix }

const sizes = EntrySizes { value_bytes: 10, tombstone_bytes: 2 }

fn level_of(spans: [Span]) -> Level {
  var contents = Contents(KeyRange(0, 1000))
  contents.overwrite(spans)
  Level.of(contents, sizes, 100)
}

fn full(start: Int, end: Int) -> Span {
  Span { keys: KeyRange(start, end), mix: Mix { values: 1.0 } }
}

fn outline(files: [File]) -> List<(Int, Int, Int)> {
  files.map(file => (file.keys.start, file.keys.end, Int(file.bytes)))
}

test "contents are cut into files of the chosen size" {
  expect outline(level_of([full(0, 25)]).files) == [(0, 10, 100), (10, 20, 100), (20, 25, 50)]
  expect level_of([]).files.is_empty()
}

test "a file covers more keys where entries are sparse or small" {
  sparse = Span { keys: KeyRange(100, 300), mix: Mix { tombstones: 0.5 } }
  expect outline(level_of([full(0, 5), sparse]).files)
    == [(0, 150, 100), (150, 250, 100), (250, 300, 50)]
}

test "a fraction of a byte doesn't get a file of its own" {
  sliver = Span { keys: KeyRange(20, 30), mix: Mix { values: 1e-6 } }
  expect outline(level_of([full(0, 20), sliver]).files) == [(0, 10, 100), (10, 30, 100)]
}

test "a file ends early if it would overlap too many files below" {
  var contents = Contents(KeyRange(0, 1000))
  contents.overwrite([full(5, 6), full(248, 252), full(900, 901)])
  expect outline(Level.of(contents, sizes, 100, level_of([full(0, 1000)])).files)
    == [(5, 250, 30), (250, 252, 20), (900, 901, 10)]
}

test "files that only touch a range don't overlap it" {
  level = level_of([full(0, 40)])
  expect outline(level.overlapping(KeyRange(10, 20))) == [(10, 20, 100)]
  expect level.widened(KeyRange(10, 20)) == KeyRange(10, 20)
  expect level.widened(KeyRange(9, 21)) == KeyRange(0, 30)
  expect level.widened(KeyRange(40, 45)) == KeyRange(40, 45)
}

test "the search finds the files that a scan would" (start: u8, extra: u8) {
  level = level_of([full(5, 45), full(70, 200)])
  keys = KeyRange(start, Int(start) + extra + 1)
  expect level.overlapping(keys) == level.files.filter(file => file.keys.overlaps(keys))
}

test "replacing files leaves their neighbors" {
  var level = level_of([full(0, 40)])
  expect level.replace(KeyRange(10, 30), level_of([full(12, 15)])) == 200
  expect outline(level.files) == [(0, 10, 100), (12, 15, 30), (30, 40, 100)]
  expect level.bytes == 230
}
