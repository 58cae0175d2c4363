fn span(start: Int, end: Int, values: F64, tombstones: F64 = 0.0) -> Span {
  Span { keys: KeyRange(start, end), mix: Mix { values, tombstones } }
}

fn layered(layers: [Span]) -> Contents {
  var contents = Contents(KeyRange(0, 1000))
  for layer in layers { contents.overwrite([layer]) }
  contents
}

test "a key that's written twice is kept once" {
  expect layered([span(0, 20, 0.5), span(10, 30, 0.5)]).spans
    == [span(0, 10, 0.5), span(10, 20, 0.75), span(20, 30, 0.5)]
}

test "a tombstone replaces an older value, and a value an older tombstone" {
  expect layered([span(0, 30, 1.0), span(10, 30, 0.0, 1.0), span(20, 30, 0.25)]).spans
    == [span(0, 10, 1.0), span(10, 20, 0.0, 1.0), span(20, 30, 0.25, 0.75)]
}

test "neighbors that are alike are joined, but not across a gap" {
  expect layered([span(0, 10, 0.5), span(10, 20, 0.5), span(21, 30, 0.5)]).spans
    == [span(0, 20, 0.5), span(21, 30, 0.5)]
}

test "dropping tombstones leaves the values" {
  var contents = layered([span(0, 10, 0.5, 0.5), span(10, 20, 0.5), span(20, 30, 0.0, 1.0)])
  contents.drop_tombstones()
  expect contents.spans == [span(0, 20, 0.5)]
}

test "each key ends with its newest entry" (edits: List<(u8, u8, Bool)>) {
  var layers = List<Span>(), newest = List.filled(256, Mix {})
  for (a, b, is_deletion) in edits {
    mix = if is_deletion { Mix { tombstones: 1.0 } } else { Mix { values: 1.0 } }
    layers.push(Span { keys: KeyRange(min(a, b), Int(max(a, b)) + 1), mix })
    for key in min(a, b)..=max(a, b) { newest[key] = mix }
  }

  spans = layered(layers).spans
  for key, mix in newest {
    expect (spans.first_where(found => found.keys.has(key))?.mix else Mix {}) == mix
  }
}
