import random
import ./contents { Contents, EntrySizes, Mix, Span, Striped }
import ./fixtures { mix_at }
import ./level { Level }

const key_count = 200

// Six layers of these shares still come to whole bytes, so nothing is rounded.
const sizes = EntrySizes { value_bytes: 10 << 12, tombstone_bytes: 2 << 12 }
const mixes = [Mix { values: 1.0 }, Mix { tombstones: 1.0 }, Mix { values: 0.5, tombstones: 0.25 }]

fn random_span(edit rng: random.Rng, doubtful: Mix = mixes[2]) -> Span {
  start = rng.below(key_count)
  keys = KeyRange(start, start + 1 + rng.below(key_count - start))
  if rng.below(3) == 0 {
    return Span { keys, mix: [mixes[0], mixes[1], doubtful][rng.below(3)] }
  }

  period = 2 + rng.below(6)
  ranges = List.filled_by(period, key => KeyRange(key, key + 1)).filter(_ => rng.below(2) == 0)
  striped = Striped { stripes: Stripes { period, ranges }, mix: mixes[0] }
  Span { keys, mix: [Mix {}, mixes[1]][rng.below(2)], striped: Frozen.of(striped) }
}

fn key_by_key(span: Span) -> List<Span> {
  List.filled_by(span.keys.width(), n => {
    key = span.keys.start + n
    Span { keys: KeyRange(key, key + 1), mix: mix_at([span], key) }
  })
}

test "stripes are layered and cut into files as if each key had its own span" (seed: u32) {
  var rng = random.new(seed)
  var striped = Contents(KeyRange(0, key_count)), plain = Contents(KeyRange(0, key_count))
  for _ in 0..1 + rng.below(6) {
    span = random_span(edit rng)
    striped.overwrite([span])
    plain.overwrite(key_by_key(span))
    if rng.below(3) == 0 {
      striped.drop_tombstones()
      plain.drop_tombstones()
    }

    for key in 0..key_count {
      expect mix_at(striped.spans, key) == mix_at(plain.spans, key)
    }
  }

  // The files below are so small that some of these end early.
  below = Level.of(plain, sizes, 1 + rng.below(20 << 12))
  file_bytes = 1 + rng.below(500 << 12)
  expect Level.of(striped, sizes, file_bytes, below).files.map(file => (file.keys, file.bytes))
    == Level.of(plain, sizes, file_bytes, below).files.map(file => (file.keys, file.bytes))
}

test "a key whose entry is certain keeps it, however nearly certain its neighbors are" (seed: u32) {
  var rng = random.new(seed), contents = Contents(KeyRange(0, key_count))
  var known = List<Mix?>.filled(key_count, Mix {})
  slight = 0.1.powi(1 + rng.below(15))
  for _ in 0..8 {
    share = [slight, 1.0 - slight][rng.below(2)]
    span = random_span(edit rng, [Mix { values: share }, Mix { tombstones: share }][rng.below(2)])
    contents.overwrite([span])
    for key in span.keys.start..span.keys.end {
      mix = mix_at([span], key)
      if mix != Mix {} {
        known[key] = if mixes[..2].has(mix) { mix } else { none }
      }
    }

    for key, entry in known {
      if entry is some(mix) { expect mix_at(contents.spans, key) == mix }
    }
  }
}

test "stripes that were cut into files are joined again" {
  stripes = Stripes { period: 3, ranges: [KeyRange(1, 2)] }
  striped = Frozen.of(Striped { stripes, mix: Mix { values: 1.0 } })
  span = Span { keys: KeyRange(1, 101), mix: each(Mix {}, Mix { tombstones: 1.0 }), striped }

  var whole = Contents(span.keys), joined = Contents(span.keys)
  whole.overwrite([span])
  joined.overwrite(Level.of(whole, sizes, 30 << 12).files.flat_map(file => file.spans))
  expect joined.spans == [span]
}
