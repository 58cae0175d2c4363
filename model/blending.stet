// Keeps a file's spans few. The keys that a sequential stream has passed under a random one have
// each been exposed to it for a different time, which would take a span for every flush.

part of contents

// A file that has no more spans than this costs little, and keeps its precision.
const few_spans = 16

// Each span of a run is this close to the first, so their average is within twice this of each.
const blend_tolerance = 0.01

// Replaces each run of neighbors that are nearly alike with their average, which has as many values
// and tombstones. Only keys that are `blendable`, and in doubt, can change.
pub fn blend(edit spans: List<Span>, blendable: KeySet) {
  claim if are_certain(old spans) { identical(spans, old spans) }
  claim every span in old spans { blendable.covers(span.keys) or is_among(span, spans) }

  if spans.size <= few_spans or blendable.is_empty() { return }

  var runs = List<Span>(), run_start = 0
  for at, span in spans {
    if runs.last() is some(run)
        and span.has_doubt()
        and spans[run_start].nearly_carries_on_as(span, run.keys.end)
        and blendable.covers(run.keys)
        and blendable.covers(span.keys) {
      runs[runs.size - 1] = run.averaged_with(span)
    } else {
      runs.push(span)
      run_start = at
    }
  }

  spans = runs
}

spec fn is_among(span: Span, spans: [Span]) -> Bool {
  any other in spans { identical(other, span) }
}

fn Span.has_doubt(self) -> Bool { @mix.has_doubt() or @stripe_mix().has_doubt() }

fn Span.stripe_mix(self) -> Mix { @striped?.mix else @mix }

// Whether it would have nearly the same entries as a later span if it went on, and none from
// `gap_start` up to there.
fn Span.nearly_carries_on_as(self, next: Span, gap_start: Int) -> Bool {
  own = @on(next.keys)
  own.mix.is_near(next.mix)
    and own.stripe_mix().is_near(next.stripe_mix())
    and own.striped?.stripes == next.striped?.stripes
    and (gap_start == next.keys.start or @on(KeyRange(gap_start, next.keys.start)).is_empty())
}

// Returns one span for its own keys and those of the next, with its own stripes.
fn Span.averaged_with(self, next: Span) -> Span {
  keys = @keys.joined(next.keys)
  striped = @striped
    else return Span { keys, mix: average(@mix, @keys.width(), next.mix, next.keys.width()) }

  stripes = striped.stripes
  (own, added) = (stripes.count_in(@keys), stripes.count_in(next.keys))
  Span {
    keys,
    mix: average(@mix, @keys.width() - own, next.mix, next.keys.width() - added),
    striped: Frozen.of(Striped {
      stripes,
      mix: average(striped.mix, own, next.stripe_mix(), added),
    }),
  }
}

// A key mustn't get a chance of a value or a tombstone that it surely didn't have.
fn Mix.is_near(self, other: Mix) -> Bool {
  @is_within(blend_tolerance, other)
    and (@values > 0.0) == (other.values > 0.0)
    and (@tombstones > 0.0) == (other.tombstones > 0.0)
}

// Weighs two mixes by their numbers of keys. If they're equal, so is the result.
fn average(one: Mix, count: Int, other: Mix, other_count: Int) -> Mix {
  if other_count == 0 { return one }

  weight = F64(other_count) / F64(count + other_count)
  Mix {
    values: one.values + (other.values - one.values) * weight,
    tombstones: one.tombstones + (other.tombstones - one.tombstones) * weight,
  }
}
