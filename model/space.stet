// How much of what the files hold is still needed.

import ./contents { EntrySizes, Mix, Span }
import ./keys { KeyRange }
import ./level { File }
import ./tree { Tree }

// The expected size of some keys' entries in the finished files.
pub data Space {
  // The values that are their key's newest entry.
  live_bytes: Int,
  // Hidden values, and all tombstones.
  dead_bytes: Int,
}

// Whole bytes are kept apart, or a large total would lose a little of each fraction that's added.
data ByteSum { whole: Int = 0, fractions: F64 = 0.0 }

fn ByteSum.add(edit self, bytes: F64) {
  @whole += bytes.floor().to_int() else panic("the entries fit on the disk")
  @fractions += bytes - bytes.floor()
}

fn ByteSum.rounded(self) -> Int {
  @whole + (@fractions.round().to_int() else panic("each fraction is under 1"))
}

// Where each layer has got to. The layers are the deeper levels and then level 0's files, oldest
// first, so each has its spans in order of their keys. Copying those would double a run's memory.
type Layers { tree: read Tree, file_at: List<Int>, span_at: List<u32> }

fn Layers.new(tree: read Tree) -> Layers {
  levels = tree.settings.level_count - 1
  Layers {
    tree,
    file_at: List.filled(levels, 0),
    span_at: List.filled(levels + tree.first.size, u32(0)),
  }
}

// Returns the layer's present file, and those after it.
fn Layers.files_left(self, layer: Int) -> [File] {
  levels = @file_at.size
  if layer < levels {
    @tree.level(levels - layer).files[@file_at[layer]..]
  } else {
    @tree.first[layer - levels..][..1]
  }
}

// Returns the first of the files left. Every pass over the layers calls this, so it makes no slice.
fn Layers.file(self, layer: Int) -> read File {
  levels = @file_at.size
  if layer < levels { return @tree.level(levels - layer).files[@file_at[layer]] }
  @tree.first[layer - levels]
}

fn Layers.span(self, layer: Int) -> read Span { @file(layer).spans[@span_at[layer]] }

fn Layers.start(self, layer: Int) -> Int { @span(layer).keys.start }

fn Layers.is_before(self, one: Int, other: Int) -> Bool {
  (@start(one), one) < (@start(other), other)
}

// Starts a layer at its first span that reaches past `key`. Returns false if there's none.
fn Layers.seek(edit self, layer: Int, key: Int) -> Bool {
  passed = @files_left(layer).partition_point(file => file.keys.end <= key)
  if passed == @files_left(layer).size { return false }
  if passed > 0 { @file_at[layer] = passed }
  while @span(layer).keys.end <= key { @span_at[layer] += 1 }
  true
}

// Moves a layer on to its next span. Returns false if there's none.
fn Layers.advance(edit self, layer: Int) -> Bool {
  if @span_at[layer] + 1 < @file(layer).spans.size {
    @span_at[layer] += 1
    return true
  }

  if @files_left(layer).size == 1 { return false }
  @file_at[layer] += 1
  @span_at[layer] = 0
  true
}

// The layers that have entries left, as the keys are gone through in order.
//
// With u32s here and in Layers, a level 0 file takes 12 bytes, which is an eighth of what it takes
// in the tree. go/heaps.c always leaves a question that much.
type Sweep {
  layers: Layers,
  // Those whose spans have the present key, oldest first.
  present: List<u32>,
  // Those whose spans are still to come, soonest first.
  ahead: Heap<u32>,
}

fn Sweep.new(tree: read Tree, start: Int) -> Sweep {
  var sweep = Sweep { layers: Layers(tree), present: [], ahead: Heap() }
  count = sweep.layers.span_at.size
  sweep.ahead.reserve(count)
  sweep.present.reserve_exact(count)
  for layer in 0..count {
    if sweep.layers.seek(layer, start) { sweep.queue_up(u32(layer)) }
  }

  sweep
}

fn Sweep.queue_up(edit self, layer: u32) { @ahead.push(layer, (a, b) => @layers.is_before(a, b)) }

// Makes the layers present whose spans have begun by `key`.
fn Sweep.admit_begun(edit self, key: Int) {
  while @ahead.peek() is some(next) and @layers.start(next) <= key {
    @present.insert(@present.partition_point(layer => layer < next), next)
    @ahead.pop((a, b) => @layers.is_before(a, b))
  }
}

// Some keys in which no span begins or ends.
data Stretch {
  newest: Span,
  // The spans that end with it are all in `present[ending_from..ending_to]`. Under many level 0
  // files, searching all of the layers again would make the whole sweep a third slower.
  ending_from: Int,
  ending_to: Int,
}

// Returns the first stretch of `keys`, with the newest entries on it.
fn Sweep.first_stretch(self, keys: KeyRange) -> Stretch {
  end = min(@ahead.peek().map(next => @layers.start(next)) else keys.end, keys.end)
  var newest = Span { keys: KeyRange(keys.start, end), mix: Mix {} }, ending_from = 0, ending_to = 0
  for at, layer in @present {
    span = @layers.span(layer)
    if span.keys.end <= newest.keys.end {
      if span.keys.end < newest.keys.end { ending_from = at }
      ending_to = at + 1
      newest.keys.end = span.keys.end
    }

    // Most spans have no stripes, and the first branch is just a quicker way to lay those.
    if span.striped is none and newest.striped is none {
      newest.mix = span.mix.over(newest.mix)
    } else {
      newest = span.unshared().on(newest.keys).over(newest.on(newest.keys))
    }
  }

  Stretch { newest, ending_from, ending_to }
}

// Returns the size of all the entries on a stretch's keys, hidden or not. It has a quick branch
// too.
fn Sweep.held_bytes(self, keys: KeyRange, sizes: EntrySizes) -> F64 {
  width = F64(keys.width())
  @present.sum(layer => {
    span = @layers.span(layer)
    if span.striped is none {
      width * span.mix.bytes_per_key(sizes)
    } else {
      span.unshared().on(keys).bytes(sizes)
    }
  })
}

// Sends the layers whose spans end with the stretch back to wait for their next.
fn Sweep.requeue_ended(edit self, stretch: Stretch) {
  var kept_to = stretch.ending_from
  for at in stretch.ending_from..stretch.ending_to {
    layer = @present[at]
    if @layers.span(layer).keys.end > stretch.newest.keys.end {
      @present[kept_to] = layer
      kept_to += 1
    } else if @layers.advance(layer) {
      @queue_up(layer)
    }
  }

  @present.remove_range(kept_to, stretch.ending_to)
}

// Adds the keys up a stretch at a time. It doesn't lay the files in a Contents as a merge does,
// since that rounds shares, which can add up to many bytes.
pub fn space_in(tree: Tree, keys: KeyRange) -> Space {
  sizes = tree.settings.entry_sizes()
  var sweep = Sweep(tree, keys.start), key = keys.start, live = ByteSum {}, dead = ByteSum {}
  while key < keys.end {
    sweep.admit_begun(key)
    stretch = sweep.first_stretch(KeyRange(key, keys.end))
    newest = stretch.newest
    held = sweep.held_bytes(newest.keys, sizes)
    needed = newest.total(mix => mix.values * F64(sizes.value_bytes))
    live.add(needed)
    dead.add(max(held - needed, 0.0))  // With tiny shares, rounding can take it just below 0.

    sweep.requeue_ended(stretch)
    key = newest.keys.end
  }

  Space { live_bytes: live.rounded(), dead_bytes: dead.rounded() }
}
