// How much of what the files hold is still needed.

import ./contents { Mix, Span }
import ./keys { KeyRange }
import ./level { File }
import ./tree { Tree }

// The expected size of some keys' entries in the finished files.
pub data Space {
  // The values that are their key's newest entry.
  live_bytes: Int,
  // Hidden values, and all tombstones.
  dead_bytes: Int,
}

// Whole bytes are kept apart, or a large total would lose a little of each fraction that's added.
data ByteSum { whole: Int = 0, fractions: F64 = 0.0 }

fn ByteSum.add(edit self, bytes: F64) {
  @whole += bytes.floor().to_int() else panic("the entries fit on the disk")
  @fractions += bytes - bytes.floor()
}

fn ByteSum.rounded(self) -> Int {
  @whole + (@fractions.round().to_int() else panic("each fraction is under 1"))
}

// Where each layer has got to. The layers are the deeper levels and then level 0's files, oldest
// first, so each has its spans in order of their keys. Copying those would double a run's memory.
type Layers { tree: read Tree, file_at: List<Int>, span_at: List<u32> }

fn Layers.new(tree: read Tree) -> Layers {
  levels = tree.settings.level_count - 1
  Layers {
    tree,
    file_at: List.filled(levels, 0),
    span_at: List.filled(levels + tree.first.size, u32(0)),
  }
}

// Returns the layer's present file, and those after it.
fn Layers.files_left(self, layer: Int) -> [File] {
  levels = @file_at.size
  if layer < levels {
    @tree.level(levels - layer).files[@file_at[layer]..]
  } else {
    @tree.first[layer - levels..][..1]
  }
}

fn Layers.span(self, layer: Int) -> read Span { @files_left(layer)[0].spans[@span_at[layer]] }

fn Layers.start(self, layer: Int) -> Int { @span(layer).keys.start }

fn Layers.is_before(self, one: Int, other: Int) -> Bool {
  (@start(one), one) < (@start(other), other)
}

// Moves a layer on to its first span that reaches past `key`. Returns false if there's none.
fn Layers.seek(edit self, layer: Int, key: Int) -> Bool {
  passed = @files_left(layer).partition_point(file => file.keys.end <= key)
  if passed == @files_left(layer).size { return false }
  if passed > 0 {
    @file_at[layer] += passed
    @span_at[layer] = 0
  }

  while @span(layer).keys.end <= key { @span_at[layer] += 1 }
  true
}

// Goes through the keys in stretches that are each in the same spans throughout. It doesn't lay the
// files in a Contents as a merge does, since that rounds shares, which can add up to many bytes.
pub fn space_in(tree: Tree, keys: KeyRange) -> Space {
  sizes = tree.settings.entry_sizes()

  // The layers whose spans are still to come, and in order, those whose spans have `key`. With
  // u32s, a level 0 file takes an eighth as much here as in the tree, and Go always allows that.
  var layers = Layers(tree), ahead = Heap<u32>(), present = List<u32>()
  ahead.reserve(layers.span_at.size)
  present.reserve_exact(layers.span_at.size)
  for layer in 0..layers.span_at.size { queue_up(u32(layer), keys.start, edit layers, edit ahead) }

  var key = keys.start, live = ByteSum {}, dead = ByteSum {}
  while key < keys.end {
    while ahead.peek() is some(next) and layers.start(next) <= key {
      present.insert(present.partition_point(layer => layer < next), next)
      ahead.pop((a, b) => layers.is_before(a, b))
    }

    end = min(ahead.peek().map(next => layers.start(next)) else keys.end, keys.end)
    var newest = Span { keys: KeyRange(key, end), mix: Mix {} }
    for layer in present {
      span = layers.span(layer)
      newest.keys.end = min(newest.keys.end, span.keys.end)

      // Most spans have no stripes, and the first branch is just a quicker way to lay those.
      if span.striped is none and newest.striped is none {
        newest.mix = span.mix.over(newest.mix)
      } else {
        newest = span.unshared().on(newest.keys).over(newest.on(newest.keys))
      }
    }

    // One pass adds up what the layers hold here, and moves on those whose spans have ended.
    key = newest.keys.end
    var held = 0.0
    present.retain(layer => {
      span = layers.span(layer)
      held += span.unshared().on(newest.keys).bytes(sizes)
      goes_on = span.keys.end > key
      if not goes_on { queue_up(layer, key, edit layers, edit ahead) }
      goes_on
    })

    needed = newest.total(mix => mix.values * F64(sizes.value_bytes))
    live.add(needed)
    dead.add(max(held - needed, 0.0))  // With tiny shares, rounding can take it just below 0.
  }

  Space { live_bytes: live.rounded(), dead_bytes: dead.rounded() }
}

fn queue_up(layer: u32, key: Int, edit layers: Layers, edit ahead: Heap<u32>) {
  if layers.seek(layer, key) { ahead.push(layer, (a, b) => layers.is_before(a, b)) }
}
