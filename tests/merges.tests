// Flushes and merges in any order, which the scheduler needn't choose, against a list of every key.

import random
import ../model/contents { Mix }
import ../model/fixtures { chance_of_value, file_of, tiny }
import ../model/keys { all_keys }
import ../model/level { File }
import ../model/settings { Settings }
import ../model/space { space_in }
import ../model/tree { Tree }

const key_count = 64
const cramped = Settings { ..tiny, disk_bytes: 1500, file_bytes: 40 }

fn random_file(edit rng: random.Rng) -> File {
  start = rng.below(key_count)
  end = min(start + 1 + rng.below(16), key_count)
  mixes = [Mix { values: 1.0 }, Mix { tombstones: 1.0 }, Mix { values: 0.5, tombstones: 0.25 }]
  file_of(start, end, mixes[rng.below(mixes.size)])
}

fn start_random_merge(edit tree: Tree, edit rng: random.Rng) {
  level = rng.below(cramped.level_count)
  if level == 0 {
    if not tree.first.is_empty() { _ = tree.start_merge(:first_level) }
  } else if not tree.level(level).files.is_empty() {
    at = rng.below(tree.level(level).files.size)
    moves_down = level < cramped.level_count - 1 and rng.below(4) > 0
    _ = tree.start_merge(if moves_down { :file(level, at) } else { :in_place(level, at) })
  }
}

test "merging never loses a value, or brings a deleted one back" {
  var rng = random.new(each(0..10)), tree = Tree(cramped), most_merges = 0
  var chances = List.filled(key_count, 0.0)
  for _ in 0..150 {
    file = random_file(edit rng)
    if tree.start_flush(file) {
      _ = tree.work_on_flush(file.bytes)
      Mix { values, tombstones } = file.spans[0].mix
      for key in file.keys.start..file.keys.end {
        chances[key] = values + chances[key] * (1.0 - values - tombstones)
      }
    }

    for _ in 0..3 { start_random_merge(edit tree, edit rng) }
    most_merges = max(most_merges, tree.merges.size)
    for _ in 0..rng.below(5) {
      _ = tree.work_on_merges(1000)
      if tree.merges.find_where(merge => merge.work_left == 0) is some(at) { tree.finish_merge(at) }
    }

    for key, chance in chances { expect (chance_of_value(tree, key) - chance).abs() < 1e-6 }
    live_bytes = chances.sum() * F64(cramped.value_bytes)
    expect (F64(space_in(tree, all_keys).live_bytes) - live_bytes).abs() < 0.501
  }

  expect most_merges >= 3
}
