import random
import ./contents { Mix }
import ./fixtures { file_of, finish_merges, flush_now, merge_now, tiny }
import ./keys { KeyRange }
import ./level { File }
import ./settings { Settings }

fn tree_with_level_one(settings: Settings, files: Int) -> Tree {
  var tree = Tree(settings)
  for at in 0..files {
    flush_now(edit tree, file_of(at * 10, at * 10 + 10))
    merge_now(edit tree, :first_level)
  }

  tree
}

// The level and the first key of what each merge is moving down.
fn sources(tree: Tree) -> List<(Int, Int)> {
  tree.merges.map(merge => match merge.inputs {
    :first_level(count, _) => (0, tree.first[..count].map(file => file.keys.start).sorted()[0])
    :file(level, keys, _) => (Int(level), keys.start)
    :in_place(_, _) => panic("the scheduler only moves files down")
  })
}

fn chosen(take tree: Tree) -> List<(Int, Int)> {
  var scheduler = Scheduler(tiny.level_count)
  expect not scheduler.start_merges(edit tree)
  sources(tree)
}

test "levels that are within their targets are left alone" {
  var tree = tree_with_level_one(tiny, 2)
  flush_now(edit tree, file_of(0, 10))
  expect chosen(tree).is_empty()
}

test "just enough merges start to bring a level to its target, up to the limit" {
  expect chosen(tree_with_level_one(tiny, 4)) == [(1, 0), (1, 10)]
  expect chosen(tree_with_level_one(tiny, 9)).size == tiny.max_merges
}

test "the level that's furthest over its target goes first" {
  (files, expected) = each((3, 0), (5, 1))
  var tree = tree_with_level_one(Settings { ..tiny, max_merges: 1 }, files)
  for _ in 0..4 { flush_now(edit tree, file_of(0, 10)) }
  expect chosen(tree) == [(expected, 0)]
}

test "a file that's being merged is passed over" {
  var tree = tree_with_level_one(tiny, 3)
  for _ in 0..4 { flush_now(edit tree, file_of(0, 10)) }
  expect chosen(tree) == [(0, 0), (1, 10)]
}

test "files take turns" {
  var tree = tree_with_level_one(tiny, 3), scheduler = Scheduler(tiny.level_count)
  _ = scheduler.start_merges(edit tree)
  finish_merges(edit tree)
  flush_now(edit tree, file_of(0, 10))
  merge_now(edit tree, :first_level)
  _ = scheduler.start_merges(edit tree)
  expect sources(tree) == [(1, 10)]
}

test "no keys miss their turn when files are cut in new places" {
  var tree = tree_with_level_one(tiny, 3), scheduler = Scheduler(tiny.level_count)
  _ = scheduler.start_merges(edit tree)
  finish_merges(edit tree)
  flush_now(edit tree, file_of(5, 15))
  merge_now(edit tree, :first_level)
  _ = scheduler.start_merges(edit tree)
  expect sources(tree) == [(1, 5)]
}

test "a round starts from the lowest keys after a file that reached past the last round's end" {
  var tree = Tree(tiny), scheduler = Scheduler(tiny.level_count)
  sparse = file_of(14, 36, Mix { values: 0.125 })
  steps: List<(List<File>, KeyRange)> = [
    ([file_of(0, 15)], KeyRange(0, 10)),
    ([sparse], KeyRange(10, 36)),
    ([file_of(0, 10), file_of(20, 30)], KeyRange(0, 10)),
  ]

  for (added, turn) in steps {
    for file in added { flush_now(edit tree, file) }
    merge_now(edit tree, :first_level)
    expect scheduler.start_from(edit tree, 1) == :started
    expect tree.merges[0].inputs is :file(1, taken, _) and taken == turn
    finish_merges(edit tree)
  }
}

test "a merge that lacks room doesn't hold up a smaller one in another level" {
  var tree = tree_with_level_one(Settings { ..tiny, disk_bytes: 800 }, 3)
  var scheduler = Scheduler(tiny.level_count)
  for at in 5..9 { flush_now(edit tree, file_of(at * 10, at * 10 + 10)) }
  expect scheduler.start_merges(edit tree)
  expect sources(tree) == [(1, 0)]
}

// Sparse entries make wide files, and dense ones narrow files.
fn random_file(edit rng: random.Rng) -> File {
  start = rng.below(100)
  values = [1.0, 0.25, 0.0625][rng.below(3)]
  file_of(start, start + 1 + rng.below(40), Mix { values })
}

fn is_free(tree: Tree, at: Int) -> Bool {
  var trial = copy tree
  trial.start_merge(:file(1, at)) is not :conflict
}

test "files take turns in key order, however their level changes during a round" (seed: u32) {
  set_time_limit(120s)
  var rng = random.new(seed), tree = Tree(Settings { ..tiny, file_bytes: 20 + rng.below(80) })
  var scheduler = Scheduler(tiny.level_count), reached = 0, round_end = 0
  for _ in 0..60 {
    if rng.below(3) > 0 { finish_merges(edit tree) }
    flush_now(edit tree, random_file(edit rng))
    _ = tree.start_merge(:first_level)
    if rng.below(3) > 0 { finish_merges(edit tree) }

    for _ in 0..rng.below(8) {
      level = tree.level(1).files.map(file => file.keys)
      free =
        List.filled_by(level.size, at => at).filter(at => is_free(tree, at)).map(at => level[at])
      in_round = free.first_where(keys => keys.end > reached and keys.start < round_end)
      attempt = scheduler.start_from(edit tree, 1)
      expect attempt == if free.is_empty() { :conflict } else { :started }
      if free.is_empty() { break }

      expected = in_round else free[0]
      expect tree.merges.last()?.inputs is some(:file(1, taken, _)) and taken == expected
      reached = expected.end
      if in_round is none { round_end = level[level.size - 1].end }
    }
  }
}
