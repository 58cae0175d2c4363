import ./input { InvalidInput }

const usual = Settings { disk_bytes: 1 << 40 }

fn refused_field(settings: Settings) -> Text? {
  settings.check() catch e { return e.field }
  none
}

expect refused_field(usual) is none

test "each setting is refused just outside its range" {
  expect refused_field(Settings { disk_bytes: each(0, (1 << 56) + 1) }) == "disk_bytes"
  expect refused_field(Settings { ..usual, value_bytes: 0 }) == "value_bytes"
  expect refused_field(Settings { ..usual, tombstone_bytes: 0 }) == "tombstone_bytes"
  expect refused_field(Settings { ..usual, buffer_bytes: 0 }) == "buffer_bytes"
  expect refused_field(Settings { ..usual, file_bytes: 0 }) == "file_bytes"
  expect refused_field(Settings { ..usual, level_count: each(1, 65) }) == "level_count"
  expect refused_field(Settings { ..usual, base_level_bytes: 0 }) == "base_level_bytes"
  expect refused_field(Settings { ..usual, level_growth: 1 }) == "level_growth"
  expect refused_field(Settings { ..usual, merge_at_files: 0 }) == "merge_at_files"
  expect refused_field(Settings { ..usual, stall_at_files: 3 }) == "stall_at_files"
  expect refused_field(Settings { ..usual, max_merges: 0 }) == "max_merges"
  expect refused_field(Settings { ..usual, reader_percent: each(-1, 101) }) == "reader_percent"
}

test "a refusal says what would be accepted" {
  expect Settings { ..usual, level_count: 1 }.check() fails InvalidInput {
    field: "level_count",
    reason: "must be from 2 to 64, but is 1",
  }
}
