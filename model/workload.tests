fn refused_field(phase: Phase) -> Text? {
  phase.check() catch e { return e.field }
  none
}

const idle = Phase { seconds: 0, disk_bytes_per_second: 0 }

expect refused_field(idle) is none
expect refused_field(Phase { ..idle, seconds: -1 }) == "seconds"
expect refused_field(Phase { ..idle, disk_bytes_per_second: -1 }) == "disk_bytes_per_second"
expect refused_field(Phase { ..idle, read_bytes_per_second: -1 }) == "read_bytes_per_second"

test "a refusal names the stream" {
  good = Stream { keys: KeyRange(0, 1), per_second: 0 }
  keys = each(KeyRange(5, 5), KeyRange(5, 4), KeyRange(-1, 4))
  expect refused_field(Phase { ..idle, streams: [good, Stream { ..good, keys }] })
    == "streams[1].keys"
  expect refused_field(Phase { ..idle, streams: [Stream { ..good, per_second: -1 }] })
    == "streams[0].per_second"
}
