import ../mergedebt { Simulation }
import ../model/input { max_amount }
import ../model/keys { KeyRange, all_keys }
import ../model/settings { Settings }
import ../model/workload { Order, Phase, Stream }

test "the largest sizes, rates and keys that are accepted also run" {
  settings = Settings {
    disk_bytes: max_amount,
    value_bytes: each(1, 1000, max_amount - 1),
    tombstone_bytes: each(1, max_amount),
    buffer_bytes: each(max_amount / 50, max_amount),
    file_bytes: each(max_amount / 50, max_amount),
    level_count: 64,
    base_level_bytes: each(1, max_amount),
    level_growth: each(2, max_amount),
    stall_at_files: max_amount,
    max_merges: max_amount,
  }

  keys = each(all_keys, KeyRange(Int.max_value() - max_amount, Int.max_value()))
  writes = Stream { order: each(Order.all), keys, per_second: max_amount }
  var simulation = Simulation(settings, [])
  simulation.run(Phase {
    seconds: 5,
    disk_bytes_per_second: max_amount,
    read_bytes_per_second: max_amount,
    streams: [writes, Stream { ..writes, action: :delete }],
  })

  now = simulation.snapshot()
  expect now.totals.accepted_writes + now.waiting_writes == 10 * max_amount
  expect not simulation.report().stalls.is_empty()

  space = simulation.space(all_keys)
  in_files = simulation.files().sum(file => file.bytes)
  expect (space.live_bytes + space.dead_bytes - in_files).abs() <= in_files >> 40

  simulation.request_cleanup(keys)
  simulation.run(Phase { seconds: 100, disk_bytes_per_second: max_amount })
  expect simulation.report().cleanups[0].ended_second is not none
}
