test "steady seconds are kept as one period, even if a source has several turns in each" {
  var history = History()
  for _ in 0..1000 {
    for (source, count) in [(0, 2), (1, 5), (0, 1)] { history.add(source, count) }
    history.end_second()
  }

  expect history.periods.size == 1
  expect history.into_timelines(2).place_of(0, 5)
    == Place { time: 5, left_in_batch: 1, left_in_period: 2995, per_second: 3 }
}
