test "when both want the whole disk, each gets its share" {
  time = DiskTime { speed: 1000, reads_wanted: 5000, reader_percent: 30 }
  expect time.background_budget() == 700 and time.reads_served(700) == 300
}

test "each may use what the other leaves" {
  expect DiskTime { speed: 1000, reads_wanted: 100, reader_percent: 30 }.background_budget() == 900
  expect DiskTime { speed: 1000, reads_wanted: 5000, reader_percent: 30 }.reads_served(50) == 950
}
