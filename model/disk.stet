// Shares the disk's time between readers and background work.

pub type Percent = Int where 0 <= it <= 100

// One second of the disk's time, counted in the bytes that it can read or write.
pub data DiskTime { speed: Size, reads_wanted: Size, reader_percent: Percent }

// Flushes and merges may use whatever isn't set aside for readers.
pub fn DiskTime.background_budget(self) -> Size {
  claim result <= @speed

  // Background work gets at least its share, and all that readers don't want.
  claim result * 100 >= @speed * (100 - @reader_percent)
  claim result >= @speed - @reads_wanted

  @speed - min(@reads_wanted, @speed * @reader_percent / 100)
}

pub fn DiskTime.reads_served(self, background_work: Size) -> Size {
  require background_work <= @background_budget()
  claim result <= @reads_wanted and result + background_work <= @speed

  // Readers only go short if the disk is never idle, and they have had their share to the byte.
  claim if result < @reads_wanted {
    result + background_work == @speed and (result + 1) * 100 > @speed * @reader_percent
  }

  min(@reads_wanted, @speed - background_work)
}
