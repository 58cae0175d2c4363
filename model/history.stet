// The order in which a buffer accepted its entries. Time is counted in batches here, so two sources
// never have an entry at the same time.

// Entries in a row from one source, which the buffer identifies by a number.
data Batch { source: Int, count: Int }

// Consecutive seconds with the same batches, so that a buffer that fills slowly takes no more
// memory than one that fills fast.
data Period { batches: List<Batch>, seconds: Int }

pub type History { periods: List<Period> = [], this_second: List<Batch> = [] }

// A source's batch in the first second of a period. `end` counts its entries up to the batch's end.
data Turn { time: Int, end: Int }

// One source's part in a period. Its turns come around again after each `batches_per_second`.
data Stint { first_entry: Int, turns: List<Turn>, batches_per_second: Int, seconds: Int }

// When each of one source's entries came. They're numbered from 0.
pub type Timeline { stints: List<Stint> }

// Where an entry is in the history. The counts are of its source's entries, and include it.
pub data Place { time: Int, left_in_batch: Int, left_in_period: Int, per_second: Int }

pub fn History.new() -> History { History {} }

pub fn History.add(edit self, source: Int, count: Int) {
  @this_second.push(Batch { source, count })
}

pub fn History.end_second(edit self) {
  if @this_second.is_empty() { return }

  if edit @periods.last() is some(last) and last.batches == @this_second {
    last.seconds += 1
  } else {
    @periods.push(Period { batches: @this_second, seconds: 1 })
  }

  @this_second.clear()
}

// Returns a timeline for each source.
pub fn History.into_timelines(take self, source_count: Int) -> List<Timeline> {
  @end_second()
  var timelines = List.filled(source_count, Timeline { stints: [] }), start = 0
  for Period { batches, seconds } in @periods {
    for at, batch in batches {
      edit stints = timelines[batch.source].stints
      if not (stints.last() is some(last) and last.turns[0].time >= start) {
        first_entry = stints.last()?.end() else 0
        stints.push(Stint { first_entry, turns: [], batches_per_second: batches.size, seconds })
      }

      edit stint = stints[stints.size - 1]
      stint.turns.push(Turn { time: start + at, end: stint.per_second() + batch.count })
    }

    start += batches.size * seconds
  }

  timelines
}

fn Stint.per_second(self) -> Int { @turns.last()?.end else 0 }

fn Stint.end(self) -> Int { @first_entry + @per_second() * @seconds }

pub fn Timeline.place_of(self, entry: Int) -> Place {
  stint = @stints[@stints.partition_point(it => it.first_entry <= entry) - 1]
  per_second = stint.per_second()
  second = (entry - stint.first_entry) / per_second
  in_second = (entry - stint.first_entry) % per_second
  turn = stint.turns[stint.turns.partition_point(it => it.end <= in_second)]
  Place {
    time: turn.time + second * stint.batches_per_second,
    left_in_batch: turn.end - in_second,
    left_in_period: stint.end() - entry,
    per_second,
  }
}
