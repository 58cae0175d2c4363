// The order in which a buffer accepted its entries. Time is counted in batches here, so two sources
// never have an entry at the same time.

part proofs/history

// Entries in a row from one source, which the buffer identifies by a number.
pub data Batch { source: Int, count: Int } where count > 0

// Consecutive seconds with the same batches, so that a buffer that fills slowly takes no more
// memory than one that fills fast.
data Period { batches: List<Batch>, seconds: Int } where seconds > 0

pub type History { periods: List<Period> = [], this_second: List<Batch> = [] }

// A source's batch in the first second of a period. `end` counts its entries up to the batch's end.
data Turn { time: Int, end: Int }

// One source's part in a period. Its turns come around again after each `batches_per_second`.
data Stint { first_entry: Int, turns: List<Turn>, batches_per_second: Int, seconds: Int }

// When each source's entries came. A source's entries are numbered from 0.
pub type Timelines { stints: List<List<Stint>>, periods: ProofOnly<List<Period>> }
  claim every source, own in @stints { are_stints_of(own, @periods, source) }

// Where an entry is in the history. The counts are of its source's entries, and include it.
pub data Place { time: Int, left_in_batch: Int, left_in_period: Int, per_second: Int }

// How many entries a source has in some batches.
pub spec fn count_in(batches: [Batch], source: Int) -> Int {
  claim result >= 0

  batches.sum(batch => if batch.source == source { batch.count } else { 0 })
}

// The position of the batch that has one of a source's entries.
pub spec fn time_of(batches: [Batch], source: Int, entry: Int) -> Int {
  claim if 0 <= entry < count_in(batches, source) {
    0 <= result < batches.size and batches[result].source == source
  }

  if batches.is_empty() { return 0 }
  earlier = batches[..batches.size - 1]
  if entry < count_in(earlier, source) { time_of(earlier, source, entry) } else { earlier.size }
}

// Every batch that was added, in order.
pub spec fn History.batches(self) -> [Batch] { in_full(@periods) + @this_second }

pub spec fn Timelines.batches(self) -> [Batch] { in_full(@periods) }

// Whether a source's entries from `start` up to `end` all came in one period, at this rate.
pub spec fn Timelines.is_steady(self, source: Int, start: Int, end: Int, per_second: Int) -> Bool {
  is_steady_in(@periods, source, start, end, per_second)
}

pub fn History.new() -> History {
  claim result.batches().is_empty()

  History {}
}

pub fn History.add(edit self, source: Int, count: Int) {
  claim @batches() == (old self).batches() + [Batch { source, count }]

  @this_second.push(Batch { source, count })
}

pub fn History.end_second(edit self) {
  claim @batches() == (old self).batches() and @this_second.is_empty()

  if @this_second.is_empty() { return }

  if edit @periods.last() is some(last) and last.batches == @this_second {
    last.seconds += 1
  } else {
    @periods.push(Period { batches: @this_second, seconds: 1 })
  }

  @this_second.clear()
}

pub fn History.into_timelines(take self, source_count: Int) -> Timelines {
  claim result.batches() == (old self).batches()

  @end_second()
  var stints = List.filled(source_count, List<Stint>()), start = 0
  for done, period in @periods {
    // The stints follow the periods so far, and the next one starts after all of their batches.
    invariant every source, own in stints { are_stints_of(own, @periods[..done], source) }
    invariant start == in_full(@periods[..done]).size

    add_period(edit stints, period, start, proof_only(@periods[..done]))
    start += period.batches.size * period.seconds
  }

  Timelines { stints, periods: proof_only(@periods) }
}

// Gives a stint to each source that has entries in the period, which begins at the time `start`.
fn add_period(
  edit stints: [List<Stint>],
  period: Period,
  start: Int,
  earlier: ProofOnly<List<Period>>,
) {
  proved require start == in_full(earlier).size
  proved require every source, own in stints { are_stints_of(own, earlier, source) }
  claim every source, own in stints { are_stints_of(own, earlier + [period], source) }

  for at, batch in period.batches {
    invariant every source, own in stints {
      are_stints_so_far(own, earlier, period, period.batches[..at], source)
    }

    add_turn(edit stints[batch.source], period, start, at, earlier)
  }
}

fn add_turn(
  edit stints: List<Stint>,
  period: Period,
  start: Int,
  at: Int,
  earlier: ProofOnly<List<Period>>,
) {
  proved require start == in_full(earlier).size and 0 <= at < period.batches.size
  proved require are_stints_so_far(
    stints,
    earlier,
    period,
    period.batches[..at],
    period.batches[at].source,
  )
  claim are_stints_so_far(
    stints,
    earlier,
    period,
    period.batches[..at + 1],
    period.batches[at].source,
  )

  Period { batches, seconds } = period
  spec source = batches[at].source
  proof stints_end(stints, earlier, source)
  proof if stints.last() is some(last) { turns_end(last.turns, batches[..at], source, start) }
  if not (stints.last() is some(last) and last.turns[0].time >= start) {
    first_entry = stints.last()?.end() else 0
    stints.push(Stint { first_entry, turns: [], batches_per_second: batches.size, seconds })
  }

  edit stint = stints[stints.size - 1]
  prove are_turns_of(stint.turns, batches[..at], source, start)
    and stint.per_second() == count_in(batches[..at], source)
  stint.turns.push(Turn { time: start + at, end: stint.per_second() + batches[at].count })
}

fn Stint.per_second(self) -> Int { @turns.last()?.end else 0 }

fn Stint.end(self) -> Int { @first_entry + @per_second() * @seconds }

pub spec fn Timelines.count_of(self, source: Int) -> Int { count_in(@batches(), source) }

pub spec fn Timelines.time(self, source: Int, entry: Int) -> Int {
  time_of(@batches(), source, entry)
}

pub fn Timelines.place_of(self, source: Int, entry: Int) -> Place {
  spec exists = 0 <= entry < @count_of(source)
  claim if exists {
    result.time >= 0
      and result.left_in_batch > 0
      and result.per_second > 0
      and (every later in entry..entry + result.left_in_batch {
        @time(source, later) == result.time
      })
      and @is_steady(source, entry, entry + result.left_in_period, result.per_second)
  }

  stints = @stints[source]
  at = stints.partition_point(it => it.first_entry <= entry) - 1
  stint = stints[at]
  per_second = stint.per_second()
  second = (entry - stint.first_entry) / per_second
  in_second = (entry - stint.first_entry) % per_second
  turn_at = stint.turns.partition_point(it => it.end <= in_second)
  turn = stint.turns[turn_at]
  proof if exists {
    stints_end(stints, @periods, source)
    stints_adjoin(stints, @periods, source, at)
    stint_is_steady(stints, @periods, source, at, entry)
    prove per_second > 0 and 0 <= second < stint.seconds
    prove every later in entry..entry + turn.end - in_second {
      @time(source, later) == turn.time + second * stint.batches_per_second
    } by {
      stint_has_time(stints, @periods, source, at, second, turn_at, in_second + later - entry)
    }
  }

  Place {
    time: turn.time + second * stint.batches_per_second,
    left_in_batch: turn.end - in_second,
    left_in_period: stint.end() - entry,
    per_second,
  }
}
