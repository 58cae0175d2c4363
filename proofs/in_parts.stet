// The proof that running a phase in parts gives the same result as running it whole.

part of mergedebt

// By repeating this, a phase may be cut into any number of parts.
pub fn parts_match_the_whole(start: Simulation, phase: Phase, cut: Int) -> ProofOnly<Bool> {
  require 0 <= cut <= phase.seconds
  claim result

  var whole = copy start, in_parts = copy start
  whole.run(phase) catch _ { return proof_only(true) }
  in_parts.run(Phase { ..phase, seconds: cut }) catch _ { return proof_only(false) }
  in_parts.run(Phase { ..phase, seconds: phase.seconds - cut }) catch _ { return proof_only(false) }
  spec time = start.disk_time(phase)
  prove every rest in 0..=phase.seconds - cut {
    identical(
      start.after(cut, phase.streams, time).after(rest, phase.streams, time),
      start.after(cut + rest, phase.streams, time),
    )
  }

  proof_only(identical(in_parts, whole))
}

fn Simulation.after_second(self, streams: [Stream], time: DiskTime) -> Simulation {
  proved require are_sound(streams)

  var next = copy self
  next.run_second(streams, time)
  next
}

spec fn Simulation.after(self, seconds: Int, streams: [Stream], time: DiskTime) -> Simulation {
  if seconds <= 0 or not are_sound(streams) {
    self
  } else {
    @after(seconds - 1, streams, time).after_second(streams, time)
  }
}
