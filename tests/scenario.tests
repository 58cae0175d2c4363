// Runs whole simulations for the other tests.

import ../mergedebt { Simulation }
import ../model/inventory { ExistingData }
import ../model/keys { KeyRange }
import ../model/settings { Settings }
import ../model/workload { Phase }

pub data Scenario {
  settings: Settings,
  existing: List<ExistingData> = [],
  phases: List<Phase>,
  // The ranges that are requested at the start of each phase, if there are any.
  cleanups: List<List<KeyRange>> = [],
  // The sizes that are tried at the start of each phase, if there are any. Some may be refused.
  sizes: List<List<Int>> = [],
}

pub fn Scenario.started(self) -> Simulation { Simulation(@settings, @existing) }

pub fn Scenario.finished(self) -> Simulation {
  var simulation = @started()
  for at in 0..@phases.size { @run_phase(edit simulation, at) }
  simulation
}

pub fn Scenario.run_phase(self, edit simulation: Simulation, at: Int) {
  for size in @sizes.get(at) else [] { _ = accepts_size(edit simulation, size) }
  for keys in @cleanups.get(at) else [] { simulation.request_cleanup(keys) }
  simulation.run(@phases[at])
}

// The same workload, with a phase for each second.
pub fn Scenario.single_seconds(self) -> List<Phase> {
  @phases.flat_map(phase => List.filled(phase.seconds, Phase { ..phase, seconds: 1 }))
}

pub fn accepts_size(edit simulation: Simulation, disk_bytes: Int) -> Bool {
  simulation.set_disk_bytes(disk_bytes) catch _ { return false }
  true
}

// Runs the phases on a database that starts empty.
pub fn after(settings: Settings, phases: [Phase]) -> Simulation {
  Scenario { settings, phases }.finished()
}
