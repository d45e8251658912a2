// Remembers the stage of each bin that has a plan.
import ./decision { Decision }
import ./farm { Bin }
import ./plan { Stage }

// `known` has each bin's stage, by the bin's name.
pub type Stages { known: Map<Text, Stage> }

pub fn Stages.new() -> Stages { Stages { known: Map() } }

// Returns none for a bin without a plan.
pub fn Stages.current(self, bin: Bin) -> Stage? {
  if bin.plan is none { return none }
  @known.get(bin.name) else Stage.drying
}

// The decision has to have been logged.
pub fn Stages.change(edit self, decision: Decision) {
  if decision.stage is some(stage) { @known[decision.bin.name] = stage }
}
