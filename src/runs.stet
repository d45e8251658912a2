// Remembers when each running fan was started. It isn't saved, so a restart forgets it.
import ./decision { Decision }
import ./fan { Run }
import ./farm { Bin }

// `starts` goes by the bin's name.
pub type Runs { starts: Map<Text, Start> }

// The time of the decision that started a fan, by both clocks.
data Start { time: Moment, monotonic: MonotonicTime }

pub fn Runs.new() -> Runs { Runs { starts: Map() } }

// Returns none unless this advisor started the bin's fan, and hasn't stopped it since.
pub fn Runs.current(self, bin: Bin, now: MonotonicTime) -> Run? {
  start = try @starts.get(bin.name)
  Run { started: start.time, length: now - start.monotonic }
}

pub fn Runs.begin(edit self, decision: Decision, now: MonotonicTime) {
  @starts[decision.bin.name] = Start { time: decision.time, monotonic: now }
}

pub fn Runs.end(edit self, bin: Bin) { _ = @starts.swap_remove(bin.name) }
