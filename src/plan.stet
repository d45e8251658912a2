// A bin's plan: dry the grain to a target, and from then on only cool it.
import json { Json }
import ./readings { Cable, average_moisture }
import ./units { Celsius, Moisture, Points }

pub data Plan { target: Target, cool_to: Celsius = 5, min_air: Celsius = -5 }
  where min_air < cool_to, "min_air_c has to be below cool_to_c"

pub Plan is Json {
  target as "moisture_pct"
  cool_to as "cool_to_c"
  min_air as "min_air_c"
}

// This is the range of a probe's readings.
pub type Target = Moisture where 1 <= it <= 50

pub type Stage = drying | storing

// A bin is stored once its average is at the target, if no probe is further above it than this.
const probe_allowance: Points = 1

// It has to get this much wetter than that to be dried again, so that its stage can't cycle.
const stage_band: Points = 0.5

// Returns none inside the band, where a bin stays in the stage that it was in.
pub fn Plan.stage_for(self, cable: Cable) -> Stage? {
  average = average_moisture(cable)
  wettest = cable.max_by(probe => probe.moisture) else panic("a cable has a probe")
  excess = max(average - @target, wettest.moisture - @target - probe_allowance)
  if excess <= 0 { :storing } else if excess > stage_band { :drying } else { none }
}
