// A bin's plan: dry the grain to a target, and from then on only cool it.
import json { Json }
import ./margin { Conditions }
import ./readings { Cable, average_moisture }
import ./units { Celsius, Degrees, Points, SensedMoisture }

pub data Plan { target: SensedMoisture, cool_to: Celsius = 5, min_air: Celsius = -5 }
  where min_air < cool_to, "min_air_c has to be below cool_to_c"

pub Plan is Json {
  target as "moisture_pct"
  cool_to as "cool_to_c"
  min_air as "min_air_c"
}

pub type Stage = drying | storing

// A bin is stored once its average is at the target, if no probe is further above it than this.
const probe_allowance: Points = 1

// It has to get this much wetter than that to be dried again, so that its stage can't cycle.
const stage_band: Points = 0.5

// Returns none inside the band, where a bin stays in the stage that it was in.
pub fn Plan.stage_for(self, cable: Cable) -> Stage? {
  average = average_moisture(cable)
  wettest = cable.max_by(probe => probe.moisture) else panic("a cable has a probe")
  excess = max(average - @target, wettest.moisture - @target - probe_allowance)
  if excess <= 0 { :storing } else if excess > stage_band { :drying } else { none }
}

// Why a plan keeps a fan from running on air that would otherwise do.
pub type Hold =
  | air_too_cold(air: Celsius, limit: Celsius)
  | grain_cool_enough(warmest_probe: Celsius, goal: Celsius)
  | air_too_warm(warmest_probe: Celsius, air: Celsius)

// A stopped fan has to clear each limit by more than its band, so that it can't cycle.
const cold_air_band: Degrees = 1
const cool_grain_band: Degrees = 3

// How far below the warmest probe the air has to be, for a storing bin's fan.
const cooling_to_stay_on: Degrees = 2
const cooling_to_start: Degrees = 5

// A bin whose stage isn't known is held back as a storing one is, so that it isn't dried again.
pub fn Plan.hold(self, stage: Stage?, conditions: Conditions, is_running: Bool) -> Hold? {
  air = conditions.air_temperature
  is_too_cold = if is_running { air < @min_air } else { air <= @min_air + cold_air_band }
  if is_too_cold { return :air_too_cold(air, @min_air) }
  if stage == :drying { return none }

  warmest = conditions.grain_temperature
  is_cool = if is_running { warmest <= @cool_to } else { warmest <= @cool_to + cool_grain_band }
  if is_cool { return :grain_cool_enough(warmest, @cool_to) }

  cooling = warmest - air
  is_too_warm = if is_running { cooling < cooling_to_stay_on } else { cooling <= cooling_to_start }
  if is_too_warm { :air_too_warm(warmest, air) } else { none }
}
