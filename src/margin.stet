// How much good the outside air would do a bin, as one number for the thresholds to act on.
import ./grain { Grain }
import ./readings { Air, Cable, average_moisture }
import ./units { Celsius, Moisture, Points }

// Between them is the dead band.
pub data Thresholds { on: Moisture = 1.5, off: Moisture = 1 }
  where 0 < off < on, "off has to be above 0 and below on"

// The grain in a bin, beside the air outside it.
pub data Conditions {
  grain_moisture: Moisture,
  grain_temperature: Celsius,
  air_equilibrium: Moisture,
  air_temperature: Celsius,
}

// The grain's moisture is the probes' average. Its temperature is the warmest probe's, since grain
// spoils first at a hot spot.
pub fn Conditions.of(grain: Grain, cable: Cable, air: Air) -> Conditions {
  // The average is rounded down, so that rounding never makes the grain look wetter than it is.
  spec total = cable.sum(probe => probe.moisture.units)
  spec average = result.grain_moisture.units
  claim average * cable.size <= total < (average + 1) * cable.size

  claim any probe in cable { probe.temperature == result.grain_temperature }
  claim every probe in cable { probe.temperature <= result.grain_temperature }
  claim result.air_equilibrium == grain.equilibrium(air.temperature, air.humidity)
  claim result.air_temperature == air.temperature
  claim never panics

  warmest = cable.max_by(probe => probe.temperature) else panic("a cable has a probe")
  Conditions {
    grain_moisture: average_moisture(cable),
    grain_temperature: warmest.temperature,
    air_equilibrium: grain.equilibrium(air.temperature, air.humidity),
    air_temperature: air.temperature,
  }
}

pub fn Conditions.would_dry(self) -> Bool { @air_equilibrium < @grain_moisture }
pub fn Conditions.would_wet(self) -> Bool { @air_equilibrium > @grain_moisture }
pub fn Conditions.would_cool(self) -> Bool { @air_temperature < @grain_temperature }

pub fn Conditions.would_do_good(self) -> Bool {
  @would_dry() or (@would_cool() and not @would_wet())
}

// It's negative for air that would wet the grain.
pub fn Conditions.drying(self) -> Points { @grain_moisture - @air_equilibrium }

const credit_per_tenth_degree: Points = 0.02

// The credit stops at the off threshold, so that no amount of cooling can make up for wetting.
pub fn Conditions.cooling_credit(self, thresholds: Thresholds) -> Points {
  // In hundredths of a point, it's 2 for each tenth of a degree.
  spec tenths_cooler = max(@grain_temperature.units - @air_temperature.units, 0)
  claim result.units == min(2 * tenths_cooler, thresholds.off.units)

  if not @would_cool() { return 0 }
  min(credit_per_tenth_degree * (@grain_temperature - @air_temperature).units, thresholds.off)
}

pub fn Conditions.margin(self, thresholds: Thresholds) -> Points {
  // A margin that can keep a fan running means that the air does the grain good.
  claim if result >= thresholds.off {
    @air_equilibrium < @grain_moisture
      or (@air_equilibrium == @grain_moisture and @air_temperature < @grain_temperature)
  }

  // Air that's dry enough counts in full, however warm it is, since the credit is never negative.
  claim result == @grain_moisture - @air_equilibrium + @cooling_credit(thresholds)

  @drying() + @cooling_credit(thresholds)
}
