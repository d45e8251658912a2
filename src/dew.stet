// Whether water from the outside air would condense on a bin's grain.
import ./readings { Air, Cable }
import ./units { Celsius, Degrees }

// The air's dew point, beside the grain that its water would condense on first.
pub data Dew { point: Degrees, coldest_probe: Celsius }

// A fan only starts if the dew point is more than this far below the grain, so that it can't cycle.
pub const dew_band: Degrees = 1

pub fn Dew.of(cable: Cable, air: Air) -> Dew {
  claim result.point == dew_point(air)
  claim any probe in cable { probe.temperature == result.coldest_probe }
  claim every probe in cable { probe.temperature >= result.coldest_probe }

  coldest = cable.min_by(probe => probe.temperature) else panic("a cable has a probe")
  Dew { point: dew_point(air), coldest_probe: coldest.temperature }
}

pub fn Dew.would_condense(self) -> Bool { @point > @coldest_probe }
pub fn Dew.allows_start(self) -> Bool { @point < @coldest_probe - dew_band }

// The constants of the Magnus formula.
const magnus_a = 17.625
const magnus_b = 243.04

// It's rounded up, so that rounding never makes the air look drier than it is.
pub fn dew_point(air: Air) -> Degrees {
  // The formula gives just this, but a float's least error would be rounded up to a whole tenth.
  if air.humidity == 100 { return air.temperature }

  temperature = F64(air.temperature)
  g = (F64(air.humidity) / 100.0).ln() + magnus_a * temperature / (magnus_b + temperature)
  Degrees.from_float(magnus_b * g / (magnus_a - g), :ceiling) else panic("it's finite")
}
