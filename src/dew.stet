// Whether water from the outside air would condense on a bin's grain.
import ./readings { Air }
import ./units { Degrees }

// The constants of the Magnus formula.
const magnus_a = 17.625
const magnus_b = 243.04

// It's rounded up, so that rounding never makes the air look drier than it is.
pub fn dew_point(air: Air) -> Degrees? {
  claim (result is none) == (air.humidity == 0)

  if air.humidity == 0 { return none }

  // The formula gives just this, but a float's least error would be rounded up to a whole tenth.
  if air.humidity == 100 { return air.temperature }

  temperature = F64(air.temperature)
  g = (F64(air.humidity) / 100.0).ln() + magnus_a * temperature / (magnus_b + temperature)
  point = Degrees.from_float(magnus_b * g / (magnus_a - g), :ceiling) else panic("it's finite")
  point
}
