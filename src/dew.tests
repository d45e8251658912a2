import ./units { Celsius, Percent, SensedHumidity }

fn dew_point_at(temperature: Celsius, humidity: SensedHumidity) -> Degrees {
  dew_point(Air { temperature, humidity })
}

expect dew_point_at(25, 60) == 16.7 and dew_point_at(10, 90) == 8.5
expect dew_point_at(25, 55) == 15.4    // The formula gives 15.33.
expect dew_point_at(-10, 50) == -18.4  // It gives -18.47, and up is toward 0.
expect dew_point_at(-45, 2) == -75.3

// The pressure of the water in saturated air, as a multiple of what it is at 0 C.
fn saturation(temperature: Degrees) -> F64 {
  (17.625 * F64(temperature) / (243.04 + F64(temperature))).exp()
}

// This leaves out no temperature or humidity that's accepted.
test "the dew point is the coldest tenth of a degree at which the air can hold its water" {
  set_time_limit(120s)
  for tenths in -450..=800 {
    temperature = Degrees.units(tenths)
    for step in 20..=1000 {
      water = F64(step) / 1000.0 * saturation(temperature)
      point = dew_point_at(temperature, Percent.units(step))
      expect saturation(point - 0.1) < water <= saturation(point)
    }
  }
}
