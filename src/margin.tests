import ./readings { Probe }

test "a bin is judged by its average moisture and its warmest probe" {
  cable: Cable = [
    Probe { moisture: 14, temperature: 12 },
    Probe { moisture: 15, temperature: 21 },
    Probe { moisture: 18, temperature: 9 },
  ]
  expect Conditions.of(:corn, cable, Air { temperature: 15, humidity: 60 }) == Conditions {
    grain_moisture: 15.66,
    grain_temperature: 21,
    air_equilibrium: 13.35,
    air_temperature: 15,
  }
}

// The grain is at 15% and 20 C.
fn margin_in(air_equilibrium: Moisture, air_temperature: Celsius) -> Points {
  Conditions { grain_moisture: 15, grain_temperature: 20, air_equilibrium, air_temperature }.margin(
    Thresholds {}
  )
}

test "warm air counts only for its drying" {
  expect margin_in(13, 20) == 2 and margin_in(13, 35) == 2 and margin_in(16, 35) == -1
}

test "each degree of cooling adds 0.2, up to the off threshold" {
  expect margin_in(14.5, 18) == 0.9 and margin_in(14.5, 15) == 1.5 and margin_in(14.5, -10) == 1.5
}

test "the coldest air can't make up for the least wetting" { expect margin_in(15.01, -45) == 0.99 }

test "a long, frozen cable is judged as a short one is" {
  var cable: Cable = List.filled(100_000, Probe { moisture: 50, temperature: -45 })
  cable[each(0, 50_000, 99_999)] = Probe { moisture: 49.99, temperature: -44.9 }
  conditions = Conditions.of(:corn, cable, Air { temperature: 15, humidity: 60 })
  expect conditions.grain_moisture == 49.99 and conditions.grain_temperature == -44.9
}
