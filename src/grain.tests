expect Grain.corn.equilibrium(25, 60) == 12.49  // The equation gives 12.48 and a little more.
expect Grain.corn.equilibrium(25, 0) == 0
expect Grain.corn.equilibrium(25, 100) == 100

// The equation as the standard writes it, with no tables.
fn Grain.unrounded_equilibrium(self, temperature: Celsius, humidity: Humidity) -> F64 {
  if humidity == 100 { return 100.0 }

  sorption = -(1.0 - F64(humidity) / 100.0).ln()
  dry_basis = (sorption / (@k * (F64(temperature) + @c))).pow(1.0 / @n)
  100.0 * dry_basis / (100.0 + dry_basis)
}

// This leaves out no grain, temperature or humidity that the types allow.
test "equilibrium moisture is the equation's, rounded up, and rises as humidity rises" {
  set_time_limit(120s)
  grain = each(Grain.all)
  for tenths in -450..=800 {
    temperature = Degrees.units(tenths)
    var unrounded_before = -1.0, before: Points = 0
    for step in 0..=1000 {
      humidity = Percent.units(step)
      unrounded = grain.unrounded_equilibrium(temperature, humidity)
      rounded = grain.equilibrium(temperature, humidity)
      expect rounded == Points.from_float(unrounded, :up)
      expect unrounded > unrounded_before and rounded >= before
      (unrounded_before, before) = (unrounded, rounded)
    }
  }
}

// The Chung-Pfost equation is a separate fit for the same grains, with its own constants.
table chung_pfost_constants(grain: Grain) -> (F64, F64, F64) {
  :barley      => (0.33363, 0.050279, 91.323)
  :corn        => (0.33872, 0.058970, 30.205)
  :durum_wheat => (0.37761, 0.055318, 112.350)
  :hard_wheat  => (0.35616, 0.056788, 50.998)
  :rough_rice  => (0.29394, 0.046015, 35.703)
  :soft_wheat  => (0.27908, 0.042360, 35.662)
  :sorghum     => (0.35649, 0.050907, 102.849)
  :soybeans    => (0.41631, 0.071853, 100.288)
}

test "in ordinary weather, a second equation agrees to within a point" {
  grain = each(Grain.all)
  (e, f, c) = chung_pfost_constants(grain)
  for temperature in 5..=30 by 5 {
    for humidity in 40..=80 by 10 {
      dry_basis = e - f * (-(F64(temperature) + c) * (F64(humidity) / 100.0).ln()).ln()
      expected = 100.0 * dry_basis / (1.0 + dry_basis)
      expect (F64(grain.equilibrium(Degrees(temperature), Percent(humidity))) - expected).abs()
        < 1.0
    }
  }
}

// These were worked out apart from the program, from the same constants. So they only show that no
// constant has been changed by accident.
table recorded_equilibria(grain: Grain) -> (Moisture, Moisture) {
  :barley      => (18.60, 10.25)
  :corn        => (24.71, 10.61)
  :durum_wheat => (21.38, 11.15)
  :hard_wheat  => (22.43, 11.50)
  :rough_rice  => (20.72, 10.81)
  :soft_wheat  => (19.45, 10.85)
  :sorghum     => (19.34, 11.46)
  :soybeans    => (22.64, 7.98)
}

test "each grain keeps its recorded figures" {
  grain = each(Grain.all)
  expect (grain.equilibrium(-10, 90), grain.equilibrium(30, 50)) == recorded_equilibria(grain)
}
