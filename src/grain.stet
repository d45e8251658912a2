// The moisture that each grain settles at, in air of a given temperature and humidity.
import ./units { Celsius, Humidity, Moisture, Points }

// The constants of the modified Henderson equation, as in the standard ASAE D245.
pub table Grain | k: F64     | n: F64 | c: F64 {
  barley        | 2.2919e-5  | 2.0123 | 195.267
  corn          | 8.6541e-5  | 1.8634 | 49.810
  durum_wheat   | 2.5738e-5  | 2.2110 | 70.318
  hard_wheat    | 2.3007e-5  | 2.2857 | 55.815
  rough_rice    | 1.9187e-5  | 2.4451 | 51.161
  soft_wheat    | 1.2299e-5  | 2.5581 | 64.346
  sorghum       | 0.8532e-5  | 2.4757 | 113.725
  soybeans      | 30.5327e-5 | 1.2164 | 134.136
}

// It's rounded up, so that rounding never makes the air look drier than it is.
pub fn Grain.equilibrium(self, temperature: Celsius, humidity: Humidity) -> Moisture {
  percent = @unrounded_equilibrium(temperature, humidity)
  Points.from_float(percent, :up) else panic("an equilibrium moisture is from 0 to 100")
}

fn Grain.unrounded_equilibrium(self, temperature: Celsius, humidity: Humidity) -> F64 {
  // The equation has no finite answer for saturated air, in which grain never stops taking up
  // water.
  if humidity == 100 { return 100.0 }

  sorption = -(1.0 - F64(humidity) / 100.0).ln()
  dry_basis = (sorption / (@k * (F64(temperature) + @c))).pow(1.0 / @n)
  100.0 * dry_basis / (100.0 + dry_basis)
}
