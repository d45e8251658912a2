// The moisture that each grain settles at, in air of a given temperature and humidity.
import ./units { Celsius, Degrees, Humidity, Moisture, Percent, Points }

// The constants of the modified Henderson equation, as in the standard ASAE D245.
pub table Grain | k: F64     | n: F64 | c: F64 {
  barley        | 2.2919e-5  | 2.0123 | 195.267
  corn          | 8.6541e-5  | 1.8634 | 49.810
  durum_wheat   | 2.5738e-5  | 2.2110 | 70.318
  hard_wheat    | 2.3007e-5  | 2.2857 | 55.815
  rough_rice    | 1.9187e-5  | 2.4451 | 51.161
  soft_wheat    | 1.2299e-5  | 2.5581 | 64.346
  sorghum       | 0.8532e-5  | 2.4757 | 113.725
  soybeans      | 30.5327e-5 | 1.2164 | 134.136
}

// It's rounded up, so that rounding never makes the air look drier than it is.
pub fn Grain.equilibrium(self, temperature: Celsius, humidity: Humidity) -> Moisture {
  claim never panics
  claim (result == 100) == (humidity == 100)

  // It's the water's share of the whole weight, so it follows the dry basis.
  claim if humidity < 100 {
    water = @dry_basis(temperature, humidity)
    whole = water + 100 * one * one
    (result.units - 1) * whole < 10_000 * water <= result.units * whole
  }

  // The equation has no finite answer for saturated air, in which grain never stops taking up
  // water.
  if humidity == 100 { return 100 }
  wet_basis(@dry_basis(temperature, humidity))
}

// At a fixed temperature, equilibrium moisture rises as humidity rises. Once it's rounded, it may
// stay level for a step.
pub proof fn rises_with_humidity(
  grain: Grain,
  temperature: Celsius,
  low: Humidity,
  high: Humidity,
) {
  require low < high

  claim if high < 100 {
    grain.dry_basis(temperature, low) < grain.dry_basis(temperature, high)
  }

  claim grain.equilibrium(temperature, low) <= grain.equilibrium(temperature, high)

  if high < 100 {
    rises_over_any_span(factors[Int(grain)].by_humidity, low.units, high.units)
    prove grain.dry_basis(temperature, low) < grain.dry_basis(temperature, high)
    wet_basis_keeps_order(grain.dry_basis(temperature, low), grain.dry_basis(temperature, high))
  }
}

// The equation is the product of a factor for the humidity and one for the temperature. A proof
// can't follow `ln` and `pow`, so the build works out every factor, as a whole number of
// trillionths, and stops if any of them breaks a rule of these types.
const one = 1_000_000_000_000
type Factor = Int where 0 <= it <= 100 * one

// There's one for each tenth of a percent below 100.
type HumidityFactors = List<Factor>
  where it.size == 1000 and every i in 1..it.size { it[i - 1] < it[i] }

// There's one for each tenth of a degree, from -45 C to 80 C.
type TemperatureFactors = List<Factor> where it.size == 1251 and it.all(factor => factor > 0)

type Factors { by_humidity: HumidityFactors, by_temperature: TemperatureFactors }

const factors = Grain.all.map(grain => Factors.of(grain))

fn Factors.of(grain: Grain) -> Factors {
  by_humidity = List.filled_by(1000, step => {
    sorption = -(1.0 - F64(Percent.units(step)) / 100.0).ln()
    to_factor(sorption.pow(1.0 / grain.n))
  })

  by_temperature = List.filled_by(1251, step => {
    to_factor((grain.k * (F64(Degrees.units(step - 450)) + grain.c)).pow(-1.0 / grain.n))
  })

  Factors { by_humidity, by_temperature }
}

fn to_factor(number: F64) -> Factor {
  (number * F64(one)).round().to_int(0, 100 * one) else panic("a factor is from 0 to 100")
}

// Water as a percentage of the dry grain's weight, in trillionths of a trillionth.
type DryBasis = i128 where 0 <= it <= 10_000 * one * one

fn Grain.dry_basis(self, temperature: Celsius, humidity: Humidity) -> DryBasis {
  require humidity < 100

  Factors { by_humidity, by_temperature } = factors[Int(self)]
  i128(by_humidity[humidity.units]) * by_temperature[temperature.units + 450]
}

// It's rounded up.
fn wet_basis(water: DryBasis) -> Moisture {
  whole = water + 100 * one * one
  Points.units(Int((10_000 * water + whole - 1) / whole))
}

proof fn rises_over_any_span(row: [Factor], low: Int, high: Int) {
  require 0 <= low < high < row.size, every i in 1..row.size { row[i - 1] < row[i] }

  claim row[low] < row[high]
}

proof fn wet_basis_keeps_order(less: DryBasis, more: DryBasis) {
  require less <= more

  claim wet_basis(less) <= wet_basis(more)
}
