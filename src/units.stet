// The quantities that the probes and the weather station measure.

// The equilibrium equation breaks down just below this range. Its top leaves out 85, which common
// probes report when they've failed.
pub type Celsius = Degrees where -45 <= it <= 80
pub type Degrees = Decimal(1)

// The air's relative humidity, in percent.
pub type Humidity = Percent where 0 <= it <= 100
pub type Percent = Decimal(1)

// What a working sensor reads. A dead one reads 0, and one that writes fractions reads up to 1.
pub type SensedHumidity = Humidity where it >= 2

// Water as a percentage of the grain's whole weight, which the trade calls wet basis.
pub type Moisture = Points where 0 <= it <= 100

// Percentage points of moisture.
pub type Points = Decimal(2)
