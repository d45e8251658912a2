// The quantities that the probes and the weather station measure.

// The equilibrium equation breaks down just below this range. Its top leaves out 85, which common
// probes report when they've failed.
pub type Celsius = Degrees where min_celsius <= it <= max_celsius
pub type Degrees = Decimal(1)
pub const min_celsius = -45
pub const max_celsius = 80

// The air's relative humidity, in percent.
pub type Humidity = Percent where 0 <= it <= max_humidity
pub type Percent = Decimal(1)
pub const max_humidity = 100

// What a working sensor reads. A dead one reads 0, and one that writes fractions reads up to 1.
pub type SensedHumidity = Humidity where it >= min_sensed_humidity
pub const min_sensed_humidity = 2

// Water as a percentage of the grain's whole weight, which the trade calls wet basis.
pub type Moisture = Points where 0 <= it <= 100

// No stored grain is outside this range, so such a reading comes from a broken probe.
pub type SensedMoisture = Moisture where min_sensed_moisture <= it <= max_sensed_moisture
pub const min_sensed_moisture = 1
pub const max_sensed_moisture = 50

// Percentage points of moisture.
pub type Points = Decimal(2)
