// What the loggers write: a CSV file for each bin's cable of probes, and one for the weather.
//
// A logger may be partway through a file when it's read. So a file has to have exactly the rows
// that are expected, and end in a line break. No first part of a good file passes both tests.
import csv
import ./units { Celsius, Degrees, Moisture, Percent, Points, SensedHumidity, SensedMoisture }

pub data Probe { moisture: Moisture, temperature: Celsius }
pub type Cable = List<Probe> where it.size > 0
pub data Air { temperature: Celsius, humidity: SensedHumidity }

pub fn average_moisture(cable: Cable) -> Moisture {
  cable.sum(probe => probe.moisture).div(cable.size, :floor)
}

pub data Malformed { why: Text }

pub fn parse_cable(contents: [u8], probe_count: Int) -> Cable {
  require probe_count > 0
  claim if succeeds { result.size == probe_count }

  parse_rows(contents, probe_count, row => {
    Probe { moisture: read_moisture(row), temperature: read_temperature(row) }
  })
}

pub fn parse_air(contents: [u8]) -> Air {
  rows = parse_rows(contents, 1, row => {
    Air { temperature: read_temperature(row), humidity: read_humidity(row) }
  })

  rows[0]
}

fn parse_rows<T: Owned>(
  contents: [u8],
  count: Int,
  parse: fn(csv.Reader) -> T fails Malformed,
) -> List<T> {
  claim if succeeds { result.size == count }

  text = contents.utf8() else fail Malformed { why: "it isn't text" }
  if not text.ends_with("\n") { fail Malformed { why: "it doesn't end in a line break" } }

  var rows = List<T>()
  {
    var reader = csv.named_reader(text, ',')
    reader.rename_columns(name => name.trim())
    while reader.next() { rows.push(parse(reader)) }
  } catch csv.ParseError(e) {
    fail Malformed { why: "{e}" }
  }

  if rows.size != count {
    fail Malformed { why: "it has {rows.size.with_noun("row", "rows")} of readings, not {count}" }
  }

  rows
}

fn read_moisture(row: csv.Reader) -> SensedMoisture {
  number = read_number(row, "moisture_pct", units.min_sensed_moisture, units.max_sensed_moisture)
  Points.from_float(number, :half_even) else panic("it's in range")
}

fn read_temperature(row: csv.Reader) -> Celsius {
  number = read_number(row, "temp_c", units.min_celsius, units.max_celsius)
  Degrees.from_float(number, :half_even) else panic("it's in range")
}

fn read_humidity(row: csv.Reader) -> SensedHumidity {
  number = read_number(row, "humidity_pct", units.min_sensed_humidity, units.max_humidity)
  Percent.from_float(number, :half_even) else panic("it's in range")
}

fn read_number(row: csv.Reader, column: Str, low: Int, high: Int) -> F64 {
  cell = row.get(column) else fail Malformed { why: "it has no {column} column" }
  if cell.trim().to_float() is some(number) and F64(low) <= number <= F64(high) { return number }
  fail Malformed { why: "line {row.line}: {column} isn't a number from {low} to {high}" }
}
