// The farms that scenes begin with, and what their loggers' files hold.
import server/scenarios { write_file }
import /src/units { Celsius, Humidity, Moisture }

// A probe file, with a row for each moisture.
pub fn probes(moistures: [Moisture], at: [Celsius] = [20, 20]) -> Text {
  require moistures.size == at.size

  var contents = "moisture_pct,temp_c\n"
  for row, moisture in moistures { contents.add("{moisture},{at[row]}\n") }
  contents
}

pub fn air_at(temperature: Celsius, humidity: Humidity) -> Text {
  "temp_c,humidity_pct\n{temperature},{humidity}\n"
}

pub const usual_probes = probes([16, 16])

// In `two_bins`, north has damp corn, and south has dry corn.
pub const north_probes = probes([15.5, 16.5], at: [15, 14])
pub const south_probes = probes([12], at: [15])

// This ends partway through the second row.
pub const torn_probes = north_probes.trim_suffix(".50,14.0\n")

// These put north's margin above the dead band, inside it and below it.
pub const dry_air = air_at(15, 60)
pub const marginal_air = air_at(15, 68)
pub const damp_air = air_at(15, 70)

// What a scene begins with: the farm's file, as JSON for each bin and each other setting, and the
// loggers' files. By default there's only north, whose corn is at 16% and 20 C, as warm as the air.
// Its margin is then 3.10 at 60% humidity, 1.36 at 70% and 0.59 at 74%.
pub data Setup {
  bins: List<Text> = [bin_entry("north")],
  settings: List<Text> = [],
  north: Text = usual_probes,
  south: Text = usual_probes,
  weather: Text = air_at(20, 60),
}

pub fn bin_entry(
  name: Str,
  settings: [Text] = [],
  grain: Str = "corn",
  probe_count: Int = 2,
) -> Text {
  json_object("\"name\": \"{name}\", \"grain\": \"{grain}\", \"probes\": {probe_count}", settings)
}

pub fn minimum(minutes: Str) -> Text { "\"min_run_minutes\": {minutes}" }
pub fn plan(json: Str) -> Text { "\"plan\": {json}" }

pub fn Setup.farm_json(self) -> Text { json_object("\"bins\": [{@bins.join(", ")}]", @settings) }

fn json_object(first: Str, rest: [Text]) -> Text {
  "\{{first}{rest.map(member => ", {member}").join("")}}"
}

pub fn write_farm(setup: Setup) { write_file("farm.json", setup.farm_json()) }

pub const two_bins = Setup {
  bins: [bin_entry("north"), bin_entry("south", probe_count: 1)],
  north: north_probes,
  south: south_probes,
  weather: dry_air,
}

pub fn north_with(settings: [Text]) -> Setup { Setup { bins: [bin_entry("north", settings)] } }

pub fn fresh_for(probe_minutes: Int, weather_minutes: Int, settings: [Text] = []) -> Setup {
  Setup {
    ..north_with(settings + ["\"fresh_minutes\": {probe_minutes}"]),
    settings: ["\"weather_fresh_minutes\": {weather_minutes}"],
  }
}

// `name` is north or weather. The other file has the usual limit.
pub fn limited_to_a_minute(name: Str, settings: [Text] = []) -> Setup {
  if name == "weather" { fresh_for(15, 1, settings) } else { fresh_for(1, 15, settings) }
}

// A generated test picks on one of the two files that north's fan depends on.
pub fn file_and_other(is_weather: Bool) -> (Text, Text) {
  if is_weather { ("weather", "north") } else { ("north", "weather") }
}

// With these, north's fan starts.
pub fn good_file(name: Str) -> Text {
  if name == "weather" { dry_air } else { north_probes }
}
