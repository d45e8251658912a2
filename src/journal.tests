import json
import ./decision { Readings, decide }
import ./farm { Bin, Farm }
import ./readings { Probe }

const noon = Moment.from_seconds(1_799_323_200)

fn logged(cable: Found<Cable>, field: Str) -> Text {
  north = Bin { name: "north", grain: :corn, probes: 2 }
  readings = Readings { cable, air: :parsed(Air { temperature: 10, humidity: 60.5 }, noon - 1m) }
  line = entry(decide(Farm { bins: [north] }, north, readings, :off, noon), Thresholds {})
  expect line.count("\n") == 1 and line.ends_with("\n")
  json.parse(line).at(field).text()
}

test "an entry has the readings, the command and the reason" {
  cable = Found<Cable>.parsed(
    [Probe { moisture: 15.5, temperature: 15 }, Probe { moisture: 16.5, temperature: -1 }],
    noon,
  )
  expect logged(cable, "time") == "2027-01-07T12:00:00.000Z" and logged(cable, "bin") == "north"
  expect logged(cable, "probes")
    == "15.50% at 15.0 C, 16.50% at -1.0 C, written 2027-01-07T12:00:00.000Z"
  expect logged(cable, "weather") == "60.5% humidity at 10.0 C, written 2027-01-07T11:59:00.000Z"
  expect logged(cable, "command") == "on until 2027-01-07T12:14:00.000Z"
  expect logged(cable, "reason").starts_with("the air would dry and cool the grain")
}

test "no probe of a long cable is left out" {
  cable = Found<Cable>.parsed(List.filled(500, Probe { moisture: 16, temperature: 15 }), noon)
  expect logged(cable, "probes").count("16.00% at 15.0 C") == 500
}

test "an entry says why a file couldn't be read" {
  expect logged(:unreadable("a \"bad\"\nfile"), "probes") == "unreadable: a \"bad\"\nfile"
}
