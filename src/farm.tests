const north = `{"name": "north", "grain": "hard_wheat", "probes": 4}`

test "only the bins have to be given" {
  expect json.decode_strict<Farm>("\{\"bins\": [{north}]}") == Farm {
    bins: [Bin { name: "north", grain: :hard_wheat, probes: 4, fresh_minutes: 15 }],
    thresholds: Thresholds { on: 1.5, off: 1 },
    weather_fresh_minutes: 15,
  }
}

test "a farm needs bins, each with its own name" {
  bins = each("", "{north}, {north}")
  expect json.decode_strict<Farm>("\{\"bins\": [{bins}]}") fails json.Error { path: "bins", .. }
}

test "a bin's name has to be safe for a file" {
  name = each("", "weather", "../north", ".north", "North", "north bin")
  expect json.decode_strict<Bin>(north.replace("north", name)) fails json.Error { path: "name", .. }
}

test "the thresholds have to leave a dead band above zero" {
  thresholds = each(`{"on": 1, "off": 1}`, `{"on": 0.5}`, `{"off": 0}`, `{"on": 2, "off": -1}`)
  expect json.decode_strict<Farm>(
    "\{\"bins\": [{north}], \"thresholds\": {thresholds}}"
  ) fails json.Error { .. }
}

test "a bin needs a probe, and a freshness limit is at least a minute" {
  farm = each(
    `{"bins": [{"name": "north", "grain": "corn", "probes": 0}]}`,
    `{"bins": [{"name": "north", "grain": "corn", "probes": 1, "fresh_minutes": 0}]}`,
    `{"bins": [{"name": "north", "grain": "corn", "probes": 1}], "weather_fresh_minutes": 0}`,
  )
  expect json.decode_strict<Farm>(farm) fails json.Error { .. }
  expect json.decode_strict<Farm>(farm.replace("0", "1")) succeeds
}
