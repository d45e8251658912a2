const north = `{"name": "north", "grain": "hard_wheat", "probes": 4}`

test "only the bins have to be given" {
  expect json.decode_strict<Farm>("\{\"bins\": [{north}]}") == Farm {
    bins: [Bin { name: "north", grain: :hard_wheat, probes: 4, fresh_minutes: 15 }],
    thresholds: Thresholds { on: 1.5, off: 1 },
    weather_fresh_minutes: 15,
  }
}

test "a farm needs bins, each with its own name" {
  bins = each("", "{north}, {north}")
  expect json.decode_strict<Farm>("\{\"bins\": [{bins}]}") fails json.Error { path: "bins", .. }
}

test "a bin's name has to be safe for a file" {
  name = each("", "weather", "../north", ".north", "North", "north bin")
  expect json.decode_strict<Bin>(north.replace("north", name)) fails json.Error { path: "name", .. }
}

test "the thresholds have to leave a dead band above zero" {
  thresholds = each(`{"on": 1, "off": 1}`, `{"on": 0.5}`, `{"off": 0}`, `{"on": 2, "off": -1}`)
  expect json.decode_strict<Farm>(
    "\{\"bins\": [{north}], \"thresholds\": {thresholds}}"
  ) fails json.Error { .. }
}

test "a bin needs a probe, and a freshness limit is at least a minute" {
  farm = each(
    `{"bins": [{"name": "north", "grain": "corn", "probes": 0}]}`,
    `{"bins": [{"name": "north", "grain": "corn", "probes": 1, "fresh_minutes": 0}]}`,
    `{"bins": [{"name": "north", "grain": "corn", "probes": 1}], "weather_fresh_minutes": 0}`,
  )
  expect json.decode_strict<Farm>(farm) fails json.Error { .. }
  expect json.decode_strict<Farm>(farm.replace("0", "1")) succeeds
}

fn plan_from(plan: Str) -> Plan? {
  json.decode_strict<Bin>(north.replace("}", ", \"plan\": {plan}}")).plan
}

test "a plan only needs its target" {
  expect plan_from(`{"moisture_pct": 15}`) == Plan { target: 15, cool_to: 5, min_air: -5 }
}

test "a plan's figures have the ranges and the decimals of the readings" {
  expect plan_from(`{"moisture_pct": 1, "cool_to_c": -44.9, "min_air_c": -45}`)
    == Plan { target: 1, cool_to: -44.9, min_air: -45 }
  expect plan_from(`{"moisture_pct": 50.00, "cool_to_c": 80.0, "min_air_c": 79.9}`)
    == Plan { target: 50, cool_to: 80, min_air: 79.9 }
  expect plan_from(`{"moisture_pct": 14.25}`)?.target == 14.25
}

test "a plan's figure may be in quotes, as a threshold may" {
  expect plan_from(`{"moisture_pct": "15"}`) == Plan { target: 15 }
  farm = json.decode_strict<Farm>("\{\"bins\": [{north}], \"thresholds\": \{\"on\": \"2\"}}")
  expect farm.thresholds.on == 2
}

test "any other plan is refused" {
  plan = each(
    `null`,
    `15`,
    `[15]`,
    `{"moisture_pct": "dry"}`,
    `{"moisture_pct": 0.99}`,
    `{"moisture_pct": 15.001}`,
    `{"moisture_pct": 15, "cool_to_c": 80.1}`,
    `{"moisture_pct": 15, "cool_to_c": null}`,
    `{"moisture_pct": 15, "min_air_c": -45.1}`,
    `{"moisture_pct": 15, "min_air_c": -5.05}`,
    `{"moisture_pct": 15, "min_air_c": 5}`,
    `{"moisture_pct": 15, "cool_to": 4}`,
  )
  expect plan_from(plan) fails json.Error { .. }
}

fn minimum_from(minutes: Str) -> Int {
  json.decode_strict<Bin>(north.replace("}", ", \"min_run_minutes\": {minutes}}")).min_run_minutes
}

test "a minimum run is from 0 to 120 minutes, and 0 unless it's given" {
  minutes = each(0..=120)
  expect minimum_from("{minutes}") == minutes
  expect json.decode_strict<Bin>(north).min_run_minutes == 0
}

test "any other minimum run is refused" {
  minutes = each(`-1`, `121`, `2.5`, `null`, `"30"`, `true`, `[30]`, `99999999999999999999`)
  expect minimum_from(minutes) fails json.Error { path: "min_run_minutes", .. }
}
