import ./readings { Probe }
import ./units { Celsius, Humidity, Moisture }

const noon = Moment.from_seconds(1_799_323_200)
const seen_at_noon = Seen { first: noon }
const north = Bin { name: "north", grain: :corn, probes: 1, fresh_minutes: 10 }
const one_bin = Farm { bins: [north], weather_fresh_minutes: 20 }
const running = Command.on(noon + 5m)

// Corn at 16% and 15 C. In air at 15 C, its margin is 2.65 at 60% humidity, 1.24 at 68% and 0.86 at
// 70%.
fn cable_aged(age: Duration) -> Found<Cable> {
  :parsed([Probe { moisture: 16, temperature: 15 }], noon - age, seen_at_noon)
}

fn air_aged(age: Duration, humidity: Humidity = 60) -> Found<Air> {
  :parsed(Air { temperature: 15, humidity }, noon - age, seen_at_noon)
}

fn at_noon(cable: Found<Cable>, air: Found<Air>, previous: Command) -> Decision {
  decide(one_bin, north, Readings { cable, air }, previous, noon)
}

test "the fan follows the humidity, but doesn't switch inside the dead band" {
  var command = Command.off, runs = List<Bool>()
  for humidity in [68, 60, 68, 70, 68, 60] {
    command = at_noon(cable_aged(0s), air_aged(0s, Humidity(humidity)), command).command
    runs.push(command.runs_at(noon))
  }

  expect runs == [false, true, true, false, false, true]
}

// The dew point is 7.3 C.
fn cold_cable(coldest: Celsius, age: Duration = 0s) -> Found<Cable> {
  probes: Cable = [
    Probe { moisture: 16, temperature: 15 },
    Probe { moisture: 16, temperature: coldest },
  ]
  :parsed(probes, noon - age, seen_at_noon)
}

test "a run that has ended isn't taken up again near the dew point" {
  expect at_noon(cold_cable(8), air_aged(0s), :on(noon)).command == :on(noon + 10m)
  expect at_noon(cold_cable(8), air_aged(0s), :on(noon - 1us)).reason is :near_dew_point(_)
}

test "bad readings come before the dew point" {
  expect at_noon(cold_cable(0, age: 11m), air_aged(0s), running).reason is :stale(:probes, _)
  expect at_noon(cold_cable(0), air_aged(-2m), running).reason is :future_dated(:weather, _)
}

test "saturated air condenses only on grain that's colder than it is" {
  expect at_noon(cold_cable(15), air_aged(0s, 100), running).reason is :judged(_, :stops)
  expect at_noon(cold_cable(14.9), air_aged(0s, 100), running).reason is :condensing(_, true)
}

test "a fan whose command has ended counts as off" {
  expect at_noon(cable_aged(0s), air_aged(0s, 68), :on(noon - 1s)).command == :off
}

test "a run ends when the first of its files goes stale" {
  expect at_noon(cable_aged(3m), air_aged(0s), :off).command == :on(noon + 7m)
  expect at_noon(cable_aged(3m), air_aged(18m), :off).command == :on(noon + 2m)
  expect at_noon(cable_aged(10m), air_aged(20m), :off).command == :on(noon)
}

test "a stale file means off" {
  previous = each(Command.off, running)
  old_probes = at_noon(cable_aged(601s), air_aged(0s), previous)
  expect old_probes.command == :off and old_probes.reason == :stale(:probes, noon - 601s)
  old_weather = at_noon(:unreadable("torn"), air_aged(21m), previous)
  expect old_weather.command == :off and old_weather.reason == :stale(:weather, noon - 21m)
}

test "a file that's dated over a minute ahead means off" {
  expect at_noon(cable_aged(-1m), air_aged(0s), :off).command == :on(noon + 11m)
  decision = at_noon(cable_aged(-61s), air_aged(0s), running)
  expect decision.command == :off and decision.reason == :future_dated(:probes, noon + 61s)
}

test "a file that was first seen over a minute before its date means off" {
  :parsed(cable, modified, _) = cable_aged(0s) else panic("it's parsed")
  expect at_noon(:parsed(cable, modified, Seen { first: noon - 60s }), air_aged(0s), :off).command
    == :on(noon + 10m)
  decision = at_noon(:parsed(cable, modified, Seen { first: noon - 61s }), air_aged(0s), running)
  expect decision.command == :off and decision.reason == :future_dated(:probes, noon)
}

test "an unreadable file starts no fan, and leaves a running one a minute" {
  readings = each(
    Readings { cable: :unreadable("torn"), air: air_aged(0s) },
    Readings { cable: cable_aged(0s), air: :unreadable("torn") },
  )
  expect decide(one_bin, north, readings, :off, noon).command == :off

  last_minute = decide(one_bin, north, readings, running, noon).command
  expect last_minute == :on(noon + 1m)
  expect decide(one_bin, north, readings, last_minute, noon + 50s).command == last_minute
  expect decide(one_bin, north, readings, last_minute, noon + 61s).command == :off
}

// Decides on a running fan that has a minimum of 10 minutes, by default on a margin of 0.86.
fn in_run(
  run: Run,
  probe: Probe = Probe { moisture: 16, temperature: 15 },
  air: Air = Air { temperature: 15, humidity: 70 },
  plan: Plan? = none,
) -> Decision {
  readings = Readings {
    cable: :parsed([probe], noon, seen_at_noon),
    air: :parsed(air, noon, seen_at_noon),
  }

  decide(one_bin, Bin { ..north, plan, min_run_minutes: 10 }, readings, running, noon, run: run)
}

const just_started = Run { started: noon, length: 0s }

test "a minimum is over as soon as either clock says so" {
  (by_wall, length) = (each(-1h, 10m - 1us, 10m), each(0s, 10m - 1us, 10m))
  expect in_run(Run { started: noon - by_wall, length }).command
    == if by_wall == 10m or length == 10m { :off } else { :on(noon + 10m) }
}

test "a minimum keeps a fan on for the least drying, or the least cooling without wetting" {
  (moisture, temperature, is_kept_on) = each(
    (Moisture(15.15), Celsius(14), true),
    (Moisture(15.14), Celsius(15.1), true),
    (Moisture(15.14), Celsius(15), false),
    (Moisture(15.13), Celsius(30), false),
  )
  decision = in_run(just_started, Probe { moisture, temperature })
  expect (decision.reason is :kept_on(_, _)) == is_kept_on
  expect decision.command.runs_at(noon) == is_kept_on
}

test "a plan holds back a fan that only its minimum would keep on" {
  (plan, hold) = each(
    (Plan { target: 14, cool_to: 20, min_air: 15.1 }, Hold.air_too_cold(15, 15.1)),
    (Plan { target: 16, cool_to: 16.9 }, Hold.grain_cool_enough(16.9, 16.9)),
    (Plan { target: 16 }, Hold.air_too_warm(16.9, 15)),
  )
  probe = Probe { moisture: 15.2, temperature: 16.9 }
  expect in_run(just_started, probe).reason is :kept_on(_, _)
  decision = in_run(just_started, probe, plan: plan)
  expect decision.command == :off and decision.reason == :held_back(hold, true)
}

test "a storing bin's fan is kept on while its plan allows" {
  probe = Probe { moisture: 15.2, temperature: 17 }
  decision = in_run(just_started, probe, plan: Plan { target: 16 })
  expect decision.stage == :storing and decision.reason is :kept_on(_, _)
}
