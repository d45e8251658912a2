import ./at_noon { damp_corn, decided, file_with, noon, north, running }
import ./readings { Probe }
import ./units { Celsius, Humidity, Moisture }

// The two limits differ, so that one can't be taken for the other.
const one_bin = Farm { bins: [Bin { ..north, fresh_minutes: 10 }], weather_fresh_minutes: 20 }

fn cable_aged(age: Duration) -> Found<Cable> { file_with([damp_corn], noon - age) }

fn air_aged(age: Duration, humidity: Humidity = 60) -> Found<Air> {
  file_with(Air { temperature: 15, humidity }, noon - age)
}

fn decide_on(
  cable: Found<Cable>,
  air: Found<Air>,
  previous: Command,
  now: Moment = noon,
) -> Decision {
  decided(cable, air, previous, now, one_bin)
}

test "the fan follows the humidity, but doesn't switch inside the dead band" {
  var command = Command.off, runs = List<Bool>()
  for humidity in [68, 60, 68, 70, 68, 60] {
    command = decide_on(cable_aged(0s), air_aged(0s, Humidity(humidity)), command).command
    runs.push(command.runs_at(noon))
  }

  expect runs == [false, true, true, false, false, true]
}

// The dew point is 7.3 C.
fn cold_cable(coldest: Celsius, age: Duration = 0s) -> Found<Cable> {
  file_with([damp_corn, Probe { ..damp_corn, temperature: coldest }], noon - age)
}

test "a run that has ended isn't taken up again near the dew point" {
  expect decide_on(cold_cable(8), air_aged(0s), :on(noon)).command == :on(noon + 10m)
  expect decide_on(cold_cable(8), air_aged(0s), :on(noon - 1us)).reason is :near_dew_point(_)
}

test "bad readings come before the dew point" {
  expect decide_on(cold_cable(0, age: 11m), air_aged(0s), running).reason
    is :bad_file(:probes, :stale(_))
  expect decide_on(cold_cable(0), air_aged(-2m), running).reason
    is :bad_file(:weather, :future_dated(_))
}

test "saturated air condenses only on grain that's colder than it is" {
  expect decide_on(cold_cable(15), air_aged(0s, 100), running).reason is :judged(_, :stops)
  expect decide_on(cold_cable(14.9), air_aged(0s, 100), running).reason is :condensing(_, true)
}

test "a fan whose command has ended counts as off" {
  expect decide_on(cable_aged(0s), air_aged(0s, 68), :on(noon - 1s)).command == :off
}

test "a run ends when the first of its files goes stale" {
  expect decide_on(cable_aged(3m), air_aged(0s), :off).command == :on(noon + 7m)
  expect decide_on(cable_aged(3m), air_aged(18m), :off).command == :on(noon + 2m)
  expect decide_on(cable_aged(10m), air_aged(20m), :off).command == :on(noon)
}

test "a stale file means off" {
  previous = each(Command.off, running)
  old_probes = decide_on(cable_aged(601s), air_aged(0s), previous)
  expect old_probes.command == :off and old_probes.reason == :bad_file(:probes, :stale(noon - 601s))
  old_weather = decide_on(:unreadable("torn"), air_aged(21m), previous)
  expect old_weather.command == :off
    and old_weather.reason == :bad_file(:weather, :stale(noon - 21m))
}

test "a file that's dated over a minute ahead means off" {
  expect decide_on(cable_aged(-1m), air_aged(0s), :off).command == :on(noon + 11m)
  decision = decide_on(cable_aged(-61s), air_aged(0s), running)
  expect decision.command == :off
    and decision.reason == :bad_file(:probes, :future_dated(noon + 61s))
}

test "a file that was first seen over a minute before its date means off" {
  expect decide_on(file_with([damp_corn], earliest: noon - 60s), air_aged(0s), :off).command
    == :on(noon + 10m)
  decision = decide_on(file_with([damp_corn], earliest: noon - 61s), air_aged(0s), running)
  expect decision.command == :off and decision.reason == :bad_file(:probes, :future_dated(noon))
}

test "an unreadable file starts no fan, and leaves a running one a minute" {
  (cable, air) = each(
    (Found<Cable>.unreadable("torn"), air_aged(0s)),
    (cable_aged(0s), Found<Air>.unreadable("torn")),
  )
  expect decide_on(cable, air, :off).command == :off

  last_minute = decide_on(cable, air, running).command
  expect last_minute == :on(noon + 1m)
  expect decide_on(cable, air, last_minute, noon + 50s).command == last_minute
  expect decide_on(cable, air, last_minute, noon + 61s).command == :off
}

// Decides on a running fan that has a minimum of 10 minutes, by default on a margin of 0.86.
fn in_run(
  run: Run,
  probe: Probe = damp_corn,
  air: Air = Air { temperature: 15, humidity: 70 },
  plan: Plan? = none,
) -> Decision {
  bin = Bin { ..one_bin.bins[0], plan, min_run_minutes: 10 }
  decide(
    one_bin,
    bin,
    Readings { cable: file_with([probe]), air: file_with(air) },
    running,
    noon,
    run: run,
  )
}

const just_started = Run { started: noon, length: 0s }

test "a minimum is over as soon as either clock says so" {
  (by_wall, length) = (each(-1h, 10m - 1us, 10m), each(0s, 10m - 1us, 10m))
  expect in_run(Run { started: noon - by_wall, length }).command
    == if by_wall == 10m or length == 10m { :off } else { :on(noon + 10m) }
}

test "a minimum keeps a fan on for the least drying, or the least cooling without wetting" {
  (moisture, temperature, is_kept_on) = each(
    (Moisture(15.15), Celsius(14), true),
    (Moisture(15.14), Celsius(15.1), true),
    (Moisture(15.14), Celsius(15), false),
    (Moisture(15.13), Celsius(30), false),
  )
  decision = in_run(just_started, Probe { moisture, temperature })
  expect (decision.reason is :kept_on(_, _)) == is_kept_on
  expect decision.command.runs_at(noon) == is_kept_on
}

test "a plan holds back a fan that only its minimum would keep on" {
  (plan, hold) = each(
    (Plan { target: 14, cool_to: 20, min_air: 15.1 }, Hold.air_too_cold(15, 15.1)),
    (Plan { target: 16, cool_to: 16.9 }, Hold.grain_cool_enough(16.9, 16.9)),
    (Plan { target: 16 }, Hold.air_too_warm(16.9, 15)),
  )
  probe = Probe { moisture: 15.2, temperature: 16.9 }
  expect in_run(just_started, probe).reason is :kept_on(_, _)
  decision = in_run(just_started, probe, plan: plan)
  expect decision.command == :off and decision.reason == :held_back(hold, true)
}

test "a storing bin's fan is kept on while its plan allows" {
  probe = Probe { moisture: 15.2, temperature: 17 }
  decision = in_run(just_started, probe, plan: Plan { target: 16 })
  expect decision.stage == :storing and decision.reason is :kept_on(_, _)
}
