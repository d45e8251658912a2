// A started fan is kept on for its minimum run, unless that would harm the grain.
import sim
import server/scenarios { consistently, move_clock, wait, write_file }
import /src/main { on_the_farm }
import /src/units { Humidity }
import ./support/loggers { date_of, humidity_at, refresh }
import ./support/machine {
  Steps, command, is_on, last_logged, last_shown, log_lines, nine, restart_advisor, run_end,
  start_advisor, starts_on_60, too_cold, wait_until, would_dry,
}
import ./support/setups {
  Setup, air_at, bin_entry, minimum, north_with, plan, probes, usual_probes,
}

test "a bad minimum run is a bad farm file" with scenarios {
  minutes = each("-1", "121", "2.5", "null", "0", "120")
  is_good = minutes is "0" | "120"
  on_the_farm(north_with([minimum(minutes)]), () => {
    process = start_advisor()
    expect process.exit_code() == if is_good { none } else { some(2) }
    expect process.stderr().contains("min_run_minutes") == not is_good
  })
}

// North has a minimum of 10 minutes.
const ten_minutes = north_with([minimum("10")])

const stays_on_70 = "ON: {would_dry} 1.36 isn't below 1.00, so the fan stays on "
  + "(grain 16.00% at 20.0 C, equilibrium 14.64% at 20.0 C)"

const stops_on_74 = "OFF: {would_dry} 0.59 is below 1.00, so the fan stops "
  + "(grain 16.00% at 20.0 C, equilibrium 15.41% at 20.0 C)"

fn kept_since(time: Str) -> Text {
  "the fan hasn't had its minimum run, so it stays on (started 2027-03-01T{time}Z, minimum 10 min)"
}

test "a started fan is kept on for its minimum, and then stops with no refresh" with scenarios {
  sim.set_max_delay(0ms)
  on_the_farm(ten_minutes, () => {
    process = start_advisor()
    expect process.stdout() == "2027-03-01T09:00:00Z north {starts_on_60}\n"
    humidity_at(2m, 70)
    expect last_shown(process) == stays_on_70
    humidity_at(4m, 74)
    expect last_shown(process) == "ON: {kept_since("09:00:00")}"
    expect last_logged().contains("\"reason\":\"{kept_since("09:00:00")}\"")

    wait_until(10m - 1s)
    expect run_end() == date_of("north") + 15m and log_lines().size == 3
    wait_until(10m + 30s)
    expect last_shown(process) == stops_on_74 and command("north") == "off\n"
  })
}

test "a fan that was kept on goes on inside the dead band after its minimum" with scenarios {
  sim.set_max_delay(0ms)
  on_the_farm(ten_minutes, () => {
    process = start_advisor()
    humidity_at(4m, 74)
    expect last_shown(process) == "ON: {kept_since("09:00:00")}"
    humidity_at(8m, 70)
    expect last_shown(process) == stays_on_70
    expect consistently(3m, () => run_end() is not none)
    humidity_at(12m, 74)
    expect last_shown(process) == stops_on_74
  })
}

test "each start begins a new count, and staying on doesn't" with scenarios {
  sim.set_max_delay(0ms)
  on_the_farm(ten_minutes, () => {
    process = start_advisor()
    humidity_at(5m, 60)
    expect last_shown(process).contains("so the fan stays on")
    humidity_at(10m, 74)
    expect process.stdout().ends_with("T09:10:00Z north {stops_on_74}\n")
    humidity_at(11m, 70)
    expect last_shown(process).starts_with("OFF: {would_dry} 1.36 isn't above 1.50")
    humidity_at(12m, 60)
    expect last_shown(process) == starts_on_60
    humidity_at(14m, 74)
    expect last_shown(process) == "ON: {kept_since("09:12:00")}"
  })
}

test "a minimum is for its own bin alone" with scenarios {
  sim.set_max_delay(0ms)
  south: List<Text> = each([], [minimum("0")], [minimum("4")])
  setup = Setup { bins: [bin_entry("north", [minimum("10")]), bin_entry("south", south)] }
  on_the_farm(setup, () => {
    process = start_advisor()
    expect is_on("north") and is_on("south")
    humidity_at(4m, 74)
    expect last_shown(process) == "ON: {kept_since("09:00:00")}"
    expect process.stdout().ends_with(" south {stops_on_74}\n")
  })
}

test "a fan that's running when the advisor starts has had its minimum" with scenarios {
  sim.set_max_delay(0ms)
  on_the_farm(ten_minutes, () => {
    first = start_advisor()
    wait_until(2m)
    second = restart_advisor(first)
    expect is_on("north") and last_shown(second).contains("so the fan stays on")
    humidity_at(4m, 74)
    expect last_shown(second) == stops_on_74
  })
}

test "a bin with a plan is kept on too" with scenarios {
  sim.set_max_delay(0ms)
  on_the_farm(north_with([minimum("10"), plan(`{"moisture_pct": 15}`)]), () => {
    process = start_advisor()
    humidity_at(4m, 74)
    expect last_shown(process) == "ON (drying): {kept_since("09:00:00")}"
  })
}

test "a minimum keeps no fan on against the rules that must always hold" with scenarios {
  sim.set_max_delay(0ms)
  (name, contents, shown) = each(
    ("weather", air_at(20, 80), "OFF (drying): the air would wet the grain"),
    // The cooling brings this margin up to 0.76.
    ("weather", air_at(15, 75.5), "OFF (drying): the air would wet the grain"),
    ("north", probes([15.41, 15.41]), "OFF (drying): the air would neither dry nor"),
    ("north", probes([16, 16], at: [20, 15]), "OFF (drying): water would condense on the grain"),
    ("weather", air_at(-5.1, 50), "OFF (drying): {too_cold} stops"),
    ("north", "moisture_pct,temp_c\n", "ON (drying): the probe file can't be used"),
  )
  on_the_farm(north_with([minimum("10"), plan(`{"moisture_pct": 15}`)]), () => {
    process = start_advisor()
    humidity_at(1m, 74)
    refresh(name, contents)
    expect last_shown(process).starts_with(shown)
    wait(1m)
    expect run_end() is none

    // Nor does what's left of the minimum start it again.
    humidity_at(4m, 74)
    refresh("north", usual_probes)
    expect last_shown(process).starts_with("OFF (drying): {would_dry} 0.59 isn't above 1.50")
  })
}

test "a fan that's kept on stops when a file goes stale" with scenarios {
  sim.set_max_delay(0ms)
  on_the_farm(north_with([minimum("120")]), () => {
    process = start_advisor()
    humidity_at(4m, 74)
    expect last_shown(process).ends_with("minimum 120 min)") and run_end() == date_of("north") + 15m
    wait_until(15m + 31s)
    expect last_shown(process).starts_with("OFF: the probe file is stale")
  })
}

test "putting the clock back doesn't lengthen a minimum" with scenarios {
  sim.set_max_delay(0ms)
  on_the_farm(ten_minutes, () => {
    process = start_advisor()
    humidity_at(1m, 74)
    wait_until(9m)
    move_clock(-5m)  // The files aren't then dated in the future.
    wait(59s)
    expect last_shown(process) == "ON: {kept_since("09:00:00")}"
    wait(32s)
    expect last_shown(process) == stops_on_74
  })
}

// What can happen to two bins that have different minimums.
type RunEvent =
  | air_written(Dampness)
  | air_torn_and_mended
  | north_chilled_and_warmed
  | time_passes(steps: Steps)
  | north_command_damaged
  | advisor_killed

type RunEvents = List<RunEvent> where it.size <= 16

table Dampness   | humidity: Humidity {
  above_band     | 60
  inside_band    | 70
  below_band     | 74
  wets_the_grain | 80
}

// The rules under "A minimum run" in README.md, written without the program's code.
type RunModel { minimum: Duration, is_running: Bool = false, started: Moment? = none }

fn RunModel.decide(edit self, air: Dampness, now: Moment) {
  if not @is_running and air is :above_band { @started = now }
  @is_running = match air {
    :above_band => true
    :inside_band => @is_running
    :below_band => @is_running and @started is some(time) and now < time + @minimum
    :wets_the_grain => false
  }
}

test "whatever happens, each fan has the minimum run that a plain model says" (events: RunEvents)
    with scenarios {
  sim.set_max_delay(0ms)
  setup = Setup { bins: [bin_entry("north", [minimum("2")]), bin_entry("south", [minimum("1")])] }
  on_the_farm(setup, () => {
    var north = RunModel { minimum: 2m }, south = RunModel { minimum: 1m }
    var air = Dampness.above_band, elapsed = 0s
    north.decide(air, nine)
    south.decide(air, nine)
    var process = start_advisor()
    for event in events {
      elapsed += 7s * if event is :time_passes(steps) { steps } else { 1 }
      wait_until(elapsed)
      match event {
        :air_written(dampness) => air = dampness
        :air_torn_and_mended => refresh("weather", "temp_c,hum")
        :north_chilled_and_warmed => {
          refresh("north", probes([16, 16], at: [20, 5]))
          north.is_running = false
        }
        :time_passes(_) => {}
        :north_command_damaged => {
          write_file("commands/north.fan", "on")
          north.is_running = false
        }
        :advisor_killed => {
          process = restart_advisor(process)
          (north.started, south.started) = (none, none)
        }
      }

      // The new air comes first, so that every reading from here on goes by it.
      wait_until(elapsed + 3s)
      write_file("readings/weather.csv", air_at(20, air.humidity))
      for bin in ["north", "south"] { write_file("readings/{bin}.csv", usual_probes) }

      north.decide(air, nine + elapsed + 3s)
      south.decide(air, nine + elapsed + 3s)
      wait(1s)
      expect is_on("north") == north.is_running and is_on("south") == south.is_running
    }
  })
}
