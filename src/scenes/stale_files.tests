// A file that's older than its limit runs no fan, wherever the clock is set afterward.
import sim
import server/scenarios { consistently, move_clock, wait, write_file }
import /src/main { on_the_farm }
import ./support/loggers { Shuffle, date_of, refresh, refresh_now, set_date, shuffle }
import ./support/machine {
  command, is_on, last_shown, log_lines, nine, run_end, start_advisor, starts_on_60, wait_until,
}
import ./support/setups {
  air_at, dry_air, file_and_other, fresh_for, limited_to_a_minute, north_probes, two_bins,
  usual_probes,
}

test "a fan stops when its logger goes quiet, and starts when it's back" with scenarios {
  on_the_farm(two_bins, () => {
    process = start_advisor()
    wait(14m)
    refresh("weather", dry_air)
    expect is_on("north")
    wait(90s)
    expect command("north") == "off\n"
    expect process.stdout().contains("north OFF: the probe file is stale")
    expect process.stdout().contains("south OFF: the probe file is stale")
    refresh("north", north_probes)
    expect is_on("north")
  })
}

test "a fan is told to stop within 2 s of a file's going stale, with nothing touched"
    with scenarios {
  sim.set_max_delay(0ms)
  on_the_farm(limited_to_a_minute("north"), () => {
    set_date("north", nine - 10s)
    process = start_advisor()
    expect is_on("north")
    wait(nine + 52s - Clock.now())
    expect command("north") == "off\n"
    expect last_shown(process) == "OFF: the probe file is stale (last written 2027-03-01T08:59:50Z)"
  })
}

test "the farm's own freshness limits are obeyed" with scenarios {
  sim.set_max_delay(0ms)  // The command has an exact time in it.
  (probe_limit, weather_limit) = each((2, 60), (60, 2), (40, 60), (60, 40))
  on_the_farm(fresh_for(probe_limit, weather_limit), () => {
    _ = start_advisor()
    expect run_end()
      == min(date_of("north") + probe_limit * 1m, date_of("weather") + weather_limit * 1m)
  })
}

test "each file is found stale by its own limit" with scenarios {
  (limited, aged) = (each("north", "weather"), each("north", "weather"))
  on_the_farm(limited_to_a_minute(limited), () => {
    set_date(aged, Clock.now() - 65s)
    _ = start_advisor()
    move_clock(-40s)
    wait(31s)
    expect is_on("north") == (aged != limited)
  })
}

test "a freshness limit that outlasts the calendar still has a dead band" with scenarios {
  on_the_farm(fresh_for(9_999_999_999, 9_999_999_999), () => {
    _ = start_advisor()
    refresh("weather", air_at(20, 70))
    wait(2m)
    expect command("north") == "on until 9999-12-31T23:59:59.999999Z\n" and log_lines().size == 2
  })
}

test "other files' changes don't put off the check for stale readings" with scenarios {
  on_the_farm(two_bins, () => {
    _ = start_advisor()
    for _ in 0..94 {
      write_file("readings/logger.txt", "alive\n")
      wait(10s)
    }

    expect command("north") == "off\n"
  })
}

test "files that were found stale start no fan after the clock is put back" with scenarios {
  (first, second, still_stale) =
    each(("north", "weather", "weather"), ("weather", "north", "probe"))
  on_the_farm(two_bins, () => {
    for name in [first, second] { set_date(name, Clock.now() - 1h) }
    process = start_advisor()
    expect last_shown(process).starts_with("OFF: the probe file is stale")
    move_clock(-1h + 30s)
    refresh_now(first)
    expect command("north") == "off\n"
    expect last_shown(process).starts_with("OFF: the {still_stale} file is stale")
    refresh_now(second)
    expect is_on("north")
  })
}

test "a fan that stopped on a stale file stays off after the clock is put back" with scenarios {
  sim.set_max_delay(0ms)
  put_back_at = each(3m, 62s)
  on_the_farm(limited_to_a_minute("north"), () => {
    process = start_advisor()
    expect run_end() == nine + 1m
    wait_until(put_back_at)
    move_clock(-put_back_at)
    refresh_now("weather")
    expect command("north") == "off\n"
    expect last_shown(process).starts_with("OFF: the probe file is stale")
  })
}

test "a clock that's put forward and back leaves each file stale until it's refreshed"
    with scenarios {
  sim.set_max_delay(0ms)
  on_the_farm(() => {
    process = start_advisor()
    expect is_on("north")
    wait_until(10s)
    move_clock(1h)
    wait(5s)
    expect command("north") == "off\n" and last_shown(process).contains("the probe file is stale")

    move_clock(-1h)
    expect consistently(1m, () => command("north") == "off\n")
    refresh("north", usual_probes)
    expect last_shown(process).starts_with("OFF: the weather file is stale")
    refresh("weather", air_at(20, 60))
    expect is_on("north") and last_shown(process) == starts_on_60
  })
}

test "a second file that goes stale adds no line, and nor does putting the clock back"
    with scenarios {
  sim.set_max_delay(0ms)
  on_the_farm(limited_to_a_minute("north"), () => {
    process = start_advisor()
    wait_until(2m)
    before = (process.stdout(), log_lines())
    wait_until(20m)
    move_clock(-30m)
    wait(1m)
    expect (process.stdout(), log_lines()) == before
  })
}

type Quarters = Int where 0 <= it <= 6

type StaleEvent =
  | shuffled(Shuffle)
  | clock_set(Quarters)  // It's set to this many quarters of an hour after the file's date.
  | other_file_broken

type StaleEvents = List<StaleEvent> where it.size <= 6

// The other file is kept fresh, so it's never what holds the fan off.
test "wherever the clock is set, a file that was found stale runs no fan until it's written again" (
  is_weather: Bool,
  is_other_stale_too: Bool,
  events: StaleEvents,
) with scenarios {
  sim.set_max_delay(0ms)
  (name, other) = file_and_other(is_weather)
  date = nine - 1h + 1us
  on_the_farm(two_bins, () => {
    set_date(name, date)
    if is_other_stale_too { set_date(other, date) }
    process = start_advisor()
    for event in events {
      match event {
        :shuffled(change) => {
          _ = shuffle(name, date, change, true)
          _ = shuffle(name, date, :renamed_back, false)
        }
        :clock_set(quarters) => move_clock(date + quarters * 15m + 1s - Clock.now())
        :other_file_broken => refresh(other, "temp_c,")
      }

      refresh_now(other)
      wait(5s)
      expect command("north") == "off\n" and last_shown(process).contains("file is stale")
    }

    for each_name in [name, other] { refresh_now(each_name) }
    expect is_on("north")
  })
}
