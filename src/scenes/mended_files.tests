// A fan keeps running if its files are mended or refreshed 10 s before its command ends.
import io
import sim
import server/scenarios { HostProcess, becomes_true, remove_file, wait, write_file }
import /src/main { on_the_farm }
import ./support/loggers {
  Breakage, Delivery, break_file, deliver, humidity_at, point_link, refresh, rewrite,
  with_open_file,
}
import ./support/machine {
  Offset, change_disk, expect_unbroken_run, last_shown, mend_it, run_end, start_advisor,
  wait_offset, wait_until, with_log_locked,
}
import ./support/setups {
  air_at, file_and_other, limited_to_a_minute, minimum, north_with, usual_probes,
}

test "a fan keeps its minimum run though the readings folder is away for 35 s" with scenarios {
  sim.set_max_delay(0ms)
  on_the_farm(north_with([minimum("30")]), () => {
    process = start_advisor()
    humidity_at(5s, 74)
    wait_until(10s)
    change_disk(() => io.rename("readings", "away"))
    wait_until(45s)
    change_disk(() => io.rename("away", "readings"))
    refresh("north", usual_probes)
    refresh("weather", air_at(20, 74))
    wait_until(2m)
    expect_unbroken_run(process)
    expect last_shown(process).contains("started 2027-03-01T09:00:00Z, minimum 30 min")
  })
}

test "a fan stays on if its probe file is finished after 45 s, and left open" with scenarios {
  sim.set_max_delay(0ms)
  on_the_farm(() => {
    process = start_advisor()
    wait_until(5s)
    with_open_file("readings/north.csv", file => {
      rewrite(file, usual_probes[..16])
      refresh("weather", air_at(20, 70))
      wait_until(50s)
      file.write_at(16, usual_probes[16..])
      wait_until(2m)
      expect_unbroken_run(process)
    })
  })
}

test "a fan stays on if its probe file is put back after 45 s, as a link" with scenarios {
  sim.set_max_delay(0ms)
  on_the_farm(() => {
    write_file("readings/n.dat", usual_probes)
    process = start_advisor()
    wait_until(5s)
    remove_file("readings/north.csv")
    refresh("weather", air_at(20, 70))
    wait_until(50s)
    point_link("readings/north.csv", "n.dat")
    wait_until(2m)
    expect_unbroken_run(process)
  })
}

test "a fan stays on if its probe file is refreshed 20 s before its limit, and never closed"
    with scenarios {
  sim.set_max_delay(0ms)
  is_linked = each(false, true)
  on_the_farm(limited_to_a_minute("north"), () => {
    for name in ["north.csv", "n.dat"] { write_file("readings/{name}", usual_probes) }
    if is_linked { point_link("readings/north.csv", "n.dat") }
    process = start_advisor()
    refresh("weather", air_at(20, 70))
    with_open_file(if is_linked { "readings/n.dat" } else { "readings/north.csv" }, file => {
      for number in 1..=7 {
        wait_until(number * 40s)
        file.write_at(0, usual_probes)
      }

      wait_until(5m)
      expect_unbroken_run(process)
    })
  })
}

test "a fan stays on if the log is briefly locked just as its file is mended" with scenarios {
  sim.set_max_delay(0ms)
  on_the_farm(() => {
    process = start_advisor()
    humidity_at(1s, 70)
    refresh("north", "temp_c,")
    wait_until(50s)
    with_log_locked(() => {
      write_file("readings/north.csv", usual_probes)
      wait(5s)
    })

    wait_until(2m)
    expect_unbroken_run(process)
  })
}

// Only its minimum keeps a fan running on these.
fn low_margin_file(name: Str) -> Text {
  if name == "weather" { air_at(20, 74) } else { usual_probes }
}

type TimeLeft = Int where 10 <= it <= 20

// With no breakage, the file is refreshed as it nears its limit.
test "however a file is mended 10 s before a command ends, the fan keeps its run and its count" (
  is_weather: Bool,
  breakage: Breakage?,
  mending: Delivery,
  offset: Offset,
  seconds_left: TimeLeft,
) with scenarios {
  sim.set_max_delay(0ms)
  (name, other) = file_and_other(is_weather)
  settings = [minimum("30")]
  setup = if breakage is none { limited_to_a_minute(name, settings) } else { north_with(settings) }
  on_the_farm(setup, () => {
    process = start_advisor()
    refresh("weather", air_at(20, 74))
    wait_offset(offset)
    refresh(other, low_margin_file(other))
    if breakage is some(how) {
      break_file(how, name, () => {
        expect becomes_true(31s, () => last_shown(process).contains(mend_it))
        expect_mended_in_time(process, name, how, mending, seconds_left * 1s)
      })
    } else {
      expect_mended_in_time(process, name, none, mending, seconds_left * 1s)
    }
  })
}

fn expect_mended_in_time(
  process: HostProcess,
  name: Str,
  breakage: Breakage?,
  mending: Delivery,
  time_left: Duration,
) {
  end = run_end() else panic("the fan is running")
  wait(end - time_left - Clock.now())
  change_disk(() => {
    if breakage is some(:folder_away) { io.rename("away", "readings") }
    if breakage is some(:made_a_folder) { io.remove("readings/{name}.csv") }
  })

  deliver(mending, name, low_margin_file(name), "mended", () => {
    wait(time_left + 1s)
    expect_unbroken_run(process)
    expect last_shown(process).contains("started 2027-03-01T09:00:00Z, minimum 30 min")
  })
}
