// A file that's dated in the future is refused until it's written again.
import file_details
import io
import sim
import server/scenarios { HostProcess, move_clock, wait, write_file }
import /src/main { on_the_farm }
import ./support/loggers { Shuffle, date_of, refresh, set_date, shuffle }
import ./support/machine {
  Pause, change_disk, command, is_on, kill_advisor, last_shown, lose_commands_folder, nine,
  restart_advisor, run_end, start_advisor, wait_until,
}
import ./support/setups {
  air_at, dry_air, file_and_other, good_file, limited_to_a_minute, north_probes, probes, two_bins,
  usual_probes,
}

test "a dead logger's file starts no fan once the clock catches up with its date" with scenarios {
  on_the_farm(two_bins, () => {
    set_date("north", Clock.now() + 1h)
    _ = start_advisor()
    for _ in 0..16 {
      refresh("weather", dry_air)
      wait(5m)
      expect command("north") == "off\n"
    }

    refresh("north", north_probes)
    expect is_on("north")
  })
}

test "a dead logger's file starts no fan after this machine's clock is put back" with scenarios {
  on_the_farm(two_bins, () => {
    _ = start_advisor()
    move_clock(-1h)
    for _ in 0..16 {
      write_file("readings/weather.csv", dry_air)
      set_date("weather", Clock.now())
      wait(5m)
      expect command("north") == "off\n"
    }
  })
}

test "a probe file's date is the reason, though the weather is stale too" with scenarios {
  on_the_farm(() => {
    set_date("north", nine + 1h)
    set_date("weather", nine - 1h)
    expect last_shown(start_advisor()).starts_with("OFF: the probe file is dated in the future")
  })
}

test "a file that was dated in the future is still refused after a restart" with scenarios {
  (name, contents) = each(("north", usual_probes), ("weather", air_at(20, 60)))
  on_the_farm(limited_to_a_minute(name), () => {
    set_date(name, Clock.now() + 3m)
    first = start_advisor()
    expect last_shown(first).contains("is dated in the future")
    wait(150s)
    second = restart_advisor(first)
    expect command("north") == "off\n" and last_shown(second).contains("dated in the future")
    refresh(name, contents)
    expect is_on("north")
  })
}

test "a refusal that can't be saved holds up no command, and is saved once it can be"
    with scenarios {
  on_the_farm(() => {
    first = start_advisor()
    change_disk(() => io.make_folders("commands/.north.csv.refused"))
    write_file("readings/north.csv", probes([16, 16]))
    set_date("north", Clock.now() + 3m)
    wait(1s)
    expect command("north") == "off\n"
    expect first.stderr().contains("a refused file's date wasn't saved")

    change_disk(() => io.remove("commands/.north.csv.refused"))
    wait(150s)
    kill_advisor(first)
    change_disk(() => file_details.chmod("readings/north.csv", 0o640))
    expect last_shown(start_advisor()).starts_with("OFF: the probe file is dated in the future")
  })
}

test "a refused file that gets new readings under the same date is judged afresh" with scenarios {
  (is_restarted, are_new) = (each(true, false), each(true, false))
  on_the_farm(() => {
    set_date("north", Clock.now() + 3m)
    date = date_of("north")
    process = start_advisor()
    wait(3m)
    if is_restarted { kill_advisor(process) }
    write_file("readings/north.csv", probes([16, 16], at: [20, if are_new { 21 } else { 20 }]))
    set_date("north", date)
    if is_restarted { _ = start_advisor() } else { wait(1s) }
    expect date_of("north") == date and is_on("north") == are_new
  })
}

const refused_line = "OFF: the probe file is dated in the future (2027-03-01T09:03:00Z)"

// Starts the advisor on a probe file that it refuses, for a date 3 minutes ahead.
fn start_refusing() -> HostProcess {
  set_date("north", nine + 3m)
  process = start_advisor()
  expect last_shown(process) == refused_line
  process
}

test "a second copy of a refused file is refused once its date is put back" with scenarios {
  sim.set_max_delay(0ms)
  on_the_farm(limited_to_a_minute("north"), () => {
    first = start_refusing()
    wait_until(125s)
    write_file("readings/north.csv", usual_probes)
    wait(200ms)
    set_date("north", nine + 3m)
    wait_until(131s)
    expect command("north") == "off\n" and last_shown(first) == refused_line

    wait_until(150s)
    second = restart_advisor(first)
    expect command("north") == "off\n" and last_shown(second) == refused_line

    wait_until(210s)
    refresh("north", usual_probes)
    expect is_on("north")
  })
}

test "a refused file that's renamed away and back starts no fan" with scenarios {
  sim.set_max_delay(0ms)
  is_restarted = each(false, true)
  on_the_farm(limited_to_a_minute("north"), () => {
    first = start_refusing()
    wait_until(125s)
    change_disk(() => {
      io.rename("readings/north.csv", "refused")
      io.save("readings/north.csv", probes([12, 12]))
    })

    wait_until(127s)
    expect last_shown(first).contains("the margin of -0.90")
    last = if is_restarted { restart_advisor(first) } else { first }
    wait_until(130s)
    change_disk(() => io.rename("refused", "readings/north.csv"))
    wait_until(136s)
    expect last_shown(last) == refused_line
    wait_until(5m)
    expect not first.stdout().contains("north ON") and not last.stdout().contains("north ON")
  })
}

// What a logger with a wrong clock can do. Its file may also be out of reach for a while.
type ClockEvent =
  | written(Lead)
  | written_while_stopped(Lead, Pause)
  | hidden(Pause)
  | time_passes(Pause)
  | restarted(Pause)

type ClockEvents = List<ClockEvent> where it.size <= 8

table Lead    | length: Duration {
  none_at_all | 0s
  tolerated   | 50s
  slight      | 2m
  large       | 12m
}

// This goes by when the file was really written, and not by its date.
test "whatever a logger's clock says, no fan runs on its old readings" (
  is_weather: Bool,
  events: ClockEvents,
) with scenarios {
  sim.set_max_delay(0ms)
  (suspect, other) = file_and_other(is_weather)
  on_the_farm(two_bins, () => {
    var written = Clock.now(), lead = 0s, process = start_advisor()
    for event in events {
      if event is :written_while_stopped(_, _) | :restarted(_) { kill_advisor(process) }
      match event {
        :written(ahead) | :written_while_stopped(ahead, _) => {
          write_file("readings/{suspect}.csv", good_file(suspect))
          set_date(suspect, Clock.now() + ahead.length)
          (written, lead) = (Clock.now(), ahead.length)
        }
        :hidden(pause) => {
          change_disk(() => io.rename("readings/{suspect}.csv", "hidden"))
          wait(pause.length)
          change_disk(() => io.rename("hidden", "readings/{suspect}.csv"))
        }
        :time_passes(pause) => wait(pause.length)
        :restarted(_) => {}
      }

      if event is :written_while_stopped(_, pause) | :restarted(pause) {
        wait(pause.length)
        process = start_advisor()
      }

      refresh(other, good_file(other))
      if run_end() is some(end) { expect end <= written + 16m }
      if lead < 1m and Clock.now() < written + 14m { expect is_on("north") }
    }
  })
}

// What can happen to a refused file, or around it, short of its being written again.
type Upset = power_cut | mode_changed | moved_and_back | logs_cleared | commands_lost | time_passes
type Upsets = List<Upset> where it.size <= 5

test "whatever happens before a restart, a refused file starts no fan until it's written again" (
  is_weather: Bool,
  is_own_clock_put_back: Bool,
  upsets: Upsets,
) with scenarios {
  sim.set_max_delay(0ms)
  (suspect, other) = file_and_other(is_weather)
  file: Path = "readings/{suspect}.csv"
  on_the_farm(two_bins, () => {
    if is_own_clock_put_back { move_clock(-2m) } else { set_date(suspect, Clock.now() + 2m) }
    set_date(other, Clock.now())
    change_disk(() => io.sync_tree("readings"))
    var process = start_advisor()
    wait(70s)
    for upset in upsets {
      match upset {
        :power_cut => {}
        :mode_changed => change_disk(() => file_details.chmod(file, 0o640))
        :moved_and_back => change_disk(() => {
          io.rename(file, "hidden")
          io.rename("hidden", file)
        })
        :logs_cleared => change_disk(() => io.remove_tree("log"))
        :commands_lost => lose_commands_folder()
        :time_passes => wait(1m)
      }

      process = restart_advisor(process, is_power_cut: upset is :power_cut)
      expect command("north") == "off\n" and last_shown(process).contains("dated in the future")
    }

    write_file("readings/{suspect}.csv", good_file(suspect))
    set_date(suspect, Clock.now())
    wait(1s)
    expect is_on("north")
  })
}

type Mishap = shuffled(Shuffle) | advisor_killed | power_cut | commands_lost
type Mishaps = List<Mishap> where it.size <= 6

test "whatever has stood in a refused file's place, it runs no fan when it's back" (
  is_weather: Bool,
  mishaps: Mishaps,
) with scenarios {
  sim.set_max_delay(0ms)
  name = if is_weather { "weather" } else { "north" }
  date = nine + 70s + 1us
  on_the_farm(two_bins, () => {
    set_date(name, date)
    var process = start_advisor(), is_in_place = true
    wait(15s)  // The date would now pass for a good one.
    for mishap in mishaps + [Mishap.shuffled(:renamed_back)] {
      match mishap {
        :shuffled(change) => is_in_place = shuffle(name, date, change, is_in_place)
        :advisor_killed | :power_cut => {
          change_disk(() => io.sync_tree("readings"))
          process = restart_advisor(process, is_power_cut: mishap is :power_cut)
        }
        :commands_lost => lose_commands_folder()
      }

      if is_in_place {
        expect command("north") == "off\n" and last_shown(process).contains("dated in the future")
      } else if mishap is :shuffled(:stand_in(_, _)) {
        expect is_on("north")
      }
    }
  })
}
