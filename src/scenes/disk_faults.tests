// With a disk that's failing, full or slow, or a log that's locked, no command is unlogged or late.
import sim
import server/scenarios { consistently, power_loss, read_file, set_disk_fault, wait, write_file }
import /src/main { on_the_farm }
import ./support/loggers { refresh }
import ./support/machine { Tenths, command, log_lines, run_end, start_advisor, with_log_locked }
import ./support/setups {
  air_at, damp_air, dry_air, marginal_air, minimum, north_probes, north_with, two_bins,
  usual_probes,
}

test "whatever fails, a command is whole and has been logged" with scenarios {
  on_the_farm(two_bins, () => {
    simulate(() => {
      process = start_advisor()
      process.signal(:kill)
      _ = process.wait_for_exit(1m)
    })

    power_loss()

    for bin in ["north", "south"] {
      written = read_file("commands/{bin}.fan") else continue
      expect written.ends_with("\n")
      expect log_lines().any(line => {
        line.contains("\"bin\":\"{bin}\",\"grain\":\"corn\",\"command\":\"{written.trim()}\"")
          and line.ends_with("}")
      })
    }
  })
}

test "with a full disk no command changes, and the advisor catches up afterward" with scenarios {
  on_the_farm(two_bins, () => {
    process = start_advisor()
    first_command = command("north")
    set_disk_fault(:full)
    wait(16m)
    expect command("north") == first_command
    expect process.stderr().contains("the fan's command wasn't updated")

    set_disk_fault(:ok)
    wait(31s)
    expect command("north") == "off\n"
  })
}

test "a fan whose run ends while the log is locked isn't started inside the dead band"
    with scenarios {
  locked_for = each(1s, 5s)
  on_the_farm(two_bins, () => {
    _ = start_advisor()
    wait(10m)
    refresh("north", north_probes)
    end = run_end() else panic("the air is dry")
    wait(end - Clock.now() - 500ms)
    with_log_locked(() => {
      write_file("readings/weather.csv", marginal_air)
      wait(locked_for)
      expect run_end() is none
    })

    expect consistently(1m, () => run_end() is none)
  })
}

test "no fan is started on weather that has turned damp while the log was locked" with scenarios {
  on_the_farm(two_bins, () => {
    refresh("weather", damp_air)
    process = start_advisor()
    with_log_locked(() => {
      refresh("weather", dry_air)
      wait(40s)
      refresh("weather", damp_air)
      wait(40s)
    })

    wait(1m)
    expect not process.stdout().contains("north ON")
    expect not process.stdout().contains("equilibrium 13.35%")  // No bin went by the dry air.
    expect process.stderr().contains("the fan's command wasn't updated")
  })
}

// Writes weather that can only keep the north fan going, just before its run ends. It watches the
// command as a controller would, so it doesn't matter which step is the slow one.
fn expect_no_late_renewal(weather: Str, sync_time: Duration, time_left: Duration) {
  end = run_end() else panic("the air is dry")
  wait(end - Clock.now() - time_left)
  set_disk_fault(:slow(sync_time), optional: true)
  write_file("readings/weather.csv", weather)

  var has_stopped = false
  for _ in 0..200 {
    wait(50ms)
    if run_end() is none { has_stopped = true } else { expect not has_stopped }
  }

  // A renewal takes only a few syncs.
  if time_left > 10 * sync_time { expect not has_stopped }
}

test "however slow the disk is, a fan that has stopped stays off inside the dead band" (
  sync_time: Tenths,
  time_left: Tenths,
) with scenarios {
  sim.set_max_delay(0ms)
  on_the_farm(two_bins, () => {
    _ = start_advisor()
    wait(10m)
    refresh("north", north_probes)
    expect_no_late_renewal(marginal_air, sync_time * 20ms, time_left * 100ms)
  })
}

test "however slow the disk is, a minimum doesn't start a fan whose command has ended" (
  sync_time: Tenths,
  time_left: Tenths,
) with scenarios {
  sim.set_max_delay(0ms)
  on_the_farm(north_with([minimum("30")]), () => {
    _ = start_advisor()
    wait(10m)
    refresh("north", usual_probes)
    expect_no_late_renewal(air_at(20, 74), sync_time * 20ms, time_left * 100ms)
  })
}
