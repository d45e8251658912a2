// These tests run the real main on a simulated machine.
import sim
import server/scenarios {
  consistently, power_loss, read_file, remove_file, run_command, set_disk_fault, wait, write_file,
}
import ./fan { Command }
import ./scenes/support/loggers { refresh }
import ./scenes/support/machine {
  Tenths, arguments, change_disk, command, is_on, last_shown, log_lines, lose_commands_folder,
  run_end, start_advisor, wait_until, with_log_locked,
}
import ./scenes/support/setups {
  Setup, air_at, bin_entry, damp_air, dry_air, marginal_air, minimum, north_probes, north_with,
  probes, south_probes, two_bins, usual_probes,
}

// Every scene is played inside this. It's here since no other file can name `main`.
pub fn on_the_farm(setup: Setup = Setup {}, scene: fn()) {
  scenarios.run(main, autostart: false, files: [("farm.json", setup.farm_json())], () => {
    write_file("readings/north.csv", setup.north)
    write_file("readings/south.csv", setup.south)
    write_file("readings/weather.csv", setup.weather)
    scene()
  })
}

test "each bin's decision is shown with its reason" with scenarios {
  on_the_farm(two_bins, () => {
    shown = start_advisor().stdout()
    expect shown.lines().size == 2
    expect shown.contains("north ON: the air would dry the grain")
    expect shown.contains("south OFF: the air would wet the grain")
  })
}

test "each decision is logged with its readings, and only once" with scenarios {
  on_the_farm(two_bins, () => {
    _ = start_advisor()
    wait(2m)
    expect log_lines().size == 2 and log_lines()[0].contains("15.50% at 15.0 C, 16.50% at 14.0 C")
    refresh("south", south_probes)
    expect log_lines().size == 3
  })
}

test "each bin's command is written" with scenarios {
  sim.set_max_delay(0ms)  // The command has an exact time in it.
  on_the_farm(two_bins, () => {
    _ = start_advisor()
    expect command("north") == "on until 2027-03-01T09:15:00.000Z\n" and command("south") == "off\n"
  })
}

test "the farm's own grain and thresholds are obeyed, shown and logged" with scenarios {
  setup = Setup {
    ..two_bins,
    bins: [bin_entry("north", grain: "soybeans")],
    settings: [`"thresholds": {"on": 6, "off": 2}`],
  }

  on_the_farm(setup, () => {
    reason = "isn't above 6.00, so the fan stays off (grain 16.00% at 15.0 C, equilibrium 10.56%"
    expect start_advisor().stdout().contains(reason) and log_lines()[0].contains(reason)
    expect command("north") == "off\n"
  })
}

test "a command file that has gone missing is written again" with scenarios {
  on_the_farm(two_bins, () => {
    _ = start_advisor()
    remove_file("commands/south.fan")
    wait(31s)
    expect command("south") == "off\n"
  })
}

test "a damaged command file counts as off, and is written again" with scenarios {
  damaged = each(
    "",
    "garbage\n",
    "on\n",
    "on until \n",
    "on until 2027-03-01T09:1",
    "on until 2027-02-30T09:15:00.000Z\n",
    "on until 2027-03-01T09:15:00.000Z\noff\n",
    "ON UNTIL 2027-03-01T09:15:00.000Z\n",
  )
  ending: List<u8> = each([], [0], [0xff])
  on_the_farm(two_bins, () => {
    refresh("weather", marginal_air)
    write_file("commands/north.fan", concat([damaged, ending]))
    expect start_advisor().stdout().contains("so the fan stays off")
    expect command("north") == "off\n"
  })
}

test "a readings folder that's missing at the start is reported" with scenarios {
  on_the_farm(two_bins, () => {
    change_disk(() => io.remove_tree("readings"))
    refused = run_command(arguments)
    expect refused.exit_code == 1 and refused.stderr.contains("readings")
    expect command("north") == "none"
  })
}

test "a folder that can't be made at the start is reported" with scenarios {
  folder = each("commands", "log")
  on_the_farm(two_bins, () => {
    write_file(folder, "This file is in the way.")
    process = start_advisor()
    expect process.exit_code() == 1 and process.stderr().contains(folder)
  })
}

test "whatever fails, a command is whole and has been logged" with scenarios {
  on_the_farm(two_bins, () => {
    simulate(() => {
      process = start_advisor()
      process.signal(:kill)
      _ = process.wait_for_exit(1m)
    })

    power_loss()

    for bin in ["north", "south"] {
      written = read_file("commands/{bin}.fan") else continue
      expect written.ends_with("\n")
      expect log_lines().any(line => {
        line.contains("\"bin\":\"{bin}\",\"grain\":\"corn\",\"command\":\"{written.trim()}\"")
          and line.ends_with("}")
      })
    }
  })
}

test "with a full disk no command changes, and the advisor catches up afterward" with scenarios {
  on_the_farm(two_bins, () => {
    process = start_advisor()
    first_command = command("north")
    set_disk_fault(:full)
    wait(16m)
    expect command("north") == first_command
    expect process.stderr().contains("the fan's command wasn't updated")

    set_disk_fault(:ok)
    wait(31s)
    expect command("north") == "off\n"
  })
}

test "a fan whose run ends while the log is locked isn't started inside the dead band"
    with scenarios {
  locked_for = each(1s, 5s)
  on_the_farm(two_bins, () => {
    _ = start_advisor()
    wait(10m)
    refresh("north", north_probes)
    end = run_end() else panic("the air is dry")
    wait(end - Clock.now() - 500ms)
    with_log_locked(() => {
      write_file("readings/weather.csv", marginal_air)
      wait(locked_for)
      expect run_end() is none
    })

    expect consistently(1m, () => run_end() is none)
  })
}

test "no fan is started on weather that has turned damp while the log was locked" with scenarios {
  on_the_farm(two_bins, () => {
    refresh("weather", damp_air)
    process = start_advisor()
    with_log_locked(() => {
      refresh("weather", dry_air)
      wait(40s)
      refresh("weather", damp_air)
      wait(40s)
    })

    wait(1m)
    expect not process.stdout().contains("north ON")
    expect not process.stdout().contains("equilibrium 13.35%")  // No bin went by the dry air.
    expect process.stderr().contains("the fan's command wasn't updated")
  })
}

test "a second advisor refuses to start" with scenarios {
  on_the_farm(two_bins, () => {
    _ = start_advisor()
    refused = run_command(arguments)
    expect refused.exit_code == 1 and refused.stderr.contains("another advisor is using")
  })
}

test "a commands folder that has been removed is made again" with scenarios {
  on_the_farm(two_bins, () => {
    _ = start_advisor()
    lose_commands_folder()
    expect is_on("north") and command("south") == "off\n"
  })
}

test "two advisors don't share a commands folder that has been made again" with scenarios {
  on_the_farm(two_bins, () => {
    first = start_advisor()
    change_disk(() => io.remove_tree("commands"))
    second = start_advisor()
    wait(31s)
    expect first.exit_code() == 1 and first.stderr().contains("another advisor is using")
    expect second.exit_code() is none and is_on("north")
  })
}

test "a mistake in the farm's file is reported" with scenarios {
  on_the_farm(two_bins, () => {
    write_file("farm.json", two_bins.farm_json().replace("probes", "probe"))
    refused = run_command(arguments)
    expect refused.exit_code == 2 and refused.stderr.contains("probe")
  })
}

test "a missing option is reported" with scenarios {
  on_the_farm(two_bins, () => {
    refused = run_command(arguments.replace(" --log log", ""))
    expect refused.exit_code == 2 and refused.stderr.contains("--log")
  })
}

// Writes weather that can only keep the north fan going, just before its run ends. It watches the
// command as a controller would, so it doesn't matter which step is the slow one.
fn expect_no_late_renewal(weather: Str, sync_time: Duration, time_left: Duration) {
  end = run_end() else panic("the air is dry")
  wait(end - Clock.now() - time_left)
  set_disk_fault(:slow(sync_time), optional: true)
  write_file("readings/weather.csv", weather)

  var has_stopped = false
  for _ in 0..200 {
    wait(50ms)
    if run_end() is none { has_stopped = true } else { expect not has_stopped }
  }

  // A renewal takes only a few syncs.
  if time_left > 10 * sync_time { expect not has_stopped }
}

test "however slow the disk is, a fan that has stopped stays off inside the dead band" (
  sync_time: Tenths,
  time_left: Tenths,
) with scenarios {
  sim.set_max_delay(0ms)
  on_the_farm(two_bins, () => {
    _ = start_advisor()
    wait(10m)
    refresh("north", north_probes)
    expect_no_late_renewal(marginal_air, sync_time * 20ms, time_left * 100ms)
  })
}

test "a command file that's over 1 MB counts as off, and is written again" with scenarios {
  size = each(1 << 20, (1 << 20) + 1, 2 << 20)
  on_the_farm(Setup { north: probes([13.7, 13.7]), weather: air_at(25, 60) }, () => {
    write_file("commands/north.fan", "{Command.on(Clock.now() + 5m)}".pad_end(size))
    shown = last_shown(start_advisor())
    if size > 1 << 20 {
      expect command("north") == "off\n" and shown.contains("the margin of 1.21 isn't above 1.50")
    } else {
      expect is_on("north") and shown.contains("the margin of 1.21 isn't below 1.00")
    }
  })
}

test "however slow the disk is, a minimum doesn't start a fan whose command has ended" (
  sync_time: Tenths,
  time_left: Tenths,
) with scenarios {
  sim.set_max_delay(0ms)
  on_the_farm(north_with([minimum("30")]), () => {
    _ = start_advisor()
    wait(10m)
    refresh("north", usual_probes)
    expect_no_late_renewal(air_at(20, 74), sync_time * 20ms, time_left * 100ms)
  })
}

test "a command that can't be written is still tried only every 30 s" with scenarios {
  sim.set_max_delay(0ms)
  on_the_farm(() => {
    change_disk(() => io.make_folders("commands/north.fan"))
    process = start_advisor()
    wait_until(100s)
    expect process.stderr().count("the fan's command wasn't updated") == 4
  })
}
