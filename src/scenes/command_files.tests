// The commands folder is this advisor's alone, and what's lost or damaged there is written again.
import io
import sim
import server/scenarios { remove_file, run_command, wait, write_file }
import /src/fan { Command }
import /src/main { on_the_farm }
import ./support/loggers { refresh, set_date }
import ./support/machine {
  arguments, change_disk, command, is_on, last_shown, lose_commands_folder, nine, start_advisor,
  wait_until,
}
import ./support/setups { Setup, air_at, marginal_air, probes, two_bins }

test "each bin's command is written" with scenarios {
  sim.set_max_delay(0ms)  // The command has an exact time in it.
  on_the_farm(two_bins, () => {
    _ = start_advisor()
    expect command("north") == "on until 2027-03-01T09:15:00.000Z\n" and command("south") == "off\n"
  })
}

test "a command's time has three decimals, or six if it needs them" with scenarios {
  (fraction, decimals) = each((0s, "000"), (250ms, "250"), (218_400us, "218400"))
  on_the_farm(() => {
    set_date("weather", nine)
    set_date("north", nine - 1m + fraction)
    _ = start_advisor()
    expect command("north") == "on until 2027-03-01T09:14:00.{decimals}Z\n"
  })
}

test "a command file that has gone missing is written again" with scenarios {
  on_the_farm(two_bins, () => {
    _ = start_advisor()
    remove_file("commands/south.fan")
    wait(31s)
    expect command("south") == "off\n"
  })
}

test "a damaged command file counts as off, and is written again" with scenarios {
  damaged = each(
    "",
    "garbage\n",
    "on\n",
    "on until \n",
    "on until 2027-03-01T09:1",
    "on until 2027-02-30T09:15:00.000Z\n",
    "on until 2027-03-01T09:15:00.000Z\noff\n",
    "ON UNTIL 2027-03-01T09:15:00.000Z\n",
  )
  ending: List<u8> = each([], [0], [0xff])
  on_the_farm(two_bins, () => {
    refresh("weather", marginal_air)
    write_file("commands/north.fan", concat([damaged, ending]))
    expect start_advisor().stdout().contains("so the fan stays off")
    expect command("north") == "off\n"
  })
}

test "a command file that's over 1 MB counts as off, and is written again" with scenarios {
  size = each(1 << 20, (1 << 20) + 1, 2 << 20)
  on_the_farm(Setup { north: probes([13.7, 13.7]), weather: air_at(25, 60) }, () => {
    write_file("commands/north.fan", "{Command.on(Clock.now() + 5m)}".pad_end(size))
    shown = last_shown(start_advisor())
    if size > 1 << 20 {
      expect command("north") == "off\n" and shown.contains("the margin of 1.21 isn't above 1.50")
    } else {
      expect is_on("north") and shown.contains("the margin of 1.21 isn't below 1.00")
    }
  })
}

test "a command that can't be written is still tried only every 30 s" with scenarios {
  sim.set_max_delay(0ms)
  on_the_farm(() => {
    change_disk(() => io.make_folders("commands/north.fan"))
    process = start_advisor()
    wait_until(100s)
    expect process.stderr().count("the fan's command wasn't updated") == 4
  })
}

test "a commands folder that has been removed is made again" with scenarios {
  on_the_farm(two_bins, () => {
    _ = start_advisor()
    lose_commands_folder()
    expect is_on("north") and command("south") == "off\n"
  })
}

test "a second advisor refuses to start" with scenarios {
  on_the_farm(two_bins, () => {
    _ = start_advisor()
    refused = run_command(arguments)
    expect refused.exit_code == 1 and refused.stderr.contains("another advisor is using")
  })
}

test "two advisors don't share a commands folder that has been made again" with scenarios {
  on_the_farm(two_bins, () => {
    first = start_advisor()
    change_disk(() => io.remove_tree("commands"))
    second = start_advisor()
    wait(31s)
    expect first.exit_code() == 1 and first.stderr().contains("another advisor is using")
    expect second.exit_code() is none and is_on("north")
  })
}
