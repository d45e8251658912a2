// The command itself: its options, its farm file and what it shows. These tests run the real main
// on a simulated machine, and so do those in src/scenes, which has a file for each other subject.
import server/scenarios { run_command, wait, write_file }
import ./scenes/support/loggers { refresh }
import ./scenes/support/machine { arguments, change_disk, command, log_lines, start_advisor }
import ./scenes/support/setups { Setup, bin_entry, south_probes, two_bins }

// Every scene is played inside this. It's here since no other file can name `main`.
pub fn on_the_farm(setup: Setup = Setup {}, scene: fn()) {
  scenarios.run(main, autostart: false, files: [("farm.json", setup.farm_json())], () => {
    write_file("readings/north.csv", setup.north)
    write_file("readings/south.csv", setup.south)
    write_file("readings/weather.csv", setup.weather)
    scene()
  })
}

test "each bin's decision is shown with its reason" with scenarios {
  on_the_farm(two_bins, () => {
    shown = start_advisor().stdout()
    expect shown.lines().size == 2
    expect shown.contains("north ON: the air would dry the grain")
    expect shown.contains("south OFF: the air would wet the grain")
  })
}

test "each decision is logged with its readings, and only once" with scenarios {
  on_the_farm(two_bins, () => {
    _ = start_advisor()
    wait(2m)
    expect log_lines().size == 2 and log_lines()[0].contains("15.50% at 15.0 C, 16.50% at 14.0 C")
    refresh("south", south_probes)
    expect log_lines().size == 3
  })
}

test "the farm's own grain and thresholds are obeyed, shown and logged" with scenarios {
  setup = Setup {
    ..two_bins,
    bins: [bin_entry("north", grain: "soybeans")],
    settings: [`"thresholds": {"on": 6, "off": 2}`],
  }

  on_the_farm(setup, () => {
    reason = "isn't above 6.00, so the fan stays off (grain 16.00% at 15.0 C, equilibrium 10.56%"
    expect start_advisor().stdout().contains(reason) and log_lines()[0].contains(reason)
    expect command("north") == "off\n"
  })
}

test "a missing option is reported" with scenarios {
  on_the_farm(two_bins, () => {
    refused = run_command(arguments.replace(" --log log", ""))
    expect refused.exit_code == 2 and refused.stderr.contains("--log")
  })
}

test "a mistake in the farm's file is reported" with scenarios {
  on_the_farm(two_bins, () => {
    write_file("farm.json", two_bins.farm_json().replace("probes", "probe"))
    refused = run_command(arguments)
    expect refused.exit_code == 2 and refused.stderr.contains("probe")
  })
}

test "a readings folder that's missing at the start is reported" with scenarios {
  on_the_farm(two_bins, () => {
    change_disk(() => io.remove_tree("readings"))
    refused = run_command(arguments)
    expect refused.exit_code == 1 and refused.stderr.contains("readings")
    expect command("north") == "none"
  })
}

test "a folder that can't be made at the start is reported" with scenarios {
  folder = each("commands", "log")
  on_the_farm(two_bins, () => {
    write_file(folder, "This file is in the way.")
    process = start_advisor()
    expect process.exit_code() == 1 and process.stderr().contains(folder)
  })
}
