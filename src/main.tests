// These tests run the real main on a simulated machine, whose clock starts at 09:00 on 2027-03-01.
import sim
import server/scenarios { read_file, run_command, write_file }

const arguments = "--farm farm.json --readings readings --commands commands --log log"

const farm_json = """
  \{"bins": [
    \{"name": "north", "grain": "corn", "probes": 2},
    \{"name": "south", "grain": "corn", "probes": 1}
  ]}
  """

// North has damp corn, and south has dry corn.
const north_probes = "moisture_pct,temp_c\n15.5,15\n16.5,14\n"
const south_probes = "moisture_pct,temp_c\n12,15\n"

// Humidities that put north's margin above the dead band, inside it and below it.
table Weather | humidity: Int {
  dry         | 60
  marginal    | 68
  damp        | 70
}

fn weather_file(weather: Weather) -> Text { "temp_c,humidity_pct\n15,{weather.humidity}\n" }

fn on_the_farm(scene: fn()) {
  scenarios.run(main, autostart: false, files: [("farm.json", farm_json)], () => {
    write_file("readings/north.csv", north_probes)
    write_file("readings/south.csv", south_probes)
    write_file("readings/weather.csv", weather_file(:dry))
    scene()
  })
}

test "each bin's decision is shown with its reason" with scenarios {
  on_the_farm(() => {
    shown = run_command(arguments).stdout
    expect shown.lines().size == 2
    expect shown.contains("north ON: the air would dry the grain")
    expect shown.contains("south OFF: the air would wet the grain")
  })
}

fn log_lines() -> List<Text> {
  (read_file("log/2027-03-01.jsonl") else "").lines().map(line => Text(line))
}

test "each decision is logged with its readings" with scenarios {
  on_the_farm(() => {
    _ = run_command(arguments)
    lines = log_lines()
    expect lines.size == 2 and lines[0].contains("15.50% at 15.0 C, 16.50% at 14.0 C")
  })
}

fn command(bin: Str) -> Text { read_file("commands/{bin}.fan") else "none" }

test "each bin's command is written" with scenarios {
  sim.set_max_delay(0ms)  // The command has an exact time in it.
  on_the_farm(() => {
    _ = run_command(arguments)
    expect command("north") == "on until 2027-03-01T09:15:00.000Z\n" and command("south") == "off\n"
  })
}

test "inside the dead band, a restart leaves each fan as it was" with scenarios {
  earlier = each(Weather.dry, Weather.damp)
  on_the_farm(() => {
    for weather in [earlier, :marginal] {
      write_file("readings/weather.csv", weather_file(weather))
      _ = run_command(arguments)
      expect command("north").starts_with("on") == (earlier is :dry)
    }
  })
}

test "a probe file that doesn't parse affects only its own bin" with scenarios {
  on_the_farm(() => {
    write_file("readings/south.csv", "moisture_pct,temp_c\nERR,15\n")
    shown = run_command(arguments).stdout
    expect shown.contains("north ON")
    expect shown.contains("south OFF: the probe file can't be used: line 2: moisture_pct isn't")
  })
}

test "a mistake in the farm's file is reported" with scenarios {
  on_the_farm(() => {
    write_file("farm.json", farm_json.replace("probes", "probe"))
    refused = run_command(arguments)
    expect refused.exit_code == 2 and refused.stderr.contains("probe")
  })
}
