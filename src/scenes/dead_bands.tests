// A fan starts and stops by the margin and the dew point, and cycles inside neither one's band.
import sim
import server/scenarios { start_command, wait, write_file }
import /src/main { on_the_farm }
import /src/units { Celsius, Humidity }
import ./support/loggers { date_of, refresh }
import ./support/machine {
  Pause, arguments, command, is_on, kill_advisor, last_shown, log_lines, lose_commands_folder,
  restart_advisor, run_end, start_advisor,
}
import ./support/setups {
  Setup, air_at, damp_air, dry_air, marginal_air, probes, torn_probes, two_bins,
}

test "a fan follows the weather file as it's refreshed, but not inside the dead band"
    with scenarios {
  on_the_farm(two_bins, () => {
    _ = start_advisor()
    var runs = List<Bool>()
    for weather in [marginal_air, damp_air, marginal_air, dry_air] {
      refresh("weather", weather)
      runs.push(is_on("north"))
    }

    expect runs == [true, false, false, true]
  })
}

test "inside the dead band, a restart leaves each fan as it was" with scenarios {
  earlier = each(dry_air, damp_air)
  on_the_farm(two_bins, () => {
    for weather in [earlier, marginal_air] {
      refresh("weather", weather)
      process = start_advisor()
      expect is_on("north") == (earlier == dry_air)
      process.signal(:term)
      _ = process.wait_for_exit(1s)
    }
  })
}

// The air's equilibrium is 12.49%, with a dew point of 16.7 C.
const spring = Setup { north: probes([15, 15]), weather: air_at(25, 60) }

test "no fan starts while water would condense on the coldest grain" with scenarios {
  contents = each(probes([15, 15], at: [-5, 20]), probes([15, 15], at: [20, -5]))
  on_the_farm(spring, () => {
    refresh("north", contents)
    process = start_advisor()
    reason = "water would condense on the grain, so the fan stays off "
      + "(dew point 16.7 C, coldest probe -5.0 C)"
    expect command("north") == "off\n" and last_shown(process) == "OFF: {reason}"
    expect log_lines()[0].contains("\"reason\":\"{reason}\"")
  })
}

test "a fan doesn't cycle within a degree of the dew point, even across a restart" with scenarios {
  restart_before = each(1..=5)  // The last of these is never reached.
  near = "OFF: the dew point is within 1.0 C of the grain, so the fan stays off"
  drying = "ON: the air would dry the grain, and the margin of 2.51"
  figures = "(grain 15.00% at 20.0 C, equilibrium 12.49% at 25.0 C)"
  condensing = "OFF: water would condense on the grain, so the fan stops"
  steps: List<(Celsius, Text)> = [
    (17.7, "{near} (dew point 16.7 C, coldest probe 17.7 C)"),
    (17.8, "{drying} is above 1.50, so the fan starts {figures}"),
    (16.7, "{drying} isn't below 1.00, so the fan stays on {figures}"),
    (16.6, "{condensing} (dew point 16.7 C, coldest probe 16.6 C)"),
    (16.7, "{near} (dew point 16.7 C, coldest probe 16.7 C)"),
  ]
  on_the_farm(spring, () => {
    refresh("north", probes([15, 15], at: [20, 17.7]))
    var process = start_advisor()
    for number, (coldest, shown) in steps {
      if number == restart_before {
        before = command("north")
        process = restart_advisor(process)
        expect command("north") == before
      }

      refresh("north", probes([15, 15], at: [20, coldest]))
      wait(1m)  // Reading the same files again is no news.
      expect last_shown(process) == shown and is_on("north") == shown.starts_with("ON")
    }
  })
}

test "a fan stops for condensation inside the margin's dead band, and stays off" with scenarios {
  on_the_farm(spring, () => {
    process = start_advisor()
    refresh("north", probes([13.7, 13.7]))
    expect is_on("north")
    refresh("north", probes([13.7, 13.7], at: [20, 16.6]))
    expect last_shown(process)
      .starts_with("OFF: water would condense on the grain, so the fan stops")
    refresh("north", probes([13.7, 13.7], at: [20, 17]))
    expect last_shown(process)
      == "OFF: the air would dry the grain, and the margin of 1.21 isn't above 1.50, so the fan "
        + "stays off (grain 13.70% at 20.0 C, equilibrium 12.49% at 25.0 C)"
  })
}

test "a running fan goes by the dew point rounded up" with scenarios {
  coldest: Celsius = each(15.3, 15.4)
  on_the_farm(spring, () => {
    refresh("weather", air_at(25, 55))  // The dew point is 15.33 C.
    _ = start_advisor()
    expect is_on("north")
    refresh("north", probes([15, 15], at: [coldest, 20]))
    expect is_on("north") == (coldest == 15.4)
  })
}

test "even the driest air that's accepted has a dew point" with scenarios {
  on_the_farm(spring, () => {
    refresh("weather", air_at(25, 2))
    refresh("north", probes([15, 15], at: [-45, -45]))
    expect last_shown(start_advisor()).starts_with("OFF: water would condense on the grain")
    expect command("north") == "off\n"
  })
}

test "condensation is the reason even where the margin would keep the fan off" with scenarios {
  on_the_farm(spring, () => {
    refresh("weather", air_at(10, 90))
    refresh("north", probes([15, 15], at: [-5, -5]))
    expect last_shown(start_advisor())
      == "OFF: water would condense on the grain, so the fan stays off "
        + "(dew point 8.5 C, coldest probe -5.0 C)"
  })
}

// Humidities that put north's margin above the dead band, inside it and below it.
table Weather | humidity: Humidity | dew_point: Celsius {
  dry         | 60                 | 7.3
  marginal    | 68                 | 9.2
  damp        | 70                 | 9.6
}

// The north bin's colder probe, beside dry air's dew point. It has no effect on the margin.
table Chill  | temperature: Celsius {
  far_above  | 14
  just_clear | 8.4
  just_near  | 8.3
  level      | 7.3
  just_below | 7.2
}

fn chilled_probes(chill: Chill) -> Text { probes([15.5, 16.5], at: [15, chill.temperature]) }

// What can happen to the north bin. None for the weather or the probes is a file that doesn't
// parse.
type Event =
  | weather_written(Weather?)
  | probes_written(Chill?)
  | time_passes(Pause)
  | command_damaged
  | commands_lost(is_folder_replaced: Bool)
  | rival_started
  | advisor_killed
  | power_cut

type Events = List<Event> where it.size <= 20

// The rules in NOTES.md for one fan, written without the program's code.
type Model {
  weather: Weather? = :dry,
  chill: Chill? = :far_above,
  weather_written: Moment,
  probes_written: Moment,
  run_ends: Moment? = none,
}

fn Model.decide(edit self, now: Moment) {
  if @run_ends is some(end) and end < now { @run_ends = none }
  if @weather is some(weather) and @chill is some(chill) {
    fresh_until = min(@weather_written, @probes_written) + 15m
    is_wanted = if @run_ends is none {
      weather is :dry and chill.temperature - weather.dew_point > 1
    } else {
      weather is not :damp and weather.dew_point <= chill.temperature
    }

    @run_ends = if is_wanted and now <= fresh_until { fresh_until } else { none }
  } else {
    @run_ends = @run_ends.map(end => min(end, now + 1m))
  }
}

test "whatever happens, a fan runs when a plain model says, on logged readings" (events: Events)
    with scenarios {
  sim.set_max_delay(0ms)  // The commands have exact times in them.
  on_the_farm(two_bins, () => {
    var model = Model { weather_written: date_of("weather"), probes_written: date_of("north") }
    model.decide(Clock.now())
    var process = start_advisor()
    for event in events {
      match event {
        :weather_written(weather) => {
          contents = weather.map(written => air_at(15, written.humidity)) else "temp_c,hum"
          write_file("readings/weather.csv", contents)
          (model.weather, model.weather_written) = (weather, date_of("weather"))
        }
        :probes_written(chill) => {
          write_file("readings/north.csv", chill.map(chilled_probes) else torn_probes)
          (model.chill, model.probes_written) = (chill, date_of("north"))
        }
        :time_passes(pause) => wait(pause.length)
        :command_damaged => {
          write_file("commands/north.fan", "on")
          model.run_ends = none
          wait(31s)
        }
        :commands_lost(is_folder_replaced) => {
          model.run_ends = none
          lose_commands_folder(is_folder_replaced)
        }
        :rival_started => expect start_command(arguments).wait_for_exit(1s) == 1
        :advisor_killed | :power_cut => {
          kill_advisor(process, is_power_cut: event is :power_cut)
          process = start_command(arguments)
        }
      }

      model.decide(Clock.now())
      wait(1s)
      model.decide(Clock.now())
      expect run_end() == model.run_ends

      entry = log_lines().last_where(line => line.contains(`"bin":"north"`)) else panic("no entry")
      expect entry.contains("\"command\":\"{command("north").trim()}\"")
      expect entry.contains(match model.chill {
        some(chill) => "16.50% at {chill.temperature} C, written {model.probes_written}"
        none => `"probes":"unreadable`
      })

      if model.weather is some(weather) {
        expect entry.contains(
          "{weather.humidity}% humidity at 15.0 C, written {model.weather_written}"
        )
      }
    }
  })
}
