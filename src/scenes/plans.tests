// A bin with a plan is dried to its target, and from then on only cooled.
import io
import sim
import server/scenarios { power_loss, wait }
import /src/main { on_the_farm }
import /src/units { Celsius, Moisture }
import ./support/loggers { refresh, rename_in, set_date }
import ./support/machine {
  change_disk, command, is_on, kill_advisor, last_heading, last_logged, last_shown, log_lines,
  lose_commands_folder, restart_advisor, start_advisor, too_cold, would_dry,
}
import ./support/setups { Setup, air_at, bin_entry, north_with, plan, probes, two_bins, write_farm }

// North has this plan, and the air's equilibrium is 11.31%.
fn planned(json: Str = `{"moisture_pct": 15}`) -> Setup {
  Setup { ..north_with([plan(json)]), weather: air_at(20, 50) }
}

test "a bad plan is a bad farm file" with scenarios {
  (json, exit_code) = each(
    (`{}`, some(2)),
    (`{"moisture_pct": 50.01}`, some(2)),
    (`{"moisture_pct": 15, "cool_to_c": 5.05}`, some(2)),
    (`{"moisture_pct": 15, "cool_to_c": -5}`, some(2)),
    (`{"moisture_pct": 15, "cool_to_c": -4.9}`, none),
  )
  on_the_farm(planned(json), () => {
    process = start_advisor()
    expect process.exit_code() == exit_code
    expect process.stderr().contains("farm.json") == (exit_code is not none)
  })
}

test "a bin's stage is shown and logged, and doesn't change inside its band" with scenarios {
  steps: List<(Moisture, Text)> = [
    (15.3, "drying"),
    (15, "storing"),
    (15.3, "storing"),
    (16, "drying"),
    (15.3, "drying"),
  ]
  on_the_farm(planned(), () => {
    refresh("weather", air_at(20, 90))  // The stage changes even though the fan stays off.
    refresh("north", probes([15.3, 15.3]))
    process = start_advisor()
    for (moisture, stage) in steps {
      refresh("north", probes([moisture, moisture]))
      expect last_shown(process).starts_with("OFF ({stage}): the air would wet the grain")
      expect last_logged().contains("\"stage\":\"{stage}\"")
    }
  })
}

test "good probe readings change no stage while the weather is bad" with scenarios {
  lead = each(none, some(-1h), some(1h))
  on_the_farm(planned(), () => {
    refresh("north", probes([15, 15]))
    if lead is some(ahead) {
      set_date("weather", Clock.now() + ahead)
    } else {
      refresh("weather", "temp_c,hum")
    }

    process = start_advisor()
    expect last_shown(process).starts_with("OFF (drying): the weather file")
    refresh("weather", air_at(20, 90))
    expect last_shown(process).starts_with("OFF (storing)")
  })
}

// A file's new contents, and how the line that's then shown begins.
type Step { contents: Text, shown: Text }

fn step(take contents: Text, take shown: Text) -> Step { Step { contents, shown } }

// Starts the advisor on the first step's contents, and then refreshes that file with the others.
// It's tried with a restart before each of those, and with none.
fn expect_steps(name: Str, steps: [Step]) {
  restart_before = each(1..=steps.size)
  refresh(name, steps[0].contents)
  var process = start_advisor()
  for number, Step { contents, shown } in steps {
    if number == restart_before {
      before = (command("north"), last_heading(process))
      process = restart_advisor(process)
      expect (command("north"), last_heading(process)) == before
    }

    if number > 0 { refresh(name, contents) }
    wait(1m)  // Reading the same files again is no news.
    line = last_shown(process)
    expect line.starts_with(shown) and is_on("north") == shown.starts_with("ON")

    (heading, some(reason)) = line.cut_text("): ") else panic("the line has a stage")
    (_, some(stage)) = heading.cut('(') else panic("the line has a stage")
    expect last_logged().contains("\"reason\":\"{reason}\"")
    expect last_logged().contains("\"stage\":\"{stage}\"")
  }
}

const would_dry_and_cool = "the air would dry and cool the grain, and the margin of"
const too_warm = "the grain is dry, and the air isn't cool enough, so the fan"
const cool_enough = "the grain is dry and cool enough, so the fan"

test "a bin is dried to its target, and again if it gets over half a point wetter" with scenarios {
  figures = "(grain 16.00% at 20.0 C, equilibrium 11.31% at 20.0 C)"
  steps = [
    step(
      probes([16, 16]),
      "ON (drying): {would_dry} 4.69 is above 1.50, so the fan starts {figures}",
    ),
    step(probes([15.01, 15.01]), "ON (drying): {would_dry} 3.70 isn't below 1.00"),
    step(probes([15, 15]), "OFF (storing): {too_warm} stops (warmest probe 20.0 C, air 20.0 C)"),
    step(probes([15.5, 15.5]), "OFF (storing): {too_warm} stays off"),
    step(probes([15.51, 15.51]), "ON (drying): {would_dry} 4.20 is above 1.50, so the fan starts"),
  ]
  on_the_farm(planned(), () => expect_steps("north", steps))
}

test "a wet layer keeps a bin drying" with scenarios {
  steps = [
    step(probes([12, 18]), "ON (drying): {would_dry} 3.69 is above 1.50, so the fan starts"),
    step(
      probes([13, 16.01]),
      "ON (drying): {would_dry} 3.19 isn't below 1.00, so the fan stays on",
    ),
    step(probes([13, 16]), "OFF (storing): {too_warm} stops"),
    step(probes([13, 16.5]), "OFF (storing): {too_warm} stays off"),
    step(probes([13, 16.51]), "ON (drying): {would_dry} 3.44 is above 1.50, so the fan starts"),
  ]
  on_the_farm(planned(), () => expect_steps("north", steps))
}

test "a storing bin's fan only runs on air that's well below its warmest probe" with scenarios {
  steps = [
    step(air_at(15, 50), "OFF (storing): {too_warm} stays off (warmest probe 20.0 C, air 15.0 C)"),
    step(air_at(14.9, 50), "ON (storing): {would_dry_and_cool} 4.28 is above 1.50"),
    step(air_at(18, 50), "ON (storing): {would_dry_and_cool}"),
    step(air_at(18.1, 50), "OFF (storing): {too_warm} stops (warmest probe 20.0 C, air 18.1 C)"),
    step(air_at(17, 50), "OFF (storing): {too_warm} stays off"),
  ]
  on_the_farm(planned(), () => {
    refresh("north", probes([15, 15], at: [10, 20]))
    expect_steps("weather", steps)
  })
}

test "a storing bin is cooled to its goal, and again once it's over 3 C warmer" with scenarios {
  steps = [
    step(
      probes([15, 15], at: [2, 8]),
      "OFF (storing): {cool_enough} stays off (warmest probe 8.0 C, goal 5.0 C)",
    ),
    step(probes([15, 15], at: [2, 8.1]), "ON (storing): {would_dry_and_cool} 2.74 is above 1.50"),
    step(probes([15, 15], at: [2, 5.1]), "ON (storing): {would_dry_and_cool}"),
    step(
      probes([15, 15], at: [2, 5]),
      "OFF (storing): {cool_enough} stops (warmest probe 5.0 C, goal 5.0 C)",
    ),
    step(probes([15, 15], at: [2, 7]), "OFF (storing): {cool_enough} stays off"),
  ]
  on_the_farm(planned(), () => {
    refresh("weather", air_at(0, 50))
    expect_steps("north", steps)
  })
}

test "a hot spot raises no alarm, and gets no air that would wet the grain" with scenarios {
  setup = Setup { ..planned(), north: probes([14, 14], at: [45, 12]), weather: air_at(2, 60) }
  on_the_farm(setup, () => {
    process = start_advisor()
    expect process.stdout().lines().size == 1 and process.stderr() == ""
    expect last_shown(process)
      == "OFF (storing): the air would wet the grain, and the margin of 0.19 isn't above 1.50, so "
        + "the fan stays off (grain 14.00% at 45.0 C, equilibrium 14.81% at 2.0 C)"
  })
}

test "no fan runs on air below its bin's limit, or starts within a degree of it" with scenarios {
  steps = [
    step(air_at(-4, 50), "OFF (drying): {too_cold} stays off (air -4.0 C, limit -5.0 C)"),
    step(air_at(-3.9, 50), "ON (drying): {would_dry_and_cool} 4.23 is above 1.50"),
    step(air_at(-5, 50), "ON (drying): {would_dry_and_cool}"),
    step(air_at(-5.1, 50), "OFF (drying): {too_cold} stops (air -5.1 C, limit -5.0 C)"),
    step(air_at(-4.5, 50), "OFF (drying): {too_cold} stays off"),
  ]
  on_the_farm(planned(), () => {
    refresh("north", probes([17, 17], at: [10, 10]))
    expect_steps("weather", steps)
  })
}

test "a plan's reasons come after the others, and in their own order" with scenarios {
  grains: List<(Celsius, Text, Text)> = [
    (20, air_at(10, 90), "the air would wet the grain, and the margin of -4.87"),
    (-5, air_at(25, 60), "water would condense on the grain"),
    (0, air_at(-10, 40), "the air is too cold"),
    (4, air_at(10, 40), "the grain is dry and cool enough"),
  ]
  (temperature, air, reason) = grains[each(0..4)]
  on_the_farm(planned(), () => {
    refresh("north", probes([15, 15], at: [temperature, temperature]))
    expect_steps("weather", [step(air, "OFF (storing): {reason}")])
  })
}

test "a plan's own figures are obeyed, and only in its own bin" with scenarios {
  figures = plan(`{"moisture_pct": 17, "cool_to_c": 21, "min_air_c": 10}`)
  setup = Setup {
    ..two_bins,
    bins: [bin_entry("north", [figures]), bin_entry("south", probe_count: 1)],
    south: probes([16], at: [15]),
  }

  on_the_farm(setup, () => {
    process = start_advisor()
    expect last_shown(process)
      == "OFF (storing): {cool_enough} stays off (warmest probe 15.0 C, goal 21.0 C)"
    refresh("weather", air_at(9, 50))
    expect last_shown(process) == "OFF (storing): {too_cold} stays off (air 9.0 C, limit 10.0 C)"
    expect is_on("south") and process.stdout().count("south ON: ") == 2
  })
}

test "a stage outlasts a stale file, and follows its plan's edits" with scenarios {
  on_the_farm(planned(), () => {
    refresh("north", probes([15, 15]))
    var process = start_advisor()
    expect last_heading(process) == "OFF (storing)"

    rename_in("north", probes([17, 17]), Clock.now() - 1h)
    wait(1s)
    expect last_shown(process).starts_with("OFF (storing): the probe file is stale")
    refresh("north", probes([15.3, 15.3]))
    expect last_shown(process).starts_with("OFF (storing): {too_warm} stays off")

    edits = [("14.9", "OFF (storing)"), ("14", "ON (drying)"), ("15", "ON (drying)")]
    for (target, heading) in edits {
      kill_advisor(process)
      write_farm(planned("\{\"moisture_pct\": {target}}"))
      process = start_advisor()
      expect last_heading(process) == heading
      expect last_shown(process).contains("so the fan starts") == (target == "14")
    }

    kill_advisor(process)
    write_farm(Setup {})
    expect last_heading(start_advisor()) == "ON" and not last_logged().contains("stage")
  })
}

test "a bin that gets its plan back goes on from the stage that it had" with scenarios {
  on_the_farm(Setup { ..planned(), north: probes([15, 15]) }, () => {
    first = start_advisor()
    expect last_heading(first) == "OFF (storing)"

    kill_advisor(first)
    write_farm(Setup {})
    refresh("north", probes([17, 17]))
    second = start_advisor()
    expect last_shown(second).starts_with("ON: {would_dry} 5.69 is above 1.50, so the fan starts")

    kill_advisor(second)
    write_farm(planned())
    refresh("north", probes([15.3, 15.3]))
    expect last_shown(start_advisor()).starts_with("OFF (storing): {too_warm} stops")
  })
}

test "a stage that can't be recorded holds up no command, and is recorded once it can be"
    with scenarios {
  on_the_farm(planned(), () => {
    change_disk(() => io.make_folders("commands/.north.stage"))
    first = start_advisor()
    expect last_heading(first) == "ON (drying)" and first.stderr() == ""
    refresh("north", probes([15, 15]))
    expect command("north") == "off\n" and first.stderr().count("stage wasn't recorded") == 1
    refresh("north", probes([15.3, 15.3]))
    expect last_heading(first) == "OFF (storing)"
    expect first.stderr().count("stage wasn't recorded") == 2

    change_disk(() => io.remove("commands/.north.stage"))
    wait(31s)
    expect last_heading(restart_advisor(first)) == "OFF (storing)" and log_lines().size == 4
  })
}

test "whatever fails, a stage has been logged, and isn't forgotten once it has stopped a fan"
    with scenarios {
  on_the_farm(planned(), () => {
    kill_advisor(start_advisor())
    refresh("north", probes([15, 15]))
    var errors = ""
    simulate(() => {
      process = start_advisor()
      process.signal(:kill)
      _ = process.wait_for_exit(1m)
      errors = process.stderr()
    })

    power_loss()

    is_logged = log_lines().any(line => line.contains(too_warm) and line.ends_with("}"))
    has_stopped = is_logged and command("north") == "off\n"
    refresh("north", probes([15.3, 15.3]))
    refresh("weather", air_at(20, 50))
    is_storing = last_heading(start_advisor()) == "OFF (storing)"
    if is_storing { expect is_logged }
    if has_stopped and not errors.contains("stage wasn't recorded") { expect is_storing }
  })
}

// What can happen to a bin with a plan.
type PlanEvent =
  | probes_written(Layers, Warmth)
  | air_written(Warmth)
  | air_too_damp
  | air_stale
  | target_edited(is_lower: Bool)
  | commands_lost
  | advisor_killed
  | power_cut

type PlanEvents = List<PlanEvent> where it.size <= 16

// These are on each side of the edges of the stage's band, for a target of 15%.
table Layers  | first: Moisture | second: Moisture {
  at_target   | 14              | 16
  over_target | 15.01           | 15.01
  wet_layer   | 16.01           | 13
  at_edge     | 16.5            | 14.5
  too_wet     | 15.51           | 15.51
  wet_spot    | 13              | 16.51
}

// Between them, these put the air and the warmest probe on each side of every limit in the plan.
type Warmth = Int where 0 <= it < 12
const warmths: [Celsius; 12] = [-5.1, -5, -4, -3.9, 0, 3, 3.1, 5, 5.1, 6.1, 8, 8.1]

// The rules under "A bin's plan" in README.md, written without the program's code. The margin is
// always ample in dry air, and never in damp air.
type PlanModel {
  target: Moisture = 15,
  layers: Layers = :too_wet,
  warmest: Celsius = 8.1,
  air: Celsius = 0,
  is_air_dry: Bool = true,
  is_air_fresh: Bool = true,
  is_storing: Bool = false,
  is_running: Bool = false,
}

fn PlanModel.decide(edit self) {
  average = (@layers.first + @layers.second).div(2, :floor)
  wettest = max(@layers.first, @layers.second)
  if @is_air_fresh {
    if average <= @target and wettest - @target <= 1 { @is_storing = true }
    if average - @target > 0.5 or wettest - @target > 1.5 { @is_storing = false }
  }

  is_allowed = if @is_running {
    @air >= -5 and (not @is_storing or (@warmest > 5 and @warmest - @air >= 2))
  } else {
    @air > -4 and (not @is_storing or (@warmest > 8 and @warmest - @air > 5))
  }

  @is_running = is_allowed and @is_air_fresh and @is_air_dry
}

fn PlanModel.probe_file(self) -> Text {
  probes([@layers.first, @layers.second], at: [-10, @warmest])
}

test "whatever happens, a bin's stage and fan are what a plain model says" (events: PlanEvents)
    with scenarios {
  sim.set_max_delay(0ms)
  on_the_farm(planned(), () => {
    var model = PlanModel {}
    refresh("north", model.probe_file())
    refresh("weather", air_at(model.air, 10))
    model.decide()
    var process = start_advisor()
    for event in events {
      match event {
        :probes_written(moistures, warmth) => {
          (model.layers, model.warmest) = (moistures, warmths[warmth])
          refresh("north", model.probe_file())
        }
        :air_written(warmth) => {
          (model.air, model.is_air_dry, model.is_air_fresh) = (warmths[warmth], true, true)
          refresh("weather", air_at(model.air, 10))
        }
        :air_too_damp => {
          (model.is_air_dry, model.is_air_fresh) = (false, true)
          refresh("weather", air_at(model.air, 100))
        }
        :air_stale => {
          model.is_air_fresh = false
          set_date("weather", Clock.now() - 1h)
          wait(31s)
        }
        :target_edited(is_lower) => {
          model.target = if is_lower { 14.7 } else { 15 }
          write_farm(planned("\{\"moisture_pct\": {model.target}}"))
          process = restart_advisor(process)
        }
        :commands_lost => {
          model.is_running = false
          lose_commands_folder()
        }
        :advisor_killed | :power_cut => {
          change_disk(() => io.sync_tree("readings"))
          process = restart_advisor(process, is_power_cut: event is :power_cut)
        }
      }

      model.decide()
      state = if model.is_running { "ON" } else { "OFF" }
      stage = if model.is_storing { "storing" } else { "drying" }
      expect last_heading(process) == "{state} ({stage})" and is_on("north") == model.is_running
      expect last_logged().contains("\"stage\":\"{stage}\"")
    }
  })
}
