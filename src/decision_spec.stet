// The terms that the claims on `decide` use, and the claims that compare two decisions. They're
// written from README.md, and kept apart from the code so that one slip can't change both.
part of decision

// A plan does nothing but hold back a fan that would run on good readings.
pub proof fn only_holds_back(
  farm: Farm,
  bin: Bin,
  readings: Readings,
  previous: Command,
  now: Moment,
  stage: Stage?,
  run: Run?,
) {
  claim if decide(farm, bin, readings, previous, now, stage, run) returns planned
      and decide(
        farm,
        Bin { ..bin, plan: none },
        readings,
        previous,
        now,
        none,
        run,
      ) returns unplanned {
    if planned.reason is :held_back(_, _) {
      planned.command == :off
        and unplanned.command is :on(_)
        and unplanned.reason is not :bad_file(_, _)
    } else {
      planned.command == unplanned.command and planned.reason == unplanned.reason
    }
  }
}

// A minimum run does nothing but put off a running fan's stop for a low margin, and only until its
// minutes have passed.
pub proof fn only_puts_off_a_stop(
  farm: Farm,
  bin: Bin,
  readings: Readings,
  previous: Command,
  now: Moment,
  stage: Stage?,
  run: Run?,
) {
  claim if decide(farm, bin, readings, previous, now, stage, run) returns timed
      and decide(
        farm,
        Bin { ..bin, min_run_minutes: 0 },
        readings,
        previous,
        now,
        stage,
      ) returns untimed {
    is_same = timed.command == untimed.command and timed.reason == untimed.reason
    was_running = runs_until(previous, now)
    timed.stage == untimed.stage
      and (is_same
        or (was_running and is_in_minimum(bin, run, now) and untimed.reason is :judged(_, :stops)))
  }
}

// Whatever a plan's figures are, its bands leave no readings on which a fan or a stage flips back.
pub proof fn never_flips_back(
  farm: Farm,
  bin: Bin,
  readings: Readings,
  previous: Command,
  now: Moment,
  stage: Stage?,
  run: Run?,
  next_run: Run?,
) {
  claim if decide(farm, bin, readings, previous, now, stage, run) returns first
      and (next_run == run or first.command == :off or first.reason is :judged(_, :starts))
      and decide(farm, bin, readings, first.command, now, first.stage, next_run) returns second {
    second.command == first.command and second.stage == first.stage
  }
}

// Returns none unless both files parsed, and neither is stale or refused for its date.
spec fn good_readings(farm: Farm, bin: Bin, readings: Readings, now: Moment) -> (Cable, Air)? {
  if readings.cable is :parsed(cable, _, _)
      and readings.air is :parsed(air, _, _)
      and are_fresh_at(now, farm, bin, readings)
      and not is_far_ahead(now, readings.cable)
      and not is_far_ahead(now, readings.air) {
    (cable, air)
  } else {
    none
  }
}

// Whether the command keeps its fan on at least until that time.
spec fn runs_until(command: Command, time: Moment) -> Bool { command is :on(end) and time <= end }

// These are the rules under "How it decides", "A minimum run" and "A bin's plan". `dew` is passed
// in because a claim may suppose that its own calls return, and a spec function may not.
spec fn follows_the_rules(
  made: Decision,
  farm: Farm,
  cable: Cable,
  air: Air,
  dew: Degrees,
  was_running: Bool,
  run: Run?,
) -> Bool {
  conditions = Conditions.of(made.bin.grain, cable, air)
  margin = conditions.margin(farm.thresholds)
  would_condense = cable.any(probe => probe.temperature < dew)
  is_near_dew_point = cable.any(probe => probe.temperature.units <= dew.units + 10)
  would_start = not was_running and margin > farm.thresholds.on
  stays_on = was_running and margin >= farm.thresholds.off and not would_condense
  drying = conditions.grain_moisture.units - conditions.air_equilibrium.units
  is_kept_on = was_running
    and margin < farm.thresholds.off
    and is_in_minimum(made.bin, run, made.time)
    and (drying > 0 or (drying == 0 and cable.any(probe => probe.temperature > air.temperature)))
    and not would_condense
  would_run = stays_on or is_kept_on or (would_start and not is_near_dew_point)
  is_held_back = made.bin.plan is some(plan)
    and (is_too_cold(plan, air, was_running)
      or (made.stage != :drying
        and (is_cool_enough(plan, cable, was_running) or is_too_warm(cable, air, was_running))))

  (made.command is :on(_)) == (would_run and not is_held_back)
    and (made.reason is :held_back(_, _)) == (would_run and is_held_back)
    and (made.reason is :kept_on(_, _)) == (is_kept_on and not is_held_back)
    and (made.reason is :condensing(_, _)) == would_condense
    and (made.reason is :near_dew_point(_))
      == (would_start and is_near_dew_point and not would_condense)
}

// A minimum of 0 has always passed.
spec fn is_in_minimum(bin: Bin, run: Run?, now: Moment) -> Bool {
  run is some(so_far)
    and bin.min_run_minutes > 0
    and so_far.length.micros() < bin.min_run_minutes * 60_000_000
    and now.micros() - so_far.started.micros() < bin.min_run_minutes * 60_000_000
}

// These three are a plan's reasons to hold a fan back, in tenths of a degree.
spec fn is_too_cold(plan: Plan, air: Air, was_running: Bool) -> Bool {
  above_limit = air.temperature.units - plan.min_air.units
  if was_running { above_limit < 0 } else { above_limit <= 10 }
}

spec fn is_cool_enough(plan: Plan, cable: Cable, was_running: Bool) -> Bool {
  every probe in cable {
    probe.temperature.units - plan.cool_to.units <= if was_running { 0 } else { 30 }
  }
}

spec fn is_too_warm(cable: Cable, air: Air, was_running: Bool) -> Bool {
  every probe in cable {
    cooler_by = probe.temperature.units - air.temperature.units
    if was_running { cooler_by < 20 } else { cooler_by <= 50 }
  }
}

// This goes by the probes themselves, so that it can't share a mistake with `Conditions`.
spec fn does_good(bin: Bin, cable: Cable, air: Air) -> Bool {
  equilibrium = bin.grain.equilibrium(air.temperature, air.humidity)
  water_lost = cable.sum(probe => probe.moisture.units) - cable.size * equilibrium.units
  water_lost > 0 or (water_lost == 0 and any probe in cable { probe.temperature > air.temperature })
}

// The air isn't below the bin's limit, and stored grain only gets it if it needs cooling.
spec fn suits_the_plan(made: Decision, cable: Cable, air: Air) -> Bool {
  plan = made.bin.plan else return true
  air.temperature >= plan.min_air
    and (made.stage == :drying or any probe in cable {
      probe.temperature > plan.cool_to and probe.temperature > air.temperature
    })
}

spec fn has_next_stage(made: Decision, plan: Plan, good: (Cable, Air)?, previous: Stage?) -> Bool {
  some((cable, _)) = good else return made.stage == previous
  if is_within(plan, cable, 0) { return made.stage == :storing }
  if not is_within(plan, cable, 50) { return made.stage == :drying }
  made.stage == previous
}

// Whether the average, rounded down, is at most `slack` hundredths of a point above the target, and
// every probe is at most a point more than that.
spec fn is_within(plan: Plan, cable: Cable, slack: Int) -> Bool {
  cable.sum(probe => probe.moisture.units) < (plan.target.units + slack + 1) * cable.size
    and every probe in cable { probe.moisture.units <= plan.target.units + slack + 100 }
}

spec fn has_true_figures(
  made: Decision,
  cable: Cable,
  air: Air,
  true_dew: Dew,
  was_running: Bool,
  run: Run?,
) -> Bool {
  true_conditions = Conditions.of(made.bin.grain, cable, air)
  match made.reason {
    :bad_file(_, _) => false
    :condensing(dew, stops) => dew == true_dew and stops == was_running
    :near_dew_point(dew) => dew == true_dew
    :held_back(hold, stops) => made.bin.plan is some(plan)
      and is_first_hold(hold, plan, cable, air, was_running)
      and (hold is :air_too_cold(_, _) or made.stage != :drying)
      and stops == was_running
    :kept_on(conditions, started) => conditions == true_conditions and run?.started == started
    :judged(conditions, switch) => conditions == true_conditions
      and switch.runs == (made.command is :on(_))
      and (switch is :stays_on | :stops) == was_running
  }
}

spec fn is_first_hold(hold: Hold, plan: Plan, cable: Cable, air: Air, was_running: Bool) -> Bool {
  match hold {
    :air_too_cold(temperature, limit) => is_too_cold(plan, air, was_running)
      and temperature == air.temperature
      and limit == plan.min_air
    :grain_cool_enough(warmest, goal) => not is_too_cold(plan, air, was_running)
      and is_cool_enough(plan, cable, was_running)
      and is_warmest(warmest, cable)
      and goal == plan.cool_to
    :air_too_warm(warmest, temperature) => not is_too_cold(plan, air, was_running)
      and not is_cool_enough(plan, cable, was_running)
      and is_too_warm(cable, air, was_running)
      and is_warmest(warmest, cable)
      and temperature == air.temperature
  }
}

spec fn is_warmest(temperature: Celsius, cable: Cable) -> Bool {
  (any probe in cable { probe.temperature == temperature })
    and every probe in cable { probe.temperature <= temperature }
}

spec fn has_true_fault(made: Decision, farm: Farm) -> Bool {
  :bad_file(source, fault) = made.reason else return false
  match source {
    :probes => has_fault(made.readings.cable, fault, made.bin.fresh_minutes, made.time)
    :weather => has_fault(made.readings.air, fault, farm.weather_fresh_minutes, made.time)
  }
}

spec fn has_fault<T>(found: Found<T>, fault: Fault, minutes: Int, now: Moment) -> Bool {
  match fault {
    :stale(date) => is_dated(found, date) and not is_fresh_at(now, found, minutes)
    :future_dated(date) => is_dated(found, date) and is_far_ahead(now, found)
    :unreadable(why) => found is :unreadable(true_why) and why == true_why
  }
}

spec fn are_fresh_at(time: Moment, farm: Farm, bin: Bin, readings: Readings) -> Bool {
  is_fresh_at(time, readings.cable, bin.fresh_minutes)
    and is_fresh_at(time, readings.air, farm.weather_fresh_minutes)
}

spec fn is_fresh_at<T>(time: Moment, found: Found<T>, minutes: Int) -> Bool {
  found is :parsed(_, modified, seen)
    and not seen.as_stale
    and time.micros() - modified.micros() <= minutes * 60_000_000
}

spec fn is_dated<T>(found: Found<T>, date: Moment) -> Bool {
  found is :parsed(_, modified, _) and modified == date
}

spec fn is_far_ahead<T>(now: Moment, found: Found<T>) -> Bool {
  found is :parsed(_, modified, seen)
    and (modified.micros() - now.micros() > 60_000_000
      or modified.micros() - seen.earliest.micros() > 60_000_000)
}

// Whether the end is within the file's limit and a minute of when it was first seen.
spec fn ends_soon_after_seen<T>(end: Moment, found: Found<T>, minutes: Int) -> Bool {
  found is :parsed(_, _, seen)
    and end.micros() - seen.earliest.micros() <= (minutes + 1) * 60_000_000
}
