// Decides what one bin's fan should do. Nothing here touches the system.
import ./dew { Dew, dew_point }
import ./fan { Command, Run, Switch }
import ./farm { Bin, Farm }
import ./found { Fault, Found, are_same }
import ./margin { Conditions }
import ./plan { Hold, Plan, Stage }
import ./readings { Air, Cable }
import ./units { Celsius, Moisture }

pub data Readings { cable: Found<Cable>, air: Found<Air> }

pub fn Readings.are_same_as(self, other: Readings) -> Bool {
  are_same(@cable, other.cable) and are_same(@air, other.air)
}

pub type Source = probes | weather

// These are in order: a decision's reason is the first that applies.
pub type Reason =
  | bad_file(Source, Fault)
  | condensing(Dew, was_running: Bool)
  | near_dew_point(Dew)
  | held_back(Hold, was_running: Bool)
  | kept_on(Conditions, started: Moment)  // Only its minimum run keeps the fan on.
  | judged(Conditions, Switch)

pub fn Reason.rests_on_good_readings(self) -> Bool { self is not :bad_file(_, _) }

fn Reason.runs_the_fan(self) -> Bool {
  self is :kept_on(_, _) or (self is :judged(_, switch) and switch.runs)
}

// Only `decide` makes one, so a command can't be parted from the readings that it rests on.
pub type Decision {
  pub readonly bin: Bin,
  pub readonly time: Moment,
  pub readonly readings: Readings,
  pub readonly stage: Stage?,  // This is none if the bin has no plan, or its stage isn't known.
  pub readonly command: Command,
  pub readonly reason: Reason,
}

// How long a running fan waits for a file that can't be read, as its logger may be rewriting it.
const rewrite_grace = 1m

// `previous` is the command that the fan controller has now. A running fan with no `run` has had
// its minimum.
pub fn decide(
  farm: Farm,
  bin: Bin,
  readings: Readings,
  previous: Command,
  now: Moment,
  previous_stage: Stage? = none,
  run: Run? = none,
) -> Decision {
  claim result.bin == bin and result.readings == readings and result.time == now

  spec has_good_readings = is_fresh_at(now, readings.cable, bin.fresh_minutes)
    and is_fresh_at(now, readings.air, farm.weather_fresh_minutes)
    and not is_far_ahead(now, readings.cable)
    and not is_far_ahead(now, readings.air)

  // Bad readings never start a fan or lengthen its run, and they stop it within a minute.
  claim if not has_good_readings and result.command is :on(until) {
    previous is :on(previous_end) and now <= until <= previous_end and until <= now + 1m
  }

  claim if has_good_readings
      and readings.cable is :parsed(cable, _, _)
      and readings.air is :parsed(air, _, _) {
    conditions = Conditions.of(bin.grain, cable, air)
    margin = conditions.margin(farm.thresholds)
    was_running = previous is :on(previous_end) and now <= previous_end
    would_condense = cable.any(probe => probe.temperature < dew_point(air))
    is_near_dew_point = cable.any(probe => probe.temperature.units <= dew_point(air).units + 10)
    would_start = not was_running and margin > farm.thresholds.on
    stays_on = was_running and margin >= farm.thresholds.off and not would_condense
    drying = conditions.grain_moisture.units - conditions.air_equilibrium.units
    is_kept_on = was_running
      and margin < farm.thresholds.off
      and is_in_minimum(bin, run, now)
      and (drying > 0 or (drying == 0 and cable.any(probe => probe.temperature > air.temperature)))
      and not would_condense
    would_run = stays_on or is_kept_on or (would_start and not is_near_dew_point)
    is_held_back = bin.plan is some(plan)
      and (is_too_cold(plan, air, was_running)
        or (result.stage != :drying
          and (is_cool_enough(plan, cable, was_running) or is_too_warm(cable, air, was_running))))

    (result.command is :on(_)) == (would_run and not is_held_back)
      and (result.reason is :held_back(_, _)) == (would_run and is_held_back)
      and (result.reason is :kept_on(_, _)) == (is_kept_on and not is_held_back)
      and (result.reason is :condensing(_, _)) == would_condense
      and (result.reason is :near_dew_point(_))
        == (would_start and is_near_dew_point and not would_condense)
  }

  // The harm that must never happen: the air that a fan is told to run on never wets the grain.
  claim if has_good_readings
      and result.command is :on(_)
      and readings.cable is :parsed(cable, _, _)
      and readings.air is :parsed(air, _, _) {
    does_good(bin.grain.equilibrium(air.temperature, air.humidity), air.temperature, cable)
  }

  // Nor is any of the grain cold enough for that air's water to condense on it.
  claim if has_good_readings
      and result.command is :on(_)
      and readings.cable is :parsed(cable, _, _)
      and readings.air is :parsed(air, _, _) {
    every probe in cable { probe.temperature >= dew_point(air) }
  }

  // Nor is that air below the bin's limit, and stored grain only gets it if it needs cooling.
  claim if has_good_readings
      and result.command is :on(_)
      and readings.cable is :parsed(cable, _, _)
      and readings.air is :parsed(air, _, _)
      and bin.plan is some(plan) {
    air.temperature >= plan.min_air
      and (result.stage == :drying or any probe in cable {
        probe.temperature > plan.cool_to and probe.temperature > air.temperature
      })
  }

  // Only good readings change a stage, and only from outside its band.
  claim if bin.plan is none { result.stage is none }
  claim if bin.plan is some(plan) {
    if has_good_readings and readings.cable is :parsed(cable, _, _) {
      (if is_within(plan, cable, 0) { result.stage == :storing })
        and (if not is_within(plan, cable, 50) { result.stage == :drying })
        and (if is_within(plan, cable, 50) and not is_within(plan, cable, 0) {
          result.stage == previous_stage
        })
    } else {
      result.stage == previous_stage
    }
  }

  // A run lasts exactly as long as both files stay fresh.
  claim if has_good_readings and result.command is :on(until) {
    every time: Moment {
      (time <= until)
        == (is_fresh_at(time, readings.cable, bin.fresh_minutes)
          and is_fresh_at(time, readings.air, farm.weather_fresh_minutes))
    }
  }

  // However a file is dated, it can't run a fan for long after it was known to have been written.
  claim if has_good_readings
      and result.command is :on(until)
      and readings.cable is :parsed(_, _, cable_seen)
      and readings.air is :parsed(_, _, air_seen) {
    until.micros() - cable_seen.first.micros() <= (i128(bin.fresh_minutes) + 1) * 60_000_000
      and until.micros() - air_seen.first.micros()
        <= (i128(farm.weather_fresh_minutes) + 1) * 60_000_000
  }

  // Whatever the clock says now, a file that has been found stale runs no fan at all.
  claim if readings.cable is :parsed(_, _, seen) and seen.as_stale { result.command == :off }
  claim if readings.air is :parsed(_, _, seen) and seen.as_stale { result.command == :off }

  // The reason is true: it has the figures that were judged, or a fault that the file really has.
  claim result.reason.rests_on_good_readings() == has_good_readings
  claim match result.reason {
    :judged(conditions, switch) => readings.cable is :parsed(cable, _, _)
      and readings.air is :parsed(air, _, _)
      and conditions == Conditions.of(bin.grain, cable, air)
      and switch.runs == (result.command is :on(_))
      and (switch is :stays_on | :stops) == (previous is :on(end) and now <= end)
    :kept_on(conditions, started) => readings.cable is :parsed(cable, _, _)
      and readings.air is :parsed(air, _, _)
      and conditions == Conditions.of(bin.grain, cable, air)
      and run?.started == started
    :condensing(dew, was_running) =>
      is_dew_of(readings, dew) and was_running == (previous is :on(end) and now <= end)
    :near_dew_point(dew) => is_dew_of(readings, dew)
    :held_back(hold, was_running) => readings.cable is :parsed(cable, _, _)
      and readings.air is :parsed(air, _, _)
      and bin.plan is some(plan)
      and is_first_hold(hold, plan, cable, air, was_running)
      and (hold is :air_too_cold(_, _) or result.stage != :drying)
      and was_running == (previous is :on(end) and now <= end)
    :bad_file(:probes, :stale(date)) =>
      is_dated(readings.cable, date) and not is_fresh_at(now, readings.cable, bin.fresh_minutes)
    :bad_file(:weather, :stale(date)) => is_dated(readings.air, date)
      and not is_fresh_at(now, readings.air, farm.weather_fresh_minutes)
    :bad_file(:probes, :future_dated(date)) =>
      is_dated(readings.cable, date) and is_far_ahead(now, readings.cable)
    :bad_file(:weather, :future_dated(date)) =>
      is_dated(readings.air, date) and is_far_ahead(now, readings.air)
    :bad_file(:probes, :unreadable(why)) => readings.cable == :unreadable(why)
    :bad_file(:weather, :unreadable(why)) => readings.air == :unreadable(why)
  }

  (stage, command, reason) = match readings.check(farm, bin, now) {
    :bad(source, fault) =>
      (previous_stage, wind_down(fault, previous, now), Reason.bad_file(source, fault))
    :good(cable, air, fresh_until) => {
      stage = bin.plan?.stage_for(cable) else previous_stage
      reason = judge(farm, bin, cable, air, stage, previous.runs_at(now), run, now)
      (stage, if reason.runs_the_fan() { Command.on(fresh_until) } else { :off }, reason)
    }
  }

  Decision {
    bin,
    time: now,
    readings,
    stage: if bin.plan is none { none } else { stage },
    command,
    reason,
  }
}

// Good readings come with the last moment at which both files are fresh.
type Checked = good(cable: read Cable, air: Air, fresh_until: Moment) | bad(Source, Fault)

// A bad date comes first, since it stops a fan at once. Otherwise the probes come before the
// weather.
fn Readings.check(self, farm: Farm, bin: Bin, now: Moment) -> Checked {
  probe_limit = bin.fresh_minutes * 1m
  weather_limit = farm.weather_fresh_minutes * 1m
  if @cable.date_fault(probe_limit, now) is some(fault) { return :bad(:probes, fault) }
  if @air.date_fault(weather_limit, now) is some(fault) { return :bad(:weather, fault) }

  match (@cable, @air) {
    (:unreadable(why), _) => :bad(:probes, :unreadable(why))
    (_, :unreadable(why)) => :bad(:weather, :unreadable(why))
    (:parsed(cable, probed, _), :parsed(air, measured, _)) =>
      :good(cable, air, min(probed + probe_limit, measured + weather_limit))
  }
}

// Only an unreadable file leaves a running fan any time. Asking again doesn't put the end off, so a
// file that stays unreadable does stop the fan.
fn wind_down(fault: Fault, previous: Command, now: Moment) -> Command {
  if fault is :unreadable(_) and previous is :on(until) and now <= until {
    :on(min(until, now + rewrite_grace))
  } else {
    :off
  }
}

// Returns the first reason that applies to good readings.
fn judge(
  farm: Farm,
  bin: Bin,
  cable: Cable,
  air: Air,
  stage: Stage?,
  is_running: Bool,
  run: Run?,
  now: Moment,
) -> Reason {
  dew = Dew.of(cable, air)
  if dew.would_condense() { return :condensing(dew, is_running) }

  conditions = Conditions.of(bin.grain, cable, air)
  switch = Switch.of(is_running, conditions.margin(farm.thresholds), farm.thresholds)
  if switch is :starts and not dew.allows_start() { return :near_dew_point(dew) }

  // A minimum run outlasts a low margin, but not air that would do the grain no good.
  wanted: Reason = if switch is :stops
      and conditions.would_do_good()
      and run is some(so_far)
      and not so_far.has_lasted(bin.min_run_minutes * 1m, now) {
    :kept_on(conditions, so_far.started)
  } else {
    :judged(conditions, switch)
  }

  // A plan has the last word, but only on a fan that would run.
  if wanted.runs_the_fan() and bin.plan?.hold(stage, conditions, is_running) is some(hold) {
    return :held_back(hold, is_running)
  }

  wanted
}

// A plan does nothing but hold back a fan that would run on good readings.
pub proof fn only_holds_back(
  farm: Farm,
  bin: Bin,
  readings: Readings,
  previous: Command,
  now: Moment,
  stage: Stage?,
  run: Run?,
) {
  claim if decide(farm, bin, readings, previous, now, stage, run) returns planned
      and decide(
        farm,
        Bin { ..bin, plan: none },
        readings,
        previous,
        now,
        none,
        run,
      ) returns unplanned {
    if planned.reason is :held_back(_, _) {
      planned.command == :off
        and unplanned.command is :on(_)
        and unplanned.reason.rests_on_good_readings()
    } else {
      planned.command == unplanned.command and planned.reason == unplanned.reason
    }
  }
}

// A minimum run does nothing but put off a running fan's stop for a low margin, and only until its
// minutes have passed.
pub proof fn only_puts_off_a_stop(
  farm: Farm,
  bin: Bin,
  readings: Readings,
  previous: Command,
  now: Moment,
  stage: Stage?,
  run: Run?,
) {
  claim if decide(farm, bin, readings, previous, now, stage, run) returns timed
      and decide(
        farm,
        Bin { ..bin, min_run_minutes: 0 },
        readings,
        previous,
        now,
        stage,
      ) returns untimed {
    is_same = timed.command == untimed.command and timed.reason == untimed.reason
    was_running = previous is :on(end) and now <= end
    timed.stage == untimed.stage
      and (is_same
        or (was_running and is_in_minimum(bin, run, now) and untimed.reason is :judged(_, :stops)))
  }
}

// Whatever a plan's figures are, its bands leave no readings on which a fan or a stage flips back.
pub proof fn never_flips_back(
  farm: Farm,
  bin: Bin,
  readings: Readings,
  previous: Command,
  now: Moment,
  stage: Stage?,
  run: Run?,
  next_run: Run?,
) {
  claim if decide(farm, bin, readings, previous, now, stage, run) returns first
      and (next_run == run or first.command == :off or first.reason is :judged(_, :starts))
      and decide(farm, bin, readings, first.command, now, first.stage, next_run) returns second {
    second.command == first.command and second.stage == first.stage
  }
}

// A minimum of 0 has always passed.
spec fn is_in_minimum(bin: Bin, run: Run?, now: Moment) -> Bool {
  run is some(so_far)
    and bin.min_run_minutes > 0
    and so_far.length.micros() < bin.min_run_minutes * 60_000_000
    and now.micros() - so_far.started.micros() < bin.min_run_minutes * 60_000_000
}

// Whether the average, rounded down, is at most `slack` hundredths of a point above the target, and
// every probe is at most a point more than that.
spec fn is_within(plan: Plan, cable: Cable, slack: Int) -> Bool {
  cable.sum(probe => probe.moisture.units) < (plan.target.units + slack + 1) * cable.size
    and every probe in cable { probe.moisture.units <= plan.target.units + slack + 100 }
}

// These three are a plan's reasons to hold a fan back, in tenths of a degree.
spec fn is_too_cold(plan: Plan, air: Air, was_running: Bool) -> Bool {
  above_limit = air.temperature.units - plan.min_air.units
  if was_running { above_limit < 0 } else { above_limit <= 10 }
}

spec fn is_cool_enough(plan: Plan, cable: Cable, was_running: Bool) -> Bool {
  every probe in cable {
    probe.temperature.units - plan.cool_to.units <= if was_running { 0 } else { 30 }
  }
}

spec fn is_too_warm(cable: Cable, air: Air, was_running: Bool) -> Bool {
  every probe in cable {
    cooler_by = probe.temperature.units - air.temperature.units
    if was_running { cooler_by < 20 } else { cooler_by <= 50 }
  }
}

spec fn is_first_hold(hold: Hold, plan: Plan, cable: Cable, air: Air, was_running: Bool) -> Bool {
  match hold {
    :air_too_cold(temperature, limit) => is_too_cold(plan, air, was_running)
      and temperature == air.temperature
      and limit == plan.min_air
    :grain_cool_enough(warmest, goal) => not is_too_cold(plan, air, was_running)
      and is_cool_enough(plan, cable, was_running)
      and is_warmest(warmest, cable)
      and goal == plan.cool_to
    :air_too_warm(warmest, temperature) => not is_too_cold(plan, air, was_running)
      and not is_cool_enough(plan, cable, was_running)
      and is_too_warm(cable, air, was_running)
      and is_warmest(warmest, cable)
      and temperature == air.temperature
  }
}

spec fn is_warmest(temperature: Celsius, cable: Cable) -> Bool {
  (any probe in cable { probe.temperature == temperature })
    and every probe in cable { probe.temperature <= temperature }
}

// This goes by the probes themselves, so that it can't share a mistake with `Conditions`.
spec fn does_good(equilibrium: Moisture, air_temperature: Celsius, cable: Cable) -> Bool {
  water_lost = cable.sum(probe => probe.moisture.units) - cable.size * equilibrium.units
  water_lost > 0 or (water_lost == 0 and any probe in cable { probe.temperature > air_temperature })
}

spec fn is_dew_of(readings: Readings, dew: Dew) -> Bool {
  readings.cable is :parsed(cable, _, _)
    and readings.air is :parsed(air, _, _)
    and Dew.of(cable, air) == dew
}

spec fn is_fresh_at<T>(time: Moment, found: Found<T>, minutes: Int) -> Bool {
  found is :parsed(_, modified, seen)
    and not seen.as_stale
    and time.micros() - modified.micros() <= minutes * 60_000_000
}

spec fn is_dated<T>(found: Found<T>, date: Moment) -> Bool {
  found is :parsed(_, modified, _) and modified == date
}

spec fn is_far_ahead<T>(now: Moment, found: Found<T>) -> Bool {
  found is :parsed(_, modified, seen)
    and (modified.micros() - now.micros() > 60_000_000
      or modified.micros() - seen.first.micros() > 60_000_000)
}
