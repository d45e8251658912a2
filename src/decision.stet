// Decides what one bin's fan should do. Nothing here touches the system.
import ./dew { Dew, dew_point }
import ./fan { Command, Switch }
import ./farm { Bin, Farm }
import ./margin { Conditions }
import ./plan { Hold, Stage }
import ./readings { Air, Cable }
import ./units { Celsius, Moisture }

// What was found in a logger's file. `seen` is the earliest time at which it's known to have had
// this date.
pub type Found<T> = parsed(value: T, modified: Moment, seen: Moment) | unreadable(why: Text)

pub data Readings { cable: Found<Cable>, air: Found<Air> }

pub type Source = probes | weather

pub type Reason =
  | judged(Conditions, Switch)
  | condensing(Dew, was_running: Bool)
  | near_dew_point(Dew)
  | held_back(Hold, was_running: Bool)
  | stale(Source, modified: Moment)
  | future_dated(Source, modified: Moment)
  | unreadable(Source, why: Text)

pub fn Reason.is_about_the_air(self) -> Bool {
  self is :judged(_, _) | :condensing(_, _) | :near_dew_point(_) | :held_back(_, _)
}

// Only `decide` makes one, so a command can't be parted from the readings that it rests on.
pub type Decision {
  pub readonly bin: Bin,
  pub readonly time: Moment,
  pub readonly readings: Readings,
  pub readonly stage: Stage?,  // This is none if the bin has no plan, or its stage isn't known.
  pub readonly command: Command,
  pub readonly reason: Reason,
}

// How long a running fan waits for a file that can't be read, as its logger may be rewriting it.
const rewrite_grace = 1m

// How far ahead of this machine's clock a logger's may be. A file that's dated any later would
// look fresh long after its logger had died, so it's refused even once the clock has caught up.
const clock_tolerance = 1m

pub fn is_dated_ahead(modified: Moment, seen: Moment) -> Bool { modified - seen > clock_tolerance }

// `previous` is the command that the fan controller has now.
pub fn decide(
  farm: Farm,
  bin: Bin,
  readings: Readings,
  previous: Command,
  now: Moment,
  previous_stage: Stage? = none,
) -> Decision {
  claim result.bin == bin and result.readings == readings and result.time == now

  spec has_good_readings = is_fresh_at(now, readings.cable, bin.fresh_minutes)
    and is_fresh_at(now, readings.air, farm.weather_fresh_minutes)
    and not is_far_ahead(now, readings.cable)
    and not is_far_ahead(now, readings.air)

  // Bad readings never start a fan or lengthen its run, and they stop it within a minute.
  claim if not has_good_readings and result.command is :on(until) {
    previous is :on(previous_end) and now <= until <= previous_end and until <= now + 1m
  }

  claim if has_good_readings
      and readings.cable is :parsed(cable, _, _)
      and readings.air is :parsed(air, _, _) {
    conditions = Conditions.of(bin.grain, cable, air)
    margin = conditions.margin(farm.thresholds)
    was_running = previous is :on(previous_end) and now <= previous_end
    would_condense = dew_point(air) is some(point) and cable.any(probe => probe.temperature < point)
    is_near_dew_point = dew_point(air) is some(point)
      and cable.any(probe => probe.temperature.units <= point.units + 10)
    would_start = not was_running and margin > farm.thresholds.on
    stays_on = was_running and margin >= farm.thresholds.off and not would_condense

    (result.command is :on(_)) == (stays_on or (would_start and not is_near_dew_point))
      and (result.reason is :condensing(_, _)) == would_condense
      and (result.reason is :near_dew_point(_))
        == (would_start and is_near_dew_point and not would_condense)
  }

  // The harm that must never happen: the air that a fan is told to run on never wets the grain.
  claim if has_good_readings
      and result.command is :on(_)
      and readings.cable is :parsed(cable, _, _)
      and readings.air is :parsed(air, _, _) {
    does_good(bin.grain.equilibrium(air.temperature, air.humidity), air.temperature, cable)
  }

  // Nor is any of the grain cold enough for that air's water to condense on it.
  claim if has_good_readings
      and result.command is :on(_)
      and readings.cable is :parsed(cable, _, _)
      and readings.air is :parsed(air, _, _)
      and dew_point(air) is some(point) {
    every probe in cable { probe.temperature >= point }
  }

  // A run lasts exactly as long as both files stay fresh.
  claim if has_good_readings and result.command is :on(until) {
    every time: Moment {
      (time <= until)
        == (is_fresh_at(time, readings.cable, bin.fresh_minutes)
          and is_fresh_at(time, readings.air, farm.weather_fresh_minutes))
    }
  }

  // However a file is dated, it can't run a fan for long after it was known to have been written.
  claim if has_good_readings
      and result.command is :on(until)
      and readings.cable is :parsed(_, _, cable_seen)
      and readings.air is :parsed(_, _, air_seen) {
    until.micros() - cable_seen.micros() <= (i128(bin.fresh_minutes) + 1) * 60_000_000
      and until.micros() - air_seen.micros() <= (i128(farm.weather_fresh_minutes) + 1) * 60_000_000
  }

  // The reason is true: it has the figures that were judged, or a fault that the file really has.
  claim result.reason.is_about_the_air() == has_good_readings
  claim match result.reason {
    :judged(conditions, switch) => readings.cable is :parsed(cable, _, _)
      and readings.air is :parsed(air, _, _)
      and conditions == Conditions.of(bin.grain, cable, air)
      and switch.runs == (result.command is :on(_))
      and (switch is :stays_on | :stops) == (previous is :on(end) and now <= end)
    :condensing(dew, was_running) =>
      is_dew_of(readings, dew) and was_running == (previous is :on(end) and now <= end)
    :near_dew_point(dew) => is_dew_of(readings, dew)
    :held_back(_, was_running) => was_running == (previous is :on(end) and now <= end)
    :stale(:probes, date) =>
      is_dated(readings.cable, date) and not is_fresh_at(now, readings.cable, bin.fresh_minutes)
    :stale(:weather, date) => is_dated(readings.air, date)
      and not is_fresh_at(now, readings.air, farm.weather_fresh_minutes)
    :future_dated(:probes, date) =>
      is_dated(readings.cable, date) and is_far_ahead(now, readings.cable)
    :future_dated(:weather, date) =>
      is_dated(readings.air, date) and is_far_ahead(now, readings.air)
    :unreadable(:probes, why) => readings.cable == :unreadable(why)
    :unreadable(:weather, why) => readings.air == :unreadable(why)
  }

  (command, reason) = choose(farm, bin, readings, previous, now)
  plan = bin.plan else return Decision { bin, time: now, readings, stage: none, command, reason }
  stage = if reason.is_about_the_air() and readings.cable is :parsed(cable, _, _) {
    plan.stage_for(cable) else previous_stage
  } else {
    previous_stage
  }

  is_running = previous.runs_at(now)
  if reason is :judged(conditions, switch)
      and switch.runs
      and plan.hold(stage, conditions, is_running) is some(hold) {
    return Decision {
      bin,
      time: now,
      readings,
      stage,
      command: :off,
      reason: :held_back(hold, is_running),
    }
  }

  Decision { bin, time: now, readings, stage, command, reason }
}

// This goes by the probes themselves, so that it can't share a mistake with `Conditions`.
spec fn does_good(equilibrium: Moisture, air_temperature: Celsius, cable: Cable) -> Bool {
  water_lost = cable.sum(probe => probe.moisture.units) - cable.size * equilibrium.units
  water_lost > 0 or (water_lost == 0 and any probe in cable { probe.temperature > air_temperature })
}

spec fn is_dew_of(readings: Readings, dew: Dew) -> Bool {
  readings.cable is :parsed(cable, _, _)
    and readings.air is :parsed(air, _, _)
    and Dew.of(cable, air) == dew
}

spec fn is_fresh_at<T>(time: Moment, found: Found<T>, minutes: Int) -> Bool {
  found is :parsed(_, modified, _) and time.micros() - modified.micros() <= minutes * 60_000_000
}

spec fn is_dated<T>(found: Found<T>, date: Moment) -> Bool {
  found is :parsed(_, modified, _) and modified == date
}

spec fn is_far_ahead<T>(now: Moment, found: Found<T>) -> Bool {
  found is :parsed(_, modified, seen)
    and (modified.micros() - now.micros() > 60_000_000
      or modified.micros() - seen.micros() > 60_000_000)
}

// What the fan would do without a plan.
fn choose(
  farm: Farm,
  bin: Bin,
  readings: Readings,
  previous: Command,
  now: Moment,
) -> (Command, Reason) {
  probe_limit = bin.fresh_minutes * 1m
  weather_limit = farm.weather_fresh_minutes * 1m
  if date_problem(:probes, readings.cable, probe_limit, now) is some(reason) {
    return (:off, reason)
  }

  if date_problem(:weather, readings.air, weather_limit, now) is some(reason) {
    return (:off, reason)
  }

  match (readings.cable, readings.air) {
    (:unreadable(why), _) => (wind_down(previous, now), :unreadable(:probes, why))
    (_, :unreadable(why)) => (wind_down(previous, now), :unreadable(:weather, why))
    (:parsed(cable, probed, _), :parsed(air, measured, _)) => {
      conditions = Conditions.of(bin.grain, cable, air)
      is_running = previous.runs_at(now)
      switch = Switch.of(is_running, conditions.margin(farm.thresholds), farm.thresholds)
      if Dew.of(cable, air) is some(dew) {
        if dew.would_condense() { return (:off, :condensing(dew, is_running)) }
        if switch is :starts and not dew.allows_start() { return (:off, :near_dew_point(dew)) }
      }

      fresh_until = min(probed + probe_limit, measured + weather_limit)
      (if switch.runs { :on(fresh_until) } else { :off }, :judged(conditions, switch))
    }
  }
}

fn date_problem<T>(source: Source, found: Found<T>, limit: Duration, now: Moment) -> Reason? {
  :parsed(_, modified, seen) = found else return none
  if now - modified > limit { return :stale(source, modified) }
  if is_dated_ahead(modified, min(seen, now)) { return :future_dated(source, modified) }
  none
}

// Asking again doesn't put the end off, so a file that stays unreadable does stop the fan.
fn wind_down(previous: Command, now: Moment) -> Command {
  if previous is :on(until) and now <= until { :on(min(until, now + rewrite_grace)) } else { :off }
}
