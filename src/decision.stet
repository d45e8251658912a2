// Decides what one bin's fan should do. Nothing here touches the system.
part decision_spec

import ./dew { Dew, dew_point }
import ./fan { Command, Run, Switch }
import ./farm { Bin, Farm }
import ./found { Fault, Found, are_same, fresh_until }
import ./margin { Conditions }
import ./plan { Hold, Plan, Stage }
import ./readings { Air, Cable }
import ./units { Celsius, Degrees }

pub data Readings { cable: Found<Cable>, air: Found<Air> }

pub fn Readings.are_same_as(self, other: Readings) -> Bool {
  are_same(@cable, other.cable) and are_same(@air, other.air)
}

pub type Source = probes | weather

// These are in order: a decision's reason is the first that applies.
pub type Reason =
  | bad_file(Source, Fault)
  | condensing(Dew, was_running: Bool)
  | near_dew_point(Dew)
  | held_back(Hold, was_running: Bool)
  | kept_on(Conditions, started: Moment)  // Only its minimum run keeps the fan on.
  | judged(Conditions, Switch)

pub fn Reason.rests_on_good_readings(self) -> Bool { self is not :bad_file(_, _) }

fn Reason.runs_the_fan(self) -> Bool {
  self is :kept_on(_, _) or (self is :judged(_, switch) and switch.runs)
}

// Only `decide` makes one, so a command can't be parted from the readings that it rests on.
pub type Decision {
  pub readonly bin: Bin,
  pub readonly time: Moment,
  pub readonly readings: Readings,
  pub readonly stage: Stage?,  // This is none if the bin has no plan, or its stage isn't known.
  pub readonly command: Command,
  pub readonly reason: Reason,
}

// How long a running fan waits for a file that can't be read, as its logger may be rewriting it.
const rewrite_grace = 1m

// `previous` is the command that the fan controller has now. A running fan with no `run` has had
// its minimum. The claims' terms are in decision_spec.stet.
pub fn decide(
  farm: Farm,
  bin: Bin,
  readings: Readings,
  previous: Command,
  now: Moment,
  previous_stage: Stage? = none,
  run: Run? = none,
) -> Decision {
  spec good = good_readings(farm, bin, readings, now)
  spec run_on = if result.command is :on(_) { good } else { none }
  spec was_running = runs_until(previous, now)

  claim result.bin == bin and result.readings == readings and result.time == now

  // On good readings, the fan starts and stops exactly when README.md says, for the reason it says.
  claim if good is some((cable, air)) {
    follows_the_rules(result, farm, cable, air, dew_point(air), was_running, run)
  }

  // The harm that must never happen: a fan runs on air that wets the grain, that condenses on any
  // of it, or that its plan forbids.
  claim if run_on is some((cable, air)) { does_good(bin, cable, air) }
  claim if run_on is some((cable, air)) { cable.all(probe => probe.temperature >= dew_point(air)) }
  claim if run_on is some((cable, air)) { suits_the_plan(result, cable, air) }

  // A run lasts exactly as long as both files stay fresh. However a file is dated, that isn't long
  // after it was known to have been written.
  claim if good is not none and result.command is :on(until) {
    every time: Moment { (time <= until) == are_fresh_at(time, farm, bin, readings) }
  }

  claim if good is not none and result.command is :on(until) {
    ends_soon_after_seen(until, readings.cable, bin.fresh_minutes)
      and ends_soon_after_seen(until, readings.air, farm.weather_fresh_minutes)
  }

  // Bad readings never start a fan or lengthen its run, and they stop it within a minute.
  claim if good is none and result.command is :on(until) {
    runs_until(previous, until) and now <= until <= now + 1m
  }

  // Whatever the clock says now, a file that has been found stale runs no fan at all.
  claim if readings.cable is :parsed(_, _, seen) and seen.as_stale { result.command == :off }
  claim if readings.air is :parsed(_, _, seen) and seen.as_stale { result.command == :off }

  // Only good readings change a stage, and only from outside its band.
  claim if bin.plan is none { result.stage is none }
  claim if bin.plan is some(plan) { has_next_stage(result, plan, good, previous_stage) }

  // The reason is true: it has the figures that were judged, or a fault that the file really has.
  claim result.reason.rests_on_good_readings() == (good is not none)
  claim if good is none { has_true_fault(result, farm) }
  claim if good is some((cable, air)) {
    has_true_figures(result, cable, air, Dew.of(cable, air), was_running, run)
  }

  (stage, command, reason) = match readings.check(farm, bin, now) {
    :bad(source, fault) =>
      (previous_stage, wind_down(fault, previous, now), Reason.bad_file(source, fault))
    :good(cable, air, end) => {
      stage = bin.plan?.stage_for(cable) else previous_stage
      reason = judge(farm, bin, cable, air, stage, previous.runs_at(now), run, now)
      (stage, if reason.runs_the_fan() { Command.on(end) } else { :off }, reason)
    }
  }

  Decision {
    bin,
    time: now,
    readings,
    stage: if bin.plan is none { none } else { stage },
    command,
    reason,
  }
}

// Good readings come with the last moment at which both files are fresh.
type Checked = good(cable: read Cable, air: Air, fresh_until: Moment) | bad(Source, Fault)

// A bad date comes first, since it stops a fan at once. Otherwise the probes come before the
// weather.
fn Readings.check(self, farm: Farm, bin: Bin, now: Moment) -> Checked {
  (probe_limit, weather_limit) = (bin.fresh_minutes, farm.weather_fresh_minutes)
  if @cable.date_fault(probe_limit, now) is some(fault) { return :bad(:probes, fault) }
  if @air.date_fault(weather_limit, now) is some(fault) { return :bad(:weather, fault) }

  match (@cable, @air) {
    (:unreadable(why), _) => :bad(:probes, :unreadable(why))
    (_, :unreadable(why)) => :bad(:weather, :unreadable(why))
    (:parsed(cable, probed, _), :parsed(air, measured, _)) =>
      :good(cable, air, min(fresh_until(probed, probe_limit), fresh_until(measured, weather_limit)))
  }
}

// Only an unreadable file leaves a running fan any time. Asking again doesn't put the end off, so a
// file that stays unreadable does stop the fan.
fn wind_down(fault: Fault, previous: Command, now: Moment) -> Command {
  if fault is :unreadable(_) and previous is :on(until) and now <= until {
    :on(min(until, now + rewrite_grace))
  } else {
    :off
  }
}

// Returns the first reason that applies to good readings.
fn judge(
  farm: Farm,
  bin: Bin,
  cable: Cable,
  air: Air,
  stage: Stage?,
  is_running: Bool,
  run: Run?,
  now: Moment,
) -> Reason {
  dew = Dew.of(cable, air)
  if dew.would_condense() { return :condensing(dew, is_running) }

  conditions = Conditions.of(bin.grain, cable, air)
  switch = Switch.of(is_running, conditions.margin(farm.thresholds), farm.thresholds)
  if switch is :starts and not dew.allows_start() { return :near_dew_point(dew) }

  // A minimum run outlasts a low margin, but not air that would do the grain no good.
  wanted: Reason = if switch is :stops
      and conditions.would_do_good()
      and run is some(so_far)
      and not so_far.has_lasted(bin.min_run_minutes * 1m, now) {
    :kept_on(conditions, so_far.started)
  } else {
    :judged(conditions, switch)
  }

  // A plan has the last word, but only on a fan that would run.
  if wanted.runs_the_fan() and bin.plan?.hold(stage, conditions, is_running) is some(hold) {
    return :held_back(hold, is_running)
  }

  wanted
}
