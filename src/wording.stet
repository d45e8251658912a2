// Puts a decision into words for the farmer.
import time
import ./decision { Decision, Source }
import ./dew { Dew, dew_band }
import ./fan { Switch }
import ./found { Fault }
import ./margin { Conditions, Thresholds }
import ./plan { Hold }

pub fn summary(decision: Decision, thresholds: Thresholds) -> Text {
  state = if decision.command is :off { "OFF" } else { "ON" }
  heading = if decision.stage is some(stage) { "{state} ({stage.name})" } else { state }
  "{to_the_second(decision.time)} {decision.bin.name} {heading}: {reason(decision, thresholds)}"
}

pub fn reason(decision: Decision, thresholds: Thresholds) -> Text {
  match decision.reason {
    :judged(conditions, switch) => {
      comparison = compared(switch, conditions, thresholds)
      "the air would {effect(conditions)}, and {comparison} ({figures(conditions)})"
    }
    :kept_on(_, started) => {
      count = "started {to_the_second(started)}, minimum {decision.bin.min_run_minutes} min"
      "the fan hasn't had its minimum run, so it stays on ({count})"
    }
    :condensing(dew, was_running) =>
      "water would condense on the grain, {so_it_is_off(was_running)} ({dew_figures(dew)})"
    :near_dew_point(dew) => {
      problem = "the dew point is within {dew_band} C of the grain"
      "{problem}, so the fan stays off ({dew_figures(dew)})"
    }
    :held_back(hold, was_running) => held_back(hold, so_it_is_off(was_running))
    :bad_file(source, fault) => "the {file(source)} {what_is_wrong(fault, decision)}"
  }
}

fn what_is_wrong(fault: Fault, decision: Decision) -> Text {
  match fault {
    :stale(modified) => "is stale (last written {to_the_second(modified)})"
    :future_dated(modified) => {
      verb = if modified > decision.time { "is" } else { "was" }
      "{verb} dated in the future ({to_the_second(modified)})"
    }
    :unreadable(why) => {
      problem = "can't be used: {why}"
      :on(until) = decision.command else return problem
      "{problem}. Unless it's mended, the fan stops at {to_the_second(until)}"
    }
  }
}

fn so_it_is_off(was_running: Bool) -> Str {
  if was_running { "so the fan stops" } else { "so the fan stays off" }
}

fn held_back(hold: Hold, outcome: Str) -> Text {
  match hold {
    :air_too_cold(air, limit) => "the air is too cold, {outcome} (air {air} C, limit {limit} C)"
    :grain_cool_enough(warmest, goal) =>
      "the grain is dry and cool enough, {outcome} (warmest probe {warmest} C, goal {goal} C)"
    :air_too_warm(warmest, air) => {
      problem = "the grain is dry, and the air isn't cool enough"
      "{problem}, {outcome} (warmest probe {warmest} C, air {air} C)"
    }
  }
}

fn effect(conditions: Conditions) -> Str {
  spec drying = conditions.grain_moisture.units - conditions.air_equilibrium.units
  spec is_cooler = conditions.air_temperature < conditions.grain_temperature
  claim (result == "wet the grain") == (drying < 0)
  claim (result == "dry and cool the grain") == (drying > 0 and is_cooler)
  claim (result == "dry the grain") == (drying > 0 and not is_cooler)
  claim (result == "cool the grain") == (drying == 0 and is_cooler)
  claim (result == "neither dry nor cool the grain") == (drying == 0 and not is_cooler)

  if conditions.would_wet() { return "wet the grain" }
  match (conditions.would_dry(), conditions.would_cool()) {
    (true, true) => "dry and cool the grain"
    (true, false) => "dry the grain"
    (false, true) => "cool the grain"
    (false, false) => "neither dry nor cool the grain"
  }
}

fn compared(switch: Switch, conditions: Conditions, thresholds: Thresholds) -> Text {
  margin = "the margin of {conditions.margin(thresholds)}"
  match switch {
    :starts => "{margin} is above {thresholds.on}, so the fan starts"
    :stays_on => "{margin} isn't below {thresholds.off}, so the fan stays on"
    :stops => "{margin} is below {thresholds.off}, so the fan stops"
    :stays_off => "{margin} isn't above {thresholds.on}, so the fan stays off"
  }
}

fn figures(conditions: Conditions) -> Text {
  grain = "grain {conditions.grain_moisture}% at {conditions.grain_temperature} C"
  "{grain}, equilibrium {conditions.air_equilibrium}% at {conditions.air_temperature} C"
}

fn dew_figures(dew: Dew) -> Text {
  "dew point {dew.point} C, coldest probe {dew.coldest_probe} C"
}

table file(source: Source) -> Str {
  :probes  => "probe file"
  :weather => "weather file"
}

fn to_the_second(moment: Moment) -> Text { "{time.format(moment)[..19]}Z" }
