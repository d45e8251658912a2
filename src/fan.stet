// What a fan can be told, and the hysteresis that switches it.
import time
import ./margin { Thresholds }
import ./units { Points }

// A command to run has an end, so that the fan stops if nothing renews it.
pub type Command = off | on(until: Moment)

pub Command is Shown {
  fn text(self) -> Text {
    if self is :on(until) { "on until {until}" } else { "off" }
  }
}

pub fn Command.parse(text: Str) -> Command? {
  if text == "off" { return :off }
  :on(try time.parse(try text.strip_prefix("on until ")))
}

pub fn Command.runs_at(self, moment: Moment) -> Bool { self is :on(until) and moment <= until }

pub table Switch | runs: Bool {
  starts         | true
  stays_on       | true
  stops          | false
  stays_off      | false
}

pub fn Switch.of(is_running: Bool, margin: Points, thresholds: Thresholds) -> Switch {
  claim if margin > thresholds.on { result.runs }
  claim if margin < thresholds.off { not result.runs }
  claim if thresholds.off <= margin <= thresholds.on { result.runs == is_running }

  if is_running {
    if margin < thresholds.off { :stops } else { :stays_on }
  } else {
    if margin > thresholds.on { :starts } else { :stays_off }
  }
}
