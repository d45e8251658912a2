// What a fan can be told, and the hysteresis that switches it.
import time
import ./margin { Thresholds }
import ./units { Points }

// A command to run has an end, so that the fan stops if nothing renews it.
pub type Command = off | on(until: Moment)

// An end after the year 9999, which RFC 3339 can't write, is brought forward to that year's end.
pub Command is Shown {
  fn text(self) -> Text {
    if self is :on(until) { "on until {time.format(until)}" } else { "off" }
  }
}

pub fn Command.parse(text: Str) -> Command? {
  claim (result == :off) == (text == "off")
  claim every until: Moment { (result == :on(until)) == says_on_until(text, until) }

  if text == "off" { return :off }
  :on(try time.parse(try text.strip_prefix("on until ")))
}

pub spec fn says_on_until(text: Str, until: Moment) -> Bool {
  text.starts_with("on until ") and time.parse(text.bytes[9..]) == until
}

// A command reads back exactly, so a running fan isn't taken for a stopped one.
pub proof fn reads_back(command: Command) {
  require if command is :on(until) { time.min_millis <= until.ms() <= time.max_millis }

  claim Command.parse("{command}") == command
}

pub fn Command.runs_at(self, moment: Moment) -> Bool { self is :on(until) and moment <= until }

// A fan's run so far. `length` is by the monotonic clock, which can't be put back.
pub data Run { started: Moment, length: Duration } where length >= 0s

// The wall clock counts too, since the monotonic one stands still while the machine sleeps.
pub fn Run.has_lasted(self, minimum: Duration, now: Moment) -> Bool {
  @length >= minimum or now - @started >= minimum
}

pub table Switch | runs: Bool {
  starts         | true
  stays_on       | true
  stops          | false
  stays_off      | false
}

pub fn Switch.of(is_running: Bool, margin: Points, thresholds: Thresholds) -> Switch {
  claim if margin > thresholds.on { result.runs }
  claim if margin < thresholds.off { not result.runs }
  claim if thresholds.off <= margin <= thresholds.on { result.runs == is_running }

  if is_running {
    if margin < thresholds.off { :stops } else { :stays_on }
  } else {
    if margin > thresholds.on { :starts } else { :stays_off }
  }
}
