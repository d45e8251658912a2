// The log of decisions, which has a file for each day and a line of JSON for each decision.
//
// It doesn't go through the Log port, which can't say whether a line has reached the disk.
import io
import system { LogField, LogRecord }
import time
import ./decision { Decision, Found }
import ./margin { Thresholds }
import ./readings { Air, Cable }
import ./wording

// Once this returns, the entry will survive a power cut.
pub fn record(folder: Path, decision: Decision, thresholds: Thresholds) {
  claim if succeeds {
    any io.append_lines(_, lines, _, _) returned _ { lines == entry(decision, thresholds).bytes }
  }

  claim never uses files except [io.make_folders, io.append_lines]

  io.make_folders(folder)  // Someone who clears out old logs may remove the whole folder.
  io.append_lines("{folder}/{time.date(decision.time)}.jsonl", entry(decision, thresholds))
}

fn entry(decision: Decision, thresholds: Thresholds) -> Text {
  command = "{decision.command}"
  reason = wording.reason(decision, thresholds)
  probes = described(decision.readings.cable, cable_text)
  weather = described(decision.readings.air, air_text)
  fields = [
    LogField.text("bin", decision.bin.name),
    LogField.text("grain", decision.bin.grain.name),
    LogField.text("command", command),
    LogField.text("reason", reason),
    LogField.text("probes", probes),
    LogField.text("weather", weather),
  ]
  log_record = LogRecord("decision", :info, fields, max_text_bytes: system.no_limit)
  "{log_record.json(decision.time).unquoted()}\n"
}

fn described<T>(found: Found<T>, text: fn(T) -> Text) -> Text {
  match found {
    :parsed(value, modified) => "{text(value)}, written {modified}"
    :unreadable(why) => "unreadable: {why}"
  }
}

fn cable_text(cable: Cable) -> Text {
  cable.map(probe => "{probe.moisture}% at {probe.temperature} C").join(", ")
}

fn air_text(air: Air) -> Text { "{air.humidity}% humidity at {air.temperature} C" }
