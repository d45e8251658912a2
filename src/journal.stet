// The log of decisions, which has a file for each day and a line of JSON for each decision.
//
// It doesn't go through the Log port, which can't say whether a line has reached the disk.
import io
import system { LogField, LogRecord }
import time
import ./decision { Decision }
import ./found { Found }
import ./margin { Thresholds }
import ./readings { Air, Cable }
import ./wording

// `sound_day` is the day whose file is known to be all on the disk, since this run's last write
// went to it and succeeded.
pub type Journal { folder: Path, sound_day: time.Date? }

// How long to wait for whoever else has the file's lock. The decision gets older all the while.
const lock_wait = 2s

pub fn Journal.new(take folder: Path) -> Journal { Journal { folder, sound_day: none } }

// Once this returns, the entry will survive a power cut.
pub fn Journal.record(edit self, decision: Decision, thresholds: Thresholds) {
  claim if succeeds {
    any io.append_lines(_, lines, _, _) returned _ { lines == entry(decision, thresholds).bytes }
  }

  // Nothing is added to a file that's in doubt, and any failure puts it in doubt.
  claim before io.append_lines(_, _, _, _) {
    old @sound_day == time.date(decision.time) or write_afresh returned _
  }

  claim @sound_day == if succeeds { some(time.date(decision.time)) } else { none }
  claim never uses files except [io.make_folders, write_afresh, io.append_lines]

  day = time.date(decision.time)
  is_sound = @sound_day.take() == day
  file: Path = "{@folder}/{day}.jsonl"
  io.make_folders(@folder)  // Someone who clears out old logs may remove the whole folder.
  if not is_sound { write_afresh(file) }
  io.append_lines(file, entry(decision, thresholds), wait: lock_wait)
  @sound_day = day
}

// If a sync fails and its bytes stay in the file, a power cut can lose what's added after them,
// even though that was synced. A new copy of the file has no such bytes.
fn write_afresh(path: Path) {
  claim before io.save_with(saved) { saved == path }
  claim never uses files except [files.read, io.open_appender, io.save_with]

  // Another advisor that shares the log has to wait for the copy.
  turn = io.open_appender(path, wait: lock_wait)
  if turn.size > 0 {
    io.save_with(path, add => turn.file.read_with(piece => add(piece)))
  }
}

fn entry(decision: Decision, thresholds: Thresholds) -> Text {
  command = "{decision.command}"
  reason = wording.reason(decision, thresholds)
  probes = described(decision.readings.cable, cable_text)
  weather = described(decision.readings.air, air_text)
  var fields: List<LogField> = [
    LogField.text("bin", decision.bin.name),
    LogField.text("grain", decision.bin.grain.name),
    LogField.text("command", command),
    LogField.text("reason", reason),
    LogField.text("probes", probes),
    LogField.text("weather", weather),
  ]
  if decision.stage is some(stage) { fields.push(LogField.text("stage", stage.name)) }
  log_record = LogRecord("decision", :info, fields, max_text_bytes: system.no_limit)
  "{log_record.json(decision.time).unquoted()}\n"
}

fn described<T>(found: Found<T>, text: fn(T) -> Text) -> Text {
  match found {
    :parsed(value, modified, _) => "{text(value)}, written {modified}"
    :unreadable(why) => "unreadable: {why}"
  }
}

fn cable_text(cable: Cable) -> Text {
  cable.map(probe => "{probe.moisture}% at {probe.temperature} C").join(", ")
}

fn air_text(air: Air) -> Text { "{air.humidity}% humidity at {air.temperature} C" }
