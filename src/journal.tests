import json
import system { FakeDisk }
import ./at_noon { damp_corn, decided, file_with, noon }
import ./readings { Probe }

fn logged(cable: Found<Cable>, field: Str) -> Text {
  air = file_with(Air { temperature: 10, humidity: 40.5 }, noon - 1m)
  line = entry(decided(cable, air), Thresholds {})
  expect line.count("\n") == 1 and line.ends_with("\n")
  json.parse(line).at(field).text()
}

test "an entry has the readings, the command and the reason" {
  cable = file_with<Cable>([
    Probe { moisture: 15.5, temperature: 15 },
    Probe { moisture: 16.5, temperature: -1 },
  ])
  expect logged(cable, "time") == "2027-01-07T12:00:00.000Z" and logged(cable, "bin") == "north"
  expect logged(cable, "probes")
    == "15.50% at 15.0 C, 16.50% at -1.0 C, written 2027-01-07T12:00:00.000Z"
  expect logged(cable, "weather") == "40.5% humidity at 10.0 C, written 2027-01-07T11:59:00.000Z"
  expect logged(cable, "command") == "on until 2027-01-07T12:14:00.000Z"
  expect logged(cable, "reason").starts_with("the air would dry and cool the grain")
}

test "no probe of a long cable is left out" {
  cable = file_with<Cable>(List.filled(500, damp_corn))
  expect logged(cable, "probes").count("16.00% at 15.0 C") == 500
}

test "an entry says why a file couldn't be read" {
  expect logged(:unreadable("a \"bad\"\nfile"), "probes") == "unreadable: a \"bad\"\nfile"
}

with Fs, Disk, FileInfo, FileControl = FakeDisk.new()

fn record_at(edit journal: Journal, now: Moment) {
  journal.record(decided(:unreadable("torn"), :unreadable("torn"), now: now), Thresholds {})
}

fn times_logged_on(day: Str) -> List<Text> {
  lines = io.read_text("log/{day}.jsonl").lines()
  lines.filter_map(line => (json.parse(line) catch _ { return none }).at("time").text() catch _ {
    none
  })
}

test "each day in UTC has its own file" {
  var journal = Journal("log")
  for now in [noon, noon + 12h - 1ms, noon + 12h] { record_at(edit journal, now) }
  expect times_logged_on("2027-01-07") == ["{noon}", "2027-01-07T23:59:59.999Z"]
  expect times_logged_on("2027-01-08") == ["2027-01-08T00:00:00.000Z"]
}

// Leaves the log as an entry does if its sync fails and it isn't cut off again.
fn leave_unsynced_bytes() {
  var turn = io.open_appender("log/2027-01-07.jsonl", append_only: true)
  turn.add("x".repeat(5000))
  Fs.failing_syncs = 1
  expect turn.sync() fails io.Error { .. }
}

test "an entry outlasts a power cut, even if it follows one that the disk lost" {
  var journal = Journal("log")
  record_at(edit journal, noon)
  is_restarted = each(true, false)
  if is_restarted {
    journal = Journal("log")
  } else {
    Fs.failing_syncs = 1
    expect record_at(edit journal, noon + 1m) fails io.Error { .. }
  }

  leave_unsynced_bytes()
  record_at(edit journal, noon + 2m)
  Disk.restart(each(0..10))
  expect times_logged_on("2027-01-07") == ["{noon}", "{noon + 2m}"]
}

const long_log = "an earlier entry\n".repeat(100_000)

test "a long log is copied whole" {
  Fs.files["log/2027-01-07.jsonl"] = long_log.bytes
  var journal = Journal("log")
  record_at(edit journal, noon)
  expect Disk.draft called
  expect io.read_text("log/2027-01-07.jsonl").starts_with(long_log)
  expect times_logged_on("2027-01-07") == ["{noon}"]
}

test "with no room for the copy, the log is kept and nothing is added until the next day" {
  Fs.files["log/2027-01-07.jsonl"] = long_log.bytes
  Fs.free_bytes = long_log.size / 2
  var journal = Journal("log")
  expect record_at(edit journal, noon) fails io.Error { reason: :full, .. }
  expect io.read_text("log/2027-01-07.jsonl") == long_log
  record_at(edit journal, noon + 12h)
  expect times_logged_on("2027-01-08") == ["{noon + 12h}"]
}

test "the file isn't copied for each entry" {
  var journal = Journal("log")
  for minutes in 0..3 { record_at(edit journal, noon + minutes * 1m) }
  expect Disk.draft never called
}
