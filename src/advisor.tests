// These tests watch the advisor's calls to a fake disk. src/main.tests runs the whole program.
import io
import system { FakeDisk, FakeLog }
import ./plan { Plan }

fn disk_with_readings() -> FakeDisk {
  var disk = FakeDisk.new()
  disk.files["readings/north.csv"] = "moisture_pct,temp_c\n16,15\n".bytes
  disk.files["readings/south.csv"] = "moisture_pct,temp_c\n12,15\n".bytes
  disk.files["readings/weather.csv"] = "temp_c,humidity_pct\n15,60\n".bytes
  for folder in ["commands", "log"] { disk.folders[folder] = true }
  disk
}

with Fs, Disk, FileInfo, FileControl = disk_with_readings(), Log = FakeLog.new()

fn two_bins(plan: Plan? = none, min_run_minutes: Int = 0) -> Advisor {
  bins: List<Bin> = [
    Bin { name: "north", grain: :corn, probes: 1, plan, min_run_minutes },
    Bin { name: "south", grain: :corn, probes: 1 },
  ]
  folders = Folders { readings: "readings", commands: "commands", log: "log" }
  Advisor(Farm { bins }, folders)
}

fn advise_two_bins(plan: Plan? = none) {
  var advisor = two_bins(plan)
  _ = advisor.advise_all()
}

test "a bin's readings are logged and synced before its command file is begun" {
  advise_two_bins()
  expect Disk.draft.calls.size == 2
  expect before Disk.draft(_, name, _, _) {
    readings = if name == "north.fan".bytes { "16.00% at 15.0 C" } else { "12.00% at 15.0 C" }
    (any FileControl.append(_, line) returned :done { line.contains(readings) })
      and (after FileControl.append(_, _) returned _ { Disk.sync_yielding returned :done })
  }
}

test "no command is written if the log can't be" {
  Fs.denied = ["log/2027-03-01.jsonl"]
  advise_two_bins()
  expect io.list_names("commands").is_empty()
  expect Log.lines.count(line => line.contains("the fan's command wasn't updated")) == 2
}

test "a command file that can't be written holds up no other bin" {
  Fs.denied = ["commands/north.fan"]
  advise_two_bins()
  expect io.list_names("commands") == ["south.fan"] and Log.lines.size == 1
}

test "the log's folder is made again if it has been removed" {
  io.remove_tree("log")
  advise_two_bins()
  expect io.list_names("log").size == 1 and io.list_names("commands").size == 2
}

// North's corn is just at this target, and its fan would run if it were drying.
const at_target = Plan { target: 16 }
const record = "commands/.north.stage"

fn refresh_north(moisture: Str) {
  Fs.files["readings/north.csv"] = "moisture_pct,temp_c\n{moisture},15\n".bytes
}

fn is_north_on() -> Bool { io.read_text("commands/north.fan") != "off\n" }

test "a stage is recorded after its readings are logged and synced, and before its command" {
  advise_two_bins(at_target)
  expect io.read_text(record) == "storing\n"
  expect before Disk.draft(_, _, _, _) {
    (any FileControl.append(_, line) returned :done { line.contains("16.00% at 15.0 C") })
      and (after FileControl.append(_, _) returned _ { Disk.sync_yielding returned :done })
  }

  expect Disk.draft.calls[0].args.name == ".north.stage".bytes
}

test "readings that couldn't be logged change no stage" {
  var advisor = two_bins(at_target)
  Fs.denied = ["log/2027-03-01.jsonl"]
  _ = advisor.advise_all()
  expect io.list_names("commands").is_empty()

  Fs.denied = []
  refresh_north("16.3")
  _ = advisor.advise_all()
  expect is_north_on() and not io.exists(record)
}

test "a stage is recorded once, and never for a bin without a plan" {
  var advisor = two_bins(at_target)
  for _ in 0..3 { _ = advisor.advise_all() }
  expect io.list_names("commands") == [".north.stage", "north.fan", "south.fan"]
  expect Disk.draft.calls.size == 3
}

test "a damaged record means drying" {
  damaged: List<List<u8>> = [[], "stor".bytes, [0xff], "storing".pad_end(2_000_000).bytes]
  Fs.files[record] = damaged[each(0..4)]
  refresh_north("16.3")
  advise_two_bins(at_target)
  expect is_north_on() and Log.lines.is_empty()
}

test "a record that can't be read isn't taken for a missing one, or written over" {
  recorded = each("drying", "storing")
  Fs.files[record] = "{recorded}\n".bytes
  Fs.denied = [record]
  refresh_north("16.3")
  var advisor = two_bins(at_target)
  _ = advisor.advise_all()
  expect not is_north_on() and Log.lines.count(line => line.contains("couldn't be read")) == 1
  expect not io.read_text("log/2027-03-01.jsonl").contains("stage")

  Fs.denied = []
  _ = advisor.advise_all()
  expect is_north_on() == (recorded == "drying") and io.read_text(record) == "{recorded}\n"
  expect io.read_text("log/2027-03-01.jsonl").contains("\"stage\":\"{recorded}\"")
}

test "good readings settle a stage whose record can't be read" {
  Fs.files[record] = "storing\n".bytes
  Fs.denied = [record]
  refresh_north("17")
  var advisor = two_bins(at_target)
  _ = advisor.advise_all()
  expect is_north_on()

  Fs.denied = []
  refresh_north("16.3")
  _ = advisor.advise_all()
  expect is_north_on() and io.read_text(record) == "drying\n"
}

test "whichever sync fails, the stage outlasts a power cut after the next reading" {
  var advisor = two_bins(at_target)
  Fs.syncs_before_failure = each(0..12)
  _ = advisor.advise_all()
  Fs.syncs_before_failure = none
  _ = advisor.advise_all()
  Disk.restart(each(0..10))
  expect io.read_text(record) == "storing\n"
}

// North's margin is 2.65 at 60% humidity and 0.86 at 70%. At 75% the air would wet the grain.
fn advise_on(edit advisor: Advisor, humidity: Int) {
  Fs.files["readings/weather.csv"] = "temp_c,humidity_pct\n15,{humidity}\n".bytes
  _ = advisor.advise_all()
}

test "whichever sync fails as a fan starts or stops, it has its minimum just if it's running" {
  var advisor = two_bins(min_run_minutes: 10)
  is_stopping = each(false, true)
  advise_on(edit advisor, if is_stopping { 60 } else { 75 })
  Fs.syncs_before_failure = each(0..8)
  advise_on(edit advisor, if is_stopping { 75 } else { 60 })
  Fs.syncs_before_failure = none
  was_on = is_north_on()
  advise_on(edit advisor, 70)
  expect is_north_on() == was_on
}

test "a stop ends the count, so a fan that someone else then starts has no minimum" {
  var advisor = two_bins(min_run_minutes: 10)
  advise_on(edit advisor, 60)
  running = io.read("commands/north.fan")
  advise_on(edit advisor, 75)
  Fs.files["commands/north.fan"] = running
  advise_on(edit advisor, 70)
  expect not is_north_on()
}
