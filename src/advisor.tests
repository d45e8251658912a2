// These tests watch the advisor's calls to a fake disk. src/main.tests runs the whole program.
import io
import system { FakeDisk, FakeLog }

fn disk_with_readings() -> FakeDisk {
  var disk = FakeDisk.new()
  disk.files["readings/north.csv"] = "moisture_pct,temp_c\n16,15\n".bytes
  disk.files["readings/south.csv"] = "moisture_pct,temp_c\n12,15\n".bytes
  disk.files["readings/weather.csv"] = "temp_c,humidity_pct\n15,60\n".bytes
  for folder in ["commands", "log"] { disk.folders[folder] = true }
  disk
}

with Fs, Disk, FileInfo, FileControl = disk_with_readings(), Log = FakeLog.new()

fn advise_two_bins() {
  bins: List<Bin> = [
    Bin { name: "north", grain: :corn, probes: 1 },
    Bin { name: "south", grain: :corn, probes: 1 },
  ]
  folders = Folders { readings: "readings", commands: "commands", log: "log" }
  var advisor = Advisor(Farm { bins }, folders)
  advisor.advise_all()
}

test "a bin's readings are logged and synced before its command file is begun" {
  advise_two_bins()
  expect Disk.draft.calls.size == 2
  expect before Disk.draft(_, name, _, _) {
    readings = if name == "north.fan".bytes { "16.00% at 15.0 C" } else { "12.00% at 15.0 C" }
    (any FileControl.append(_, line) returned :done { line.contains(readings) })
      and (after FileControl.append(_, _) returned _ { Disk.sync_yielding returned :done })
  }
}

test "no command is written if the log can't be" {
  Fs.denied = ["log/2027-03-01.jsonl"]
  advise_two_bins()
  expect io.list_names("commands").is_empty()
  expect Log.lines.count(line => line.contains("the fan's command wasn't updated")) == 2
}

test "a command file that can't be written holds up no other bin" {
  Fs.denied = ["commands/north.fan"]
  advise_two_bins()
  expect io.list_names("commands") == ["south.fan"] and Log.lines.size == 1
}

test "the log's folder is made again if it has been removed" {
  io.remove_tree("log")
  advise_two_bins()
  expect io.list_names("log").size == 1 and io.list_names("commands").size == 2
}
