import file_details
import system { At, FakeDisk, FileAccess, FileTime, OpenFile, OpenMode }
import ./found { Seen }

with Fs, Disk, FileInfo, FileControl = FakeDisk.new()

fn read_air(folder: Path) -> Found<Air> {
  var files = LoggerFiles(folder, Sightings("commands"))
  files.read_air(15)
}

fn at_hour(hour: Int) -> Moment { Moment.epoch() + hour * 1h }

// The fake disk's clock stands still, so every file was changed at this time.
fn disk_time() -> Moment { FileTime.from_nanos(Fs.time).moment() }

// The air's temperature is the hour that it was measured at, so a reading shows its own age.
fn write_weather(name: Str, hour: Int) {
  io.Folder.open_to_edit(".").open_to_write(name).write_at(0, "temp_c,humidity_pct\n{hour},60\n")
  file_details.set_times("./{name}", FileTime.of(at_hour(hour)), FileTime.of(at_hour(hour)))
}

type Refresh = rewrite(hour: Int) | rename_new_file

// Has the logger refresh its file just before one of the reader's calls to the disk.
type Interruption { refresh: Refresh, calls_before: Int }

fn Interruption.count_call(edit self) {
  if @calls_before == 0 {
    match @refresh {
      :rewrite(hour) => write_weather("weather.csv", hour)
      :rename_new_file => expect Fs.rename(:path("weather.new"), :path("weather.csv")) is :done
    } catch e {
      panic("the logger failed: {e}")
    }
  }

  @calls_before -= 1
}

Interruption is Disk {
  fn open(edit self, at: At, mode: OpenMode, access: FileAccess) -> Disk.open {
    @count_call()
    Disk.open(at, mode, access)
  }

  fn stat_file(edit self, file: OpenFile) -> Disk.stat_file {
    @count_call()
    Disk.stat_file(file)
  }

  fn read_at(edit self, file: OpenFile, at: Int, edit into: [u8]) -> Disk.read_at {
    @count_call()
    Disk.read_at(file, at, edit into)
  }

  forward open_like, open_to_change, open_above, save_target, draft, draft_in_turn, draft_like
  forward create_to_replace, publish, copy_range, read_at_yielding, write_at, sync, sync_yielding
  forward resize, reserve, truncate_and_reopen, size, lock, is_locked, sync_parent, unlink
  forward keep_open, free_space, close, real_path
}

const max_calls = 12

fn read_during(refresh: Refresh) -> Found<Air> {
  calls_before = each(0..=max_calls)
  var interruption = Interruption { refresh, calls_before }
  found = with Disk = edit interruption { read_air(".") }
  expect 0 < calls_before - interruption.calls_before <= max_calls  // So every call has its turn.
  found
}

fn is_dated_no_later_than_measured(found: Found<Air>) -> Bool {
  found is :parsed(air, modified, _) and modified <= at_hour(air.temperature.to_int(:floor))
}

fn written_at_ten() -> Found<Air> {
  seen = Seen { earliest: disk_time(), as_stale: true }
  :parsed(Air { temperature: 10, humidity: 60 }, at_hour(10), seen)
}

test "readings have their file's date" {
  write_weather("weather.csv", 10)
  expect read_air(".") == written_at_ten()
}

test "old readings don't pass as fresh if their file is rewritten as it's read" {
  write_weather("weather.csv", 10)
  expect is_dated_no_later_than_measured(read_during(:rewrite(12)))
}

// A copy that keeps its date, as rsync's does, may be older than the file that it replaces.
test "old readings don't pass as fresh if their file is replaced as it's read" {
  (first, second) = each((10, 12), (12, 10))
  write_weather("weather.csv", first)
  write_weather("weather.new", second)
  expect is_dated_no_later_than_measured(read_during(:rename_new_file))
}

test "a link is dated by the file that it leads to" {
  write_weather("station.csv", 10)
  file_details.make_symlink("station.csv", "weather.csv")
  expect read_air(".") == written_at_ten()
}

test "what's missing, forbidden or no file is unreadable" {
  expect read_air(".") == :unreadable("./weather.csv: no such file or folder")

  write_weather("weather.csv", 10)
  Fs.denied = ["weather.csv"]
  expect read_air(".") == :unreadable("./weather.csv: access is denied")

  io.make_folders("folder/weather.csv")
  expect read_air("folder") is :unreadable(_)

  io.make_folders("pipe")
  file_details.make_pipe("pipe/weather.csv", 0o600)
  expect read_air("pipe") is :unreadable(_)
}

test "a file has changed if its date or its bytes differ from any that were read" {
  write_weather("weather.csv", 10)
  var files = LoggerFiles(".", Sightings("commands"))
  _ = files.read_air(15)
  expect not files.reads.have_changed()

  (hour, date) = each((10, 11), (11, 10))
  write_weather("weather.csv", hour)
  file_details.set_times("weather.csv", FileTime.of(at_hour(date)), FileTime.of(at_hour(date)))
  expect files.reads.have_changed()

  // One bin has gone by each version, so neither will do for both.
  _ = files.read_air(15)
  expect files.reads.have_changed()
  write_weather("weather.csv", 10)
  expect files.reads.have_changed()

  _ = files.take_reads()
  _ = files.read_air(15)
  expect not files.reads.have_changed()
}
