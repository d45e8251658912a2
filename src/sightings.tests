import system { FakeDisk }
import ./at_noon { noon }
import ./found { fresh_until }

fn disk_with_folder() -> FakeDisk {
  var disk = FakeDisk.new()
  disk.folders["commands"] = true
  disk
}

with Fs, Disk, FileInfo, FileControl = disk_with_folder()

const saved_file = "commands/.north.csv.refused"

fn dated(modified: Moment, changed: Moment = noon, contents: Str = "15,20") -> Snapshot {
  Snapshot(contents.bytes, modified, changed)
}

// The file has a limit of 15 minutes.
fn Sightings.see(edit self, snapshot: Snapshot, now: Moment, name: Str = "north.csv") -> Seen {
  @note(name, snapshot, fresh_until(snapshot.version.modified, 15), now)
}

// Returns when an advisor that has just started takes north.csv to have been first seen.
fn seen_after_restart(modified: Moment, now: Moment) -> Moment {
  var sightings = Sightings("commands")
  seen = sightings.see(dated(modified, changed: now), now)
  sightings.refusals.keep_saved("north.csv")
  seen.earliest
}

test "a refusal is saved once, and holds for just that date" {
  date = noon + 3m + 1us
  expect seen_after_restart(date, noon) == noon
  expect seen_after_restart(date, noon + 4m) == noon
  expect seen_after_restart(date + 1us, noon + 4m) == noon + 4m
  expect Disk.draft.calls.size == 1
}

test "the time that a file last changed counts only at its first reading" {
  var sightings = Sightings("commands")
  expect sightings.see(dated(noon, changed: noon - 5m), noon).earliest == noon - 5m
  later = dated(noon + 1m, changed: noon - 4m)
  expect sightings.see(later, noon + 1m).earliest == noon + 1m
}

test "nothing is saved for a file that isn't refused" {
  _ = seen_after_restart(noon + 1m, noon)
  expect io.list_names("commands").is_empty()
}

test "a damaged refusal counts as missing, and is saved again" {
  Fs.files[saved_file] = each("", "\{", "x".repeat(2_000_000)).bytes
  expect seen_after_restart(noon + 3m, noon) == noon
  expect seen_after_restart(noon + 3m, noon + 4m) == noon
}

test "a refusal that can't be read isn't taken for a missing one" {
  _ = seen_after_restart(noon + 3m, noon)
  Fs.denied = [saved_file]
  expect seen_after_restart(noon + 3m, noon + 4m) fails io.Error { reason: :denied, .. }
}

test "a refusal is saved again though its file has been missing since the start" {
  _ = seen_after_restart(noon + 3m, noon)
  var sightings = Sightings("commands")
  sightings.refusals.keep_saved("north.csv")
  io.remove(saved_file)
  sightings.refusals.keep_saved("north.csv")
  expect seen_after_restart(noon + 3m, noon + 4m) == noon
}

test "a refusal that an earlier release saved still holds" {
  saved = `{"modified":"2027-01-07T12:03:00.000Z","checksum":2408791740,`
    + `"earliest":"2027-01-07T12:00:00.000Z"}`
  Fs.files[saved_file] = saved.bytes
  expect seen_after_restart(noon + 3m, noon + 4m) == noon
}

test "a file stays stale from just past its limit, until its date or its contents change" {
  var sightings = Sightings("commands")
  expect not sightings.see(dated(noon), noon + 15m).as_stale
  expect not sightings.see(dated(noon), noon).as_stale
  expect sightings.see(dated(noon), noon + 15m + 1us).as_stale
  expect sightings.see(dated(noon), noon).as_stale

  expect not sightings.see(dated(noon), noon, "south.csv").as_stale
  expect not sightings.see(dated(noon, contents: "15,21"), noon).as_stale
  expect not sightings.see(dated(noon - 1us), noon).as_stale
}
