// Remembers when each logger's file was first seen with its date.
//
// A sighting that gets a file refused is also saved, so that a restart can't forget it. It goes in
// the commands folder, since that's this advisor's alone, and nobody clears it out.
import io
import json { Json }
import xxh
import ./decision { is_dated_ahead }

// `latest` has each file's latest date, by the file's name.
pub type Sightings { folder: Path, latest: Map<Text, Sighting> }

// A logger can set `modified` to anything. The system sets `changed` by its own clock, whenever the
// file is written, dated, renamed or given a new mode, so it can't stand in for a saved sighting.
pub data Dates { modified: Moment, changed: Moment }

// The checksum shows that a file has been written again, if it was given the same date.
data Sighting { modified: Moment, checksum: u32, earliest: Moment }
Sighting is Json { is_saved = true }

// This is far more than a saved sighting takes.
const max_saved_bytes = 1024

pub fn Sightings.new(take folder: Path) -> Sightings { Sightings { folder, latest: Map() } }

// Returns the earliest time at which the file is known to have had this date and these contents.
pub fn Sightings.note(edit self, name: Str, dates: Dates, contents: [u8], now: Moment) -> Moment {
  // The file may have been written while no advisor was running. The disk's word for when is only
  // taken at the start, since a file server whose clock is slow would have every file refused.
  since = if @latest.has(name) { now } else { min(dates.changed, now) }
  checksum = xxh.xxh32(contents)
  last = @latest.get(name) else @saved(name)
  earliest = if last is some(known)
      and known.modified == dates.modified
      and known.checksum == checksum {
    min(known.earliest, since)
  } else {
    since
  }

  @latest[name] = Sighting { modified: dates.modified, checksum, earliest }
  earliest
}

// It goes by what's on the disk, so it makes up for a failed save or a folder that was removed.
pub fn Sightings.save_if_refused(self, name: Str) {
  claim before io.save(path, _, _) { path == @file(name) }
  claim never uses files except [files.read, io.save]

  sighting = @latest.get(name) else return
  if is_dated_ahead(sighting.modified, sighting.earliest) and @saved(name) != sighting {
    io.save(@file(name), json.encode(sighting))
  }
}

// Returns none if the file is missing or damaged. One that can't be read may hold a refusal, so
// that fails.
fn Sightings.saved(self, name: Str) -> Sighting? {
  contents = io.read(@file(name), max_saved_bytes) catch e {
    if e.reason is :missing | :too_large { return none }
    fail e
  }

  json.try_decode<Sighting>(try contents.utf8())
}

fn Sightings.file(self, name: Str) -> Path { "{@folder}/.{name}.refused" }
