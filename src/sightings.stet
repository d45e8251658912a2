// Remembers when each logger's file was first seen with its date, and whether it was found stale.
part refusals

import io
import json { Json }
import logging
import ./found { Seen, is_dated_ahead }
import ./small_files
import ./snapshot { Snapshot, Version }

// Both maps go by the file's name, and neither is saved. `stale` has the last version that was
// found stale.
pub type Sightings {
  refusals: Refusals,
  latest: Map<Text, Sighting> = Map(),
  stale: Map<Text, Version> = Map(),
}

// A version of a file, with the earliest time at which it's known to have been there. The version's
// fields are spelled out because this is also the form in which refusals have been saved.
data Sighting { modified: Moment, checksum: u32, earliest: Moment }
Sighting is Json { is_saved = true }

fn Sighting.of(version: Version, earliest: Moment) -> Sighting {
  Sighting { modified: version.modified, checksum: version.checksum, earliest }
}

fn Sighting.version(self) -> Version { Version { modified: @modified, checksum: @checksum } }

// Refusals are saved in this folder.
pub fn Sightings.new(take folder: Path) -> Sightings { Sightings { refusals: Refusals { folder } } }

// Returns what's known of this version of the file. It fails if a saved refusal can't be read, so
// staleness is noted first.
pub fn Sightings.note(
  edit self,
  name: Str,
  snapshot: Snapshot,
  fresh_until: Moment,
  now: Moment,
) -> Seen {
  as_stale = @note_staleness(name, snapshot.version, is_too_old: now > fresh_until)
  sighting = @note_sighting(name, snapshot, now)
  @refusals.note(name, sighting)
  Seen { earliest: sighting.earliest, as_stale }
}

// Returns whether this version has been found stale, now or before.
fn Sightings.note_staleness(edit self, name: Str, version: Version, is_too_old: Bool) -> Bool {
  if is_too_old { @stale[name] = version }
  @stale.get(name) == version
}

fn Sightings.note_sighting(edit self, name: Str, snapshot: Snapshot, now: Moment) -> Sighting {
  var earliest = @known_there_by(name, snapshot, now)
  refusal = @refusals.last(name)
  for remembered in [refusal, @latest.get(name)] {
    if remembered is some(known) and known.version() == snapshot.version {
      earliest = min(known.earliest, earliest)
    }
  }

  sighting = Sighting.of(snapshot.version, earliest)
  @latest[name] = sighting
  sighting
}

// The file may have been written while no advisor was running. The disk's word for when is only
// taken at the start, since a file server whose clock is slow would have every file refused.
fn Sightings.known_there_by(self, name: Str, snapshot: Snapshot, now: Moment) -> Moment {
  if @latest.has(name) { now } else { min(snapshot.changed, now) }
}

// This keeps the file's last refusal on the disk, whatever stands in that file's place now. A
// failure is only reported, so that it can't hold up the fan's "off".
pub fn Sightings.keep_refusal_saved(edit self, name: Str) {
  claim never uses files except [Refusals.keep_saved]

  @refusals.keep_saved(name) catch e {
    logging.error("a refused file's date wasn't saved", [("file", "{name}"), ("cause", "{e}")])
  }
}
