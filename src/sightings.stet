// Remembers when each logger's file was first seen with its date, and whether it was found stale.
//
// The last sighting that got a file refused is kept apart, since that file may come back after
// others. It's also saved, so that a restart can't forget it. It goes in the commands folder, since
// that's this advisor's alone, and nobody clears it out.
import io
import json { Json }
import ./found { Seen, is_dated_ahead, is_too_old }
import ./snapshot { Snapshot, Version }

// Each goes by the file's name. `refused` has no entry until the saved refusal has been looked for.
// `stale` has the last version that was found stale, and isn't saved.
pub type Sightings {
  folder: Path,
  latest: Map<Text, Sighting> = Map(),
  refused: Map<Text, Sighting?> = Map(),
  stale: Map<Text, Version> = Map(),
}

// A version of a file, with the earliest time at which it's known to have been there. The version's
// fields are spelled out because this is also the form in which refusals have been saved.
data Sighting { modified: Moment, checksum: u32, earliest: Moment }
Sighting is Json { is_saved = true }

fn Sighting.version(self) -> Version { Version { modified: @modified, checksum: @checksum } }

// This is far more than a saved sighting takes.
const max_saved_bytes = 1024

pub fn Sightings.new(take folder: Path) -> Sightings { Sightings { folder } }

// Returns what's known of the file with this date and these contents. `limit` is its freshness
// limit.
pub fn Sightings.note(
  edit self,
  name: Str,
  snapshot: Snapshot,
  limit: Duration,
  now: Moment,
) -> Seen {
  version = snapshot.version
  if is_too_old(version.modified, limit, now) { @stale[name] = version }

  // The file may have been written while no advisor was running. The disk's word for when is only
  // taken at the start, since a file server whose clock is slow would have every file refused.
  var earliest = if @latest.has(name) { now } else { min(snapshot.changed, now) }
  refusal = @last_refusal(name)
  for remembered in [refusal, @latest.get(name)] {
    if remembered is some(known) and known.version() == version {
      earliest = min(known.earliest, earliest)
    }
  }

  sighting = Sighting { modified: version.modified, checksum: version.checksum, earliest }
  @latest[name] = sighting
  if is_dated_ahead(version.modified, earliest) { @refused[name] = sighting }
  Seen { earliest, as_stale: @stale.get(name) == version }
}

// It goes by what's on the disk, so it makes up for a failed save or a folder that was removed.
pub fn Sightings.save_if_refused(edit self, name: Str) {
  claim before io.save(path, _, _) { path == (old self).file(name) }
  claim never uses files except [files.read, io.save]

  // If the saved one has yet to be read, `note` fails too, so there's no newer one to save.
  refusal = (@last_refusal(name) catch _ { none }) else return
  if @saved(name) != refusal { io.save(@file(name), json.encode(refusal)) }
}

fn Sightings.last_refusal(edit self, name: Str) -> Sighting? {
  if not @refused.has(name) { @refused[name] = @saved(name) }
  @refused[name]
}

// Returns none if the file is missing or damaged. One that can't be read may hold a refusal, so
// that fails.
fn Sightings.saved(self, name: Str) -> Sighting? {
  contents = io.read(@file(name), max_saved_bytes) catch e {
    if e.reason is :missing | :too_large { return none }
    fail e
  }

  json.try_decode<Sighting>(try contents.utf8())
}

fn Sightings.file(self, name: Str) -> Path { "{@folder}/.{name}.refused" }
