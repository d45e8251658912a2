// Reads the folder that the loggers write to.
import io
import ./farm { Bin, Minutes, weather_file }
import ./found { Found, fresh_until }
import ./readings { Air, Cable, Malformed, parse_air, parse_cable }
import ./reads { Reads }
import ./sightings { Sightings }

pub type LoggerFiles { reads: Reads, sightings: Sightings }

pub fn LoggerFiles.new(take folder: Path, take sightings: Sightings) -> LoggerFiles {
  LoggerFiles { reads: Reads(folder), sightings }
}

pub fn LoggerFiles.read_cable(edit self, bin: Bin) -> Found<Cable> {
  @read(bin.probe_file(), bin.fresh_minutes, contents => parse_cable(contents, bin.probes))
}

pub fn LoggerFiles.read_air(edit self, fresh_minutes: Minutes) -> Found<Air> {
  @read(weather_file, fresh_minutes, parse_air)
}

// Returns what has been read since the last call.
pub fn LoggerFiles.take_reads(edit self) -> Reads { replace(edit @reads, Reads(@reads.folder)) }

fn LoggerFiles.read<T: Owned>(
  edit self,
  name: Str,
  limit: Minutes,
  parse: fn([u8]) -> T fails Malformed,
) -> Found<T> {
  found = @read_or_fail(name, limit, parse) catch e {
    match e {
      Malformed(malformed) => :unreadable(malformed.why)
      io.Error(error) => :unreadable(error.unquoted())
    }
  }

  @sightings.keep_refusal_saved(name)
  found
}

// Only a file that parses is remembered as seen.
fn LoggerFiles.read_or_fail<T: Owned>(
  edit self,
  name: Str,
  limit: Minutes,
  parse: fn([u8]) -> T fails Malformed,
) -> Found<T> {
  snapshot = @reads.read(name)
  value = parse(snapshot.contents)
  end = fresh_until(snapshot.version.modified, limit)
  seen = @sightings.note(name, snapshot, end, Clock.now())
  if not seen.as_stale { @reads.note_fresh_until(end) }
  :parsed(value, snapshot.version.modified, seen)
}
