// Reads the folder that the loggers write to.
import io
import ./farm { Bin, Minutes, weather_file }
import ./found { Found, fresh_until }
import ./readings { Air, Cable, Malformed, parse_air, parse_cable }
import ./sightings { Sightings }
import ./snapshot { Snapshot, Version }

// `reads` has each file's name with each version of it that has been read since `forget_reads`. The
// weather's may have several, since it's read for each bin. None is a read that failed.
// `fresh_until` is when the first of those that were fresh goes stale.
pub type LoggerFiles {
  folder: Path,
  sightings: Sightings,
  reads: Set<(Text, Version?)> = Set(),
  fresh_until: Moment? = none,
}

pub fn LoggerFiles.new(take folder: Path, take sightings: Sightings) -> LoggerFiles {
  LoggerFiles { folder, sightings }
}

pub fn LoggerFiles.read_cable(edit self, bin: Bin) -> Found<Cable> {
  @read(bin.probe_file(), bin.fresh_minutes, contents => parse_cable(contents, bin.probes))
}

pub fn LoggerFiles.read_air(edit self, fresh_minutes: Minutes) -> Found<Air> {
  @read(weather_file, fresh_minutes, parse_air)
}

fn LoggerFiles.read<T: Owned>(
  edit self,
  name: Str,
  limit: Minutes,
  parse: fn([u8]) -> T fails Malformed,
) -> Found<T> {
  var version: Version? = none
  found = {
    snapshot = Snapshot.read("{@folder}/{name}")
    version = snapshot.version
    value = parse(snapshot.contents)
    end = fresh_until(snapshot.version.modified, limit)
    seen = @sightings.note(name, snapshot, end, Clock.now())
    if not seen.as_stale { @fresh_until = min(@fresh_until else end, end) }
    Found<T>.parsed(value, snapshot.version.modified, seen)
  } catch e {
    match e {
      Malformed(malformed) => :unreadable(malformed.why)
      io.Error(error) => :unreadable(error.unquoted())
    }
  }

  @reads.add((name, version))
  @sightings.keep_refusal_saved(name)
  found
}

pub fn LoggerFiles.forget_reads(edit self) {
  @reads = Set()
  @fresh_until = none
}

// Such a file has to be read again, so that it's found stale before the clock can be put back.
pub fn LoggerFiles.has_one_gone_stale(self) -> Bool {
  @fresh_until is some(end) and Clock.now() > end
}

// Returns whether any file now differs from a version that was read.
pub fn LoggerFiles.have_changed(self) -> Bool {
  @reads.any(((name, version)) => @version_now(name) != version)
}

fn LoggerFiles.version_now(self, name: Str) -> Version? {
  snapshot = Snapshot.read("{@folder}/{name}") catch io.Error(_) { return none }
  snapshot.version
}
