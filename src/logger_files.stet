// Reads the folder that the loggers write to.
import file_details
import io
import logging
import ./farm { Bin, Minutes, weather_file }
import ./found { Found }
import ./readings { Air, Cable, Malformed, parse_air, parse_cable }
import ./sightings { Dates, Sightings, Version }

// This is far more than any cable writes. It keeps one runaway logger from stopping every bin.
const max_file_bytes = 1 << 20

// `reads` has each file's name with each version of it that has been read since `forget_reads`. The
// weather's may have several, since it's read for each bin. None is a read that failed.
// `fresh_until` is when the first of those that were fresh goes stale.
pub type LoggerFiles {
  folder: Path,
  sightings: Sightings,
  reads: Set<(Text, Version?)> = Set(),
  fresh_until: Moment? = none,
}

pub fn LoggerFiles.new(take folder: Path, take sightings: Sightings) -> LoggerFiles {
  LoggerFiles { folder, sightings }
}

pub fn LoggerFiles.read_cable(edit self, bin: Bin) -> Found<Cable> {
  @read(bin.probe_file(), bin.fresh_minutes * 1m, contents => parse_cable(contents, bin.probes))
}

pub fn LoggerFiles.read_air(edit self, fresh_minutes: Minutes) -> Found<Air> {
  @read(weather_file, fresh_minutes * 1m, parse_air)
}

fn LoggerFiles.read<T: Owned>(
  edit self,
  name: Str,
  limit: Duration,
  parse: fn([u8]) -> T fails Malformed,
) -> Found<T> {
  var version: Version? = none
  found = {
    (contents, dates) = read_with_date("{@folder}/{name}")
    version = Version.of(contents, dates)
    value = parse(contents)
    Found<T>.parsed(
      value,
      dates.modified,
      @sightings.note(name, dates, contents, limit, Clock.now()),
    )
  } catch e {
    match e {
      Malformed(malformed) => :unreadable(malformed.why)
      io.Error(error) => :unreadable(error.unquoted())
    }
  }

  @reads.add((name, version))
  if found is :parsed(_, modified, seen) and not seen.as_stale {
    end = modified + limit
    @fresh_until = min(@fresh_until else end, end)
  }

  // The file is refused either way, so a failure mustn't hold up the fan's "off".
  @sightings.save_if_refused(name) catch e {
    logging.error("a refused file's date wasn't saved", [("file", "{name}"), ("cause", "{e}")])
  }

  found
}

pub fn LoggerFiles.forget_reads(edit self) {
  @reads = Set()
  @fresh_until = none
}

// Such a file has to be read again, so that it's found stale before the clock can be put back.
pub fn LoggerFiles.has_one_gone_stale(self) -> Bool {
  @fresh_until is some(end) and Clock.now() > end
}

// Returns whether any file now differs from a version that was read. It goes by the bytes as well
// as the date, since a disk's dates may be too coarse to tell two writes apart.
pub fn LoggerFiles.have_changed(self) -> Bool {
  @reads.any(((name, version)) => @version_now(name) != version)
}

fn LoggerFiles.version_now(self, name: Str) -> Version? {
  (contents, dates) = read_with_date("{@folder}/{name}") catch io.Error(_) { return none }
  Version.of(contents, dates)
}

// Old contents must never get the date of newer ones. So the date is read first, and from the open
// file, since its name may be given to another at any moment.
fn read_with_date(path: Path) -> (List<u8>, Dates) {
  claim before io.File.read_all(file, _) {
    any io.File.stat(dated) returned _ { dated == file }
  }

  claim after io.File.read_all(_, _) returned _ { io.File.stat never called }
  claim if succeeds {
    any io.File.stat(_) returned stat { result.1.modified == stat.modified.moment() }
  }

  claim if succeeds {
    last io.File.read_all returned contents and result.0 == contents
  }

  file = file_details.open_regular_file(path)  // A pipe would hold up the read.
  modified = file.stat().modified.moment()
  changed = file_details.metadata_of(file).changed.moment()
  (file.read_all(max_file_bytes), Dates { modified, changed })
}
