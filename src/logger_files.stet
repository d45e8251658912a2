// Reads the folder that the loggers write to.
import file_details
import io
import ./decision { Found }
import ./farm { Bin, weather_file }
import ./readings { Air, Cable, Malformed, parse_air, parse_cable }

// This is far more than any cable writes. It keeps one runaway logger from stopping every bin.
const max_file_bytes = 1 << 20

// `sightings` has each file's latest date, by the file's name.
pub type LoggerFiles { folder: Path, sightings: Map<Text, Sighting> }
type Sighting { modified: Moment, earliest: Moment }

pub fn LoggerFiles.new(take folder: Path) -> LoggerFiles {
  LoggerFiles { folder, sightings: Map() }
}

pub fn LoggerFiles.read_cable(edit self, bin: Bin) -> Found<Cable> {
  @read(bin.probe_file(), contents => parse_cable(contents, bin.probes))
}

pub fn LoggerFiles.read_air(edit self) -> Found<Air> { @read(weather_file, parse_air) }

fn LoggerFiles.read<T: Owned>(
  edit self,
  name: Str,
  parse: fn([u8]) -> T fails Malformed,
) -> Found<T> {
  {
    (contents, modified) = read_with_date("{@folder}/{name}")
    Found<T>.parsed(parse(contents), modified, @note_date(name, modified, Clock.now()))
  } catch e {
    match e {
      Malformed(malformed) => :unreadable(malformed.why)
      io.Error(error) => :unreadable(error.unquoted())
    }
  }
}

// Returns the earliest time at which the file has been seen with this date.
fn LoggerFiles.note_date(edit self, name: Str, modified: Moment, now: Moment) -> Moment {
  earliest = if @sightings.get(name) is some(last) and last.modified == modified {
    min(last.earliest, now)
  } else {
    now
  }

  @sightings[name] = Sighting { modified, earliest }
  earliest
}

// Old contents must never get the date of newer ones. So the date is read first, and from the open
// file, since its name may be given to another at any moment.
fn read_with_date(path: Path) -> (List<u8>, Moment) {
  claim before io.File.read_all(file, _) {
    any io.File.stat(dated) returned _ { dated == file }
  }

  claim after io.File.read_all(_, _) returned _ { io.File.stat never called }
  claim if succeeds {
    any io.File.stat(_) returned stat { result.1 == stat.modified.moment() }
  }

  claim if succeeds {
    last io.File.read_all returned contents and result.0 == contents
  }

  file = file_details.open_regular_file(path)  // A pipe would hold up the read.
  modified = file.stat().modified.moment()
  (file.read_all(max_file_bytes), modified)
}
