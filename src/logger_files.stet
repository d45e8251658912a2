// Reads the folder that the loggers write to.
import io
import ./decision { Found }
import ./farm { Bin, weather_file }
import ./readings { Air, Cable, Malformed, parse_air, parse_cable }

// This is far more than any cable writes. It keeps one runaway logger from stopping every bin.
const max_file_bytes = 1 << 20

pub fn read_cable(folder: Path, bin: Bin) -> Found<Cable> {
  read("{folder}/{bin.probe_file()}", contents => parse_cable(contents, bin.probes))
}

pub fn read_air(folder: Path) -> Found<Air> { read("{folder}/{weather_file}", parse_air) }

fn read<T: Owned>(path: Path, parse: fn([u8]) -> T fails Malformed) -> Found<T> {
  {
    // The date is read first, so that old contents can never get the date of newer ones.
    stat = io.stat(path) else fail io.error(path, :missing)
    if stat.kind is not :file { fail io.error(path, :not_file) }  // A pipe would hold up the read.
    Found<T>.parsed(parse(io.read(path, max_file_bytes)), stat.modified.moment())
  } catch e {
    match e {
      Malformed(malformed) => :unreadable(malformed.why)
      io.Error(error) => :unreadable(error.unquoted())
    }
  }
}
