// One look at a logger's file.
import file_details
import io
import xxh

// This is far more than any cable writes. It keeps one runaway logger from stopping every bin.
const max_file_bytes = 1 << 20

// This tells one writing of a file from another. A logger can set `modified` to anything, and a
// disk's dates may be too coarse to tell two writes apart, so it has a checksum too.
pub data Version { modified: Moment, checksum: u32 }

// The system sets `changed` by its own clock, whenever the file is written, dated, renamed or given
// a new mode. So it's no part of the version.
pub data Snapshot { contents: List<u8>, version: Version, changed: Moment }

pub fn Snapshot.new(take contents: List<u8>, modified: Moment, changed: Moment) -> Snapshot {
  version = Version { modified, checksum: xxh.xxh32(contents) }
  Snapshot { contents, version, changed }
}

// Old contents must never get the date of newer ones. So the date is read first, and from the open
// file, since its name may be given to another at any moment.
pub fn Snapshot.read(path: Path) -> Snapshot {
  claim before io.File.read_all(file, _) {
    any io.File.stat(dated) returned _ { dated == file }
  }

  claim after io.File.read_all(_, _) returned _ { io.File.stat never called }
  claim if succeeds {
    any io.File.stat(_) returned stat { result.version.modified == stat.modified.moment() }
  }

  claim if succeeds {
    last io.File.read_all returned contents and result.contents == contents
  }

  file = file_details.open_regular_file(path)  // A pipe would hold up the read.
  modified = file.stat().modified.moment()
  changed = file_details.metadata_of(file).changed.moment()
  Snapshot(file.read_all(max_file_bytes), modified, changed)
}
