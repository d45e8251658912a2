// Keeps track of what a round of decisions has read, so that a glance can tell if it's out of date.
import io
import ./snapshot { Snapshot, Version }

// `versions` has each file's name with each version of it that was read. The weather's may have
// several, since it's read for each bin. None is a read that failed. `fresh_until` is when the
// first of those that were fresh goes stale.
pub type Reads {
  pub readonly folder: Path,
  versions: Set<(Text, Version?)> = Set(),
  fresh_until: Moment? = none,
}

pub fn Reads.new(take folder: Path) -> Reads { Reads { folder } }

pub fn Reads.read(edit self, name: Str) -> Snapshot {
  snapshot = Snapshot.read(@file(name)) catch e {
    @versions.add((name, none))
    fail e
  }

  @versions.add((name, snapshot.version))
  snapshot
}

pub fn Reads.note_fresh_until(edit self, end: Moment) {
  @fresh_until = min(@fresh_until else end, end)
}

pub fn Reads.has_one_gone_stale(self) -> Bool { @fresh_until is some(end) and Clock.now() > end }

// Returns whether any file now differs from a version that was read.
pub fn Reads.have_changed(self) -> Bool {
  @versions.any(((name, version)) => @version_now(name) != version)
}

fn Reads.version_now(self, name: Str) -> Version? {
  snapshot = Snapshot.read(@file(name)) catch io.Error(_) { return none }
  snapshot.version
}

fn Reads.file(self, name: Str) -> Path { "{@folder}/{name}" }
