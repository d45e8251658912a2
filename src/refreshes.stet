// Waits for the loggers to refresh their files.
import file_watch { TreeWatch }
import logging
import tasks
import unix

// No event says that a minimum run is over, or that a disk works again. So every bin is decided at
// least this often.
const recheck_interval = 30s

// Nor does one say that a logger has finished a file that it keeps open, that a folder has come
// back, or that another machine has written to it. This leaves most of the 5 s that are allowed for
// finding a change to log it for a dozen bins.
const glance_interval = 1s

pub unique type Refreshes { folder: Path, watch: TreeWatch? }

// Call this before the files are first read, so that no refresh can slip between the two.
pub fn Refreshes.watch(take folder: Path) -> Refreshes {
  watch = file_watch.watch_tree(folder, [])
  Refreshes { folder, watch }
}

// Returns when it's time to decide again. Meanwhile, it asks `has_news` at each glance.
pub fn Refreshes.wait(edit self, has_news: fn() -> Bool) {
  due = Clock.monotonic() + recheck_interval
  {
    loop {
      pause = min(glance_interval, due - Clock.monotonic())
      if edit @watch is some(watch) {
        if tasks.limit_waits(pause, () => wait_for_refresh(edit watch)) { return }
      } else {
        _ = tasks.sleep(pause)
      }

      if Clock.monotonic() >= due or tasks.is_canceled() or has_news() { break }
    }

    // No event says that the path leads to another folder, as after a mount or a link's change.
    @watch = file_watch.watch_tree(@folder, [])
  } catch e {
    // Until the folder is back, each bin's decision says that its files are missing.
    if @watch.take() is not none {
      logging.warn("lost the watch on the readings", [("cause", "{e}")])
    }
  }
}

// Returns false if the time runs out first.
fn wait_for_refresh(edit watch: TreeWatch) -> Bool {
  while watch.next() is some(changes) {
    if changes.any(is_refresh) { return true }
  }

  false
}

fn is_refresh(change: unix.Change) -> Bool {
  match change.kind {
    // The name is tested since the advisor's own files may be in this folder too.
    :closed_after_write | :moved_here => change.name.ends_with(".csv")
    :events_lost | :watch_ended => true
    // A logger may be partway through its work, so these are left to the next glance.
    :created | :written | :removed | :moved_away | :metadata_changed | :unreadable => false
  }
}
