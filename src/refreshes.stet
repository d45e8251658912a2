// Says when to decide again: when a logger refreshes its file, when a glance finds news, and in any
// case after a while.
import file_watch { TreeWatch }
import logging
import tasks
import unix
import ./reads { Reads }

// No event says that a minimum run is over, or that a disk works again. So every bin is decided at
// least this often.
const recheck_interval = 30s

// Nor does one say that a logger has finished a file that it keeps open, that a folder has come
// back, or that another machine has written to it. This leaves most of the 5 s that are allowed for
// finding a change to log it for a dozen bins.
const glance_interval = 1s

// What a round of decisions went by, and whether it gave up waiting on some bin, as for the log's
// lock.
pub data Round { reads: Reads, was_held_up: Bool }

// - A bin that was held up may have readings that have to renew its command before that ends. Other
//   failures aren't news, or a broken disk would be tried and reported every second.
// - A file that has gone stale has to be found so before the clock can be put back.
fn Round.has_news(self) -> Bool {
  @was_held_up or @reads.has_one_gone_stale() or @reads.have_changed()
}

// What ended a wait.
type Prompt = event | news | time_up

pub unique type Refreshes { folder: Path, watch: TreeWatch? }

// Call this before the files are first read, so that no refresh can slip between the two.
pub fn Refreshes.watch(take folder: Path) -> Refreshes {
  watch = file_watch.watch_tree(folder, [])
  Refreshes { folder, watch }
}

// Returns when it's time for the round after this one.
pub fn Refreshes.wait(edit self, round: Round) {
  @wait_and_renew_watch(round) catch e {
    // Until the folder is back, each bin's decision says that its files are missing.
    if @watch.take() is not none {
      logging.warn("lost the watch on the readings", [("cause", "{e}")])
    }
  }
}

// No event says that the path leads to another folder, as after a mount or a link's change. So the
// watch is made again, unless it has just reported something.
fn Refreshes.wait_and_renew_watch(edit self, round: Round) {
  if @next_prompt(round) is not :event { @watch = file_watch.watch_tree(@folder, []) }
}

fn Refreshes.next_prompt(edit self, round: Round) -> Prompt {
  due = Clock.monotonic() + recheck_interval
  loop {
    pause = min(glance_interval, due - Clock.monotonic())
    if edit @watch is some(watch) {
      if tasks.limit_waits(pause, () => wait_for_refresh(edit watch)) { return :event }
    } else {
      _ = tasks.sleep(pause)
    }

    if Clock.monotonic() >= due or tasks.is_canceled() { return :time_up }
    if round.has_news() { return :news }
  }
}

// Returns false if the time runs out first.
fn wait_for_refresh(edit watch: TreeWatch) -> Bool {
  while watch.next() is some(changes) {
    if changes.any(is_refresh) { return true }
  }

  false
}

fn is_refresh(change: unix.Change) -> Bool {
  match change.kind {
    // The name is tested since the advisor's own files may be in this folder too.
    :closed_after_write | :moved_here => change.name.ends_with(".csv")
    :events_lost | :watch_ended => true
    // A logger may be partway through its work, so these are left to the next glance.
    :created | :written | :removed | :moved_away | :metadata_changed | :unreadable => false
  }
}
