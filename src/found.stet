// What was found in a logger's file, and the rules for its date. Nothing here touches the system.
import ./farm { Minutes }

pub type Found<T> = parsed(value: T, modified: Moment, seen: Seen) | unreadable(why: Text)

// What's remembered of a file with this date and these contents: the earliest time at which it's
// known to have had them, and whether it has been found stale. A change of the clock undoes
// neither.
pub data Seen { earliest: Moment, as_stale: Bool = false }

// Why a file's readings can't be used.
pub type Fault = stale(modified: Moment) | future_dated(modified: Moment) | unreadable(why: Text)

// How far ahead of this machine's clock a logger's may be. A file that's dated any later would
// look fresh long after its logger had died, so it's refused even once the clock has caught up.
const clock_tolerance = 1m

pub fn is_dated_ahead(modified: Moment, seen: Moment) -> Bool { modified - seen > clock_tolerance }

// The last moment at which a file with this date and this limit is fresh.
pub fn fresh_until(modified: Moment, limit: Minutes) -> Moment { modified + limit * 1m }

// Returns none for a file that's unreadable, since it has no date to judge.
pub fn Found.date_fault(self, limit: Minutes, now: Moment) -> Fault? {
  :parsed(_, modified, seen) = self else return none
  if seen.as_stale or now > fresh_until(modified, limit) { return :stale(modified) }
  if is_dated_ahead(modified, min(seen.earliest, now)) { return :future_dated(modified) }
  none
}

// This leaves out what's remembered of the file, which can change though the file hasn't.
pub fn are_same<T: Equal>(one: Found<T>, other: Found<T>) -> Bool {
  if one is :parsed(value, date, _) and other is :parsed(other_value, other_date, _) {
    value == other_value and date == other_date
  } else {
    one == other
  }
}
