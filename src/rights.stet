// What can be held, and until when.
import codec
import json { Json }
import sha256
import time
import server/store
import ./names { Name }

pub data Right { repository: Name, permission: Name }
pub Right is Ordered
pub Right is Json

// The last day on which something can be used, as a day number in UTC. `no_end` comes after every
// date, so the later of two ends is always their `max`.
pub type End = Int where -719_528 <= it <= no_end
pub const no_end = 2_932_897

pub fn end_of(last_day: time.Date?) -> End {
  if last_day is some(date) { date.day_number() } else { no_end }
}

pub fn day_of(moment: Moment) -> End { time.date(moment).day_number() }

pub fn last_day(end: End) -> time.Date? {
  claim end_of(result) == end

  if end == no_end { none } else { time.Date.from_day_number(end) }
}

// A right, and how long it's held for.
pub data Term { right: Right, end: End }

pub fn terms(ends: Map<Right, End>) -> List<Term> {
  ends.map((right, end) => Term { right, end }).sorted_by(term => copy term.right)
}

test "an end date reads back as it was given" (date: time.Date?) {
  expect last_day(end_of(date)) == date
}

expect end_of(time.Date.of(9999, 12, 31)) < no_end

// A set of rights, which is all that a role is apart from its name. The rights are kept in order,
// so two bundles of the same rights are equal. Its copies share them, since each plan holds every
// bundle that was ever rejected.
pub type Bundle { pub readonly rights: Frozen<List<Right>> }
  claim every i in 1..@rights.size { @rights[i - 1] < @rights[i] }

pub Bundle is store.Row

pub fn Bundle.of(rights: [Right]) -> Bundle {
  claim every right: Right { result.rights.has(right) == rights.has(right) }

  var sorted = rights.sorted()
  sorted.dedup()
  Bundle { rights: Frozen.of(sorted) }
}

pub fn Bundle.has(self, right: Right) -> Bool {
  claim result == @rights.has(right)

  at = @rights.partition_point(each => each < right)
  at < @rights.size and @rights[at] == right
}

// The same bundle has the same id, whether it's a proposal or a role.
pub fn Bundle.id(self) -> Text { fingerprint(json.encode(@rights)) }

pub fn fingerprint(text: Str) -> Text { codec.hex(sha256.sha256(text)[..16]) }
