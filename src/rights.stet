// What can be held, and until when.
import codec
import json { Json }
import sha256
import time
import unicode
import server/store

// A name from one of the companies' systems, or a role's. It's compared exactly, so one with stray
// spaces around it is refused rather than taken for a different name.
pub type Name = Text
  where is_tidy(it), "must be 1 to 200 bytes, with no control characters or spaces at its ends"

fn is_tidy(text: Str) -> Bool {
  1 <= text.size <= 200
    and text.trim() == text
    and text.bytes.all(byte => byte >= 32 and byte != 127)
}

// A name that a request asks to store, which is held to the same rule in all of Unicode. Saved
// types use `Name`, so that whatever is stored already can still be read when this rule gets
// stricter.
pub type GivenName = Name
  where is_tidy_in_unicode(it) and not has_invisible(it),
    "can't have control or invisible characters, or any kind of space at its ends"

fn is_tidy_in_unicode(text: Str) -> Bool {
  unicode.trim(text) == text and not text.char_list().any(letter => Int(letter) is 0x80..=0x9f)
}

// Some languages need the two joiners, but only inside a name.
fn has_invisible(text: Str) -> Bool {
  ["\u{200c}", "\u{200d}"].any(joiner => text.starts_with(joiner) or text.ends_with(joiner))
    or text.char_list().any(letter => {
      Int(letter) is 0xad | 0x200b | 0x200e | 0x200f | 0x202a..=0x202e | 0x2060..=0x2069 | 0xfeff
    })
}

pub data Right { repository: Name, permission: Name }
pub Right is Ordered
pub Right is Json

// The last day on which something can be used, as a day number in UTC. `no_end` comes after every
// date, so the later of two ends is always their `max`.
pub type End = Int where -719_528 <= it <= no_end
pub const no_end = 2_932_897

pub fn end_of(last_day: time.Date?) -> End {
  if last_day is some(date) { date.day_number() } else { no_end }
}

pub fn day_of(moment: Moment) -> End { time.date(moment).day_number() }

pub fn last_day(end: End) -> time.Date? {
  claim end_of(result) == end

  if end == no_end { none } else { time.Date.from_day_number(end) }
}

// A right, and how long it's held for.
pub data Term { right: Right, end: End }

pub fn terms(ends: Map<Right, End>) -> List<Term> {
  ends.map((right, end) => Term { right, end }).sorted_by(term => copy term.right)
}

test "an end date reads back as it was given" (date: time.Date?) {
  expect last_day(end_of(date)) == date
}

expect end_of(time.Date.of(9999, 12, 31)) < no_end

// A set of rights, which is all that a role is apart from its name. The rights are kept in order,
// so two bundles of the same rights are equal. Its copies share them, since each plan holds every
// bundle that was ever rejected.
pub type Bundle { pub readonly rights: Frozen<List<Right>> }
  claim every i in 1..@rights.size { @rights[i - 1] < @rights[i] }

pub Bundle is store.Row

pub fn Bundle.of(rights: [Right]) -> Bundle {
  claim every right: Right { result.rights.has(right) == rights.has(right) }

  var sorted = rights.sorted()
  sorted.dedup()
  Bundle { rights: Frozen.of(sorted) }
}

pub fn Bundle.has(self, right: Right) -> Bool {
  claim result == @rights.has(right)

  at = @rights.partition_point(each => each < right)
  at < @rights.size and @rights[at] == right
}

// The same bundle has the same id, whether it's a proposal or a role.
pub fn Bundle.id(self) -> Text { fingerprint(json.encode(@rights)) }

pub fn fingerprint(text: Str) -> Text { codec.hex(sha256.sha256(text)[..16]) }
