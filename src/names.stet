// The rules for a name.
import error
import json { Json }
import unicode

// A name from one of the companies' systems, or a role's. It's compared exactly, so one with stray
// spaces around it is refused rather than taken for a different name.
pub type Name = Text
  where is_tidy(it), "must be 1 to 200 bytes, with no control characters or spaces at its ends"

fn is_tidy(text: Str) -> Bool {
  1 <= text.size <= 200
    and text.trim() == text
    and text.bytes.all(byte => byte >= 32 and byte != 127)
}

// A name that a request asks to store. It's held to the same rule in all of Unicode, and can't have
// an invisible character, which would make it look like another. Saved types use `Name`, so that
// whatever is stored already can still be read when this rule gets stricter.
pub type GivenName = Name
  where is_tidy_in_unicode(it) and not has_invisible(it),
    "can't have control or invisible characters, or any kind of space at its ends"

fn is_tidy_in_unicode(text: Str) -> Bool {
  unicode.trim(text) == text and not text.char_list().any(letter => Int(letter) is 0x80..=0x9f)
}

// Some languages need the two joiners, but only inside a name.
fn has_invisible(text: Str) -> Bool {
  ["\u{200c}", "\u{200d}"].any(joiner => text.starts_with(joiner) or text.ends_with(joiner))
    or text.char_list().any(letter => {
      Int(letter) is 0xad | 0x200b | 0x200e | 0x200f | 0x202a..=0x202e | 0x2060..=0x2069 | 0xfeff
    })
}

// A person's name goes in a URL's path. The server refuses one with a dot segment, and takes \ and
// ; to end a segment too, as some proxies do.
pub type PersonName = GivenName
  where fits_a_path(it), "can't have a slash, or be . or .., even between backslashes or semicolons"

fn fits_a_path(name: Str) -> Bool {
  not name.contains("/")
    and name.split_in(segment_ends).all(segment => segment != "." and segment != "..")
}

const segment_ends = ascii_set(`\;`)

// These refuse a name just as a request is refused whose `field` has that type.
pub fn check_given(name: Name, field: Str) {
  if GivenName.of(name) is none { fail refusal<GivenName>(name, field) }
}

pub fn check_person(name: Name, field: Str) {
  if PersonName.of(name) is none { fail refusal<PersonName>(name, field) }
}

// Only reading a name as its type gives the message of the rule that it breaks.
fn refusal<T: Json + Owned>(name: Str, field: Str) -> error.Error {
  _ = json.decode<T>(json.quote(name)) catch e {
    return error.with_field(error.bad_request(e.reason_as_sentence()), field)
  }

  panic("the name breaks one of the type's rules")
}
