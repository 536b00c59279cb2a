// Short ways to write rights in tests. Each letter is write access to a repository of that name.
import time
import ./change_request { ChangeRequest, NewMember }
import ./holdings { Holdings }
import ./rights { Bundle, End, Right, Term, no_end }

pub fn right(repository: Str) -> Right { Right { repository, permission: "write" } }

pub fn term(repository: Str, end: End) -> Term { Term { right: right(repository), end } }

pub fn bundle(letters: Str) -> Bundle {
  Bundle.of(letters.char_list().map(letter => right("{letter}")))
}

pub fn letters(rights: [Right]) -> Text { rights.map(each => copy each.repository).join("") }

// Someone with a grant for each letter. A capital ends on day 200, and any other letter never does.
pub fn holder_of(word: Str) -> Holdings {
  var holdings = Holdings()
  _ = holdings.grant(word.bytes.map(letter => {
    term("{Char(letter.lower_ascii())}", if letter < 'a' { 200 } else { no_end })
  }))

  holdings
}

// Each word is a part of the request: +ab adds the rights a and b, -ab removes them, >ann adds Ann,
// <ann removes her, and =Web names the role. >ann@Acme:2030-12-31 has a company and a last day.
pub fn change_of(words: Str) -> ChangeRequest {
  var request = ChangeRequest {}
  for word in words.words() {
    rest = word[1..]
    match word[0] {
      '+' => request.add_rights += rest.char_list().map(letter => right("{letter}"))
      '-' => request.remove_rights += rest.char_list().map(letter => right("{letter}"))
      '>' => request.add_people.push(new_member(rest))
      '<' => request.remove_people.push(rest)
      '=' => request.name = rest
      else => panic("a word begins with its sign")
    }
  }

  request
}

fn new_member(word: Str) -> NewMember {
  (who, until) = word.cut(':')
  (person, company) = who.cut('@')
  NewMember {
    person,
    until: if until is some(date) { time.Date.parse(date) else panic("it's a date") } else { none },
    company: if company is some(name) { name } else { none },
  }
}
