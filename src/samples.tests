// Short ways to write rights in tests. Each letter is write access to a repository of that name.
import ./holdings { Holdings }
import ./rights { Bundle, Right, no_end }

pub fn right(repository: Str) -> Right { Right { repository, permission: "write" } }

pub fn bundle(letters: Str) -> Bundle {
  Bundle.of(letters.char_list().map(letter => right("{letter}")))
}

pub fn letters(rights: [Right]) -> Text { rights.map(each => copy each.repository).join("") }

// Someone with a grant for each letter. A capital ends on day 200, and any other letter never does.
pub fn holder_of(word: Str) -> Holdings {
  var holdings = Holdings()
  for letter in word.bytes {
    _ = holdings.grant(
      right("{Char(letter.lower_ascii())}"),
      if letter < 'a' { 200 } else { no_end },
    )
  }

  holdings
}
