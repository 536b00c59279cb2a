// Short ways to write rights in tests. Each letter is write access to a repository of that name.
import ./rights { Bundle, Right }

pub fn right(repository: Str) -> Right { Right { repository, permission: "write" } }

pub fn bundle(letters: Str) -> Bundle {
  Bundle.of(letters.char_list().map(letter => right("{letter}")))
}

pub fn letters(rights: [Right]) -> Text { rights.map(each => copy each.repository).join("") }
