import ./samples { bundle, holder_of, letters, right }

// What's offered to someone who has joined the role if they could, such as "addition cd".
fn offered(word: Str, role: Str, today: End = 100) -> Text {
  var holdings = holder_of(word)
  _ = holdings.join(bundle(role), 100)
  miss = find(holdings, bundle(role), today) else return "nothing"
  "{miss.kind.name} {letters(miss.terms.map(term => copy term.right))}"
}

test "a near miss is off by one right, or by a fifth of the role" {
  expect offered("abc", "abc") == "nothing"
  expect offered("abz", "abc") == "addition c"
  expect offered("abcdefg", "abcdefghi") == "nothing"
  expect offered("abcdefgh", "abcdefghij") == "addition ij"
  expect offered("abcdefg", "abcdefghij") == "nothing"
  expect offered("abcz", "abc") == "removal z"
  expect offered("abcyz", "abc") == "nothing"
  expect offered("abcdefghijzy", "abcdefghij") == "removal yz"
}

test "an addition that would save nothing isn't offered" {
  expect offered("a", "ab") == "nothing"
  expect offered("Ab", "abc") == "nothing"
}

test "a grant that has ended counts as missing, and isn't a stray" {
  expect offered("abcZ", "abc", today: 200) == "removal z"
  expect offered("abcZ", "abc", today: 201) == "nothing"
  expect offered("abC", "abc", today: 201) == "addition c"
  expect offered("ABCz", "abc", today: 201) == "nothing"
}

test "a grant that outlasts a membership isn't a stray" {
  expect offered("ABc", "abc") == "nothing"
}

test "an addition ends with the rights around it, and brings the person into the role" {
  var holdings = holder_of("ABc")
  miss = find(holdings, bundle("abcd"), 100) else panic("d is missing")
  expect miss.terms == [Term { right: right("d"), end: 200 }]
  apply(edit holdings, miss, bundle("abcd"), 100)
  expect holdings.memberships.get(bundle("abcd")) == 200 and letters(holdings.grants.keys()) == "c"
}
