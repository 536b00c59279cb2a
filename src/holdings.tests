import ./rights { no_end }
import ./samples { bundle, letters, right, term }

const today = 100

fn holding(grants: [(Str, End)]) -> Holdings {
  var holdings = Holdings()
  for (letter, end) in grants { _ = holdings.grant([term(letter, end)]) }
  holdings
}

test "a membership ends with its first right, and grants that outlast it are kept" {
  before = holding([("a", 200), ("b", 200), ("c", no_end), ("d", 150)])
  var holdings = copy before
  conversion = holdings.join(bundle("abc"), today) else panic("it fits")
  expect conversion.end == 200 and letters(conversion.replaced) == "ab" and conversion.saves == 1
  expect letters(holdings.grants.keys().sorted()) == "cd"

  holdings.leave([bundle("abc")])
  expect holdings == before
}

test "nobody joins if they lack a right, if one has ended, or if it would save nothing" {
  expect holding([("a", 200), ("b", 200)]).join(bundle("abc"), today) is none
  expect holding([("a", 99), ("b", 99)]).join(bundle("ab"), today) is none
  expect holding([("a", 100), ("b", 100)]).join(bundle("ab"), today) is not none
  expect holding([("a", 200), ("b", 201)]).join(bundle("ab"), today) is none
}

test "roles can overlap, and leaving one restores only what the other doesn't give" {
  var holdings = holding([("a", 200), ("b", 200), ("c", 200), ("d", 200), ("e", 200)])
  expect holdings.join(bundle("abc"), today)?.saves == 2
  expect holdings.join(bundle("cde"), today)?.saves == 1
  holdings.leave([bundle("abc")])
  expect letters(holdings.grants.keys()) == "ab"
}

test "a member whose rights were all renewed has their membership extended" {
  var holdings = holding([("a", 200), ("b", 200)])
  _ = holdings.join(bundle("ab"), today)
  expect holdings.grant([term("a", 200)]).is_empty()
  expect holdings.grant([term("a", 300), term("b", 300), term("a", 300)])
    == [term("a", 300), term("b", 300)]
  expect holdings.join(bundle("ab"), today)?.saves == 2
  expect holdings.memberships.values() == [300] and holdings.grants.is_empty()
}

expect bundle("cabba") == bundle("abc") and bundle("cab").id() == bundle("abc").id()
expect bundle("ab").id() != bundle("abc").id()

test "revoking one of a role's rights leaves the person with its others" {
  var holdings = holding([("a", 200), ("b", 200), ("c", no_end)])
  _ = holdings.join(bundle("abc"), today)
  holdings.revoke([right("c")])
  expect holdings == holding([("a", 200), ("b", 200)])
}

test "someone who leaves roles that overlap keeps each right for as long as the longest gave it" {
  var holdings = Holdings()
  for (role, end) in [("abx", 300), ("bcx", 200), ("cdx", 250), ("de", 250), ("af", 299)] {
    holdings.move_membership(bundle(role), bundle(role), End(end))
  }

  holdings.revoke([right("x")])
  expect holdings.grants == holding([("a", 300), ("b", 300), ("c", 250)]).grants
  expect holdings.memberships.size == 2
}

// Someone who is in the role abc until day 200, and has these grants too.
fn member_with(grants: [(Str, End)]) -> Holdings {
  var holdings = holding([("a", 200), ("b", 200), ("c", 200)])
  _ = holdings.join(bundle("abc"), today)
  for (letter, end) in grants { _ = holdings.grant([term(letter, end)]) }
  holdings
}

test "a role's new rights replace a member's grants, apart from those that outlast the membership" {
  var holdings = member_with([("d", 199), ("e", 200), ("f", 201), ("x", 150)])
  holdings.move_membership(bundle("abc"), bundle("abdef"), 200)
  expect holdings.memberships == Map.of_pairs([(bundle("abdef"), End(200))])
  expect holdings.grants == holding([("f", 201), ("x", 150)]).grants
}

test "someone who is taken out of a role keeps what their grants and other roles give" {
  var holdings = member_with([("a", 201), ("x", 150), ("y", 150)])
  _ = holdings.join(bundle("bxy"), today)
  holdings.move_membership(bundle("abc"), bundle("abcx"), none)
  expect holdings.effective() == holding([("a", 201), ("b", 150), ("x", 150), ("y", 150)]).grants
}

test "a membership can be cut short" {
  var holdings = member_with([("a", 201)])
  holdings.move_membership(bundle("abc"), bundle("abc"), 150)
  expect holdings.effective() == holding([("a", 201), ("b", 150), ("c", 150)]).grants
}

type Letters = ab | bc | abc | cd
type Ending = Int where 0 <= it <= 2

type Step =
  | grant(Letters, Ending)
  | join(Letters)
  | leave(Letters)
  | revoke(Letters)
  | move(Letters, Letters, Ending?)

// The planner's pool relies on this, to keep the grants that a conversion replaces in one row.
test "whatever is done, a conversion replaces only grants that end with its membership" (
  steps: List<Step>,
) {
  var holdings = Holdings()
  for step in steps {
    match step {
      :grant(given, ending) => _ = holdings.grant(bundle(given.name).rights
        .map(each => Term { right: each, end: today + ending }))
      :join(role) => _ = holdings.join(bundle(role.name), today)
      :leave(role) => holdings.leave([bundle(role.name)])
      :revoke(taken) => holdings.revoke(bundle(taken.name).rights[..1])
      :move(was, now, ending) => holdings.move_membership(
        bundle(was.name),
        bundle(now.name),
        ending.map(days => End(today + days)),
      )
    }

    ends = holdings.effective()
    expect holdings.grants.all((held, end) => ends[held] == end)
    for role in Letters.all {
      conversion = holdings.conversion(ends, bundle(role.name), today) else continue
      expect conversion.replaced.all(held => holdings.grants[held] == conversion.end)
    }
  }
}
