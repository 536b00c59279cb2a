// Approves lists of changes on the built server when it holds the most that it accepts.
import json { Json }
import web
import ./changes {
  Approved, Change, Member, Right, Shown, adopt_longest, ask, expect_no_room, long_name, long_right,
  new_rights,
}
import ./server { Grant, Plan, adopt_first, log_in, promptly, send, send_grants, start, stop }

data AllApproved is Json { approved: List<Approved> }

fn approvals(asked: [Shown]) -> Text {
  listed = asked.map(shown => {
    json.object().put("id", shown.id).put("fingerprint", shown.fingerprint).finish()
  })

  "\{\"changes\":[{listed.join(",")}]}"
}

fn approve_all(api: web.Client, asked: [Shown]) {
  answer = api.post_json<AllApproved>("/changes/approve", approvals(asked))
  if answer.approved.size != asked.size { panic("a change is missing from the answer") }
}

fn expect_total(api: web.Client, total: Int) {
  if promptly(() => api.get_json<Plan>("/proposals")).assignments != total {
    panic("the total is wrong")
  }
}

// Each of fifty roles gains a right, and there's room for all but one of those that this gives.
fn fifty_roles() {
  server = start("fifty")
  api = log_in()
  roles = List.filled_by(50, team => {
    send_grants(api, List.filled_by(1_800, at => Grant {
      person: "user{team * 200 + at / 9}",
      repository: "repository-{team * 9 + at % 9}",
    }))

    adopt_first(api).id
  })

  send_grants(api, [Grant { person: "user0", repository: "wiki" }])
  asked = roles.map(role => ask(api, role, Change { add_rights: new_rights(role, 1) }))
  expect_no_room(api, "POST", "/changes/approve", approvals(asked), field: "changes[49]")
  expect_total(api, 10_451)
  send(api, "POST", "/people/user0/revoke", json.encode(Right { repository: "wiki" }))
  promptly(() => approve_all(api, asked))
  expect_total(api, 10_500)
  stop(server)
}

// One list swaps a role's rights a few at a time, so each change rewrites every member and adds to
// their history. As many large requests as there's room for follow the role to each new id.
pub fn longest_list(people: Size) {
  server = start("list-{people}")
  api = log_in()
  size = Size(100_000 / people)
  role = adopt_longest(api, people)
  (count, swapped) = (Size(min(size, 50)), Size(min(size.ceil_div(50), 250)))
  asked = List.filled_by(count, number => ask(api, role, Change {
    add_rights: List.filled_by(swapped, at => long_right(size + number * swapped + at)),
    remove_rights: List.filled_by(swapped, at => long_right(number * swapped + at)),
  }))

  renewal = Change {
    add_people: List.filled_by(Size(min(people, 500)), at => Member { person: long_name(at) }),
  }

  for _ in count..200 { _ = ask(api, role, renewal) }
  approve_all(api, asked)
  expect_total(api, people + size)
  stop(server)
}

fn main() {
  fifty_roles()
  longest_list(10_000)
}
