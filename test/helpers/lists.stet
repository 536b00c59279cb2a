// Approves lists of changes.
import json { Json }
import web
import ./changes { Approved, Change, Member, Shown, ask }
import ./grants { fill_with_longest_names, long_name, long_right }
import ./proposals { Plan, adopt_first }
import ./server { log_in, promptly, start, stop }

data AllApproved is Json { approved: List<Approved> }

pub fn approvals(asked: [Shown]) -> Text {
  listed = asked.map(shown => {
    json.object().put("id", shown.id).put("fingerprint", shown.fingerprint).finish()
  })

  "\{\"changes\":[{listed.join(",")}]}"
}

pub fn approve_all(api: web.Client, asked: [Shown]) {
  answer = api.post_json<AllApproved>("/changes/approve", approvals(asked))
  if answer.approved.size != asked.size { panic("a change is missing from the answer") }
}

pub fn expect_total(api: web.Client, total: Int) {
  if promptly(() => api.get_json<Plan>("/proposals")).assignments != total {
    panic("the total is wrong")
  }
}

// One list swaps a role's rights a few at a time, so each change rewrites every member and adds to
// their history. As many large requests as there's room for follow the role to each new id.
pub fn longest_list(people: Size) {
  server = start("list-{people}")
  api = log_in()
  size = Size(100_000 / people)
  fill_with_longest_names(api, people)
  role = adopt_first(api).id
  (count, swapped) = (Size(min(size, 50)), Size(min(size.ceil_div(50), 250)))
  asked = List.filled_by(count, number => ask(api, role, Change {
    add_rights: List.filled_by(swapped, at => long_right(size + number * swapped + at)),
    remove_rights: List.filled_by(swapped, at => long_right(number * swapped + at)),
  }))

  renewal = Change {
    add_people: List.filled_by(Size(min(people, 500)), at => Member { person: long_name(at) }),
  }

  for _ in count..200 { _ = ask(api, role, renewal) }
  approve_all(api, asked)
  expect_total(api, people + size)
  stop(server)
}
