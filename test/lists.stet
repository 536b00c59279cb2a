// Approves lists of changes on the built server when it holds the most that it accepts.
import json
import ./helpers/changes { Change, ask, expect_no_room, new_rights }
import ./helpers/grants { Grant, Right, send_grants }
import ./helpers/lists { approvals, approve_all, expect_total, longest_list }
import ./helpers/proposals { adopt_first }
import ./helpers/server { log_in, promptly, send, start, stop }

// Each of fifty roles gains a right, and there's room for all but one of those that this gives.
fn fifty_roles() {
  server = start("fifty")
  api = log_in()
  roles = List.filled_by(50, team => {
    send_grants(api, List.filled_by(1_800, at => Grant {
      person: "user{team * 200 + at / 9}",
      repository: "repository-{team * 9 + at % 9}",
    }))

    adopt_first(api).id
  })

  send_grants(api, [Grant { person: "user0", repository: "wiki" }])
  asked = roles.map(role => ask(api, role, Change { add_rights: new_rights(role, 1) }))
  expect_no_room(api, "POST", "/changes/approve", approvals(asked), field: "changes[49]")
  expect_total(api, 10_451)
  send(api, "POST", "/people/user0/revoke", json.encode(Right { repository: "wiki" }))
  promptly(() => approve_all(api, asked))
  expect_total(api, 10_500)
  stop(server)
}

fn main() {
  fifty_roles()
  longest_list(10_000)
}
