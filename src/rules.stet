// The rules that every change to the stored data has to pass. One that breaks a rule saves nothing.
part of state

import ./ranks { administrator_rank }

pub State is saved_state.Stored {
  keeps_members = true

  fn rules(before: State, after: State, edit tx: Tx) {
    // This stops compiling when a table is added, so that its rules aren't forgotten.
    State { people: _, history: _, decisions: _, declined: _, changes: _ } = after

    people_are_guarded = tx.keeps_rule(
      "only an administrator changes what people hold",
      tx.role >= administrator_rank or leaves_people_alone(before, after),
    )
    proved require people_are_guarded

    roles_are_guarded = tx.keeps_rule(
      "only an administrator adopts, changes or dissolves a role",
      tx.role >= administrator_rank or leaves_roles_alone(before, after),
    )
    proved require roles_are_guarded

    tx.guard_rule(
      "a person's history says just what they gain or lose",
      history_matches(before, after),
    )

    history_is_kept = tx.keeps_rule("history is only added to", keeps_history(before, after))
    proved require history_is_kept

    rejections_are_kept = tx.keeps_rule("a rejection is final", keeps_rejections(before, after))
    proved require rejections_are_kept

    new_role_saves = tx.keeps_rule(
      "a new role reduces the total number of assignments",
      assignments_saved(before, after) > 0
        or is_approval(before, after)
        or adds_no_role(before, after),
    )
    proved require new_role_saves

    tx.guard_rule("people are members only of adopted roles", members_have_roles(before, after))
    tx.guard_rule("changes wait only for adopted roles", changes_have_roles(before, after))
    tx.guard_rule("nothing is added beyond the quota", grows_only_within_quota(before, after))

    if not tx.skips_proof {
      proved require if before.is_valid() { after.is_valid() }
    }
  }
}

fn is_role(decision: Decision?) -> Bool { decision?.status is some(:adopted(_)) }

fn leaves_people_alone(before: State, after: State) -> Bool {
  after.people.all_changes(before.people, (_, _, _) => false)
}

fn leaves_roles_alone(before: State, after: State) -> Bool {
  after.decisions.all_changes(
    before.decisions,
    (_, was, now) => not is_role(was) and not is_role(now),
  )
}

fn keeps_history(before: State, after: State) -> Bool {
  after.history.all_old_rows(before.history, _ => false)
}

fn keeps_rejections(before: State, after: State) -> Bool {
  after.decisions.all_old_rows(before.decisions, decision => decision.status is not :rejected)
}

fn assignments_saved(before: State, after: State) -> i128 {
  // This puts it in the terms of `adopt_for`'s claim.
  claim if after.people.sum_change(before.people, person => person.holdings.assignments())
        is some(held)
      and after.decisions.sum_change(before.decisions, each => each.assignments())
        is some(defined) {
    result == -(held + defined)
  }

  -after.people.total_change(before.people, person => person.holdings.assignments())
    - after.decisions.total_change(before.decisions, decision => decision.assignments())
}

// A role whose rights are changed moves to another id, which doesn't make it a new one.
fn is_approval(before: State, after: State) -> Bool {
  after.changes.size() < before.changes.size()
    and after.decisions.total_change(before.decisions, decision => decision.roles()) == 0
}

fn adds_no_role(before: State, after: State) -> Bool {
  after.decisions.all_changes(before.decisions, (_, was, now) => is_role(was) or not is_role(now))
}

fn members_have_roles(before: State, after: State) -> Bool {
  State { people, decisions, .. } = after
  people.all_changes(before.people, (_, _, now) => {
    now is not some(person)
      or person.holdings.memberships.all((role, _) => is_role(decisions.get(role.id())))
  })
    and decisions.all_changes(before.decisions, (id, _, now) => {
      is_role(now) or people.count_by(it => it.role, id) == 0
    })
}

fn changes_have_roles(before: State, after: State) -> Bool {
  State { decisions, changes, .. } = after
  changes.all_new_values(before.changes, change => change.role, id => is_role(decisions.get(id)))
    and decisions.all_changes(before.decisions, (id, _, now) => {
      is_role(now) or changes.count_by(it => it.role, id) == 0
    })
}

fn grows_only_within_quota(before: State, after: State) -> Bool {
  grows = after.people.size() > before.people.size()
    or after.people.total_change(before.people, person => person.rights()) > 0
  not grows or quota.allows(after.usage())
}
