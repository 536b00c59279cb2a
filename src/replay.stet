// Replays the history that a change adds, to see that it tells what happened to people's rights.
part of state

// For everyone whose row or history has changed, the new entries lead from the rights that they had
// to those that they have.
fn history_matches(before: State, after: State) -> Bool {
  var new_entries = Map<Text, List<(Text, Entry)>>()
  _ = after.people.all_changes(before.people, (name, _, _) => {
    new_entries[name] = []
    true
  })

  _ = after.history.all_changes(before.history, ((name, id), _, now) => {
    if now is some(entry) { new_entries.get_or_insert(name, []).push((id, entry)) }
    true
  })

  new_entries.all((name, entries) => {
    var held = rights_of(before.people.get(name))
    for (_, entry) in entries.sorted_by(((id, _)) => copy id) {
      held = entry.applied_to(held) else return false
    }

    held == rights_of(after.people.get(name))
  })
}

// Returns none if the entry lists a gain that adds nothing, or a loss of what wasn't held.
fn Entry.applied_to(self, take held: Map<Right, End>) -> Map<Right, End>? {
  for Term { right, end } in @terms {
    match @cause {
      :loaded | :addition_approved | :role_gave => if held.put(right, end) is some(was)
          and was >= end {
        return none
      }
      :revoked | :removal_approved | :role_took => if held.swap_remove(right) != end { return none }
    }
  }

  held
}

fn rights_of(person: Person?) -> Map<Right, End> {
  if person is some(found) { found.holdings.effective() } else { Map() }
}
