// The stored data, and the rules that every change to it has to pass.
import server/saved_state { Tx }
import server/store
import ./holdings { Holdings }
import ./rights { Name }

// Someone who holds rights. They needn't have an account here.
pub data Person { company: Name, holdings: Holdings = Holdings() }

// A person's name goes in a URL's path.
pub type PersonName = Name
  where not it.contains("/") and it != "." and it != "..", "can't have a slash, or be . or .."

pub type State { pub people: store.Table<Text, Person> = store.Table() }
pub State is store.Tables

pub const database = saved_state.Database<State>.new()

// An account's rank. Each may do all that the lower ones may, and a team lead's is 0.
pub const administrator_rank = 1
pub const owner_rank = 2

pub State is saved_state.Stored {
  keeps_members = true

  fn rules(before: State, after: State, edit tx: Tx) {
    State { people } = after

    tx.guard_rule(
      "only an administrator changes what people hold",
      tx.role >= administrator_rank or people.all_changes(before.people, (_, _, _) => false),
    )
  }
}
