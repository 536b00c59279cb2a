// Runs a scene on data that was saved directly, because requests couldn't make it or would be slow.
import error
import server/members
import server/saved_state { Tx }
import server/scenarios { TestClient }
import /src/main
import /src/ranks { owner_rank }
import /src/state { State, database }
import ./helpers { log_in, owner_settings }

pub type Step = fn(edit State, edit Tx) fails error.Error

// The store's rules want grants loaded before roles replace them, so each has its own change. They
// want an administrator too, and outside a request only a new owner's first change has one.
fn save(load: Step, adopt: Step) {
  with saved_state.Store = database.open() {
    members.add_admin_from_env_with(
      "LOADER",
      "OWNER_PASSWORD",
      database,
      owner_rank,
      (draft, _) => { load(edit draft.state, edit draft.tx) },
    )

    members.add_admin_from_env_with(
      "OWNER_NAME",
      "OWNER_PASSWORD",
      database,
      owner_rank,
      (draft, _) => { adopt(edit draft.state, edit draft.tx) },
    )

    database.close()
  }
}

pub fn with_saved(load: Step, adopt: Step, scene: fn(TestClient)) {
  scenarios.run(
    () => {
      save(load, adopt) catch e { panic("the data wasn't saved: {e}") }
      main.main()
    },
    settings: owner_settings + ["LOADER=lena"],
    () => scene(log_in("olga")),
  )
}
