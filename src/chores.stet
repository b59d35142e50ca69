// The work that the relay does once a second, without being asked.
import tasks
import server/rules
import server/saved_state
import ./lobby
import ./session
import ./state { database, State }

pub fn run() {
  while tasks.sleep(1s) is :woke {
    change_each(session.abandoned(database.state()), (state, _, (name, id)) => {
      session.remove(edit state, name, id)
    })

    now = Clock.monotonic()
    change_each(lobby.overdue(database.state(), now), (state, _, name) => {
      lobby.widen_search(edit state, name, now)
    })
  }
}

// Each item gets a change of its own, so that a long list doesn't hold up the chats. One that fails
// is found again a second later.
fn change_each<T: Copy + Owned>(items: [T], apply: saved_state.EditWith<State, T>) {
  var has_logged = false
  for item in items {
    if tasks.is_canceled() { return }
    tasks.isolated(() => {
      database.change(rules.no_caller(), (state, tx) => apply(edit state, edit tx, item))
    }) catch e {
      if not has_logged { Log.line("can't tend the queue: {e}") }
      has_logged = true
    }
  }
}
