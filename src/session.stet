// A student's presence on the relay. Each has one session at most, so nobody can be in two chats at
// once, or be paired with themselves. A new session replaces the old, whose connection may be dead.
import error
import tasks
import server/rules
import server/saved_state
import ./commands
import ./lobby
import ./protocol { Command }
import ./roster { Name }
import ./state { database, Presence, SessionId, State }

const store_is_full = 507
const signed_in = tasks.Notify.new()

pub data Replaced {}

// However its connection ends, even in a panic, a Session is dropped, and that runs the cleanup.
pub unique type Session { pub readonly name: Name, id: SessionId } cleanup close(name, id)

pub fn Session.open(name: Name) -> Session {
  claim if succeeds { result.name == name }

  // This is built first, so that it's cleaned up even if the task is stopped during the change.
  opened = Session { name, id: tasks.current_unit() }
  database.change(rules.no_caller(), (state, tx) => {
    tx.allow_when_full()  // A student has to sign in before they can block anyone.
    lobby.leave(edit state, name)
    state.online.put(name, Presence { session: opened.id })
  })

  signed_in.derive_from_text(name).wake_all()
  opened
}

// It also returns if the task is canceled.
pub fn Session.wait_until_replaced(self) {
  _ = signed_in.derive_from_text(@name)
    .wait_until(forever, () => not database.state().is_current(@name, @id))
}

// While the disk is failing, the store refuses even this change. `abandoned` then finds the
// session.
fn close(name: Name, id: SessionId) {
  database.change(rules.no_caller(), (state, _) => remove(edit state, name, id)) catch e {
    Log.line("can't close a session yet: {e}")
  }
}

pub fn remove(edit state: State, name: Name, id: SessionId) {
  if not state.is_current(name, id) { return }
  lobby.leave(edit state, name)
  state.online.remove(name)
}

// Returns the sessions that have outlived their connections.
pub fn abandoned(state: State) -> List<(Name, SessionId)> {
  state.online.all()
    .map(row => (row.key(), row.value().session))
    .filter(((_, id)) => id.has_ended())
}

// Returns the events that came before the command and then its reply, once its edits are on disk.
// It fails with `Replaced`, and does nothing, if the student has signed in again.
pub fn Session.run(self, command: Command) -> Text {
  // It's carried out under this student's own name, before there's any reply.
  claim before commands.run(_, sender, given, _) { sender == @name and is_as_sent(given, command) }
  claim if succeeds { commands.run returned _ }

  save(command, (state, given, now) => {
    earlier = @take_events_from(edit state)
    earlier + commands.run(edit state, @name, given, now)
  })
}

// Only if the store has refused it may a complaint lose its reason.
pub spec fn is_as_sent(given: Command, sent: Command) -> Bool {
  given == sent
    or (save_once failed and sent is :report(nickname, _) and given == :report(nickname, none))
}

// Has `run` carry out a student's command, as one change to the store.
pub fn save<E: Copy + Owned>(
  command: Command,
  run: fn(edit State, Command, MonotonicTime) -> Text fails E,
) -> Text {
  save_once(command, run) catch error.Error(failure) {
    // A full store still takes a small change, and the block matters more than the reason.
    :report(nickname, some(_)) = command else fail failure
    if failure.status != store_is_full or not failure.had_no_effect() { fail failure }
    Log.line("trying a complaint again without its reason: {failure}")
    save_once(:report(nickname, none), run)
  }
}

fn save_once<E: Copy + Owned>(
  command: Command,
  run: fn(edit State, Command, MonotonicTime) -> Text fails E,
) -> Text {
  now = Clock.monotonic()
  database.change(rules.no_caller(), (state, tx) => {
    // Whether a rating adds a row depends on marks, which a refusal would give away.
    if command is :block(_) | :report(_, _) | :rate(_, _) | :careful(_) { tx.allow_when_full() }
    run(edit state, command, now)
  })
}

// Returns the lines that this student has yet to be sent.
pub fn Session.take_events(self) -> Text {
  if not @has_news(database.state()) { return "" }
  database.change(rules.no_caller(), (state, _) => @take_events_from(edit state))
}

fn Session.take_events_from(self, edit state: State) -> Text {
  claim before State.take_events(_, owner) { owner == @name }

  if not state.is_current(@name, @id) { fail Replaced {} }
  state.take_events(@name).map(event => event.line()).join("")
}

// The watch is due when there's an event to take, or the session has been replaced.
pub fn Session.watch(self) -> saved_state.Watch { database.watch(state => @has_news(state)) }

fn Session.has_news(self, state: State) -> Bool {
  not state.is_current(@name, @id) or state.unsent_count(@name) > 0
}
