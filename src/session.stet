// A student's presence on the relay. Each has one session at most, so nobody can be in two chats at
// once, or be paired with themselves. A new session replaces the old, whose connection may be dead.
import codec
import server/rules
import server/saved_state
import ./roster { Name }
import ./state { database, SessionId, State }

pub data Replaced {}

// However its connection ends, even in a panic, a Session is dropped, and that runs the cleanup.
pub unique type Session { pub readonly name: Name, id: SessionId } cleanup close(name, id)

pub fn Session.open(name: Name) -> Session {
  // This is built first, so that it's cleaned up even if the task is stopped during the change.
  opened = Session { name, id: SessionId(codec.hex(Random.bytes(16))) }
  database.change(rules.no_caller(), (state, _) => state.sessions.put(name, opened.id))
  opened
}

fn close(name: Name, id: SessionId) {
  database.change(rules.no_caller(), (state, _) => {
    if state.sessions.get(name) == id { state.sessions.remove(name) }
  }) catch e {
    Log.line("can't close a session: {e}")
  }
}

fn Session.is_current(self, state: State) -> Bool { state.sessions.get(@name) == @id }

pub fn Session.check(self) {
  if not @is_current(database.state()) { fail Replaced {} }
}

// The watch is due when the session has been replaced.
pub fn Session.watch(self) -> saved_state.Watch { database.watch(state => not @is_current(state)) }
