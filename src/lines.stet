// Reading a line and refusing one, which are the same for a student and a moderator.
import error
import server/listener
import server/saved_state
import ./rejection { Rejection }

pub const max_size = 2_048

// Returns none if there's news to send first.
pub fn read_next(edit connection: listener.Connection, news: saved_state.Watch) -> List<u8>? {
  connection.mark_idle()  // A shutdown doesn't wait for a connection that is between commands.
  connection.read_line_or(max_size, news.key, () => news.is_due())
}

// A change that may have been saved has no honest reply, so that failure is passed on.
pub fn refuse_unsaved(failure: error.Error) -> Text {
  if not failure.had_no_effect() { fail failure }
  Log.line("can't save a change: {failure}")
  Rejection.unavailable.line()
}
