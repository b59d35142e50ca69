// Answers a moderator's lines, and tells them of new cases in between.
import error
import server/listener
import ./lines
import ./moderator_session { ModeratorSession }
import ./protocol
import ./rejection { Rejection }
import ./roster { Name }

// Returns when the moderator quits.
pub fn serve(edit connection: listener.Connection, name: Name) {
  var moderator = ModeratorSession(name)
  connection.send("OK moderator\n")
  loop {
    connection.send(moderator.take_events())
    line = lines.read_next(edit connection, moderator.watch()) else continue
    if protocol.is_quit(line) { return }
    reply = moderator.run(protocol.parse_moderator_command(line)) catch e {
      match e {
        Rejection(reason) => reason.line()
        error.Error(failure) => lines.refuse_unsaved(failure)
      }
    }

    connection.send(reply)
  }
}
