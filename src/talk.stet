// Handles one connection: it signs the caller in, and then answers each line.
import error
import net
import tasks
import server/listener
import ./protocol
import ./rejection { Rejection }
import ./roster { Name, Roster }
import ./session { Session }

const max_line_size = 2_048
const student_idle_timeout = 2h

pub const options: listener.Options = listener.Options {
  files_per_connection: 0,
  request_read_timeout: 60s,
  shutdown_timeout: 4s,
}

pub fn handle_connection(edit connection: listener.Connection, members: Roster) {
  connection.mark_idle()
  token = protocol.parse_hello(connection.read_line(max_line_size))
    else return connection.send("BYE hello_expected\n")

  match members.identify(connection.socket, token) {
    :valid(:student(name)) => serve_student(edit connection, name)
    :valid(:moderator(_)) => connection.send("OK moderator\n")
    :invalid => connection.send("BYE bad_token\n")
    :try_later => connection.send("BYE try_later\n")
  }
}

fn serve_student(edit connection: listener.Connection, name: Name) {
  converse(edit connection, Session.open(name)) catch e {
    match e {
      listener.EndReason(reason) => fail reason
      session.Replaced(_) => connection.send("BYE replaced\n")
      error.Error(failure) => {
        Log.line("can't make a change: {failure}")
        connection.send("BYE down\n")
      }
    }
  }
}

fn converse(edit connection: listener.Connection, caller: Session) {
  connection.send("OK student\n")
  connection.idle_timeout = student_idle_timeout
  loop {
    connection.send(caller.take_events())
    news = caller.watch()
    connection.mark_idle()  // A shutdown doesn't wait for a connection that is between commands.
    line = connection.read_line_or(max_line_size, news.key, () => news.is_due()) else continue
    reply = match protocol.parse_request(line) {
      :command(command) => caller.run(command)
      :quit => return connection.send("BYE quit\n")
    } catch e {
      match e {
        Rejection(reason) => reason.line()
        error.Error(failure) => refuse_unsaved(failure)
        else => fail e
      }
    }

    connection.send(reply)
  }
}

// A change that may have been saved has no honest reply, so that failure is passed on.
fn refuse_unsaved(failure: error.Error) -> Text {
  if not failure.had_no_effect() { fail failure }
  Log.line("can't save a change: {failure}")
  Rejection.unavailable.line()
}

// The listener calls this whenever a connection ends, unless handle_connection returned normally.
pub fn send_goodbye(socket: net.Conn, reason: listener.EndReason) {
  match reason {
    :full => _ = Net.write(socket, "BYE full\n")
    :draining => _ = Net.write(socket, "BYE shutdown\n")
    :idle => _ = Net.write(socket, "BYE idle\n")
    :too_long => _ = Net.write(socket, "BYE too_long\n")
    :stopped(_) | :closed | :aborted => {}
  }
}
