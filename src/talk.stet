// How a call begins and ends: it signs the caller in, hands them to the loop for their role, and
// says goodbye.
import error
import net
import tasks
import server/listener
import ./commands
import ./lines
import ./moderation
import ./moderator_talk
import ./protocol
import ./roster { Member, Roster }
import ./session { Session }
import ./student_talk

const hello_timeout = 60s
const signed_in_timeout = 2h

pub const options: listener.Options = listener.Options {
  files_per_connection: 0,
  memory_per_connection: 128 << 10,  // mostly messages that a slow reader has yet to be sent
  idle_timeout: hello_timeout,
  request_read_timeout: signed_in_timeout,  // `read_hello` allows less for the first line.
  shutdown_timeout: 4s,
}

pub fn handle_connection(edit connection: listener.Connection, members: Roster) {
  claim before serve(_, member) { Roster.identify returned :valid(member) }

  token = protocol.parse_hello(read_hello(edit connection))
    else return connection.send("BYE hello_expected\n")

  member = match members.identify(connection.socket, token) {
    :valid(found) => found
    :invalid => return connection.send("BYE bad_token\n")
    :try_later => return connection.send("BYE try_later\n")
  }

  connection.idle_timeout = signed_in_timeout
  serve(edit connection, member) catch e {
    match e {
      listener.EndReason(reason) => fail reason
      session.Replaced(_) => connection.send("BYE replaced\n")
      error.Error(failure) => {
        Log.line("can't make a change: {failure}")
        connection.send("BYE down\n")
      }
    }
  }
}

// A client has a minute to begin its first line, and then a minute to finish it.
fn read_hello(edit connection: listener.Connection) -> List<u8> {
  connection.mark_idle()
  _ = connection.peek(1)
  tasks.limit_waits(hello_timeout, () => connection.read_line(lines.max_size))
}

fn serve(edit connection: listener.Connection, member: Member) {
  claim before commands.run(_, name, _, _) { member == :student(name) }
  claim before moderation.run(_, name, _, _) { member == :moderator(name) }
  claim before moderation.announcements(_, name, _) { member == :moderator(name) }

  match member {
    :student(name) => student_talk.serve(edit connection, Session.open(name))
    :moderator(name) => moderator_talk.serve(edit connection, name)
  }

  connection.send("BYE quit\n")
}

// The listener calls this whenever a connection ends, unless handle_connection returned normally.
pub fn send_goodbye(socket: net.Conn, reason: listener.EndReason) {
  match reason {
    :full => _ = Net.write(socket, "BYE full\n")
    :draining => _ = Net.write(socket, "BYE shutdown\n")
    :idle => _ = Net.write(socket, "BYE idle\n")
    :too_long => _ = Net.write(socket, "BYE too_long\n")
    :stopped(_) | :closed | :aborted => {}
  }
}
