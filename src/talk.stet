// Handles one connection: it signs the caller in, and then answers each line.
import error
import net
import tasks
import server/listener
import server/rate
import ./events
import ./lines
import ./moderation
import ./moderator_talk
import ./protocol
import ./rejection { Rejection }
import ./roster { Member, Roster }
import ./session { Session }

const max_leftover_size = 4_000
const hello_timeout = 60s
const signed_in_timeout = 2h

// A connection that hasn't noticed by then is stuck writing to a client who isn't reading.
const time_to_notice_replacement = 2s

// Far faster than anyone types, but too slow to bury a partner or keep the disk busy. It's counted
// for each student, whichever connection they use.
const pace = rate.Rate { name: "commands", n: 5, per: 1s, burst: 50 }

pub const options: listener.Options = listener.Options {
  files_per_connection: 0,
  memory_per_connection: 128 << 10,  // mostly messages that a slow reader has yet to be sent
  idle_timeout: hello_timeout,
  request_read_timeout: signed_in_timeout,  // `read_hello` allows less for the first line.
  shutdown_timeout: 4s,
}

pub fn handle_connection(edit connection: listener.Connection, members: Roster) {
  claim before serve(_, member) { Roster.identify returned :valid(member) }

  token = protocol.parse_hello(read_hello(edit connection))
    else return connection.send("BYE hello_expected\n")

  member = match members.identify(connection.socket, token) {
    :valid(found) => found
    :invalid => return connection.send("BYE bad_token\n")
    :try_later => return connection.send("BYE try_later\n")
  }

  connection.idle_timeout = signed_in_timeout
  serve(edit connection, member) catch e {
    match e {
      listener.EndReason(reason) => fail reason
      session.Replaced(_) => connection.send("BYE replaced\n")
      error.Error(failure) => {
        Log.line("can't make a change: {failure}")
        connection.send("BYE down\n")
      }
    }
  }
}

// A client has a minute to begin its first line, and then a minute to finish it.
fn read_hello(edit connection: listener.Connection) -> List<u8> {
  connection.mark_idle()
  _ = connection.peek(1)
  tasks.limit_waits(hello_timeout, () => connection.read_line(lines.max_size))
}

fn serve(edit connection: listener.Connection, member: Member) {
  claim before Session.run(caller, _, _) { member == :student(caller.name) }
  claim before moderation.run(_, name, _, _) { member == :moderator(name) }
  claim before moderation.announcements(_, name, _) { member == :moderator(name) }

  match member {
    :student(name) => serve_student(edit connection, Session.open(name))
    :moderator(name) => moderator_talk.serve(edit connection, name)
  }

  connection.send("BYE quit\n")
}

// Returns when the student quits. If the call ends in any other way, their waiting blocks and
// complaints are carried out first.
fn serve_student(edit connection: listener.Connection, caller: Session) {
  claim before Session.run(_, command, _) { last protocol.parse_command returned command }

  var in_hand: List<u8>? = none
  tasks.cancel_when(
    () => answer_student(edit connection, caller, edit in_hand),
    () => {
      caller.wait_until_replaced()
      _ = tasks.sleep(time_to_notice_replacement)
    },
  ) catch e {
    for line in lines_left(connection, in_hand) {
      if protocol.is_quit(line) { break }
      caller.run_leftover(protocol.parse_command(line) catch _ { continue })
    }

    fail e
  }
}

// `in_hand` holds each line from when it's read until it has been carried out or refused.
fn answer_student(edit connection: listener.Connection, caller: Session, edit in_hand: List<u8>?) {
  connection.send("OK student\n")
  loop {
    send_events(edit connection, caller)
    line = lines.read_next(edit connection, caller.watch()) else continue
    if protocol.is_quit(line) { return }
    in_hand = line
    wait_for_turn(edit connection, caller)
    reply = caller.run(protocol.parse_command(line), is_connected: true) catch e {
      match e {
        Rejection(reason) => reason.line()
        error.Error(failure) if not tasks.is_canceled() => lines.refuse_unsaved(failure)
        else => fail e
      }
    }

    in_hand = none
    connection.send(reply)
  }
}

// Returns the whole lines that have arrived and haven't had their turn, apart from any that's too
// long. Some may still be in the socket.
fn lines_left(connection: listener.Connection, in_hand: List<u8>?) -> List<List<u8>> {
  var input = copy connection.buffered().first_items(max_leftover_size)
  while Net.read_some(connection.socket, edit input, max_leftover_size - input.size) is :ok(1..) {}

  var found = List<List<u8>>()
  if in_hand is some(line) { found.push(line) }
  (whole, unfinished) = input.cut_last('\n')
  if unfinished is none { return found }
  for ended in whole.split('\n') {
    line = ended.strip_suffix("\r") else ended
    if line.size <= lines.max_size { found.push(copy line) }
  }

  found
}

// A caller who goes too fast is slowed down and not refused, so that a BLOCK is never lost.
fn wait_for_turn(edit connection: listener.Connection, caller: Session) {
  while not rate.spend(pace, caller.name, 1) {
    connection.flush()
    delay = Duration.from_ms(rate.remaining(pace, caller.name).wait_ms)
    news = caller.watch()
    _ = connection.wait_for(news.key, delay, () => news.is_due())
    if tasks.is_canceled() { fail listener.EndReason.draining }

    // This fails if the session has been replaced, so that it doesn't take the new one's turn.
    send_events(edit connection, caller)
  }
}

// Like the wait for a turn, this goes on reading, since on some systems a reset discards the input
// that's still in the socket.
fn send_events(edit connection: listener.Connection, caller: Session) {
  events = caller.take_events()
  if not events.is_empty() { connection.send_while_reading(events, max_leftover_size) }
}

// The listener calls this whenever a connection ends, unless handle_connection returned normally.
pub fn send_goodbye(socket: net.Conn, reason: listener.EndReason) {
  match reason {
    :full => _ = Net.write(socket, "BYE full\n")
    :draining => _ = Net.write(socket, "BYE shutdown\n")
    :idle => _ = Net.write(socket, "BYE idle\n")
    :too_long => _ = Net.write(socket, "BYE too_long\n")
    :stopped(_) | :closed | :aborted => {}
  }
}
