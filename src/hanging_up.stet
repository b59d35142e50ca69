// What becomes of a student's waiting lines when their connection ends or is replaced.
//
// A line may be waiting in three places: in hand, if it has been read and not yet answered, in the
// connection's buffer, or still in the socket. However the call ends, short of a QUIT, `cover`
// gathers the lines from all three and carries out each BLOCK and REPORT, in order. It drops the
// other commands, since a session that's over mustn't start a wait or act in the next one's chat.
import tasks
import server/listener { Connection }
import ./commands
import ./lines
import ./protocol { Command }
import ./roster { Name }
import ./session { is_as_sent, Session }
import ./state { database }

const max_leftover_size = 4_000
const time_to_notice_replacement = 2s

// A line, from when it's read until it has been carried out or refused.
pub type InHand = List<u8>?

// Runs `answer`, which returns when the student quits. If it fails, their waiting blocks and
// complaints are carried out before that failure is passed on.
pub fn cover<E>(
  edit connection: Connection,
  caller: Session,
  answer: fn(edit Connection, edit InHand) fails E,
) {
  var in_hand: InHand = none

  // `answer` fails by itself when it notices that the student has signed in again. It can't notice
  // while it's writing to a client who isn't reading, so the second task is there to cancel it.
  tasks.cancel_when(
    () => answer(edit connection, edit in_hand),
    () => wait_until_cut_off(caller),
  ) catch e {
    carry_out_leftovers(caller.name, lines_left(connection, in_hand))
    fail e
  }
}

fn wait_until_cut_off(caller: Session) {
  caller.wait_until_replaced()
  _ = tasks.sleep(time_to_notice_replacement)
}

// Use this for a write that may wait. It moves input from the socket to the buffer meanwhile, since
// on some systems a reset discards what's still in the socket.
pub fn send_keeping_input(edit connection: Connection, text: Str) {
  connection.send_while_reading(text, max_leftover_size)
}

// Returns the whole lines that have arrived and haven't had their turn, apart from any that's too
// long.
fn lines_left(connection: Connection, in_hand: InHand) -> List<List<u8>> {
  var input = copy connection.buffered().first_items(max_leftover_size)
  while Net.read_some(connection.socket, edit input, max_leftover_size - input.size) is :ok(1..) {}

  var left = List<List<u8>>()
  if in_hand is some(line) { left.push(line) }
  (whole, unfinished) = input.cut_last('\n')
  if unfinished is none { return left }
  for ended in whole.split('\n') {
    line = ended.strip_suffix("\r") else ended
    if line.size <= lines.max_size { left.push(copy line) }
  }

  left
}

// These don't wait for a turn, so one that would change nothing is skipped. Otherwise anyone could
// keep the disk busy by hanging up.
fn carry_out_leftovers(name: Name, leftovers: [List<u8>]) {
  for line in leftovers {
    if protocol.is_quit(line) { return }
    command = protocol.parse_command(line) catch _ { continue }
    if not commands.is_new_block_or_report(database.state(), name, command) { continue }
    run_leftover(name, command) catch e {
      Log.line("can't save a block or a complaint that a caller left behind: {e}")
    }
  }
}

// Unlike `Session.run`, this works after the session has been replaced, and leaves the student's
// events for their new connection.
fn run_leftover(name: Name, command: Command) {
  proved require command is :block(_) | :report(_, _)
  claim before commands.run(_, sender, given, _) { sender == name and is_as_sent(given, command) }
  claim if succeeds { commands.run returned _ }

  _ = session.save(command, (state, given, now) => commands.run(edit state, name, given, now))
}
