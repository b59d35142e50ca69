// Answers a student's lines at a limited pace, and sends their events in between.
import error
import tasks
import server/listener { Connection }
import server/rate
import ./hanging_up { InHand }
import ./lines
import ./protocol
import ./rejection { Rejection }
import ./session { Session }

// Far faster than anyone types, but too slow to bury a partner or keep the disk busy. It's counted
// for each student, whichever connection they use.
const pace = rate.Rate { name: "commands", n: 5, per: 1s, burst: 50 }

// Returns when the student quits.
pub fn serve(edit connection: Connection, caller: Session) {
  // A command is carried out as it was parsed, even if it was left waiting.
  claim before Session.run(_, command) { last protocol.parse_command returned command }
  claim before hanging_up.run_leftover(_, command) { last protocol.parse_command returned command }

  hanging_up.cover(edit connection, caller, (covered, in_hand) => {
    answer_lines(edit covered, caller, edit in_hand)
  })
}

fn answer_lines(edit connection: Connection, caller: Session, edit in_hand: InHand) {
  connection.send("OK student\n")
  loop {
    send_events(edit connection, caller)
    line = lines.read_next(edit connection, caller.watch()) else continue
    if protocol.is_quit(line) { return }
    in_hand = line
    wait_for_turn(edit connection, caller)
    reply = caller.run(protocol.parse_command(line)) catch e {
      match e {
        Rejection(reason) => reason.line()
        error.Error(failure) if not tasks.is_canceled() => lines.refuse_unsaved(failure)
        else => fail e
      }
    }

    in_hand = none
    connection.send(reply)
  }
}

// A caller who goes too fast is slowed down and not refused, so that a BLOCK is never lost.
fn wait_for_turn(edit connection: Connection, caller: Session) {
  while not rate.spend(pace, caller.name, 1) {
    connection.flush()
    delay = Duration.from_ms(rate.remaining(pace, caller.name).wait_ms)
    news = caller.watch()
    _ = connection.wait_for(news.key, delay, () => news.is_due())
    if tasks.is_canceled() { fail listener.EndReason.draining }

    // This fails if the session has been replaced, so that it doesn't take the new one's turn.
    send_events(edit connection, caller)
  }
}

fn send_events(edit connection: Connection, caller: Session) {
  events = caller.take_events()
  if not events.is_empty() { hanging_up.send_keeping_input(edit connection, events) }
}
