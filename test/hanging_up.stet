// Hangs up on the built server with a REPORT on its way. A scene can't show what a real socket
// still gives up once it has been reset.
import net
import tasks
import ./support/relay { connect, save_roster, sign_in, start_server, token }

// - `at_once`: the REPORT is all that's waiting.
// - `on_signing_in`: it's sent with the HELLO.
// - `behind_a_paste`: it ends the 4,000 bytes that are waiting, and most came after the rest.
type Timing = at_once | on_signing_in | behind_a_paste

const pair_count = 30

fn report_and_hang_up(port: net.Port, number: Int, timing: Timing, is_reset: Bool) {
  var ann = sign_in(port, 2 * number), bob = sign_in(port, 2 * number + 1)
  _ = ann.ask("FIND topic-{number}")
  _ = bob.ask("FIND topic-{number}")
  report = "REPORT {ann.demand("RECENT", "OK ")}\n"
  match timing {
    :at_once => _ = Net.write(ann.socket, report)
    :on_signing_in => {
      ann = connect(port)
      _ = Net.write(ann.socket, "HELLO {token(2 * number)}\n{report}")
    }
    :behind_a_paste => {
      _ = Net.write(ann.socket, "SAY hi\n".repeat(60))
      _ = tasks.sleep(300ms)
      _ = Net.write(ann.socket, "SAY hi\n".repeat((4_000 - report.size) / 7 - 12) + report)
    }
  }

  if is_reset { net.reset(ann.socket) } else { Net.close(ann.socket) }
  _ = tasks.sleep(5s)
  status = bob.ask("STATUS")
  if status != "OK idle trust=40 newcomer" { panic("a REPORT sent {timing} left Bob at {status}") }
}

fn main() {
  save_roster(2 * pair_count, number => "s{number}")
  server = start_server()
  port = server.port
  _ = tasks.map_index(pair_count, i => report_and_hang_up(port, i, Timing.all[i % 3], i % 2 == 0))
  server.stop()
}
