// Hangs up on the built server with a REPORT on its way. A scene can't show what a real socket
// still gives up once it has been reset.
import exec
import io
import net
import settings
import tasks
import server/listener

// - `at_once`: the REPORT is all that's waiting.
// - `on_signing_in`: it's sent with the HELLO.
// - `behind_a_paste`: it ends the 4,000 bytes that are waiting, and most came after the rest.
type Timing = at_once | on_signing_in | behind_a_paste

const pair_count = 30

unique type Caller { socket: net.Conn, connection: listener.Connection }

fn token(caller: Int) -> Text { "a-long-token-of-{caller}" }

fn start_server(port: net.Port) -> exec.Child {
  program = Env.get("PROGRAM") else panic("PROGRAM isn't set")
  command = exec.any_program(program, ["--listen", "127.0.0.1:{port}", "--roster", "roster"])
  :started(server) = exec.start(command, exec.Start { output: :pipe, error: :inherit })
    else panic("the server didn't start")
  if Exec.stream(server, :output)?.next() is none { panic("the server didn't start") }
  server
}

fn connect(port: net.Port) -> Caller {
  socket = net.connect("127.0.0.1", port)
  connection = listener.wrap_outgoing(socket.id(), 120s)
  Caller { socket, connection }
}

// Returns the reply, and skips any events that come before it.
fn Caller.ask(edit self, line: Str) -> Text {
  @connection.send("{line}\n")
  loop {
    reply = @connection.read_line(2_048).utf8_lossy()
    if not reply.starts_with("* ") { return reply }
  }
}

fn report_and_hang_up(port: net.Port, number: Int, timing: Timing, is_reset: Bool) {
  var ann = connect(port), bob = connect(port)
  _ = ann.ask("HELLO {token(2 * number)}")
  _ = bob.ask("HELLO {token(2 * number + 1)}")
  _ = ann.ask("FIND topic-{number}")
  _ = bob.ask("FIND topic-{number}")
  report = "REPORT {ann.ask("RECENT").trim_prefix("OK ")}\n"
  match timing {
    :at_once => _ = Net.write(ann.socket, report)
    :on_signing_in => {
      ann = connect(port)
      _ = Net.write(ann.socket, "HELLO {token(2 * number)}\n{report}")
    }
    :behind_a_paste => {
      _ = Net.write(ann.socket, "SAY hi\n".repeat(60))
      _ = tasks.sleep(300ms)
      _ = Net.write(ann.socket, "SAY hi\n".repeat((4_000 - report.size) / 7 - 12) + report)
    }
  }

  if is_reset { net.reset(ann.socket) } else { Net.close(ann.socket) }
  _ = tasks.sleep(5s)
  status = bob.ask("STATUS")
  if status != "OK idle trust=40 newcomer" { panic("a REPORT sent {timing} left Bob at {status}") }
}

fn main() {
  port = settings.port("PORT") else panic("PORT isn't set")
  io.save("roster", List.filled_by(2 * pair_count, i => "s{i} 0 {token(i)}\n").join(""))
  server = start_server(port)
  _ = tasks.map_index(pair_count, i => report_and_hang_up(port, i, Timing.all[i % 3], i % 2 == 0))
  if exec.stop(server, :term, 10s) is not :exited(0) { panic("the server didn't stop cleanly") }
}
