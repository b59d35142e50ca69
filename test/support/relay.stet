// What the scripts in test/ share: starting the built server, and calling it on real sockets.
import exec
import io
import net
import settings
import server/listener

pub unique type Server { child: exec.Child, pub readonly port: net.Port }

pub unique type Caller { pub socket: net.Conn, connection: listener.Connection }

// A caller is known by their position in the roster.
pub fn token(caller: Int) -> Text { "a-long-token-of-{caller}" }

pub fn save_roster(students: Size, name: fn(Int) -> Text) {
  io.save("roster", List.filled_by(students, i => "{name(i)} 0 {token(i)}\n").join(""))
}

// Returns once the server is listening.
pub fn start_server(start: exec.Start = exec.Start { error: :inherit }) -> Server {
  program = Env.get("PROGRAM") else panic("PROGRAM isn't set")
  port = settings.port("PORT") else panic("PORT isn't set")
  command = exec.any_program(program, ["--listen", "127.0.0.1:{port}", "--roster", "roster"])
  :started(child) =
    exec.start(command, exec.Start { ..start, output: :pipe }) else panic("the server didn't start")
  if Exec.stream(child, :output)?.next() is none { panic("the server didn't start") }
  Server { child, port }
}

pub fn Server.stop(self) {
  if exec.stop(@child, :term, 10s) is not :exited(0) { panic("the server didn't stop cleanly") }
}

pub fn Server.kill(self) { _ = exec.stop(@child, :kill, 10s) }

pub fn connect(port: net.Port) -> Caller {
  socket = net.connect("127.0.0.1", port)
  connection = listener.wrap_outgoing(socket.id(), 120s)
  Caller { socket, connection }
}

pub fn sign_in(port: net.Port, number: Int) -> Caller {
  var caller = connect(port)
  _ = caller.demand("HELLO {token(number)}", "OK student")
  caller
}

pub fn Caller.send(edit self, line: Str) { @connection.send("{line}\n") }

// Returns the rest of the next line, which has to begin with `prefix`.
pub fn Caller.hear(edit self, prefix: Str = "") -> Text {
  line = @connection.read_line(2_048).utf8_lossy()
  line.strip_prefix(prefix) else panic("expected {prefix}, but got {line}")
}

// Returns the reply, and skips any events that come before it.
pub fn Caller.ask(edit self, line: Str) -> Text {
  @send(line)
  loop {
    reply = @hear()
    if not reply.starts_with("* ") { return reply }
  }
}

// Returns the rest of the reply, which has to begin with `prefix`.
pub fn Caller.demand(edit self, line: Str, prefix: Str) -> Text {
  reply = @ask(line)
  reply.strip_prefix(prefix) else panic("expected {prefix} for {line}, but got {reply}")
}
