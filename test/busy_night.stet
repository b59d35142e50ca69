// A busy night on the built server, with real sockets and a real disk. The callers have nothing in
// common, so each search goes through the whole queue. Then all chat, complain and hang up, and the
// complaints have to outlast a kill.
import exec
import io
import net
import settings
import tasks
import server/listener { Connection }

const caller_count = 2_000

fn token(caller: Int) -> Text { "a-long-token-of-{caller}" }

fn start_server(port: net.Port) -> exec.Child {
  program = Env.get("PROGRAM") else panic("PROGRAM isn't set")
  command = exec.any_program(program, ["--listen", "127.0.0.1:{port}", "--roster", "roster"])
  :started(server) = exec.start(command, exec.Start { output: :pipe, error: :inherit })
    else panic("the server didn't start")
  if Exec.stream(server, :output)?.next() is none { panic("the server didn't start") }
  server
}

// Returns the rest of the next line, which has to begin with `prefix`.
fn hear(edit connection: Connection, prefix: Str) -> Text {
  line = connection.read_line(2_048).utf8_lossy()
  line.strip_prefix(prefix) else panic("expected {prefix}, but got {line}")
}

// Returns the chat's two nicknames, which are the same for both sides.
fn chat_and_complain(port: net.Port, caller: Int) -> List<Text> {
  _ = tasks.sleep(2ms * caller)
  socket = net.connect("127.0.0.1", port)
  var connection = listener.wrap_outgoing(socket.id(), 120s)
  listed = List.filled_by(5, i => "{caller}-{i}-".pad_end(40, 'x')).join(" ")
  connection.send("HELLO {token(caller)}\nFIND {listed}\n")
  for prefix in ["OK student", "OK"] { _ = hear(edit connection, prefix) }
  paired = hear(edit connection, "* PAIRED ").replace("you=", "")
  [partner, you, ..] = paired.words().list() else panic("a pairing has two nicknames")

  // The reply and the partner's message may come in either order.
  longest = "x".repeat(1_000)
  connection.send("SAY {longest}\n")
  heard = [hear(edit connection, ""), hear(edit connection, "")].sorted()
  if heard != ["* FROM {partner} {longest}", "OK"] { panic("a message went astray") }

  connection.send("REPORT {partner} {longest}\n")
  ending = [hear(edit connection, ""), hear(edit connection, "")].sorted()
  if ending != ["* ENDED {partner}", "OK"] { panic("a complaint wasn't taken") }
  [Text(partner), Text(you)].sorted()
}

fn trust_of(port: net.Port, caller: Int) -> Text {
  socket = net.connect("127.0.0.1", port)
  var connection = listener.wrap_outgoing(socket.id(), 120s)
  connection.send("HELLO {token(caller)}\nSTATUS\n")
  _ = hear(edit connection, "OK student")
  hear(edit connection, "OK idle trust=").cut(' ').0
}

fn main() {
  port = settings.port("PORT") else panic("PORT isn't set")
  io.save("roster", List.filled_by(caller_count, i => "s{i} 0 {token(i)}\n").join(""))

  first = start_server(port)
  chats = tasks.map_index(caller_count, caller => chat_and_complain(port, caller))
  _ = exec.stop(first, :kill, 10s)

  second = start_server(port)
  trusts = tasks.map_index(caller_count, max_tasks: 50, caller => trust_of(port, caller))

  // Whichever of a chat's two complaints came second was a complaint back.
  var by_chat = Map<List<Text>, List<Text>>()
  for caller, chat in chats { by_chat.get_or_insert(chat, []).push(trusts[caller]) }
  for _, both in by_chat {
    if both.sorted() != ["40", "50"] { panic("expected 40 and 50, but got {both}") }
  }

  if exec.stop(second, :term, 10s) is not :exited(0) { panic("the server didn't stop cleanly") }
}
