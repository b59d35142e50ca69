// A busy night on the built server, with real sockets and a real disk. The callers have nothing in
// common, so each search goes through the whole queue. Then all chat, complain and hang up, and the
// complaints have to outlast a kill.
import net
import tasks
import ./support/relay { connect, save_roster, start_server, token }

const caller_count = 2_000

// Returns the chat's two nicknames, which are the same for both sides.
fn chat_and_complain(port: net.Port, number: Int) -> List<Text> {
  _ = tasks.sleep(2ms * number)
  var caller = connect(port)
  listed = List.filled_by(5, i => "{number}-{i}-".pad_end(40, 'x')).join(" ")
  caller.send("HELLO {token(number)}\nFIND {listed}")
  for prefix in ["OK student", "OK"] { _ = caller.hear(prefix) }
  paired = caller.hear("* PAIRED ").replace("you=", "")
  [partner, you, ..] = paired.words().list() else panic("a pairing has two nicknames")

  // The reply and the partner's message may come in either order.
  longest = "x".repeat(1_000)
  caller.send("SAY {longest}")
  heard = [caller.hear(), caller.hear()].sorted()
  if heard != ["* FROM {partner} {longest}", "OK"] { panic("a message went astray") }

  caller.send("REPORT {partner} {longest}")
  ending = [caller.hear(), caller.hear()].sorted()
  if ending != ["* ENDED {partner}", "OK"] { panic("a complaint wasn't taken") }
  [Text(partner), Text(you)].sorted()
}

fn trust_of(port: net.Port, number: Int) -> Text {
  var caller = connect(port)
  caller.send("HELLO {token(number)}\nSTATUS")
  _ = caller.hear("OK student")
  caller.hear("OK idle trust=").cut(' ').0
}

fn main() {
  save_roster(caller_count, number => "s{number}")

  first = start_server()
  chats = tasks.map_index(caller_count, number => chat_and_complain(first.port, number))
  first.kill()

  second = start_server()
  trusts = tasks.map_index(caller_count, max_tasks: 50, number => trust_of(second.port, number))

  // Whichever of a chat's two complaints came second was a complaint back.
  var by_chat = Map<List<Text>, List<Text>>()
  for number, chat in chats { by_chat.get_or_insert(chat, []).push(trusts[number]) }
  for _, both in by_chat {
    if both.sorted() != ["40", "50"] { panic("expected 40 and 50, but got {both}") }
  }

  second.stop()
}
