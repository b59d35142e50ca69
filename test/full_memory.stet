// Fills the built server's memory, which a scene can't do. Nobody can start a chat then, but
// everybody can still sign in, rate a chat, be careful and get away from a partner.
import exec
import net
import ./support/relay { Caller, save_roster, sign_in, start_server }

const roster_size = 20_000
const reason_sizes = [0, 500, 1_000, 2_000]
const first_rater = 6 + 2 * reason_sizes.size
const first_asker = first_rater + 4
const early_callers = first_asker + 4

// The store takes only small changes while it's full, and long names leave less room for a reason.
fn name(caller: Int) -> Text {
  "s{caller}".pad_end(if caller < early_callers { 200 } else { 0 }, 'x')
}

// Has pairs of callers complain about each other at length, until some can't start a chat. Those
// are returned, still connected.
fn fill_memory(port: net.Port, first: Int) -> List<Caller> {
  var refused = List<Caller>()
  for number in first..roster_size by 2 {
    var pair = List.filled_by(2, i => sign_in(port, number + i))
    listed = List.filled_by(5, i => "{number}-{i}-".pad_end(40, 'x')).join(" ")
    replies = List.filled_by(2, i => pair[i].ask("FIND {listed}"))
    if replies.any(reply => reply.starts_with("ERR unavailable ")) {
      for edit caller in pair { _ = caller.demand("LEAVE", "OK") }
      refused.append(pair)

      // Many more would fill the store's reserve, and then it refuses whatever adds anything.
      if refused.size == 16 { return refused }
      continue
    }

    for edit caller in pair {
      nickname = caller.demand("RECENT", "OK ")
      _ = caller.ask("REPORT {nickname} {"x".repeat(1_000)}")
    }
  }

  panic("the memory never filled up")
}

fn main() {
  save_roster(roster_size, name)
  server =
    start_server(exec.Start { settings: [exec.EnvVar { name: "STET_MEMORY", value: "32M" }] })
  port = server.port

  var chatting = List.filled_by(early_callers, number => sign_in(port, number))
  for number in 0..early_callers { _ = chatting[number].demand("FIND topic-{number / 2}", "OK") }
  nicknames = List.filled_by(early_callers, number => chatting[number].demand("RECENT", "OK "))
  _ = chatting[0].demand("QUIT", "BYE quit")
  for number in 6..early_callers { _ = chatting[number].demand("LEAVE", "OK") }
  _ = chatting[first_asker].demand("AGAIN {nicknames[first_asker]}", "OK")
  var refused = fill_memory(port, early_callers)

  // The first of these is being asked for, and the second isn't.
  for number in [first_asker + 1, first_asker + 2] {
    _ = chatting[number].demand("AGAIN nobody", "ERR no_partner ")
    for line in ["AGAIN {nicknames[number]}", "FIND topic-{number / 2}"] {
      _ = chatting[number].demand(line, "ERR unavailable ")
    }
  }

  var returning = sign_in(port, 0)
  _ = returning.demand("RECENT", "OK {nicknames[0]}")
  _ = returning.demand("REPORT {nicknames[0]} was rude", "OK")
  _ = chatting[2].demand("BLOCK {nicknames[2]}", "OK")
  _ = chatting[4].demand("LEAVE", "OK")
  _ = chatting[1].demand("STATUS", "OK idle trust=40 ")
  for partner in [3, 5] { _ = chatting[partner].demand("STATUS", "OK idle trust=60 ") }

  for i, size in reason_sizes {
    number = 6 + 2 * i
    _ = chatting[number].demand("REPORT {nicknames[number]} {"x".repeat(size)}", "OK")
    _ = chatting[number].demand("REPORT {nicknames[number]} {"y".repeat(1_000)}", "OK")
    _ = chatting[number + 1].demand("STATUS", "OK idle trust=40 ")
  }

  // None of these has a record yet, so a mark or a good chat has to add one.
  for i, rating in ["bad", "bad", "good", "good"] {
    number = first_rater + i
    _ = chatting[number].demand("RATE {nicknames[number]} {rating}", "OK")
  }

  _ = chatting[first_rater + 2].demand("CAREFUL on", "OK")
  _ = chatting[first_rater + 2].demand("STATUS", "OK idle trust=65 newcomer careful")
  _ = chatting[first_rater + 2].demand("CAREFUL off", "OK")

  for edit caller in refused { _ = caller.demand("QUIT", "BYE quit") }
  server.stop()
}
