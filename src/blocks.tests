import sim
import server/scenarios { close, set_disk_fault, wait }
import ./commands
import ./protocol
import ./scenes {
  are_kept_apart, crash_and_sign_in, meet, pair, pair_again, receive, send, sign_in, with_server,
}

with scenarios

test "a block ends the chat, and keeps the two apart however long they wait" {
  with_server(() => {
    sign_in(["ann", "bob", "cyd"])
    (ann, bob) = pair("ann", "bob")
    expect send("ann", "BLOCK {bob}") == "OK\n* ENDED {bob}"
    expect receive("bob") == "* ENDED {ann}"
    expect are_kept_apart("ann", "bob") and are_kept_apart("bob", "ann")
    _ = meet("bob", "cyd")
  })
}

test "blocking an earlier partner doesn't end a chat with someone else" {
  with_server(() => {
    sign_in(["ann", "bob", "cyd"])
    (_, bob) = meet("ann", "bob")
    close("bob")
    _ = pair("ann", "cyd")
    expect send("ann", "BLOCK {bob}\nBLOCK {bob}\nSAY still here") == "OK\nOK\nOK"
  })
}

test "blocking an earlier partner ends a second chat with them" {
  with_server(() => {
    sign_in(["ann", "bob"])
    (_, bob) = meet("ann", "bob")
    (_, second) = pair_again("ann", "bob")
    expect send("ann", "{each("BLOCK", "REPORT")} {bob}") == "OK\n* ENDED {second}"
  })
}

test "a nickname means nothing to anyone but the partner who saw it" {
  with_server(() => {
    sign_in(["ann", "bob", "cyd"])
    (ann, bob) = meet("ann", "bob")
    expect send("cyd", "BLOCK {bob}").starts_with("ERR no_partner ")
    for word in [ann, "bob"] {
      expect send("ann", "BLOCK {word}").starts_with("ERR no_partner ")
    }
  })
}

test "a block reaches a partner from 20 chats ago, and nobody in between" {
  var state = State()
  for n in 1..=21 {
    chats.begin(edit state, "ann", "partner {n}", [])
    chats.end(edit state, "ann")
  }

  named = each(1..=21)
  nickname = state.history("partner {named}").nicknames()[1]
  line = each("BLOCK {nickname}", "REPORT {nickname}", "REPORT {nickname} was rude")
  reply = commands.run(edit state, "ann", protocol.parse_command(line), Clock.monotonic()) catch e {
    e.line()
  }

  expect reply.starts_with(if named == 1 { "ERR no_partner " } else { "OK" })
  for n in 1..=21 {
    expect state.may_meet("ann", "partner {n}") == (n != named or named == 1)
  }
}

test "a block that races with a second pairing leaves the two apart" {
  with_server(() => {
    sign_in(["ann", "bob"])
    (_, bob) = meet("ann", "bob")
    for name in ["ann", "bob"] { expect send(name, "FIND jazz") == "OK" }
    wait(59s)
    simulate(only: [], () => {
      wait(100ms * Sim.below(20))
      expect send("ann", "BLOCK {bob}").lines().has("OK")
    })

    wait(2s)
    for name in ["ann", "bob"] { expect send(name, "SAY hi").contains("ERR no_chat ") }
  })
}

test "whatever fails, a confirmed block is kept" {
  with_server(() => {
    sign_in(["ann", "bob"])
    (_, bob) = pair("ann", "bob")
    reply = simulate(() => send("ann", "BLOCK {bob}"))
    crash_and_sign_in(["ann", "bob"])
    if reply.starts_with("OK") { expect are_kept_apart("ann", "bob") }
  })
}

test "a block that can't be saved is refused, and the caller can still leave" {
  with_server(() => {
    sign_in(["ann", "bob"])
    (_, bob) = pair("ann", "bob")
    set_disk_fault(:full)
    expect send("ann", "BLOCK {bob}").starts_with("ERR unavailable ")
    expect send("ann", "LEAVE") == "OK\n* ENDED {bob}"

    set_disk_fault(:ok)
    expect send("ann", "BLOCK {bob}") == "OK"
  })
}
