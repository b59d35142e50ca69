import tasks
import server/scenarios { wait }
import ./scenes { crash_and_sign_in, meet, pairing, receive, send, sign_in, with_server }

with scenarios

test "a recent partner is passed over for a stranger who shares less" {
  with_server(() => {
    sign_in(["ann", "bob", "cyd"])
    _ = meet("ann", "bob")
    expect send("bob", "FIND bonsai moss") == "OK"
    expect send("ann", "FIND bonsai moss") == "OK"
    expect send("cyd", "FIND chess") == "OK"
    wait(17s)
    expect pairing(receive("cyd")) is not none
  })
}

test "recent partners meet again once both have waited a minute, under new nicknames" {
  with_server(() => {
    sign_in(["ann", "bob"])
    (ann, bob) = meet("ann", "bob")
    for name in ["ann", "bob"] { expect send(name, "FIND jazz") == "OK" }
    wait(58s)
    expect receive("ann") == ""
    wait(3s)
    again = pairing(receive("ann")) else panic("they weren't paired")
    expect again.you != ann and again.partner != bob
  })
}

test "a partner is recent until each has had five chats since" {
  with_server(() => {
    others = ["cyd", "dee", "eve", "fay", "gus"]
    sign_in(["ann", "bob"])
    sign_in(others)
    _ = meet("ann", "bob")
    for other in others { _ = meet("ann", other) }
    for other in others[..4] { _ = meet("bob", other) }
    (first, second) = each(("ann", "bob"), ("bob", "ann"))
    expect send(first, "FIND jazz") == "OK"
    expect send(second, "FIND jazz\nLEAVE") == "OK\nOK"
    expect send(first, "LEAVE") == "OK"

    _ = meet("bob", "gus")
    _ = meet(first, second)
  })
}

test "RECENT lists partners' nicknames, newest first, even after a power failure" {
  with_server(() => {
    sign_in(["ann", "bob", "cyd"])
    expect send("ann", "RECENT") == "OK"
    (_, bob) = meet("ann", "bob")
    (_, cyd) = meet("ann", "cyd")
    crash_and_sign_in(["ann"])
    expect send("ann", "RECENT") == "OK {cyd} {bob}"
  })
}

test "whatever fails, a caller who was told of a partner can still block them" {
  with_server(() => {
    names: List<Text> = ["ann", "bob"]
    for name in names { sign_in([name]) }
    heard = simulate(() => tasks.map(names, name => send(name, "FIND jazz") + "\n" + receive(name)))
    crash_and_sign_in(["ann", "bob"])
    for i, name in names {
      if pairing(heard[i]) is some(found) { expect send(name, "BLOCK {found.partner}") == "OK" }
    }
  })
}

test "only the last 20 chats are kept" {
  var history = History()
  for n in 1..=21 {
    history.add(Chat {
      nickname: Nickname("me"),
      partner: "bob",
      partner_nickname: Nickname("{n}"),
    })
  }

  expect history.partner_nicknames() == List.filled_by(20, i => Nickname("{21 - i}"))
}
