// A client may send each key as it's typed.
import server/scenarios { wait, write_bytes }
import ./scenes { meet_each, pair, receive, report_in_turn, send, sign_in, token, with_server }

with scenarios

// Sends part of a line, and returns anything that has arrived.
fn type_in(connection: Str, keys: Str) -> Text {
  write_bytes(connection, keys, 0s).bytes().utf8_lossy()
}

test "a caller who pauses in a line gets events meanwhile, and can finish it" {
  with_server(() => {
    sign_in(["ann", "bob"])
    (ann, bob) = pair("ann", "bob")
    expect type_in("ann", "SAY let me th") == ""
    wait(20s)
    expect send("bob", "SAY still there?") == "OK"
    expect receive("ann") == "* FROM {bob} still there?"
    wait(70s)
    expect send("ann", "ink") == "OK"
    expect receive("bob") == "* FROM {ann} let me think"
  })
}

test "a message that's typed a letter at a time arrives" {
  with_server(() => {
    sign_in(["ann", "bob"])
    (ann, _) = pair("ann", "bob")
    expect type_in("ann", "SAY ") == ""
    for _ in 0..256 {
      expect type_in("ann", "x") == ""
      wait(300ms)
    }

    expect send("ann", "") == "OK"
    expect receive("bob") == "* FROM {ann} {"x".repeat(256)}"
  })
}

test "a client has a minute to begin its HELLO, and a minute to finish it" {
  with_server(() => {
    expect type_in("ann", "") == ""
    wait(each(0s, 55s))
    for _ in 0..11 {
      expect type_in("ann", "H") == ""
      wait(5s)
    }

    expect type_in("ann", "H") == ""
    wait(6s)
    expect receive("ann") == "BYE idle"

    expect type_in("bob", "") == ""
    wait(61s)
    expect receive("bob") == "BYE idle"
  })
}

type Role = student | moderator
type Minutes = Int where 0 <= it < 120
type Pause = Int where 0 <= it < 30

test "once signed in, anyone has two hours to begin a line and two to finish it, and hears events" (
  role: Role,
  silence: Minutes,
  pauses: [Pause; 4],
  is_finished: Bool,
) {
  set_time_limit(120s)
  with_server(() => {
    sign_in(["ann", "bob", "cal", "pat"])
    nicknames = meet_each("pat", ["ann", "bob", "cal"])
    report_in_turn(["ann", "bob"], nicknames)

    (typist, keys, event, reply) = match role {
      :student => ("dee", "LEAVE", "* PAIRED ", "OK\n* ENDED ")
      :moderator => ("mod", "CASES", "* CASE 1", "OK 1\n")
    }

    sign_in([typist])
    if role is :student { expect send(typist, "FIND jazz") == "OK" }
    wait(1m * silence, jumps: 2)
    for i, pause in pauses {
      expect type_in(typist, keys[i..i + 1]) == ""
      wait(1m * pause, jumps: 2)
    }

    expect send("phone", "HELLO {token("cal")}\nREPORT {nicknames[2]}\nFIND jazz").starts_with("OK")
    expect receive(typist).starts_with(event)
    if is_finished {
      expect send(typist, keys[4..]).starts_with(reply)
      return
    }

    // Another key doesn't start the two hours again.
    wait(1m * (119 - pauses.sum()), jumps: 2)
    expect type_in(typist, keys[4..]) == ""
    wait(90s)
    expect receive(typist) == "BYE idle"
  })
}
