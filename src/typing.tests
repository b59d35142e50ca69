// A client may send each key as it's typed.
import server/scenarios { wait, write_bytes }
import ./scenes { pair, receive, send, sign_in, token, with_server }

with scenarios

// Sends part of a line, and returns anything that has arrived.
fn type_in(connection: Str, keys: Str) -> Text {
  write_bytes(connection, keys, 0s).bytes().utf8_lossy()
}

test "a caller who pauses in a line gets events meanwhile, and can finish it" {
  with_server(() => {
    sign_in(["ann", "bob"])
    (ann, bob) = pair("ann", "bob")
    expect type_in("ann", "SAY let me th") == ""
    wait(20s)
    expect send("bob", "SAY still there?") == "OK"
    expect receive("ann") == "* FROM {bob} still there?"
    wait(70s)
    expect send("ann", "ink") == "OK"
    expect receive("bob") == "* FROM {ann} let me think"
  })
}

test "a message that's typed a letter at a time arrives" {
  with_server(() => {
    sign_in(["ann", "bob"])
    (ann, _) = pair("ann", "bob")
    expect type_in("ann", "SAY ") == ""
    for _ in 0..256 {
      expect type_in("ann", "x") == ""
      wait(300ms)
    }

    expect send("ann", "") == "OK"
    expect receive("bob") == "* FROM {ann} {"x".repeat(256)}"
  })
}

test "a client has a minute to begin its HELLO, and a minute to finish it" {
  with_server(() => {
    expect type_in("ann", "") == ""
    wait(each(0s, 55s))
    for _ in 0..11 {
      expect type_in("ann", "H") == ""
      wait(5s)
    }

    expect type_in("ann", "H") == ""
    wait(6s)
    expect receive("ann") == "BYE idle"

    expect type_in("bob", "") == ""
    wait(61s)
    expect receive("bob") == "BYE idle"
  })
}
