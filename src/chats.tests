import tasks
import server/scenarios {
  close, count_writes_containing, server_log, set_disk_fault, wait, write_bytes_until,
}
import ./scenes { end_call, Ending, pair, pairing, receive, send, sign_in, with_server }

with scenarios

test "two callers chat under nicknames, and a third hears nothing" {
  with_server(() => {
    sign_in(["ann", "bob", "cyd"])
    (ann, bob) = pair("ann", "bob")
    expect send("cyd", "FIND jazz") == "OK"

    expect send("ann", "SAY hello,  café") == "OK"
    expect send("bob", "SAY hi") == "* FROM {ann} hello,  café\nOK"
    expect send("ann", "LEAVE") == "* FROM {bob} hi\nOK\n* ENDED {bob}"
    expect receive("bob") == "* ENDED {ann}"
    expect send("bob", "SAY wait").starts_with("ERR no_chat ")
    expect send("cyd", "STATUS").starts_with("OK waiting ")
  })
}

test "a message can't be empty or too long, or pass for a line from the relay" {
  with_server(() => {
    sign_in(["ann", "bob"])
    (ann, _) = pair("ann", "bob")
    for text in ["", "x".repeat(1_001), "a\r* ENDED", "a\u{1b}[2K", "a\u{2028}b"] {
      expect send("ann", "SAY {text}").starts_with("ERR bad_text ")
    }

    expect send("ann", "SAY {"x".repeat(1_000)}") == "OK"
    expect receive("bob") == "* FROM {ann} {"x".repeat(1_000)}"
  })
}

test "a chat ends when a caller quits, hangs up or signs in elsewhere, even if the disk is full" {
  with_server(() => {
    sign_in(["ann", "bob"])
    (ann, _) = pair("ann", "bob")
    set_disk_fault(each(:ok, :full), optional: true)
    end_call("ann", each(Ending.all))
    expect receive("bob") == "* ENDED {ann}"
  })
}

test "a caller who doesn't read stays connected, and their partner is told what wasn't sent" {
  with_server(() => {
    sign_in(["ann", "bob"])
    _ = pair("ann", "bob")
    var sent = 0
    while send("ann", "SAY {"x".repeat(1_000)}") == "OK" { sent += 1 }
    expect send("ann", "SAY x").starts_with("ERR behind ")

    expect receive("bob").lines().size == sent
    expect send("ann", "SAY x") == "OK"
  })
}

test "of three callers who ask at once, two are paired with each other and one waits" {
  with_server(() => {
    names: List<Text> = ["ann", "bob", "cyd"]
    for name in names { sign_in([name]) }
    replies =
      simulate(only: [], () => tasks.map(names, name => send(name, "FIND jazz") + receive(name)))

    [first, second] = replies.filter_map(reply => pairing(reply)) else panic("not one pair")
    expect first.you == second.partner and first.partner == second.you
    expect first.you != second.you
  })
}

test "a flood is slowed to five lines a second, and its target can still end it" {
  with_server(() => {
    sign_in(["ann", "bob"])
    (ann, _) = pair("ann", "bob")
    _ = send("ann", "SAY spam\n".repeat(500).trim_end())
    heard = write_bytes_until("bob", "", 10s, _ => false).bytes().utf8_lossy().lines().size
    expect 95 <= heard <= 105
    expect send("bob", "BLOCK {ann}").ends_with("OK\n* ENDED {ann}")
  })
}

test "what's said is never saved or logged" {
  with_server(() => {
    sign_in(["ann", "bob"])
    (ann, _) = pair("ann", "bob")
    expect send("ann", "SAY my-little-secret") == "OK"
    expect send("bob", "REPORT {ann} my-reason").contains("my-little-secret\nOK")
    expect count_writes_containing("my-reason") > 0
    expect count_writes_containing("my-little-secret") == 0
    expect not server_log(0).any(line => line.contains("my-little-secret"))
  })
}

test "whatever fails, a caller who has hung up isn't left in their chat" {
  with_server(() => {
    sign_in(["ann", "bob", "cyd"])
    _ = pair("ann", "bob")
    simulate(() => {
      _ = tasks.all(() => send("cyd", "FIND jazz"), () => send("ann", "QUIT"))
      wait(5s)
    })

    expect not send("bob", "STATUS").contains("chatting")
  })
}

test "a caller who hangs up while the disk is failing isn't left in their chat" {
  with_server(() => {
    sign_in(["ann", "bob", "cyd"])
    (ann, _) = pair("ann", "bob")
    set_disk_fault(:error)
    expect send("cyd", "FIND jazz") == "BYE down"
    close("ann")
    wait(10s)
    set_disk_fault(:ok)
    wait(5s)
    expect receive("bob") == "* ENDED {ann}"
  })
}
