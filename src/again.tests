// AGAIN, which picks up a chat that was cut off.
import server/scenarios { close, kill, start, wait }
import ./scenes { meet, pair, pairing, receive, send, sign_in, with_server }

with scenarios

const waiting = "OK waiting trust=60 newcomer"
const idle = "OK idle trust=60 newcomer"

// The caller sends a line that gets them paired with the partner, with no shared interest. Returns
// their two nicknames.
fn reunite(name: Str, line: Str, partner: Str) -> (Text, Text) {
  reply = send(name, line)
  found = pairing(reply) else panic("{name} wasn't paired")
  expect reply == "OK\n* PAIRED {found.partner} you={found.you} shared="
  expect receive(partner) == "* PAIRED {found.you} you={found.partner} shared="
  (found.you, found.partner)
}

test "two callers pick up a chat after a connection drops, under new nicknames" {
  with_server(() => {
    sign_in(["ann", "bob"])
    (ann, bob) = pair("ann", "bob")
    close("ann")
    sign_in(["ann"])
    expect send("ann", "AGAIN {bob}\nSTATUS") == "OK\n{waiting}"
    expect send("bob", "STATUS") == "* ENDED {ann}\n{idle}"

    (new_bob, new_ann) = reunite("bob", "AGAIN {ann}", "ann")
    expect Set.of([ann, bob, new_ann, new_bob]).size == 4
    expect send("ann", "SAY as I was saying") == "OK"
    expect receive("bob") == "* FROM {new_ann} as I was saying"
    expect send("ann", "RECENT") == "OK {new_bob} {bob}"
    expect send("bob", "RECENT") == "OK {new_ann} {ann}"
  })
}

test "both have to name the same chat" {
  with_server(() => {
    sign_in(["ann", "bob"])
    (first_ann, first_bob) = meet("ann", "bob")
    expect send("ann", "AGAIN {first_bob}") == "OK"
    (second_bob, second_ann) = reunite("bob", "AGAIN {first_ann}", "ann")
    expect send("ann", "LEAVE") == "OK\n* ENDED {second_bob}"

    expect send("ann", "AGAIN {first_bob}") == "OK"
    expect send("bob", "AGAIN {second_ann}") == "* ENDED {second_ann}\nOK"
    wait(each(0s, 65s))
    for name in ["ann", "bob"] { expect send(name, "STATUS") == waiting }
    expect send("ann", "LEAVE") == "OK"
    _ = reunite("ann", "AGAIN {second_bob}", "bob")
  })
}

test "a caller who asks again suits nobody who sent FIND, not even that partner" {
  with_server(() => {
    sign_in(["ann", "bob", "cal"])
    expect send("ann", "FIND jazz") == "OK"
    first = pairing(send("bob", "FIND jazz")) else panic("they weren't paired")
    for name in ["ann", "bob"] { expect send(name, "LEAVE").contains("* ENDED ") }

    var requests = [("ann", "AGAIN {first.you}"), ("bob", Text("FIND jazz"))]
    if each(false, true) { requests.reverse() }
    for (name, line) in requests { expect send(name, line) == "OK" }
    wait(65s)
    for name in ["ann", "bob"] { expect send(name, "STATUS") == waiting }

    cal = pairing(send("cal", "FIND jazz")) else panic("Cal wasn't paired")
    expect pairing(receive("bob"))?.partner == cal.you
    expect send("ann", "STATUS") == waiting
  })
}

test "of two who are asking for a caller, she gets the one whom she names" {
  with_server(() => {
    sign_in(["ann", "bob", "cal"])
    (ann_to_bob, bob) = meet("ann", "bob")
    (ann_to_cal, cal) = meet("ann", "cal")
    expect send("bob", "AGAIN {ann_to_bob}") == "OK" and send("cal", "AGAIN {ann_to_cal}") == "OK"

    (_, new_cal) = reunite("ann", "AGAIN {cal}", "cal")
    expect send("bob", "STATUS") == waiting
    expect send("ann", "LEAVE") == "OK\n* ENDED {new_cal}"
    _ = reunite("ann", "AGAIN {bob}", "bob")
  })
}

test "LEAVE and a restart each forget a request, and the chat can still be picked up" {
  with_server(() => {
    sign_in(["ann", "bob"])
    (ann, bob) = meet("ann", "bob")
    expect send("ann", "AGAIN {bob}\nLEAVE") == "OK\nOK"
    expect send("bob", "AGAIN {ann}\nSTATUS") == "OK\n{waiting}"

    kill()
    start([])
    for name in ["ann", "bob"] { close(name) }
    sign_in(["ann", "bob"])
    expect send("ann", "AGAIN {bob}\nSTATUS") == "OK\n{waiting}"
    expect send("bob", "STATUS") == idle
    _ = reunite("bob", "AGAIN {ann}", "ann")
  })
}

test "AGAIN takes one listed nickname, from a caller who isn't busy" {
  with_server(() => {
    sign_in(["ann", "bob"])
    (ann, bob) = pair("ann", "bob")
    expect send("ann", "AGAIN {bob}").starts_with("ERR busy ")
    for nickname in ["nobody", ann[..]] {
      expect send("ann", "AGAIN {nickname}").starts_with("ERR no_partner ")
    }

    for line in ["AGAIN", "AGAIN one two"] { expect send("ann", line).starts_with("ERR unknown ") }

    expect send("bob", "LEAVE") == "OK\n* ENDED {ann}"
    expect send("ann", "again {bob}") == "* ENDED {bob}\nOK"
    expect send("ann", "AGAIN {bob}").starts_with("ERR busy ")
    expect send("ann", "FIND jazz").starts_with("ERR busy ")
    _ = reunite("bob", "AGAIN {ann}", "ann")
  })
}
