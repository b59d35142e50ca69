// AGAIN, which picks up a chat that was cut off.
import tasks
import server/scenarios { close, set_disk_fault, wait }
import ./scenes {
  complain, crash_and_sign_in, end_call, Ending, get_along, get_blocked_by, get_reported_by, meet,
  pair, pairing, read_and_clear, receive, recent, send, sign_in, sign_in_regulars, token,
  with_server,
}

with scenarios

const waiting = "OK waiting trust=60 newcomer"
const idle = "OK idle trust=60 newcomer"

// The caller sends a line that gets them paired with the partner, with no shared interest. Returns
// their two nicknames.
fn reunite(name: Str, line: Str, partner: Str) -> (Text, Text) {
  reply = send(name, line)
  found = pairing(reply) else panic("{name} wasn't paired")
  expect reply == "OK\n* PAIRED {found.partner} you={found.you} shared="
  expect receive(partner) == "* PAIRED {found.you} you={found.partner} shared="
  (found.you, found.partner)
}

test "two callers pick up a chat after a connection drops, under new nicknames" {
  with_server(() => {
    sign_in(["ann", "bob"])
    (ann, bob) = pair("ann", "bob")
    close("ann")
    sign_in(["ann"])
    expect send("ann", "AGAIN {bob}\nSTATUS") == "OK\n{waiting}"
    expect send("bob", "STATUS") == "* ENDED {ann}\n{idle}"

    (new_bob, new_ann) = reunite("bob", "AGAIN {ann}", "ann")
    expect Set.of([ann, bob, new_ann, new_bob]).size == 4
    expect send("ann", "SAY as I was saying") == "OK"
    expect receive("bob") == "* FROM {new_ann} as I was saying"
    expect send("ann", "RECENT") == "OK {new_bob} {bob}"
    expect send("bob", "RECENT") == "OK {new_ann} {ann}"
  })
}

test "AGAIN pairs two callers only if both name the same chat" {
  with_server(() => {
    sign_in(["ann", "bob"])
    (first_ann, first_bob) = meet("ann", "bob")
    expect send("ann", "AGAIN {first_bob}") == "OK"
    (second_bob, second_ann) = reunite("bob", "AGAIN {first_ann}", "ann")
    expect send("ann", "LEAVE") == "OK\n* ENDED {second_bob}"

    expect send("ann", "AGAIN {first_bob}") == "OK"
    expect send("bob", "AGAIN {second_ann}") == "* ENDED {second_ann}\nOK"
    wait(each(0s, 65s))
    for name in ["ann", "bob"] { expect send(name, "STATUS") == waiting }
    expect send("ann", "LEAVE") == "OK"
    _ = reunite("ann", "AGAIN {second_bob}", "bob")
  })
}

test "a caller who asks again suits nobody who sent FIND, not even that partner" {
  with_server(() => {
    sign_in(["ann", "bob", "cal"])
    expect send("ann", "FIND jazz") == "OK"
    first = pairing(send("bob", "FIND jazz")) else panic("they weren't paired")
    for name in ["ann", "bob"] { expect send(name, "LEAVE").contains("* ENDED ") }

    var requests = [("ann", "AGAIN {first.you}"), ("bob", Text("FIND jazz"))]
    if each(false, true) { requests.reverse() }
    for (name, line) in requests { expect send(name, line) == "OK" }
    wait(65s)
    for name in ["ann", "bob"] { expect send(name, "STATUS") == waiting }

    cal = pairing(send("cal", "FIND jazz")) else panic("Cal wasn't paired")
    expect pairing(receive("bob"))?.partner == cal.you
    expect send("ann", "STATUS") == waiting
  })
}

test "of two who are asking for a caller, she gets the one whom she names" {
  with_server(() => {
    sign_in(["ann", "bob", "cal"])
    (ann_to_bob, bob) = meet("ann", "bob")
    (ann_to_cal, cal) = meet("ann", "cal")
    expect send("bob", "AGAIN {ann_to_bob}") == "OK" and send("cal", "AGAIN {ann_to_cal}") == "OK"

    (_, new_cal) = reunite("ann", "AGAIN {cal}", "cal")
    expect send("bob", "STATUS") == waiting
    expect send("ann", "LEAVE") == "OK\n* ENDED {new_cal}"
    _ = reunite("ann", "AGAIN {bob}", "bob")
  })
}

test "LEAVE and a restart each forget a request, and the chat can still be picked up" {
  with_server(() => {
    sign_in(["ann", "bob"])
    (ann, bob) = meet("ann", "bob")
    expect send("ann", "AGAIN {bob}\nLEAVE") == "OK\nOK"
    expect send("bob", "AGAIN {ann}\nSTATUS") == "OK\n{waiting}"

    crash_and_sign_in(["ann", "bob"], :kill)
    expect send("ann", "AGAIN {bob}\nSTATUS") == "OK\n{waiting}"
    expect send("bob", "STATUS") == idle
    _ = reunite("bob", "AGAIN {ann}", "ann")
  })
}

test "AGAIN takes one listed nickname, from a caller who isn't busy" {
  with_server(() => {
    sign_in(["ann", "bob"])
    (ann, bob) = pair("ann", "bob")
    expect send("ann", "AGAIN {bob}").starts_with("ERR busy ")
    for nickname in ["nobody", ann[..]] {
      expect send("ann", "AGAIN {nickname}").starts_with("ERR no_partner ")
    }

    for line in ["AGAIN", "AGAIN one two"] { expect send("ann", line).starts_with("ERR unknown ") }

    expect send("bob", "LEAVE") == "OK\n* ENDED {ann}"
    expect send("ann", "again {bob}") == "* ENDED {bob}\nOK"
    expect send("ann", "AGAIN {bob}").starts_with("ERR busy ")
    expect send("ann", "FIND jazz").starts_with("ERR busy ")
    _ = reunite("bob", "AGAIN {ann}", "ann")
  })
}

// ## The wait

test "hanging up or signing in elsewhere forgets a request" {
  with_server(() => {
    sign_in(["ann", "bob"])
    (ann, bob) = meet("ann", "bob")
    expect send("ann", "AGAIN {bob}") == "OK"
    ending = each(Ending.all)
    end_call("ann", ending)
    wait(1s)
    if ending is not :is_replaced {
      expect send("laptop", "HELLO {token("ann")}") == "OK student"
    }

    expect send("bob", "AGAIN {ann}\nSTATUS") == "OK\n{waiting}"
    expect send("laptop", "STATUS") == idle
  })
}

test "a wait with AGAIN outlasts two hours, so long as the caller isn't silent for that long" {
  with_server(() => {
    sign_in(["ann", "bob"])
    (ann, bob) = meet("ann", "bob")
    expect send("ann", "AGAIN {bob}") == "OK"
    for _ in 0..3 {
      wait(90m, jumps: 5)
      expect send("ann", "STATUS") == waiting and send("bob", "STATUS") == idle
    }

    _ = reunite("bob", "AGAIN {ann}", "ann")
  })
}

test "a caller's latest FIND still counts towards how rare an interest is" {
  with_server(() => {
    sign_in(["ann", "bob", "cal", "dee", "eve"])
    (_, bob) = meet("ann", "bob")
    expect send("ann", "FIND jazz\nLEAVE\nAGAIN {bob}") == "OK\nOK\nOK"

    // Without Ann's jazz this would be a tie, which Cal would win.
    expect send("cal", "FIND jazz") == "OK" and send("dee", "FIND chess") == "OK"
    expect send("eve", "FIND jazz chess").ends_with(" shared=chess")
  })
}

test "two who ask at once are paired once, and a third who asks goes on waiting" {
  with_server(() => {
    sign_in(["ann", "bob", "cal"])
    (ann_to_bob, bob) = meet("ann", "bob")
    (ann_to_cal, _) = meet("ann", "cal")
    requests = [("ann", bob), ("bob", ann_to_bob), ("cal", ann_to_cal)]
    replies = simulate(only: [], () => {
      tasks.map(requests, ((name, nickname)) => send(name, "AGAIN {nickname}"))
    })

    wait(2s)
    heard = List.filled_by(3, i => "{replies[i]}\n{receive(requests[i].0)}")
    expect heard.map(lines => lines.count("* PAIRED ")) == [1, 1, 0]
    expect pairing(heard[0])?.partner == pairing(heard[1])?.you
  })
}

test "if LEAVE races with the partner's AGAIN, either both are told of a chat or neither is" {
  with_server(() => {
    sign_in(["ann", "bob"])
    (ann, bob) = meet("ann", "bob")
    expect send("ann", "AGAIN {bob}") == "OK"
    (anns, bobs) = simulate(only: [], () => {
      tasks.all(() => send("ann", "LEAVE"), () => send("bob", "AGAIN {ann}"))
    })

    wait(2s)
    was_paired = (anns + receive("ann")).contains("* PAIRED ")
    expect (bobs + receive("bob")).contains("* PAIRED ") == was_paired
    expect send("ann", "STATUS") == idle
    expect send("bob", "STATUS") == if was_paired { idle } else { waiting }
  })
}

// ## Who may meet

// Each asks for the other, by the nicknames that `meet` returned, and both are left waiting.
fn ask_in_vain(a: Str, b: Str, nicknames: (Text, Text)) {
  expect send(a, "AGAIN {nicknames.1}") == "OK" and send(b, "AGAIN {nicknames.0}") == "OK"
  wait(65s)
  for name in [a, b] { expect send(name, "STATUS").starts_with("OK waiting ") }
}

test "after a block or a complaint, both get OK and are never paired" {
  with_server(() => {
    sign_in(["ann", "bob"])
    (ann, bob) = meet("ann", "bob")
    (blocker, nickname) = each(("ann", bob), ("bob", ann))
    expect send(blocker, "{each("BLOCK", "REPORT")} {nickname}") == "OK"
    ask_in_vain("ann", "bob", (ann, bob))
  })
}

test "a block during a wait doesn't end it, and keeps the two apart" {
  with_server(() => {
    sign_in(["ann", "bob"])
    (ann, bob) = meet("ann", "bob")
    expect send("ann", "AGAIN {bob}") == "OK"
    (blocker, nickname) = each(("ann", bob), ("bob", ann))
    expect send(blocker, "BLOCK {nickname}") == "OK"
    expect send("bob", "AGAIN {ann}") == "OK"
    for name in ["ann", "bob"] { expect send(name, "STATUS") == waiting }
  })
}

test "a newcomer waits for a partner who is below the threshold, until his trust recovers" {
  with_server(() => {
    sign_in(["ann", "bob", "cal", "dee", "pat"])
    nicknames = meet("ann", "pat")
    for name in ["bob", "cal"] { complain(name, "pat") }
    ask_in_vain("ann", "pat", nicknames)

    // Each of these discounts a complaint about Pat by 10.
    complain("bob", "dee")
    expect receive("ann") == ""
    complain("cal", "dee")
    for name in ["ann", "pat"] { expect receive(name).ends_with(" shared=") }
  })
}

test "a newcomer waits for a partner who is held back, until a good chat takes off a mark" {
  with_server(() => {
    sign_in(["ann", "bob", "cal", "dee", "pat"])
    (ann, pat) = meet("ann", "pat")
    get_blocked_by("pat", ["bob", "cal", "dee"])
    ask_in_vain("ann", "pat", (ann, pat))
    expect send("pat", "RATE {ann} good") == "OK"
    _ = reunite("ann", "RATE {pat} good", "pat")
  })
}

test "a careful regular waits for a partner who is held back, until CAREFUL off" {
  with_server(() => {
    sign_in_regulars(["rae"])
    sign_in(["ann", "bob", "cal", "pat"])
    nicknames = meet("rae", "pat")
    get_blocked_by("pat", ["ann", "bob", "cal"])
    expect send("rae", "CAREFUL on") == "OK"
    ask_in_vain("rae", "pat", nicknames)
    _ = reunite("rae", "CAREFUL off", "pat")
  })
}

test "a suspension ends the wait and refuses another, and clearing a case can pair the two" {
  with_server(() => {
    sign_in_regulars(["rae"])
    sign_in(["ann", "bob", "cal", "mod", "pat"])
    (rae, pat) = meet("rae", "pat")
    _ = get_reported_by("pat", ["ann", "bob", "cal"])
    ask_in_vain("rae", "pat", (rae, pat))

    if each(true, false) {
      expect receive("mod") == "* CASE 1"
      read_and_clear("mod")
      for name in ["rae", "pat"] { expect receive(name).ends_with(" shared=") }
    } else {
      expect send("mod", "SUSPEND 1") == "* CASE 1\nOK" and receive("pat") == "* SUSPENDED"
      expect send("pat", "AGAIN {rae}").starts_with("ERR suspended ")
      expect send("pat", "AGAIN nobody").starts_with("ERR no_partner ")
      read_and_clear("mod")
      expect send("pat", "STATUS") == idle
      _ = reunite("pat", "AGAIN {rae}", "rae")
    }
  })
}

test "a good chat that AGAIN began earns nothing after an earlier one with that partner" {
  with_server(() => {
    sign_in(["ann", "bob"])
    get_along("ann", "bob")
    expect send("ann", "AGAIN {recent("ann")[0]}") == "OK"
    (bob, ann) = reunite("bob", "AGAIN {recent("bob")[0]}", "ann")
    for (name, nickname) in [("ann", bob), ("bob", ann)] {
      expect send(name, "RATE {nickname} good\nSTATUS") == "OK\nOK chatting trust=65 newcomer"
    }
  })
}

// ## Failures

test "a full disk refuses AGAIN as it does FIND, whether or not the partner is asking" {
  with_server(() => {
    sign_in(["ann", "bob"])
    (ann, bob) = meet("ann", "bob")
    is_asking = each(true, false)
    if is_asking { expect send("ann", "AGAIN {bob}") == "OK" }

    set_disk_fault(:full)
    for line in ["AGAIN {ann}", "FIND ann-bob"] {
      expect send("bob", line).starts_with("ERR unavailable ")
    }

    expect send("bob", "AGAIN nobody").starts_with("ERR no_partner ")
    expect send("bob", "STATUS") == idle and receive("ann") == ""

    set_disk_fault(:ok)
    expect send("bob", "AGAIN {ann}").starts_with("OK")
    expect (pairing(receive("ann")) is not none) == is_asking
  })
}

test "a failing disk ends the connection at AGAIN as at FIND, whether or not the partner is asking" {
  with_server(() => {
    sign_in(["ann", "bob"])
    (ann, bob) = meet("ann", "bob")
    if each(true, false) { expect send("ann", "AGAIN {bob}") == "OK" }
    set_disk_fault(:error)
    expect send("bob", each("AGAIN {ann}", "FIND jazz")) == "BYE down"
  })
}

test "whatever fails, a caller who was told of a new chat can still block their partner" {
  with_server(() => {
    sign_in(["ann", "bob"])
    (ann, bob) = meet("ann", "bob")
    requests = [("ann", bob), ("bob", ann)]
    heard = simulate(() => tasks.map(requests, ((name, nickname)) => {
      send(name, "AGAIN {nickname}") + "\n" + receive(name)
    }))

    crash_and_sign_in(["ann", "bob"])
    for i, (name, _) in requests {
      expect send(name, "STATUS") == idle
      if pairing(heard[i]) is some(found) { expect send(name, "BLOCK {found.partner}") == "OK" }
    }
  })
}
