import tasks
import server/scenarios { count_writes_containing, set_disk_fault }
import ./scenes {
  are_kept_apart, complain, crash_and_sign_in, meet, meet_each, open_case_about_pat, pair,
  pair_again, read_and_clear, receive, recent, report_in_turn, send, sign_in, trust_of, with_server,
}

with scenarios

test "a complaint costs trust, ends the chat and blocks the partner" {
  with_server(() => {
    sign_in(["ann", "bob"])
    (ann, bob) = pair("ann", "bob")
    expect send("ann", "REPORT {bob}") == "OK\n* ENDED {bob}"
    expect receive("bob") == "* ENDED {ann}"
    expect trust_of("bob") == 40 and trust_of("ann") == 60
    expect are_kept_apart("ann", "bob")
  })
}

test "a complaint blocks a partner whose longest message is pasted into it" {
  with_server(() => {
    sign_in(["ann", "bob"])
    (ann, bob) = pair("ann", "bob")
    expect send("ann", "REPORT {bob} he said: {"x".repeat(1_000)}") == "OK\n* ENDED {bob}"
    expect send("bob", "SAY again").starts_with("* ENDED {ann}\nERR no_chat ")
    expect are_kept_apart("ann", "bob")
  })
}

test "a complaint can fill a line with bytes that aren't text, but a longer line ends the call" {
  with_server(() => {
    sign_in(["ann", "bob"])
    (ann, bob) = pair("ann", "bob")
    start = "REPORT {bob} "
    (size, reply, trust) = each((2_048, "OK\n* ENDED {bob}", 40), (2_049, "BYE too_long", 60))
    expect send("ann", concat([start, List.filled(size - start.size, u8(0xff))])) == reply
    expect receive("bob") == "* ENDED {ann}" and trust_of("bob") == trust
  })
}

test "one person's complaint counts once, even if they met twice" {
  with_server(() => {
    sign_in(["ann", "bob"])
    (_, bob) = meet("ann", "bob")
    (_, second) = pair_again("ann", "bob")
    for nickname in [bob, second, bob] {
      expect send("ann", "REPORT {nickname} was rude").starts_with("OK")
    }

    expect send("bob", "STATUS").contains(" trust=40 ")
  })
}

test "someone who complains about everyone has one complaint's weight to share among them" {
  with_server(() => {
    others = ["bob", "cyd", "dee", "eve", "fay"]
    sign_in(["ann"])
    sign_in(others)
    for i, other in others {
      complain("ann", other)
      for accused in others[..=i] { expect 60 - trust_of(accused) == [20, 10, 6, 5, 4][i] }
    }
  })
}

test "saving complaints up, and sending them all at once, doesn't add to their weight" {
  with_server(() => {
    others = ["bob", "cyd", "dee", "eve", "fay"]
    sign_in(["ann"])
    sign_in(others)
    nicknames = others.map(other => meet("ann", other).1)
    for nickname in nicknames { expect send("ann", "REPORT {nickname}") == "OK" }
    for other in others { expect trust_of(other) == 60 - 4 }
  })
}

test "discounting some complaints doesn't cancel others that came when there was no trust left" {
  with_server(() => {
    serial: List<Text> = ["bob", "cyd", "dee"]
    fair: List<Text> = ["eve", "fay"]
    sign_in(["ann", "bob", "cyd", "dee", "eve", "fay", "gus", "hal"])
    about_ann = (serial + fair).map(name => (name, meet(name, "ann").1))
    about_others =
      serial.flat_map(name => (fair + ["gus"]).map(other => (name, meet(name, other).1)))
    for (name, nickname) in about_ann + about_others {
      expect send(name, "REPORT {nickname}") == "OK"
    }

    expect are_kept_apart("ann", "hal")
    expect trust_of("ann") == 60 - 3 * 5 - 2 * 20
  })
}

test "someone who seldom complains keeps most of their weight" {
  with_server(() => {
    sign_in(["ann", "bob", "cyd", "dee", "eve", "fay"])
    complain("ann", "bob")
    for other in ["cyd", "dee", "eve"] { _ = meet("ann", other) }
    complain("ann", "fay")
    expect trust_of("fay") == 60 - 16
  })
}

test "a complaint that discounts no earlier one doesn't save them all again" {
  with_server(() => {
    sign_in(["ann", "bob", "cyd", "dee", "eve", "fay"])
    for other in ["bob", "cyd"] { complain("ann", other) }
    (_, dee) = meet("ann", "dee")
    for other in ["eve", "fay"] { _ = meet("ann", other) }

    writes = count_writes_containing("was rude")
    expect send("ann", "REPORT {dee}") == "OK"
    expect trust_of("bob") == 50 and trust_of("dee") == 48
    expect count_writes_containing("was rude") == writes
  })
}

// Ann meets each of the others in turn. After each chat, she may complain about anyone she has met.
test "a student's commands save a record only if they change it" (accusations: [u8?; 7]) {
  with_server(() => {
    others = ["bob", "cyd", "dee", "eve", "fay", "gus", "hal"]
    sign_in(["ann"])
    sign_in(others)
    var nicknames = List<Text>(), trusts = [60; 7], changes = [0; 7]
    for step, accusation in accusations {
      nicknames.push(meet("ann", others[step]).1)
      accused = Int(accusation else continue) % nicknames.size
      expect send("ann", "REPORT {nicknames[accused]} about-{others[accused]}") == "OK"
      for i, other in others {
        trust = trust_of(other)
        if replace(edit trusts[i], trust) != trust { changes[i] += 1 }
        expect count_writes_containing("about-{other}") == changes[i]
      }
    }
  })
}

test "a complaint from someone below the threshold counts half" {
  with_server(() => {
    sign_in(["ann", "bob", "cyd", "dee"])
    (_, dee) = meet("ann", "dee")
    for complainer in ["bob", "cyd"] { complain(complainer, "ann") }
    expect send("ann", "REPORT {dee}") == "OK"
    expect trust_of("ann") == 20 and trust_of("dee") == 50
  })
}

test "a complaint that can't be saved even without its reason is refused, and can be sent again" {
  with_server(() => {
    sign_in(["ann", "bob"])
    (_, bob) = pair("ann", "bob")
    set_disk_fault(:full)
    expect send("ann", "REPORT {bob} was rude").starts_with("ERR unavailable ")
    expect send("bob", "STATUS") == "OK chatting trust=60 newcomer"

    set_disk_fault(:ok)
    expect send("ann", "REPORT {bob} was rude") == "OK\n* ENDED {bob}"
    expect send("bob", "STATUS").ends_with("OK idle trust=40 newcomer")
    expect scenarios.count_files_containing("was rude") == 1
  })
}

test "whatever fails, a complaint and its block are kept once confirmed" {
  with_server(() => {
    sign_in(["ann", "bob"])
    (_, bob) = pair("ann", "bob")
    reply = simulate(() => send("ann", "REPORT {bob}"))
    crash_and_sign_in(["ann", "bob"])
    was_saved = trust_of("bob") == 40
    expect was_saved or not reply.starts_with("OK")
    if was_saved { expect are_kept_apart("ann", "bob") }
  })
}

// ## Complaints back

// Has two callers chat and part. The first complains, and then the second.
fn trade_complaints(first: Str, second: Str) {
  (first_nickname, second_nickname) = meet(first, second)
  expect send(first, "REPORT {second_nickname}") == "OK"
  expect send(second, "REPORT {first_nickname}") == "OK"
}

test "a complaint back counts half, unless the first one weighs under 10" {
  with_server(() => {
    sign_in(["ann", "bob", "cyd", "dee"])
    trade_complaints("ann", "bob")
    expect trust_of("ann") == 50 and trust_of("bob") == 40
    expect are_kept_apart("ann", "bob")
    trade_complaints("ann", "cyd")
    expect trust_of("ann") == 40 and trust_of("bob") == 50 and trust_of("cyd") == 50

    trade_complaints("ann", "dee")
    for other in ["bob", "cyd", "dee"] { expect trust_of(other) == 54 }
    expect trust_of("ann") == 20
  })
}

test "a complaint back lowers its sender's earlier ones only as far as any other would" {
  with_server(() => {
    sign_in(["ann", "bob", "cyd", "dee", "eve"])
    (_, cyd) = meet("bob", "cyd")
    for other in ["dee", "eve"] { _ = meet("bob", other) }
    (bob, ann) = meet("bob", "ann")
    expect send("bob", "REPORT {cyd}") == "OK" and trust_of("cyd") == 40
    expect send("ann", "REPORT {bob}") == "OK" and trust_of("bob") == 40
    expect send("bob", "REPORT {ann}") == "OK"
    expect trust_of("ann") == 53 and trust_of("cyd") == 45 and trust_of("bob") == 40
  })
}

test "a complaint back from below the threshold is halved twice, and stays so after a restart" {
  with_server(() => {
    sign_in(["ann", "bob", "cyd"])
    (bob_to_ann, ann) = meet("bob", "ann")
    complain("cyd", "bob")
    expect send("ann", "REPORT {bob_to_ann}") == "OK" and trust_of("bob") == 20
    expect send("bob", "REPORT {ann}") == "OK" and trust_of("ann") == 55
    crash_and_sign_in(["ann"])
    expect trust_of("ann") == 55
  })
}

test "a suspended student's complaint counts half, and half again if it's a complaint back" {
  with_server(() => {
    sign_in(["ann", "bob", "cal", "dee", "mod", "pat"])
    report_in_turn(["ann", "bob", "cal"], meet_each("pat", ["ann", "bob", "cal", "dee"]))
    [dee, _, _, ann] = recent("pat") else panic("he had four chats")
    expect send("mod", "SUSPEND 1") == "* CASE 1\nOK" and receive("pat") == "* SUSPENDED"
    expect send("pat", "REPORT {dee}") == "OK" and trust_of("dee") == 50
    expect send("pat", "REPORT {ann}") == "OK"
    expect trust_of("ann") == 57 and trust_of("dee") == 53
  })
}

test "a complaint that a moderator has dismissed halves nothing" {
  with_server(() => {
    _ = open_case_about_pat()
    read_and_clear("mod")
    [_, _, ann] = recent("pat") else panic("he had three chats")
    expect send("pat", "REPORT {ann}") == "OK" and trust_of("ann") == 40
  })
}

test "a complaint that has been discounted to under 10 halves nothing" {
  with_server(() => {
    sign_in(["ann", "bob", "cyd", "dee"])
    (ann, bob) = meet("ann", "bob")
    expect send("ann", "REPORT {bob}") == "OK"
    for other in ["cyd", "dee"] { complain("ann", other) }
    expect send("bob", "REPORT {ann}") == "OK" and trust_of("ann") == 40
  })
}

test "later discounts lower a complaint back, and never raise it" {
  with_server(() => {
    sign_in(["ann", "bob", "cyd", "dee", "eve"])
    trade_complaints("ann", "bob")
    nicknames = ["cyd", "dee", "eve"].map(other => meet("bob", other).1)
    for i, nickname in nicknames {
      expect send("bob", "REPORT {nickname}") == "OK"  // These weigh 15, 10 and 5.
      expect trust_of("ann") == [50, 50, 55][i]
    }
  })
}

test "a complaint back counts towards a case" {
  with_server(() => {
    sign_in(["ann", "bob", "cyd", "dee", "mod"])
    (ann_to_bob, bob) = meet("ann", "bob")
    (ann_to_cyd, _) = meet("ann", "cyd")
    expect send("ann", "REPORT {bob}") == "OK"
    complain("dee", "ann")
    expect send("cyd", "REPORT {ann_to_cyd}") == "OK"
    expect send("bob", "REPORT {ann_to_bob}") == "OK"
    expect send("mod", "CASES\nCASE 1")
      == "* CASE 1\nOK 1\n1 under_review trust=10 complaints=3 marks=3 partners=3 good=0\n"
        + "OK 3\nweight=20 was rude\nweight=20\nweight=10"
  })
}

test "of two who complain about each other at once, just one is halved" {
  with_server(() => {
    sign_in(["ann", "bob"])
    (ann, bob) = meet("ann", "bob")
    simulate(only: [], () => {
      _ = tasks.all(() => send("ann", "REPORT {bob}"), () => send("bob", "REPORT {ann}"))
    })

    expect [trust_of("ann"), trust_of("bob")].sorted() == [40, 50]
  })
}
