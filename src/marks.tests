// Turning a partner away, and what marks do. Pat is the pest, and Rae is the only regular.
import tasks
import server/scenarios { wait }
import ./scenes {
  are_kept_apart, complain, crash_and_sign_in, get_along, get_blocked_by, meet, meet_each, pair,
  pair_again, pairing, receive, recent, report_in_turn, send, sign_in, sign_in_regulars, token,
  with_data_before_marks, with_server,
}
import ./trust

with scenarios

// Ann turns Pat away twice, and Bob and Cal once each. Rae then chats with Dee and with Pat, and
// this returns the nicknames in that last chat, hers first.
fn hold_pat_back_until_rae_comes() -> (Text, Text) {
  sign_in_regulars(["rae"])
  sign_in(["ann", "bob", "cal", "dee", "pat"])
  nicknames = meet_each("pat", ["ann", "bob"])
  expect send("ann", "BLOCK {nicknames[0]}\nRATE {nicknames[0]} bad") == "OK\nOK"
  expect send("bob", "RATE {nicknames[1]} bad") == "OK"
  get_blocked_by("pat", ["cal"])
  expect send("pat", "STATUS") == "OK idle trust=60 newcomer"

  for name in ["dee", "pat"] { expect send(name, "FIND jazz") == "OK" }
  dee = pairing(send("rae", "FIND jazz")) else panic("Rae wasn't paired")
  expect pairing(receive("dee"))?.you == dee.partner
  pat = pairing(send("rae", "LEAVE\nFIND jazz")) else panic("Rae wasn't paired again")
  expect pairing(receive("pat"))?.you == pat.partner
  (pat.you, pat.partner)
}

test "a caller whom three people have turned away meets regulars, but no newcomer" {
  with_server(() => { _ = hold_pat_back_until_rae_comes() })
}

test "a caller who is held back meets no newcomer however long they wait, even after a crash" {
  with_server(() => {
    sign_in(["ann", "bob", "cal", "pat"])
    get_blocked_by("pat", ["ann", "bob", "cal"])
    crash_and_sign_in(["pat"])
    sign_in(["dee"])
    for name in each(["pat", "dee"], ["dee", "pat"]) { expect send(name, "FIND jazz") == "OK" }
    wait(90m, jumps: 5)
    expect receive("dee") == ""
  })
}

test "one person gives one mark, under whatever nickname and even after a crash" {
  with_server(() => {
    sign_in(["ann", "bob", "fay", "pat"])
    get_blocked_by("pat", ["bob"])
    (first, _) = meet("pat", "ann")
    expect not are_kept_apart("ann", "pat")
    expect send("ann", "RATE {first} bad") == "OK"
    crash_and_sign_in(["ann", "fay", "pat"])
    second = recent("ann")[0]
    expect send("ann", "RATE {second} bad\nBLOCK {second}\nREPORT {first}") == "OK\nOK\nOK"
    _ = meet("pat", "fay")
  })
}

test "marks end no chat, and a complaint ends one only for the trust that it takes" {
  with_server(() => {
    sign_in(["ann", "bob", "cal", "dee", "eve", "pat"])
    nicknames = meet_each("pat", ["ann", "bob", "cal", "eve"])
    (pat, _) = pair("pat", "dee")
    for i, name in ["ann", "bob", "cal"] { expect send(name, "BLOCK {nicknames[i]}") == "OK" }
    expect send("pat", "SAY hi") == "OK" and receive("dee") == "* FROM {pat} hi"

    expect send("eve", "REPORT {nicknames[3]}") == "OK"
    expect send("pat", "STATUS") == "OK chatting trust=40 newcomer" and receive("dee") == ""
    expect send("ann", "REPORT {nicknames[0]}") == "OK"
    expect receive("dee") == "* ENDED {pat}"
    expect send("pat", "STATUS").ends_with("\nOK idle trust=20 newcomer")
  })
}

// ## Who gives no mark

// Gives Pat two marks, and has him chat with Gus. Returns what Gus knows him as.
fn leave_third_mark_to_gus() -> Text {
  sign_in(["ann", "bob", "cal", "dee", "eve", "fay", "gus", "hal", "ivy", "pat"])
  get_blocked_by("pat", ["dee", "eve"])
  meet("pat", "gus").0
}

test "someone who has turned away three people, and most of their partners, gives no mark" {
  with_server(() => {
    pat = leave_third_mark_to_gus()
    nicknames = ["ann", "bob", "cal"].map(other => meet("gus", other).1)
    spared = each(0..=2)
    _ = meet_each("gus", ["hal", "ivy"][..spared])
    for nickname in nicknames + [pat] { expect send("gus", "BLOCK {nickname}") == "OK" }
    expect are_kept_apart("pat", "fay") == (spared == 2)
    expect are_kept_apart("pat", "gus")
  })
}

test "a third mark counts even from someone who turns everyone away, and later ones don't undo it" {
  with_server(() => {
    pat = leave_third_mark_to_gus()
    for other in ["ann", "bob"] { get_blocked_by(other, ["gus"]) }
    expect send("gus", "BLOCK {pat}") == "OK"
    for other in ["cal", "hal"] { get_blocked_by(other, ["gus"]) }
    expect are_kept_apart("pat", "fay")
  })
}

test "someone who is held back gives no mark" {
  with_server(() => {
    pat = leave_third_mark_to_gus()
    get_blocked_by("gus", ["ann", "bob", "cal"])
    expect send("gus", "BLOCK {pat}") == "OK"
    _ = meet("pat", "fay")
  })
}

test "someone below the threshold gives no mark, and someone exactly at it does" {
  with_server(() => {
    pat = leave_third_mark_to_gus()
    complaints = each(1, 2)
    for complainer in ["ann", "bob"][..complaints] { complain(complainer, "gus") }
    expect send("gus", "RATE {pat} bad") == "OK"
    expect are_kept_apart("pat", "fay") == (complaints == 1)
  })
}

// ## Good chats

test "a good chat takes off a mark, and pairs a waiting caller with the newcomer kept from them" {
  with_server(() => {
    (rae, pat) = hold_pat_back_until_rae_comes()
    expect send("rae", "LEAVE") == "OK\n* ENDED {pat}"
    for name in ["dee", "pat"] { expect send(name, "FIND jazz").ends_with("OK") }
    [first, second] = each([("rae", pat), ("pat", rae)], [("pat", rae), ("rae", pat)])
    expect send(first.0, "RATE {first.1} good") == "OK" and receive("dee") == ""
    expect send(second.0, "RATE {second.1} good").starts_with("OK")
    expect pairing(receive("dee")) is not none
    expect send("pat", "STATUS").ends_with("OK chatting trust=65 newcomer")
  })
}

test "a second good chat with the same partner takes off no mark" {
  with_server(() => {
    sign_in_regulars(["rae"])
    sign_in(["ann", "bob", "cal", "dee", "pat"])
    get_along("pat", "rae")
    get_blocked_by("pat", ["ann", "bob", "cal"])
    (pat, rae) = pair_again("pat", "rae")
    expect send("pat", "RATE {rae} good") == "OK" and send("rae", "RATE {pat} good") == "OK"
    expect send("pat", "LEAVE").starts_with("OK")
    expect are_kept_apart("pat", "dee")
  })
}

test "a good chat can take off a mark that the same partner gave for another chat" {
  with_server(() => {
    sign_in(["ann", "bob", "cal", "dee", "pat"])
    (first_pat, first_ann) = meet("pat", "ann")
    expect send("pat", "AGAIN {first_ann}") == "OK"
    second = pairing(send("ann", "AGAIN {first_pat}")) else panic("they weren't paired")
    expect send("ann", "LEAVE\nRATE {first_pat} bad") == "OK\n* ENDED {second.partner}\nOK"
    expect receive("pat").ends_with("* ENDED {second.you}")
    get_blocked_by("pat", ["bob", "cal"])
    for name in ["pat", "dee"] { expect send(name, "FIND jazz") == "OK" }

    expect send("ann", "RATE {second.partner} good") == "OK"
    paired = pairing(send("pat", "RATE {second.you} good")) else panic("Pat wasn't paired")
    expect pairing(receive("dee"))?.partner == paired.you
    expect send("pat", "STATUS") == "OK chatting trust=65 newcomer"
  })
}

// ## Cases

const six: List<Text> = ["ann", "bob", "cal", "dee", "eve", "gus"]

// Pat chats with six people, and the first `count` of them block him. Returns what each knows him
// as.
fn meet_six_and_get_blocked(count: Size) -> List<Text> {
  sign_in(six + ["fay", "mod", "pat"])
  nicknames = meet_each("pat", six)
  for i in 0..count { expect send(six[i], "BLOCK {nicknames[i]}") == "OK" }
  nicknames
}

test "a sixth mark opens a case, and once it's cleared the same people can't mark again" {
  with_server(() => {
    nicknames = meet_six_and_get_blocked(5)
    expect receive("mod") == ""
    expect send("gus", "BLOCK {nicknames[5]}") == "OK"
    expect receive("mod") == "* CASE 1"
    expect send("mod", "CASES")
      == "OK 1\n1 under_review trust=60 complaints=0 marks=6 partners=6 good=0"
    expect send("mod", "CASE 1") == "OK 0"

    expect send("mod", "CLEAR 1") == "OK"
    for i in 0..3 { expect send(six[i], "RATE {nicknames[i]} bad") == "OK" }
    _ = meet("pat", "fay")
  })
}

test "a case stays open when marks fall, and a second sixth mark opens no other" {
  with_server(() => {
    _ = meet_six_and_get_blocked(6)
    sign_in_regulars(["rae"])
    get_along("pat", "rae")
    expect send("mod", "CASES")
      == "* CASE 1\nOK 1\n1 under_review trust=65 complaints=0 marks=5 partners=7 good=1"
    expect send("rae", "BLOCK {recent("rae")[0]}") == "OK"
    expect send("mod", "CASES")
      == "OK 1\n1 under_review trust=65 complaints=0 marks=6 partners=7 good=1"
  })
}

test "a complaint that gives the sixth mark and takes the last trust opens one case" {
  with_server(() => {
    nicknames = meet_six_and_get_blocked(3)
    report_in_turn(["dee", "eve", "gus"], nicknames[3..])
    expect send("mod", "CASES")
      == "* CASE 1\nOK 1\n1 under_review trust=0 complaints=3 marks=6 partners=6 good=0"
  })
}

test "a sixth mark doesn't turn a suspension back into a review" {
  with_server(() => {
    nicknames = meet_six_and_get_blocked(0)
    report_in_turn(["ann", "bob", "cal"], nicknames)
    expect send("mod", "SUSPEND 1") == "* CASE 1\nOK"
    for i in 3..6 { expect send(six[i], "BLOCK {nicknames[i]}") == "OK" }
    expect send("mod", "CASES")
      == "OK 1\n1 suspended trust=0 complaints=3 marks=6 partners=6 good=0"
  })
}

test "six marks end no chat, and a suspension for them does, and isn't announced as a case" {
  with_server(() => {
    nicknames = meet_six_and_get_blocked(0)
    (pat, fay) = pair("pat", "fay")
    for i, name in six { expect send(name, "BLOCK {nicknames[i]}") == "OK" }
    expect receive("mod") == "* CASE 1"
    expect send("fay", "SAY hi") == "OK" and receive("pat") == "* FROM {fay} hi"

    expect send("mod", "SUSPEND 1") == "OK"
    expect receive("pat") == "* ENDED {fay}\n* SUSPENDED" and receive("fay") == "* ENDED {pat}"
    expect send("mia", "HELLO {token("mia")}\nCASES")
      == "OK moderator\nOK 1\n1 suspended trust=60 complaints=0 marks=6 partners=7 good=0"
  })
}

test "someone who is suspended gives no mark, even with their trust and with two marks left" {
  var record = trust.Record()
  for _ in 0..6 { record.add_mark() }
  for _ in 0..4 { record.add_good_chat() }
  expect trust.gives_mark(record, 10, 0)
  record.suspend()
  expect not trust.gives_mark(record, 10, 0)
}

test "clearing a case pairs a waiting caller with the newcomer who was kept from them" {
  with_server(() => {
    _ = meet_six_and_get_blocked(6)
    for name in ["fay", "pat"] { expect send(name, "FIND jazz") == "OK" }
    expect send("mod", "CLEAR 1") == "* CASE 1\nOK"
    expect pairing(receive("fay")) is not none
  })
}

// ## Data from before marks

test "old blocks and complaints give no marks, and still stand" {
  with_data_before_marks(() => {
    sign_in(["ann", "fay", "mod", "pat"])
    _ = meet("pat", "fay")
    expect send("mod", "CASES")
      == "OK 1\n1 under_review trust=0 complaints=3 marks=0 partners=3 good=0"
    expect are_kept_apart("ann", "pat")
  })
}

test "an old block or complaint turned nobody away, so the next one gives a mark" {
  with_data_before_marks(() => {
    sign_in(["ann", "cyd", "dee", "fay", "mod", "pat"])
    for name in ["ann", "cyd", "dee"] {
      [bob, pat] = recent(name) else panic("each had two chats")
      expect send(name, "BLOCK {pat}\nREPORT {bob}\nREPORT {bob}") == "OK\nOK\nOK"
    }

    expect are_kept_apart("pat", "fay")
    expect send("mod", "CASES")
      == "OK 1\n1 under_review trust=0 complaints=3 marks=3 partners=3 good=0"
  })
}

// ## Races and failures

test "six blocks that arrive at once give six marks, and open one case" {
  with_server(() => {
    nicknames = meet_six_and_get_blocked(0)
    replies =
      simulate(only: [], () => tasks.map_index(6, i => send(six[i], "BLOCK {nicknames[i]}")))
    expect replies.all(reply => reply == "OK")
    expect send("mod", "CASES")
      == "* CASE 1\nOK 1\n1 under_review trust=60 complaints=0 marks=6 partners=6 good=0"
  })
}

test "a third mark that races with a FIND comes wholly before it or after it" {
  with_server(() => {
    pat = leave_third_mark_to_gus()
    expect send("fay", "FIND jazz") == "OK"
    simulate(only: [], () => {
      _ = tasks.all(() => send("gus", "BLOCK {pat}"), () => send("pat", "FIND jazz"))
    })

    expect not send("fay", "STATUS").contains("* ENDED ")
    expect send("pat", "LEAVE").lines().has("OK")
    expect are_kept_apart("pat", "hal")
  })
}

test "whatever fails, a confirmed rating's mark is kept" {
  with_server(() => {
    sign_in(["ann", "bob", "cal", "pat"])
    get_blocked_by("pat", ["ann", "bob"])
    (pat, _) = meet("pat", "cal")
    reply = simulate(() => send("cal", "RATE {pat} bad"))
    crash_and_sign_in(["pat"])
    sign_in(["dee"])
    if reply.starts_with("OK") { expect are_kept_apart("pat", "dee") }
  })
}
