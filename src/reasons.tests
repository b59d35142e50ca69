// A reason can follow its complaint.
import server/scenarios
import ./scenes {
  crash_and_sign_in, get_reported_by, meet, open_case_about_pat, pairing, receive, recent, send,
  sign_in, trust_of, with_data_before_marks, with_server,
}

with scenarios

test "a later reason is saved if the complaint stands and has none, and has to be read" {
  with_server(() => {
    nicknames = open_case_about_pat(["", "rude", ""])
    expect send("mod", "CASE 1") == "OK 3\nweight=20\nweight=20 rude\nweight=20"
    expect send("ann", "REPORT {nicknames[0]} he threatened me") == "OK"
    expect send("bob", "REPORT {nicknames[1]} very rude") == "OK"
    expect send("mod", "CLEAR 1").starts_with("ERR unread ")

    crash_and_sign_in(["cal", "mod", "pat"], :kill)
    expect send("mod", "CASE 1") == "OK 3\nweight=20 he threatened me\nweight=20 rude\nweight=20"
    expect send("mod", "CASES")
      == "OK 1\n1 under_review trust=0 complaints=3 marks=3 partners=3 good=0"

    expect send("mod", "CLEAR 1") == "OK"
    expect send("cal", "REPORT {nicknames[2]} creepy") == "OK" and trust_of("pat") == 60
    expect scenarios.count_writes_containing("creepy") == 0
  })
}

test "a later reason is tidied, and can come under another of that person's nicknames" {
  with_server(() => {
    sign_in(["ann", "bob", "cal", "mod", "pat"])
    (ann, first) = meet("ann", "pat")
    expect send("pat", "AGAIN {ann}") == "OK"
    second = pairing(send("ann", "AGAIN {first}"))?.partner else panic("they weren't paired")
    expect send("ann", "REPORT {second}") == "OK\n* ENDED {second}"
    _ = receive("pat")
    _ = get_reported_by("pat", ["bob", "cal"])

    expect send("ann", "REPORT {first} \u{1b}") == "OK"  // Nothing is left of this one.
    expect send("ann", "REPORT {first} said:\t{"x".repeat(1_000)}") == "OK"
    expect send("mod", "CASE 1")
      == "* CASE 1\nOK 3\nweight=20 said: {"x".repeat(994)}\nweight=20\nweight=20"
  })
}

test "a reason that's added to a complaint from before there were marks gives no mark" {
  with_data_before_marks(() => {
    sign_in(["cyd", "mod"])
    [bob, _] = recent("cyd") else panic("she had two chats")
    expect send("cyd", "REPORT {bob} he threatened me") == "OK"
    expect send("mod", "CASE 1") == "OK 3\nweight=20\nweight=20 he threatened me\nweight=20"
    expect send("mod", "CASES")
      == "OK 1\n1 under_review trust=0 complaints=3 marks=0 partners=3 good=0"
  })
}

test "whatever fails, a later reason is kept once confirmed" {
  with_server(() => {
    nicknames = open_case_about_pat()
    reply = simulate(() => send("cal", "REPORT {nicknames[2]} creepy"))
    crash_and_sign_in(["mod"])
    if reply == "OK" { expect send("mod", "CASE 1").ends_with("\nweight=20 creepy") }
  })
}
