// CAREFUL. Pat is the pest, and Rae is a regular.
import tasks
import server/scenarios { wait }
import ./scenes {
  are_kept_apart, crash_and_sign_in, get_blocked_by, meet_each, open_case_about_pat, pair, pairing,
  read_and_clear, receive, report_in_turn, send, sign_in, sign_in_regulars, trust_of, with_server,
}

with scenarios

fn hold_pat_back() {
  sign_in(["ann", "bob", "cal", "pat"])
  get_blocked_by("pat", ["ann", "bob", "cal"])
}

// This leaves him at 20, with two marks.
fn take_pat_below_threshold() {
  sign_in(["ann", "bob", "cal", "pat"])
  nicknames = meet_each("pat", ["ann", "bob", "cal"])
  report_in_turn(["ann", "bob"], nicknames)
  expect trust_of("pat") == 20
}

test "a careful regular is kept from a caller who is held back or below the threshold" {
  with_server(() => {
    sign_in_regulars(["rae"])
    if each(true, false) { hold_pat_back() } else { take_pat_below_threshold() }
    expect send("rae", "CAREFUL on") == "OK"
    for line in ["CAREFUL", "CAREFUL yes"] { expect send("rae", line).starts_with("ERR unknown ") }

    crash_and_sign_in(["pat", "rae"])
    for name in ["rae", "pat"] { expect send(name, "FIND jazz") == "OK" }
    wait(each(0s, 65s))
    expect send("rae", "STATUS") == "OK waiting trust=75 regular careful"
    expect send("rae", "careful OFF").starts_with("OK\n* PAIRED ")
    expect pairing(receive("pat")) is not none
    expect send("rae", "CAREFUL on\nSTATUS") == "OK\nOK chatting trust=75 regular careful"
    expect receive("pat") == ""
  })
}

test "CAREFUL off takes no protection from a newcomer" {
  with_server(() => {
    if each(true, false) { hold_pat_back() } else { take_pat_below_threshold() }
    sign_in(["dee"])
    expect send("dee", "CAREFUL on\nCAREFUL on\nSTATUS")
      == "OK\nOK\nOK idle trust=60 newcomer careful"
    expect send("dee", "CAREFUL off\nCAREFUL off\nSTATUS") == "OK\nOK\nOK idle trust=60 newcomer"
    expect are_kept_apart("dee", "pat")
  })
}

test "CAREFUL on applies at once to a wait" {
  with_server(() => {
    sign_in_regulars(["rae"])
    hold_pat_back()
    sign_in(["dee"])
    expect send("rae", "FIND jazz\nCAREFUL on") == "OK\nOK" and send("pat", "FIND jazz") == "OK"
    dee = pairing(send("dee", "FIND jazz")) else panic("Dee wasn't paired")
    expect pairing(receive("rae"))?.partner == dee.you
  })
}

test "a wait keeps its place and its time through CAREFUL" {
  with_server(() => {
    sign_in(["ann", "bob", "cal"])
    expect send("ann", "FIND jazz") == "OK" and send("bob", "FIND chess") == "OK"
    if each(true, false) {
      expect send("ann", "CAREFUL on\nCAREFUL off") == "OK\nOK"
      expect send("cal", "FIND chess jazz").ends_with(" shared=jazz")
    } else {
      wait(10s)
      expect send("ann", "CAREFUL on\nCAREFUL off") == "OK\nOK"
      wait(5s)
      expect pairing(receive("ann")) is not none
    }
  })
}

test "a complaint ends a careful caller's chat for trust below the threshold, and not for marks" {
  with_server(() => {
    sign_in_regulars(["rae"])
    sign_in(["ann", "bob", "cal", "pat"])
    nicknames = meet_each("pat", ["ann", "bob", "cal"])
    (pat, _) = pair("pat", "rae")
    (setting, heard) = each(("on", "* ENDED {pat}"), ("off", ""))
    expect send("rae", "CAREFUL {setting}") == "OK"
    for i, name in ["ann", "bob", "cal"] { expect send(name, "BLOCK {nicknames[i]}") == "OK" }
    expect send("ann", "REPORT {nicknames[0]}") == "OK" and receive("rae") == ""
    expect send("bob", "REPORT {nicknames[1]}") == "OK" and receive("rae") == heard
  })
}

test "a suspended student can turn CAREFUL on, and it outlasts their case" {
  with_server(() => {
    _ = open_case_about_pat()
    expect send("mod", "SUSPEND 1") == "OK"
    expect send("pat", "CAREFUL on\nSTATUS")
      == "* SUSPENDED\nOK\nOK suspended trust=0 newcomer careful"
    read_and_clear("mod")
    expect send("pat", "STATUS") == "OK idle trust=60 newcomer careful"
  })
}

test "if CAREFUL on races with a pest's FIND, no pairing comes after its OK" {
  with_server(() => {
    sign_in_regulars(["rae"])
    hold_pat_back()
    expect send("rae", "FIND jazz") == "OK"
    (heard, _) = simulate(only: [], () => {
      tasks.all(() => send("rae", "CAREFUL on"), () => send("pat", "FIND jazz"))
    })

    wait(2s)
    expect heard.ends_with("OK") and receive("rae") == ""
  })
}

test "whatever fails, a confirmed CAREFUL is kept" {
  with_server(() => {
    sign_in(["ann"])
    is_on = each(true, false)
    if not is_on { expect send("ann", "CAREFUL on") == "OK" }
    reply = simulate(() => send("ann", if is_on { "CAREFUL on" } else { "CAREFUL off" }))
    crash_and_sign_in(["ann"])
    if reply.starts_with("OK") { expect send("ann", "STATUS").ends_with(" careful") == is_on }
  })
}
