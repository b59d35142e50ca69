import tasks
import server/scenarios { wait }
import ./scenes {
  are_kept_apart, crash_and_sign_in, meet, meet_each, open_case_about_pat, pair, pairing, promote,
  read_and_clear, receive, recent, report_in_turn, send, sign_in, trust_of, with_server,
}

with scenarios

test "two complaints open no case, so nobody can be suspended for them" {
  with_server(() => {
    sign_in(["ann", "bob", "cal", "mod", "pat"])
    report_in_turn(["ann", "bob"], meet_each("pat", ["ann", "bob", "cal"]))
    expect send("mod", "CASES") == "OK 0"
    for verb in ["CASE", "SUSPEND", "CLEAR"] {
      expect send("mod", "{verb} 1").starts_with("ERR no_case ")
    }
  })
}

test "a moderator is told of a case at once and at each sign-in, and sees no names in it" {
  with_server(() => {
    _ = open_case_about_pat(["reason  0", "reason  1", "reason  2"])
    crash_and_sign_in(["pat"])
    expect send("laptop", "HELLO {scenes.token("mod")}") == "OK moderator\n* CASE 1"
    expect send("laptop", "CASES")
      == "OK 1\n1 under_review trust=0 complaints=3 marks=3 partners=3 good=0"
    expect send("laptop", "CASE 1")
      == "OK 3\nweight=20 reason  0\nweight=20 reason  1\nweight=20 reason  2"
    expect send("pat", "FIND jazz") == "OK"
  })
}

// Three students report Ann, each with a reason that couldn't be a message.
fn report_ann_untidily() {
  sign_in(["ann", "bob", "cyd", "dee", "mod"])
  [to_bob, to_cyd] = ["bob", "cyd"].map(name => meet(name, "ann").1) else panic("two met her")
  (dee, to_dee) = pair("dee", "ann")
  expect send("dee", "REPORT {to_dee} {"x".repeat(999)}é") == "OK\n* ENDED {to_dee}"
  expect receive("ann") == "* ENDED {dee}"
  expect send("bob", "REPORT {to_bob} said:\tboo") == "OK"
  expect send("cyd", concat(["REPORT {to_cyd} caf", [0xe9, '!']])) == "OK"
}

test "a reason that's too long, or has a tab or a stray byte, reaches the moderator tidied" {
  with_server(() => {
    report_ann_untidily()
    expect send("mod", "CASE 1")
      == "* CASE 1\nOK 3\nweight=20 {"x".repeat(999)}\nweight=20 said: boo\nweight=20 caf !"
  })
}

test "a word that's no case's number gets no_case, and the wrong count of words gets unknown" {
  with_server(() => {
    _ = open_case_about_pat()
    expect send("mod", "case 01").starts_with("OK 3\n")
    for line in ["CASE 0", "CASE -1", "CASE x"] {
      expect send("mod", line).starts_with("ERR no_case ")
    }

    for line in ["CASE", "CASE 1 2", "CASES 1"] {
      expect send("mod", line).starts_with("ERR unknown ")
    }
  })
}

test "a student can't moderate, and a moderator can't chat" {
  with_server(() => {
    _ = open_case_about_pat()
    for line in ["CASES", "CASE 1", "SUSPEND 1", "CLEAR 1"] {
      expect send("pat", line).starts_with("ERR unknown ")
    }

    expect send("mod", "FIND jazz").starts_with("ERR unknown ")
    expect send("mod", "QUIT") == "BYE quit"
  })
}

test "a suspended student leaves the queue, and can't join it again until they're cleared" {
  with_server(() => {
    _ = open_case_about_pat()
    expect send("pat", "FIND jazz") == "OK"
    expect send("mod", "SUSPEND 1\nSUSPEND 1") == "OK\nOK"
    expect send("pat", "STATUS") == "* SUSPENDED\nOK suspended trust=0 newcomer"
    expect send("pat", "FIND jazz").starts_with("ERR suspended ")
    expect send("mod", "CASES")
      == "OK 1\n1 suspended trust=0 complaints=3 marks=3 partners=3 good=0"

    read_and_clear("mod")
    expect send("mod", "CASES") == "OK 0"
    expect send("pat", "FIND jazz") == "OK"
  })
}

test "clearing a case restores trust and the pool, but not the partners who complained" {
  with_server(() => {
    _ = open_case_about_pat()
    sign_in(["eve"])
    for name in ["pat", "eve"] { expect send(name, "FIND jazz") == "OK" }
    wait(65s)
    read_and_clear("mod")
    expect pairing(receive("eve")) is not none
    expect send("pat", "LEAVE").contains("* ENDED ")

    expect send("bob", "REPORT {recent("bob")[0]} again") == "OK"
    expect trust_of("pat") == 60
    expect are_kept_apart("pat", "bob")
  })
}

test "if two moderators suspend and clear at once, only the one who came first gets OK" {
  with_server(() => {
    _ = open_case_about_pat()
    _ = send("laptop", "HELLO {scenes.token("mod")}")
    expect send("laptop", "CASE 1").starts_with("OK 3\n")
    (suspended, cleared) = simulate(only: [], () => {
      tasks.all(() => send("mod", "SUSPEND 1"), () => send("laptop", "CLEAR 1"))
    })

    if cleared == "OK" {
      expect suspended.starts_with("ERR no_case ")
      expect send("pat", "STATUS") == "OK idle trust=60 newcomer"
    } else {
      expect suspended == "OK" and cleared.starts_with("ERR unread ")
      expect send("pat", "STATUS") == "* SUSPENDED\nOK suspended trust=0 newcomer"
    }
  })
}

test "three complaints that arrive at once open one case" {
  with_server(() => {
    sign_in(["ann", "bob", "cal", "mod", "pat"])
    names = ["ann", "bob", "cal"]
    nicknames = meet_each("pat", names)
    replies =
      simulate(only: [], () => tasks.map_index(3, i => send(names[i], "REPORT {nicknames[i]}")))
    expect replies.all(reply => reply == "OK")
    expect send("mod", "CASES\nCASE 1")
      == "* CASE 1\nOK 1\n1 under_review trust=0 complaints=3 marks=3 partners=3 good=0\n"
        + "OK 3\nweight=20\nweight=20\nweight=20"
  })
}

test "whatever fails, a confirmed suspension is kept" {
  with_server(() => {
    _ = open_case_about_pat()
    reply = simulate(() => send("mod", "SUSPEND 1"))
    crash_and_sign_in(["pat"])
    if reply.starts_with("OK") {
      expect send("pat", "FIND jazz").starts_with("ERR suspended ")
    }
  })
}

// ## A moderator's own case

test "a suspended student who is made a moderator can't see or decide her case" {
  with_server(() => {
    report_ann_untidily()
    expect send("mod", "SUSPEND 1") == "* CASE 1\nOK"
    promote(["ann"])
    sign_in(["ann", "mod"])
    expect send("ann", "CASES") == "OK 0"
    for verb in ["CASE", "SUSPEND", "CLEAR"] {
      reply = send("ann", "{verb} 1")
      expect reply.starts_with("ERR no_case ") and reply == send("ann", "{verb} 2")
    }

    expect send("mod", "CASES")
      == "OK 1\n1 suspended trust=0 complaints=3 marks=3 partners=3 good=0"
  })
}

test "a case is announced to a moderator who complained in it, but not to the one it's about" {
  with_server(() => {
    report_ann_untidily()
    promote(["ann", "bob"])
    expect send("bob", "HELLO {scenes.token("bob")}") == "OK moderator\n* CASE 1"
    expect send("ann", "HELLO {scenes.token("ann")}") == "OK moderator"
    read_and_clear("bob")
  })
}

test "a moderator isn't told when her own case opens, and is still told of the next" {
  with_server(() => {
    sign_in(["ann", "bob", "cyd", "dee", "eve", "fay", "gus", "hal", "mod"])
    report_in_turn(["bob", "cyd"], meet_each("ann", ["bob", "cyd", "dee"]))
    nicknames = meet_each("eve", ["fay", "gus", "hal"])
    promote(["ann"])
    sign_in(["ann", "dee", "fay", "gus", "hal", "mod"])
    expect send("dee", "REPORT {recent("dee")[0]}") == "OK"
    expect receive("mod") == "* CASE 1" and receive("ann") == ""

    report_in_turn(["fay", "gus", "hal"], nicknames)
    expect send("ann", "CASES")
      == "* CASE 2\nOK 1\n2 under_review trust=0 complaints=3 marks=3 partners=3 good=0"
  })
}

type Student = ann | bob | cyd | dee
type Verb = cases | case | suspend | clear
type Number = Int where 0 <= it <= 5

fn with_cases_about(students: [Student]) -> State {
  var state = State()
  for student in students {
    if state.records.has(student.name) { continue }
    var record = trust.Record()
    for complainer in ["x", "y", "z"] { record.add_complaint(complainer, 20, "about {student}") }
    state.records.put(student.name, record)
    state.open_case(student.name)
  }

  state
}

fn shown_to(
  moderator: Name,
  edit state: State,
  edit seen: Set<Item>,
  verb: Verb,
  number: Number,
) -> Text {
  command =
    protocol.parse_moderator_command(if verb is :cases { "CASES" } else { "{verb.name} {number}" })
  reply = run(edit state, moderator, seen, command) catch e { Reply { text: e.line() } }
  reply.show(edit seen) + announcements(state, moderator, number)
}

test "a moderator is shown what any other would be if the case about her had been closed" (
  accused: List<Student>,
  steps: List<(Verb, Number)>,
) {
  var real = with_cases_about(accused), without_hers = with_cases_about(accused)
  for (number, name) in real.cases.all().to_list() {
    if name == "ann" { without_hers.close_case(number) }
  }

  var seen_by_ann = Set<Item>(), seen_by_mod = Set<Item>()
  for (verb, number) in steps {
    expect shown_to("ann", edit real, edit seen_by_ann, verb, number)
      == shown_to("mod", edit without_hers, edit seen_by_mod, verb, number)
  }

  expect real.record("ann") == with_cases_about(accused).record("ann")
}
