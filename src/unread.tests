// A moderator can clear only what they've been shown.
import tasks
import server/scenarios { close, server_log, set_disk_fault }
import ./scenes {
  complain, get_reported_by, meet, meet_each, open_case_about_pat, read_and_clear, receive,
  report_in_turn, send, sign_in, token, trust_of, with_server,
}

with scenarios

fn is_unread(moderator: Str, number: Int) -> Bool {
  send(moderator, "CLEAR {number}").starts_with("ERR unread ")
}

test "CLEAR is refused until the moderator has read the latest complaint" {
  with_server(() => {
    sign_in(["pat", "ann", "bob", "cal", "dee", "mod"])
    nicknames = meet_each("pat", ["ann", "bob", "cal", "dee"])
    report_in_turn(["ann", "bob", "cal"], nicknames)
    expect receive("mod") == "* CASE 1" and is_unread("mod", 1)
    expect send("mod", "CLEAR 9").starts_with("ERR no_case ")
    expect send("mod", "CASE 1").starts_with("OK 3\n")

    expect send("dee", "REPORT {nicknames[3]} he knows where I live") == "OK"
    expect is_unread("mod", 1)
    expect send("mod", "CASES").starts_with("OK 1\n") and is_unread("mod", 1)
    expect send("pat", "STATUS") == "OK idle trust=0 newcomer"
    expect not server_log(0).any(line => line.contains("cleared case"))

    expect send("mod", "CASE 1")
      == "OK 4\nweight=20\nweight=20\nweight=20\nweight=20 he knows where I live"
    expect send("mod", "CLEAR 1") == "OK" and trust_of("pat") == 60
  })
}

test "CLEAR lifts only a suspension that the moderator has been shown, or has made" {
  with_server(() => {
    _ = open_case_about_pat()
    sign_in(["mia"])
    expect send("mod", "CASES\nCASE 1").contains("\nOK 3\n")
    expect send("mia", "SUSPEND 1") == "OK" and is_unread("mia", 1)
    expect is_unread("mod", 1)
    expect send("mod", "CASE 1").starts_with("OK 3\n") and is_unread("mod", 1)

    match each(0..3) {
      0 => expect send("mod", "CASES\nCLEAR 1")
        == "OK 1\n1 suspended trust=0 complaints=3 marks=3 partners=3 good=0\nOK"
      1 => expect send("mod", "SUSPEND 1\nCLEAR 1") == "OK\nOK"
      else => expect send("mia", "CASE 1\nCLEAR 1") == "OK 3\nweight=20\nweight=20\nweight=20\nOK"
    }

    expect send("pat", "STATUS") == "* SUSPENDED\nOK idle trust=60 newcomer"
  })
}

test "a new weight needs no reading, and nor do marks, but a new connection has read nothing" {
  with_server(() => {
    _ = open_case_about_pat()
    sign_in(["eve"])
    expect send("mod", "CASE 1").starts_with("OK 3\n")
    complain("ann", "eve")
    expect trust_of("pat") == 10
    if each(true, false) {
      close("mod")
      sign_in(["mod"])
      expect is_unread("mod", 1)
    } else {
      expect send("mod", "CLEAR 1") == "OK"
    }

    others = ["cyd", "dee", "fay", "hal", "ivy", "kim"]
    sign_in(["gus"])
    sign_in(others)
    for i, gus in meet_each("gus", others) { expect send(others[i], "BLOCK {gus}") == "OK" }
    expect send("mod", "CLEAR 2") == "* CASE 2\nOK"
  })
}

test "a caller's second case has a new number, and has to be read afresh" {
  with_server(() => {
    _ = open_case_about_pat()
    read_and_clear("mod")
    sign_in(["dee", "eve", "fay"])
    _ = get_reported_by("pat", ["dee", "eve", "fay"])
    expect send("mod", "CASES")
      == "* CASE 2\nOK 1\n2 under_review trust=0 complaints=3 marks=3 partners=6 good=0"
    expect send("mod", "CASE 1").starts_with("ERR no_case ") and is_unread("mod", 2)
    expect send("mod", "CASE 2\nCLEAR 2") == "OK 3\nweight=20\nweight=20\nweight=20\nOK"
  })
}

test "a SUSPEND that was refused doesn't count as knowing of a later suspension" {
  with_server(() => {
    sign_in(["mia"])
    expect send("mia", "SUSPEND 1").starts_with("ERR no_case ")
    _ = open_case_about_pat()
    set_disk_fault(:full)
    expect send("mia", "SUSPEND 1").starts_with("* CASE 1\nERR unavailable ")
    set_disk_fault(:ok)
    expect send("mod", "SUSPEND 1") == "OK"
    expect send("mia", "CASE 1").starts_with("OK 3\n") and is_unread("mia", 1)
  })
}

test "a complaint that races with a CLEAR stands, whichever comes first" {
  with_server(() => {
    sign_in(["pat", "dee"])
    (pat, _) = meet("pat", "dee")
    close("pat")
    _ = open_case_about_pat()
    expect send("mod", "CASE 1").starts_with("OK 3\n")
    (cleared, reported) = simulate(only: [], () => {
      tasks.all(() => send("mod", "CLEAR 1"), () => send("dee", "REPORT {pat}"))
    })

    expect reported == "OK"
    if cleared == "OK" {
      expect trust_of("pat") == 40
    } else {
      expect cleared.starts_with("ERR unread ") and send("mod", "CASE 1").starts_with("OK 4\n")
    }
  })
}

// ## Any order of events

type Moderator = mod | mia
type Number = Int where 1 <= it <= 2

// The first three have already complained in both cases.
type Complainer = Int where 0 <= it < 5

type Step =
  | report(Complainer, Number, has_reason: Bool)
  | case(Moderator, Number)
  | cases(Moderator)
  | suspend(Moderator, Number)
  | sign_in_again(Moderator)

type Steps = List<Step> where it.size <= 12

// Sends CASE, and returns a line for each complaint and each reason in the reply.
fn read_case(connection: Str, number: Int) -> List<Text> {
  var facts = List<Text>()
  for i, line in send(connection, "CASE {number}").lines()[1..] {
    facts.push("case {number} has complaint {i}")
    if line.cut(' ').1 is some(reason) { facts.push("case {number} says {reason}") }
  }

  facts
}

// Sends CASES, and returns a line for each suspension in the reply.
fn read_cases(connection: Str) -> List<Text> {
  reply = send(connection, "CASES")
  [1, 2].filter(n => reply.contains("\n{n} suspended ")).map(n => "case {n} is suspended")
}

test "CLEAR works just if all that a fresh look would show has been shown on that connection" (
  steps: Steps,
) {
  set_time_limit(120s)
  with_server(() => {
    complainers = ["ann", "bob", "cal", "dee", "eve"]
    sign_in(complainers)
    sign_in(["pat", "gus"])
    nicknames = ["pat", "gus"].map(accused => meet_each(accused, complainers))
    for name in complainers[..3] {
      for other in ["dee", "eve"] { _ = meet(name, other) }
    }

    for known_as in nicknames { report_in_turn(complainers[..3], known_as) }

    sign_in(["mod", "mia"])
    expect send("judge", "HELLO {token("mod")}") == "OK moderator\n* CASE 1\n* CASE 2"
    var shown = [Set.of(read_case("mod", 1) + read_case("mod", 2)), Set<Text>()]
    for at, step in steps {
      match step {
        :report(i, number, has_reason) => {
          reason = if has_reason { "reason-{at}" } else { "" }
          expect send(complainers[i], "REPORT {nicknames[number - 1][i]} {reason}") == "OK"
        }
        :case(who, number) => shown[Int(who)].extend(read_case(who.name, number))
        :cases(who) => shown[Int(who)].extend(read_cases(who.name))
        :suspend(who, number) => {
          expect send(who.name, "SUSPEND {number}") == "OK"
          shown[Int(who)].add("case {number} is suspended")
        }
        :sign_in_again(who) => {
          close(who.name)
          sign_in([who.name])
          shown[Int(who)].clear()
        }
      }
    }

    for number in 1..=2 {
      facts = read_case("judge", number)
        + read_cases("judge").filter(fact => fact.starts_with("case {number} "))
      for who in [Moderator.mia, Moderator.mod] {
        if facts.all(fact => shown[Int(who)].has(fact)) {
          expect send(who.name, "CLEAR {number}") == "OK"
          break
        }

        before = send("judge", "CASES\nCASE {number}")
        expect is_unread(who.name, number) and send("judge", "CASES\nCASE {number}") == before
      }
    }
  })
}
