// A block or a complaint outlasts its connection.
import tasks
import server/scenarios { close, set_disk_fault, wait, write_bytes, write_bytes_until }
import ./scenes {
  end_call, Ending, meet, meet_each, pair, pairing, receive, report_in_turn, send, sign_in, token,
  trust_of, with_server,
}

with scenarios

// A QUIT would wait its turn like any other line.
type AbruptEnding = Ending where it is not :quits

// Ann sends these lines in one go, and her connection ends 0.3 seconds later. This returns after
// another five seconds, when she has a new one.
fn paste_and_go(lines: [u8], ending: AbruptEnding) {
  _ = write_bytes("ann", lines, 100ms)
  wait(200ms)
  end_call("ann", ending)
  wait(5s)
}

fn are_blocked(connection: Str, other: Str, nicknames: (Text, Text)) -> Bool {
  expect send(connection, "AGAIN {nicknames.1}") == "OK"
  reply = send(other, "AGAIN {nicknames.0}")
  expect reply.starts_with("OK") and send(connection, "LEAVE").lines().has("OK")
  pairing(reply) is none
}

test "a whole BLOCK or REPORT that's waiting its turn is carried out when the connection ends" {
  with_server(() => {
    sign_in(["ann", "bob"])
    (ann, bob) = pair("ann", "bob")
    (last, trust, is_blocked) =
      each(("REPORT {bob}\n", 40, true), ("REPORT {bob}", 60, false), ("BLOCK {bob}\n", 60, true))
    paste_and_go("SAY hi\n".repeat(60) + last, each(:hangs_up, :is_replaced))

    heard = receive("bob")
    expect heard.count("* FROM ") < 55 and heard.ends_with("* ENDED {ann}")
    expect send("bob", "STATUS") == "OK idle trust={trust} newcomer"
    expect send("phone", "HELLO {token("ann")}") == "OK student"
    expect are_blocked("phone", "bob", (ann, bob)) == is_blocked
  })
}

test "a REPORT that was left waiting can open a case, and the next can give it a reason" {
  with_server(() => {
    sign_in(["ann", "bob", "cal", "mod", "pat"])
    nicknames = meet_each("pat", ["bob", "cal", "ann"])
    report_in_turn(["bob", "cal"], nicknames)
    pat = nicknames[2]
    paste_and_go("STATUS\n".repeat(100) + "REPORT {pat}\nREPORT {pat} creepy\n", :hangs_up)
    expect write_bytes("mod", "", 0s).bytes() == "* CASE 1\n"
    expect send("mod", "CASE 1") == "OK 3\nweight=20\nweight=20\nweight=20 creepy"
  })
}

test "a REPORT is carried out even if its sender had stopped reading" {
  with_server(() => {
    sign_in(["ann", "bob"])
    (_, bob) = pair("ann", "bob")
    while send("bob", "SAY {"x".repeat(1_000)}") == "OK" {}
    _ = write_bytes("ann", "REPORT {bob}\n", 0s)
    expect send("bob", "STATUS") == "OK chatting trust=60 newcomer"  // It's still waiting.
    match each(0..3) {
      0 => close("ann")
      1 => expect send("laptop", "HELLO {token("ann")}") == "OK student"
      else => wait(60s)  // The relay gives up on her.
    }

    wait(5s)
    expect receive("bob").starts_with("* ENDED ") and trust_of("bob") == 40
  })
}

test "a waiting REPORT is carried out after a line that's too long, or before a waiting QUIT" {
  with_server(() => {
    sign_in(["ann", "bob"])
    (_, bob) = pair("ann", "bob")
    paste_and_go(
      each(
        "SAY {"x".repeat(3_000)}\nREPORT {bob}\n",
        "STATUS\n".repeat(60) + "REPORT {bob}\nQUIT\n",
      ),
      :hangs_up,
    )

    expect receive("bob").starts_with("* ENDED ") and trust_of("bob") == 40
  })
}

test "a REPORT can end the first 4,000 bytes, and come while earlier lines are waiting" {
  with_server(() => {
    sign_in(["ann", "bob"])
    (_, bob) = pair("ann", "bob")
    _ = send("ann", "STATUS\n".repeat(50).trim_end())
    _ = write_bytes("ann", "STATUS\n".repeat(20), 0s)
    wait(50ms)
    _ = write_bytes("ann", "\nREPORT {bob}\n".pad_start(4_000 - 7 * 20, 'x'), 0s)
    wait(250ms)  // A reply arrives that she doesn't read, so hanging up resets the connection.
    close("ann")
    wait(5s)
    expect receive("bob").contains("* ENDED ") and trust_of("bob") == 40
  })
}

test "what's left waiting is saved in five seconds on a slow disk, and a repeat isn't saved at all" {
  with_server(() => {
    sign_in(["ann", "bob", "cal"])
    (bob, cal) = (meet("ann", "bob").1, meet("ann", "cal").1)
    repeats = "BLOCK {bob}\nREPORT {bob} rude\n".repeat(50)
    set_disk_fault(:slow(500ms))
    paste_and_go("STATUS\n".repeat(70) + repeats + "REPORT {cal}\n", each(:hangs_up, :is_replaced))
    expect trust_of("bob") == 50 and trust_of("cal") == 50
  })
}

test "signing in again while a REPORT is being saved loses neither it nor the next" {
  with_server(() => {
    sign_in(["ann", "bob", "cal"])
    (bob, cal) = (meet("ann", "bob").1, meet("ann", "cal").1)
    set_disk_fault(:slow(each(100ms, 3s)))
    _ = write_bytes("ann", "REPORT {bob}\nREPORT {cal}\n", 0s)
    _ = tasks.all(
      () => write_bytes("laptop", "HELLO {token("ann")}\nCAREFUL on\n", 20s),
      () => wait(20s),
    )
    expect receive("ann").ends_with("BYE replaced")
    expect trust_of("bob") == 50 and trust_of("cal") == 50
  })
}

test "the new connection keeps its events while the old one's REPORT is carried out" {
  with_server(() => {
    sign_in(["ann", "bob", "cal"])
    (_, bob) = pair("ann", "bob")
    expect send("cal", "FIND jazz") == "OK"
    _ = send("ann", "STATUS\n".repeat(70) + "REPORT {bob}\nLEAVE")
    heard = simulate(only: [], () => {
      write_bytes_until("laptop", "HELLO {token("ann")}\nFIND jazz\n", 5s, _ => false)
        .bytes()
        .utf8_lossy()
    })

    expect pairing(heard) is not none and not heard.contains("* ENDED ")
    expect receive("bob").starts_with("* ENDED ") and trust_of("bob") == 40
  })
}

test "a shutdown says goodbye to a caller whose commands are waiting" {
  with_server(() => {
    sign_in(["ann"])
    _ = send("ann", "STATUS\n".repeat(200))
    scenarios.send_sigterm()
    expect receive("ann").ends_with("BYE shutdown")
  })
}

// ## Whatever is waiting

type Partner = bob | cal | dee

type Line =
  | block(Partner)
  | report(Partner, has_reason: Bool)
  | report_a_stranger
  | rate_badly(Partner)
  | careful
  | say
  | nonsense
  | quit

type Lines = List<Line> where it.size <= 12

// Ann meets three partners, and then has `deliver` send her lines. Returns what has been saved.
fn saved_after(
  lines: [Line],
  line_break: Str,
  deliver: fn(List<Text>),
) -> List<scenarios.StoredRow> {
  var rows = List<scenarios.StoredRow>()
  with_server(() => {
    sign_in(["ann", "bob", "cal", "dee"])
    nicknames = Partner.all.map(partner => meet("ann", partner.name).1)
    deliver(List.filled_by(lines.size, at => {
      text: Text = match lines[at] {
        :block(who) => "block {nicknames[Int(who)]}"
        :report(who, false) => "REPORT {nicknames[Int(who)]}"
        :report(who, true) => " Report {nicknames[Int(who)]} reason-{at}"
        :report_a_stranger => "REPORT nobody"
        :rate_badly(who) => "RATE {nicknames[Int(who)]} bad"
        :careful => "CAREFUL on"
        :say => "SAY BLOCK {nicknames[0]}"
        :nonsense => "BLOCK"
        :quit => "QUIT"
      }

      text + line_break
    }))

    rows = ["records", "ties", "blocks", "careful"].flat_map(name => scenarios.stored_rows(name))
  })

  rows
}

test "what's left waiting has the effect that its BLOCKs and REPORTs would have had, and no other" (
  lines: Lines,
  has_crlf: Bool,
  ending: AbruptEnding,
  overruns: Bool,
) {
  set_time_limit(120s)
  line_break = if has_crlf { "\r\n" } else { "\n" }
  ahead = if overruns { "x".repeat(2_049) + line_break } else { "STATUS\n".repeat(70) }
  in_haste = saved_after(lines, line_break, sent => paste_and_go(ahead + sent.join(""), ending))
  one_by_one = saved_after(lines, line_break, sent => {
    for at, line in lines {
      if line is :quit { break }
      if line is :block(_) | :report(_, _) { expect send("ann", sent[at].trim_end()) == "OK" }
    }
  })

  expect in_haste == one_by_one
}
