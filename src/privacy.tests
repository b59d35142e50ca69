// Each test runs the real server in two worlds that differ in a secret, and expects an outsider to
// be sent the same lines in both.
import server/scenarios { close, wait }
import ./scenes {
  complain, get_along, get_reported_by, meet_each, pairing, send, sign_in, token, with_server,
}

with scenarios

// All that one connection is sent.
data Transcript { connection: Text, lines: Text = "" }

fn Transcript.send(edit self, line: Str) -> Text {
  reply = send(@connection, line)
  @lines.add("{reply}\n")
  reply
}

// Nicknames are random, so they're numbered in the order that they first appear.
fn Transcript.numbered(self) -> Text {
  words = @lines.replace("you=", "").words().list()
  var nicknames = List<Text>(), text = copy @lines
  for word in words {
    if word.count("-") == 2 { nicknames.push_unique(word) }
  }

  for i, nickname in nicknames { text = text.replace(nickname, "nickname{i}") }
  text
}

fn heard_by(name: Str, scene: fn(edit Transcript)) -> Text {
  var transcript = Transcript { connection: name }
  with_server(() => {
    _ = transcript.send("HELLO {token(name)}")
    scene(edit transcript)
  })

  transcript.numbered()
}

// Has the partner chat with Ann. Returns her nickname and theirs.
fn chat_with(edit ann: Transcript, partner: Str, interests: Str = "jazz moss") -> (Text, Text) {
  _ = ann.send("FIND jazz moss chess")
  _ = send(partner, "FIND {interests}")
  wait(65s)
  found = pairing(ann.send("SAY hello")) else panic("they weren't paired")
  expect send(partner, "SAY hi").ends_with("OK")
  (found.you, found.partner)
}

// Ann tries every command on a partner, each twice, and then meets someone else.
fn probe(edit ann: Transcript, nickname: Str, rating: Str) {
  lines = ["SAY hi", "RATE {nickname} {rating}", "BLOCK {nickname}", "REPORT {nickname}", "LEAVE"]
  for line in lines { _ = ann.send("{line}\nSTATUS\n{line}\nRECENT") }
  sign_in(["gus"])
  _ = chat_with(edit ann, "gus")
  _ = ann.send("STATUS")
}

// ## What a partner did

// Bob ends the chat with these lines, in which ANN stands for her nickname.
fn after_bob_sends(lines: Str, anns_rating: Str) -> Text {
  heard_by("ann", ann => {
    sign_in(["bob"])
    (you, bob) = chat_with(edit ann, "bob")
    if lines == "" { close("bob") } else { _ = send("bob", lines.replace("ANN", you)) }
    wait(1s)
    probe(edit ann, bob, anns_rating)
  })
}

test "Ann can't tell whether Bob left, hung up, blocked her or rated her badly" {
  rating = each("good", "bad")
  secret = each(
    "",
    "QUIT",
    "BLOCK ANN",
    "LEAVE\nBLOCK ANN",
    "RATE ANN bad\nLEAVE",
    "RATE ANN bad\nBLOCK ANN",
    "RATE ANN good\nBLOCK ANN",
  )
  expect after_bob_sends(secret, rating) == after_bob_sends("LEAVE", rating)
}

test "Ann learns of a good rating only from her own trust, once she has given one too" {
  liked = "RATE ANN good\nLEAVE"
  expect after_bob_sends(liked, "bad") == after_bob_sends("LEAVE", "bad")
  expect after_bob_sends(liked, "good") != after_bob_sends("LEAVE", "good")
}

test "Ann isn't told the reason for a complaint" {
  expect after_bob_sends("REPORT ANN was rude", "good") == after_bob_sends("REPORT ANN", "good")
}

// Ann chats with Bob and with Cyd, and one of them reports her. She then reports Bob.
fn after_a_report_by(complainer: Str) -> Text {
  heard_by("ann", ann => {
    sign_in(["bob", "cyd"])
    (ann_to_bob, bob) = chat_with(edit ann, "bob")
    _ = ann.send("LEAVE")
    (ann_to_cyd, _) = chat_with(edit ann, "cyd")
    _ = ann.send("LEAVE")
    _ = send(complainer, "REPORT {if complainer == "bob" { ann_to_bob } else { ann_to_cyd }}")
    probe(edit ann, bob, "bad")
    expect send("bob", "STATUS").contains(if complainer == "bob" { "=50 " } else { "=40 " })
  })
}

test "Ann can't tell whether her complaint was halved as a complaint back" {
  expect after_a_report_by("bob") == after_a_report_by("cyd")
}

// ## AGAIN

// Bob asks for Ann or stays idle. She then does everything that wouldn't pair them, which includes
// asking for him by his nickname from another chat, and after she has blocked him.
fn while_bob_waits(is_asking: Bool, rating: Str) -> Text {
  heard_by("ann", ann => {
    sign_in(["bob"])
    (_, earlier) = chat_with(edit ann, "bob")
    _ = ann.send("LEAVE")
    (you, bob) = chat_with(edit ann, "bob")
    _ = send("bob", "LEAVE\nRATE {you} good")
    if is_asking { expect send("bob", "AGAIN {you}") == "OK" }

    for line in ["FIND jazz moss", "AGAIN {earlier}", "CAREFUL on\nCAREFUL off"] {
      _ = ann.send(line)
      wait(65s)
      _ = ann.send("STATUS\nLEAVE")
    }

    probe(edit ann, bob, rating)
    _ = ann.send("LEAVE\nAGAIN {bob}")
    wait(65s)
    _ = ann.send("STATUS")
    expect send("bob", "STATUS").starts_with(if is_asking { "OK waiting " } else { "OK idle " })
  })
}

test "Ann can't tell whether Bob is asking for her or idle" {
  rating = each("good", "bad")
  expect while_bob_waits(true, rating) == while_bob_waits(false, rating)
}

// Bob sends these lines, in which ANN stands for her nickname, and Ann then asks for him.
fn asking_after(lines: Str) -> Text {
  heard_by("ann", ann => {
    sign_in(["bob"])
    (you, bob) = chat_with(edit ann, "bob")
    _ = send("bob", lines.replace("ANN", you))
    _ = ann.send("AGAIN {bob}\nSTATUS")
    wait(65s)
    _ = ann.send("STATUS\nAGAIN {bob}\nLEAVE\nSTATUS")
  })
}

test "asking for Bob doesn't tell Ann whether he's connected, busy or has blocked her" {
  secret = each("QUIT", "BLOCK ANN", "BLOCK ANN\nAGAIN ANN", "LEAVE\nFIND jazz moss")
  expect asking_after(secret) == asking_after("LEAVE")
}

// ## Marks

const markers: List<Text> = ["cal", "cyd", "dee", "eve", "fay", "hal"]

// Ann and Bob are regulars. One of them chats with six people, some of whom mark them while the two
// are chatting. One of those then reports them, and Ann tries everything on Bob.
fn after_marks(marked: Str, count: Size, rating: Str) -> Text {
  heard_by("ann", ann => {
    sign_in(markers + ["bob", "kim", "lee", "sam"])
    for name in ["ann", "bob"] {
      for other in ["kim", "lee", "sam"] { get_along(name, other) }
    }

    nicknames = meet_each(marked, markers)
    (_, bob) = chat_with(edit ann, "bob")
    for i in 0..count { expect send(markers[i], "RATE {nicknames[i]} bad") == "OK" }
    _ = ann.send("STATUS\nCAREFUL on")
    expect send(markers[0], "REPORT {nicknames[0]}") == "OK"
    expect ann.send("STATUS").starts_with("OK chatting ")
    _ = ann.send("CAREFUL off")
    for line in ["RATE {bob} {rating}", "BLOCK {bob}", "REPORT {bob}"] {
      _ = ann.send("{line}\nSTATUS\n{line}\nRECENT")
    }

    // Nor does Bob's trust show whether Ann's complaint was a mark.
    ann.lines.add(send("bob", "STATUS"))
  })
}

test "Ann can't tell whether she or her partner is held back, or has a case for marks" {
  (marked, rating) = (each("ann", "bob"), each("good", "bad"))
  expect after_marks(marked, each(3, 6), rating) == after_marks(marked, 0, rating)
}

// ## Who a partner is

type Secret = nothing | name | other_interests | order_of_interests | regular | complained_about

fn after_meeting(secret: Secret) -> Text {
  heard_by("ann", ann => {
    sign_in(["bob", "cyd", "dee", "eve", "hal"])
    match secret {
      :regular => for other in ["cyd", "dee", "eve"] { get_along("bob", other) }
      :complained_about => complain("cyd", "bob")
      else => {}
    }

    interests = match secret {
      :other_interests => "jazz moss rowing"
      :order_of_interests => "moss jazz"
      else => "jazz moss"
    }

    (_, partner) = chat_with(edit ann, if secret is :name { "hal" } else { "bob" }, interests)
    probe(edit ann, partner, "good")
  })
}

test "Ann can't tell who her partner is, what their record is or what else they listed" {
  expect after_meeting(each(Secret.all[1..])) == after_meeting(:nothing)
}

fn after_two_chats(second_partner: Str, verb: Str) -> Text {
  heard_by("ann", ann => {
    sign_in(["bob", "cyd"])
    var nicknames = List<Text>()
    for partner in ["bob", second_partner] {
      nicknames.push(chat_with(edit ann, partner).1)
      _ = ann.send("LEAVE")
    }

    _ = ann.send("{verb} {nicknames[0]}")
    probe(edit ann, nicknames[1], "good")
  })
}

test "Ann can't tell whether two chats that have ended were with the same person" {
  verb = each("BLOCK", "REPORT")
  expect after_two_chats("bob", verb) == after_two_chats("cyd", verb)
}

fn shown_to_moderator(accused: Str, complainers: [Str]) -> Text {
  heard_by("mod", moderator => {
    sign_in([accused])
    sign_in(complainers)
    _ = get_reported_by(accused, complainers, ["reason 0", "reason 1", "reason 2"])
    expect moderator.send("CASES\nCASE 1\nSUSPEND 1\nCASES\nCLEAR 1").contains("complaints=3")
  })
}

test "a moderator can't tell whom a case is about, or who complained" {
  expect shown_to_moderator("ann", ["bob", "cyd", "dee"])
    == shown_to_moderator("hal", ["gus", "fay", "ann"])
}
