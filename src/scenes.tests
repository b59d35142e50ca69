// Helpers for tests that run the real main on a simulated network, disk and clock. Each person has
// a connection that goes by their name.
import server/scenarios {
  close, kill, power_loss, send_sigterm, start, wait, write_bytes, write_file,
}
import ./main

const students: List<Text> = [
  "ann", "bob", "cyd", "dee", "eve", "fay", "gus", "hal", "cal", "ivy", "kim", "lee", "pat", "rae",
  "sam",
]

pub const settings = ["--listen", "127.0.0.1:8090", "--roster", "roster"]

pub fn token(name: Str) -> Text { "a-long-token-of-{name}" }

fn roster(promoted: [Str]) -> Text {
  lines = students.map(name => "{name} {if promoted.has(name) { 1 } else { 0 }} {token(name)}\n")
  lines.join("") + "mod 1 {token("mod")}\nmia 1 {token("mia")}\n"
}

pub fn with_server(scene: fn()) {
  scenarios.run(main.main, settings: settings, files: [("roster", roster([]))], scene)
}

// The last build before marks wrote these. In them, Ann, Cyd, Dee, Eve, Gus, Hal, Ivy and one other
// have each blocked Pat, and Ann, Cyd and Dee have reported Bob.
const data_before_marks = embed "before_marks/"

pub fn with_data_before_marks(scene: fn()) {
  scenarios.run(main.main, autostart: false, settings: settings, () => {
    write_file("roster", roster([]))
    for (name, contents) in data_before_marks { write_file("data/{name}", contents) }
    start([])
    scene()
  })
}

// Makes moderators of these students, and restarts the server. Nobody is signed in afterwards.
pub fn promote(names: [Str]) {
  write_file("roster", roster(names))
  send_sigterm()
  start([])
  for name in students + ["mod"] {
    _ = receive(name)  // Only a connection that has been used can be closed.
    close(name)
  }
}

// Sends a line, and returns what arrives within a second, without its last line break.
pub fn send(connection: Str, line: [u8]) -> Text {
  write_bytes(connection, concat([line, "\n"]), 1s).bytes().utf8_lossy().trim_end()
}

pub fn sign_in(names: [Str]) {
  for name in names { expect send(name, "HELLO {token(name)}").starts_with("OK ") }
}

pub fn receive(connection: Str) -> Text {
  write_bytes(connection, "", 1s).bytes().utf8_lossy().trim_end()
}

pub data Pairing { partner: Text, you: Text }

// Finds a PAIRED event among the lines.
pub fn pairing(text: Str) -> Pairing? {
  lines = text.lines()
  words = (try lines.first_where(line => line.starts_with("* PAIRED "))).words().list()
  Pairing { partner: words[2], you: words[3].trim_prefix("you=") }
}

// Has two callers find each other, and returns their nicknames.
pub fn pair(a: Str, b: Str) -> (Text, Text) {
  expect send(a, "FIND {a}-{b}") == "OK"
  expect send(b, "FIND {a}-{b}").starts_with("OK")
  found = pairing(receive(a)) else panic("{a} and {b} weren't paired")
  (found.you, found.partner)
}

// Has two callers chat and part, and returns their nicknames.
pub fn meet(a: Str, b: Str) -> (Text, Text) {
  (a_nickname, b_nickname) = pair(a, b)
  expect send(a, "LEAVE") == "OK\n* ENDED {b_nickname}"
  expect receive(b) == "* ENDED {a_nickname}"
  (a_nickname, b_nickname)
}

// Has two recent partners wait until they're paired again, and returns their new nicknames.
pub fn pair_again(a: Str, b: Str) -> (Text, Text) {
  for name in [a, b] { expect send(name, "FIND jazz") == "OK" }
  wait(62s)
  found = pairing(receive(a)) else panic("{a} and {b} weren't paired again")
  expect pairing(receive(b)) == Pairing { partner: found.you, you: found.partner }
  (found.you, found.partner)
}

// Returns the nicknames that RECENT lists for this caller, with the newest first.
pub fn recent(name: Str) -> List<Text> { nicknames_in(send(name, "RECENT")) }

pub fn nicknames_in(reply: Str) -> List<Text> {
  words = reply.words().map(word => Text(word))
  expect words.first() == "OK"
  copy words[1..]
}

pub type Ending = quits | hangs_up | is_replaced

// Ends this student's connection. If it's replaced, the new one is called "laptop".
pub fn end_call(name: Str, ending: Ending) {
  match ending {
    :quits => expect send(name, "QUIT") == "BYE quit"
    :hangs_up => close(name)
    :is_replaced => expect send("laptop", "HELLO {token(name)}") == "OK student"
  }
}

// A kill leaves on the disk what wasn't yet synced, and a power loss doesn't.
pub type Crash = power_loss | kill

// Crashes the server, starts it again, and gives these people new connections to it.
pub fn crash_and_sign_in(names: [Str], crash: Crash = :power_loss) {
  match crash {
    :power_loss => power_loss()
    :kill => kill()
  }

  start([])
  for name in names { close(name) }
  sign_in(names)
}

// Has two callers wait for each other until they'd settle for anyone, and then leave.
pub fn are_kept_apart(a: Str, b: Str) -> Bool {
  for name in [a, b] { expect send(name, "FIND jazz").starts_with("OK") }
  wait(65s)
  heard = send(a, "LEAVE")
  expect send(b, "LEAVE").lines().has("OK")
  heard == "OK"
}

// Has two callers chat, part, and rate each other well.
pub fn get_along(a: Str, b: Str) {
  (a_nickname, b_nickname) = meet(a, b)
  expect send(a, "RATE {b_nickname} good") == "OK"
  expect send(b, "RATE {a_nickname} good") == "OK"
}

// Has each of the others chat with this caller and part, and returns what each knows them as.
pub fn meet_each(name: Str, others: [Str]) -> List<Text> {
  others.map(other => meet(name, other).0)
}

// Has each of the others chat with this caller, part, and block them.
pub fn get_blocked_by(name: Str, others: [Str]) {
  for other in others { expect send(other, "BLOCK {meet(name, other).0}") == "OK" }
}

// Has each complainer report their nickname in turn, with their reason if the list has one.
pub fn report_in_turn(complainers: [Str], nicknames: [Text], reasons: [Str] = []) {
  for i, name in complainers {
    reason = if i < reasons.size { " {reasons[i]}" } else { "" }
    expect send(name, "REPORT {nicknames[i]}{reason}") == "OK"
  }
}

// Has each of the others chat with this caller, and only then report them, since two complaints
// would keep the third chat from starting. Returns what each knows the caller as.
pub fn get_reported_by(name: Str, others: [Str], reasons: [Str] = []) -> List<Text> {
  nicknames = meet_each(name, others)
  report_in_turn(others, nicknames, reasons)
  nicknames
}

// Signs in Pat, Ann, Bob, Cal and the moderator. The three report Pat, which opens case 1.
pub fn open_case_about_pat(reasons: [Str] = []) -> List<Text> {
  sign_in(["pat", "ann", "bob", "cal", "mod"])
  nicknames = get_reported_by("pat", ["ann", "bob", "cal"], reasons)
  expect receive("mod") == "* CASE 1"
  nicknames
}

// Has a moderator read case 1 and clear it.
pub fn read_and_clear(moderator: Str) {
  expect send(moderator, "CASE 1\nCLEAR 1").ends_with("\nOK")
}

// Signs these students in, and makes each a regular at trust 75. Their good chats are with Kim, Lee
// and Sam, who play no other part.
pub fn sign_in_regulars(names: [Str]) {
  friends = ["kim", "lee", "sam"]
  sign_in(names)
  sign_in(friends)
  for name in names {
    for friend in friends { get_along(name, friend) }
  }
}

pub fn trust_of(name: Str) -> Int {
  send(name, "STATUS").words().list()[2].trim_prefix("trust=").to_int() else panic("no trust")
}

// Has two callers chat and part, and then the first complain about the second.
pub fn complain(complainer: Str, accused: Str) {
  (_, nickname) = meet(complainer, accused)
  expect send(complainer, "REPORT {nickname} was rude") == "OK"
}
