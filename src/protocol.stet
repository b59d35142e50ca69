// Parses a line into a command. README.md lists them.
import ./events { Message }
import ./history { Rating }
import ./interests { Interests }
import ./nicknames { Nickname }
import ./rejection { Rejection }

pub type Request = command(Command) | quit

pub type Command =
  | find(Interests)
  | say(Message)
  | leave
  | rate(Nickname, Rating)
  | block(Nickname)
  | report(Nickname, reason: Message?)
  | recent
  | status

// Returns the token in a connection's first line.
pub fn parse_hello(line: [u8]) -> Text? {
  (verb, token) = split_word(try line.utf8())
  if verb.upper_ascii() == "HELLO" and not token.is_empty() { token } else { none }
}

pub fn parse_request(line: [u8]) -> Request {
  (verb, rest) = split_word(line.utf8() else fail Rejection.bad_text)
  match (verb.upper_ascii()[..], rest.words().list()[..]) {
    ("FIND", _) => :command(:find(interests.parse(rest) else fail Rejection.bad_interests))
    ("SAY", _) => :command(:say(parse_message(rest)))
    ("LEAVE", []) => :command(:leave)
    ("RATE", [partner, rating]) => :command(:rate(Nickname(partner), parse_rating(rating)))
    ("BLOCK", [partner]) => :command(:block(Nickname(partner)))
    ("REPORT", [partner]) => :command(:report(Nickname(partner), none))
    ("REPORT", [partner, ..]) =>
      :command(:report(Nickname(partner), parse_message(split_word(rest).1)))
    ("RECENT", []) => :command(:recent)
    ("STATUS", []) => :command(:status)
    ("QUIT", []) => :quit
    else => fail Rejection.unknown
  }
}

fn parse_rating(word: Str) -> Rating {
  Rating.from_name(word.lower_ascii()) else fail Rejection.unknown
}

fn parse_message(text: Str) -> Message { Message.of(text) else fail Rejection.bad_text }

// Returns the first word, and all that follows it.
fn split_word(text: Str) -> (Str, Str) {
  (word, rest) = text.trim().cut(' ')
  (word, (rest else "").trim())
}
