// Parses a line into a command. README.md lists them.
import ./rejection { Rejection }

pub type Command = status | quit

// Returns the token in a connection's first line.
pub fn parse_hello(line: [u8]) -> Text? {
  (verb, token) = split_word(try line.utf8())
  if verb.upper_ascii() == "HELLO" and not token.is_empty() { token } else { none }
}

pub fn parse_command(line: [u8]) -> Command {
  (verb, rest) = split_word(line.utf8() else fail Rejection.unknown)
  match (verb.upper_ascii()[..], rest.words().list()[..]) {
    ("STATUS", []) => :status
    ("QUIT", []) => :quit
    else => fail Rejection.unknown
  }
}

// Returns the first word, and all that follows it.
fn split_word(text: Str) -> (Str, Str) {
  (word, rest) = text.trim().cut(' ')
  (word, (rest else "").trim())
}
