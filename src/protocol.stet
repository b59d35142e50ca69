// Parses a line into a command. README.md lists them.
import ./events { Message }
import ./history { Rating }
import ./interests { Interests }
import ./nicknames { Nickname }
import ./rejection { Rejection }
import ./state { CaseNumber }

pub type Command =
  | find(Interests)
  | again(Nickname)
  | say(Message)
  | leave
  | rate(Nickname, Rating)
  | block(Nickname)
  | report(Nickname, reason: Message?)
  | careful(Bool)
  | recent
  | status

pub type ModeratorCommand = cases | case(CaseNumber) | suspend(CaseNumber) | clear(CaseNumber)

// Returns the token in a connection's first line.
pub fn parse_hello(line: [u8]) -> Text? {
  (verb, token) = split_word(try line.utf8())
  if verb.upper_ascii() == "HELLO" and not token.is_empty() { token } else { none }
}

pub fn is_quit(line: [u8]) -> Bool { line.trim().equals_no_case_ascii("QUIT") }

pub fn parse_command(line: [u8]) -> Command {
  // This comes first, since a reason needn't be UTF-8.
  (start, arguments) = line.trim().cut(' ')
  if start.equals_no_case_ascii("REPORT") { return parse_report((arguments else []).trim()) }

  (verb, rest) = split_word(line.utf8() else fail Rejection.bad_text)
  match (verb.upper_ascii()[..], rest.words().list()[..]) {
    ("FIND", _) => :find(interests.parse(rest) else fail Rejection.bad_interests)
    ("AGAIN", [partner]) => :again(Nickname(partner))
    ("SAY", _) => :say(parse_message(rest))
    ("LEAVE", []) => :leave
    ("RATE", [partner, rating]) => :rate(Nickname(partner), parse_rating(rating))
    ("BLOCK", [partner]) => :block(Nickname(partner))
    ("CAREFUL", [setting]) => :careful(parse_on_or_off(setting))
    ("RECENT", []) => :recent
    ("STATUS", []) => :status
    else => fail Rejection.unknown
  }
}

fn parse_report(arguments: [u8]) -> Command {
  partner = arguments.words().first() else fail Rejection.unknown
  nickname = Nickname(partner.utf8() else fail Rejection.bad_text)
  :report(nickname, events.tidy_message(arguments[partner.size..]))
}

pub fn parse_moderator_command(line: [u8]) -> ModeratorCommand {
  match (line.utf8() else fail Rejection.bad_text).upper_ascii().words().list()[..] {
    ["CASES"] => :cases
    ["CASE", number] => :case(parse_case_number(number))
    ["SUSPEND", number] => :suspend(parse_case_number(number))
    ["CLEAR", number] => :clear(parse_case_number(number))
    else => fail Rejection.unknown
  }
}

fn parse_case_number(word: Str) -> CaseNumber { word.parse_digits(10) else fail Rejection.no_case }

fn parse_rating(word: Str) -> Rating {
  Rating.from_name(word.lower_ascii()) else fail Rejection.unknown
}

fn parse_on_or_off(word: Str) -> Bool {
  match word.lower_ascii()[..] {
    "on" => true
    "off" => false
    else => fail Rejection.unknown
  }
}

fn parse_message(text: Str) -> Message { Message.of(text) else fail Rejection.bad_text }

// Returns the first word, and all that follows it.
fn split_word(text: Str) -> (Str, Str) {
  (word, rest) = text.trim().cut(' ')
  (word, (rest else "").trim())
}

spec fn is_word(text: Str) -> Bool {
  text.size > 0 and every byte in text.bytes { '!' <= byte <= '~' }
}

pub proof fn block_is_understood(line: Str, nickname: Str) {
  require is_word(nickname) and line.bytes == "BLOCK ".bytes + nickname.bytes
  claim parse_command(line) == :block(Nickname(nickname))
}

pub proof fn report_is_understood(line: Str, nickname: Str) {
  require is_word(nickname) and line.bytes == "REPORT ".bytes + nickname.bytes
  claim parse_command(line) == :report(Nickname(nickname), none)
}

// No bytes that follow the nickname can get a complaint refused, or point it at someone else.
pub proof fn any_reason_is_understood(line: [u8], nickname: Str, reason: [u8]) {
  require is_word(nickname) and line == "REPORT ".bytes + nickname.bytes + [' '] + reason
  claim parse_command(line) is :report(named, _) and named == Nickname(nickname)
}
