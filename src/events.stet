// What the relay tells a student without being asked.
import ./interests { Interest }
import ./nicknames { Nickname }

const max_message_size = 1_000

// With a line break or a terminal's escape code, a message could pass for one from the relay.
pub type Message = Text
  where 1 <= it.size <= max_message_size and it.chars.all(c => not c.is_unsafe_to_print())

// Makes a message of any bytes, with a space for each character that a message can't have and each
// byte that isn't UTF-8. It's trimmed and cut to fit, and is none if that leaves nothing.
pub fn tidy_message(bytes: [u8]) -> Message? {
  claim never panics

  var text = "", at = 0
  while at < bytes.size {
    (char, size) = bytes.decode_char(at) else (' ', 1)
    text.push_char(if char.is_unsafe_to_print() { ' ' } else { char })
    at += size
  }

  Message.of(text.trim_start().first_bytes(max_message_size).trim_end())
}

pub type Event =
  | paired(partner: Nickname, you: Nickname, shared: List<Interest>)
  | said(partner: Nickname, message: Message)
  | ended(partner: Nickname)
  | suspended

pub fn Event.line(self) -> Text {
  match self {
    :paired(partner, you, shared) => "* PAIRED {partner} you={you} shared={shared.join(",")}\n"
    :said(partner, message) => "* FROM {partner} {message}\n"
    :ended(partner) => "* ENDED {partner}\n"
    :suspended => "* SUSPENDED\n"
  }
}
