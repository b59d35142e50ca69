// What the relay tells a student without being asked.
import ./interests { Interest }
import ./nicknames { Nickname }

const max_message_size = 1_000

// With a line break or a terminal's escape code, a message could pass for one from the relay.
pub type Message = Text
  where 1 <= it.size <= max_message_size and it.chars.all(c => not c.is_unsafe_to_print())

pub type Event =
  | paired(partner: Nickname, you: Nickname, shared: List<Interest>)
  | said(partner: Nickname, message: Message)
  | ended(partner: Nickname)
  | suspended

pub fn Event.line(self) -> Text {
  match self {
    :paired(partner, you, shared) => "* PAIRED {partner} you={you} shared={shared.join(",")}\n"
    :said(partner, message) => "* FROM {partner} {message}\n"
    :ended(partner) => "* ENDED {partner}\n"
    :suspended => "* SUSPENDED\n"
  }
}
