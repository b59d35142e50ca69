// The chats that a student has had lately. They're saved, so that a partner can be named by their
// nickname after either side has hung up.
import server/store
import ./nicknames { Nickname }
import ./roster { Name }

const max_meetings = 20
const recent_partner_count = 5

// One side of a chat. The partner has one that mirrors it.
pub data Chat { nickname: Nickname, partner: Name, partner_nickname: Nickname }

// The newest comes first.
pub type History { meetings: List<Meeting> = [] }

data Meeting { chat: Chat }

pub History is store.Row

pub fn History.new() -> History { History {} }

pub fn History.add(edit self, chat: Chat) {
  @meetings.insert(0, Meeting { chat })
  @meetings.truncate(max_meetings)
}

pub fn History.chat_with(self, nickname: Nickname) -> Chat? {
  @meetings.first_where(meeting => meeting.chat.partner_nickname == nickname)?.chat
}

pub fn History.recent_partners(self) -> List<Name> {
  @meetings.first_items(recent_partner_count).map(meeting => meeting.chat.partner)
}

pub fn History.partner_nicknames(self) -> List<Nickname> {
  @meetings.map(meeting => meeting.chat.partner_nickname)
}

// Returns both sides' nicknames. A new chat uses none of them, so each names just one chat here.
pub fn History.nicknames(self) -> List<Nickname> {
  @partner_nicknames() + @meetings.map(meeting => meeting.chat.nickname)
}
