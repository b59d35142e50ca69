// The chats that a student has had lately. They're saved, so that a partner can be named by their
// nickname after either side has hung up.
import server/store
import ./nicknames { Nickname }
import ./rejection { Rejection }
import ./roster { Name }

const max_meetings = 20
const recent_partner_count = 5

// One side of a chat. The partner has one that mirrors it.
pub data Chat { nickname: Nickname, partner: Name, partner_nickname: Nickname }

// Returns the partner's side, given whose side this is.
pub fn Chat.mirror(self, name: Name) -> Chat {
  Chat { nickname: @partner_nickname, partner: name, partner_nickname: @nickname }
}

// The newest comes first.
pub type History { meetings: List<Meeting> = [] }

pub type Rating = good | bad

data Meeting { chat: Chat, rating: Rating? = none }

pub History is store.Row

pub fn History.new() -> History { History {} }

pub fn History.add(edit self, chat: Chat) {
  claim @chat_with(chat.partner_nickname) == chat

  // An earlier chat may drop off the list, but its nickname never comes to mean another chat.
  claim every nickname: Nickname {
    if nickname != chat.partner_nickname and @chat_with(nickname) is some(found) {
      (old self).chat_with(nickname) == found
    }
  }

  @meetings.insert(0, Meeting { chat })
  @meetings.truncate(max_meetings)
}

pub fn History.chat_with(self, nickname: Nickname) -> Chat? {
  @meetings.first_where(meeting => meeting.chat.partner_nickname == nickname)?.chat
}

// Returns none if the nickname isn't listed.
pub spec fn History.is_rated(self, nickname: Nickname) -> Bool? {
  meeting = try @meetings.first_where(each => each.chat.partner_nickname == nickname)
  meeting.rating is not none
}

pub fn History.has_chat(self, is_wanted: fn(Chat) -> Bool) -> Bool {
  @meetings.any(meeting => is_wanted(meeting.chat))
}

// This takes the whole chat, since one that has dropped off the list frees its nicknames for
// others.
pub fn History.rated_well(self, chat: Chat) -> Bool {
  @meetings.any(meeting => meeting.chat == chat and meeting.rating == :good)
}

// Returns the chat that was rated.
pub fn History.rate(edit self, nickname: Nickname, rating: Rating) -> Chat {
  claim if succeeds { (old self).chat_with(nickname) == result }
  claim every other: Nickname { @chat_with(other) == (old self).chat_with(other) }
  claim if succeeds and rating is :good { @rated_well(result) }

  edit meeting = @meetings.first_where(each => each.chat.partner_nickname == nickname)
    else fail Rejection.no_partner
  if meeting.rating is not none { fail Rejection.rated }
  meeting.rating = rating
  meeting.chat
}

pub fn History.recent_partners(self) -> List<Name> {
  @meetings.first_items(recent_partner_count).map(meeting => meeting.chat.partner)
}

pub fn History.partner_nicknames(self) -> List<Nickname> {
  @meetings.map(meeting => meeting.chat.partner_nickname)
}

// Returns both sides' nicknames. A new chat uses none of them, so each names just one chat here.
pub fn History.nicknames(self) -> List<Nickname> {
  claim every nickname: Nickname { @chat_with(nickname) is none or result.has(nickname) }

  @partner_nicknames() + @meetings.map(meeting => meeting.chat.nickname)
}
