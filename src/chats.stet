// A chat between two callers. Messages are passed on, and never saved.
import ./events { Message }
import ./interests { Interest }
import ./nicknames
import ./rejection { Rejection }
import ./roster { Name }
import ./state { Chat, State }

// A caller who is further behind than this gets no more messages until they catch up.
const max_unsent_events = 64

pub fn begin(edit state: State, a: Name, b: Name, shared: [Interest]) {
  a_nickname = nicknames.fresh([])
  b_nickname = nicknames.fresh([a_nickname])
  seat(
    edit state,
    a,
    Chat { partner: b, partner_nickname: b_nickname, nickname: a_nickname },
    shared,
  )
  seat(
    edit state,
    b,
    Chat { partner: a, partner_nickname: a_nickname, nickname: b_nickname },
    shared,
  )
}

fn seat(edit state: State, name: Name, chat: Chat, shared: [Interest]) {
  state.waiting.remove(name)
  state.chats.insert(name, chat)
  state.tell(name, :paired(chat.partner_nickname, chat.nickname, copy shared))
}

pub fn say(edit state: State, name: Name, message: Message) {
  chat = state.chats.get(name) else fail Rejection.no_chat
  if state.unsent_count(chat.partner) >= max_unsent_events { fail Rejection.behind }
  state.tell(chat.partner, :said(chat.nickname, message))
}

// Ends the caller's chat, if they're in one. Neither side is told why.
pub fn end(edit state: State, name: Name) {
  chat = state.chats.get(name) else return
  state.chats.remove(name)
  state.chats.remove(chat.partner)
  state.tell(name, :ended(chat.partner_nickname))
  state.tell(chat.partner, :ended(chat.nickname))
}
