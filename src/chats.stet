// A chat between two callers. Messages are passed on, and never saved.
import ./events { Message }
import ./history { Chat }
import ./interests { Interest }
import ./nicknames { Nickname }
import ./rejection { Rejection }
import ./roster { Name }
import ./state { State, Tie }

// A caller who is further behind than this gets no more messages until they catch up.
const max_unsent_events = 64

pub fn begin(edit state: State, a: Name, b: Name, shared: [Interest]) {
  proved require state.is_allowed_pair(a, b)
  proved require state.heeds_request(a, b) and state.heeds_request(b, a)
  claim if (old state).has_safe_chats() { state.has_safe_chats() }

  // Each side is told two nicknames that were drawn at random, by a function that's given no name.
  claim before State.tell(_, _, event) {
    event is :paired(partner, you, _)
      and nicknames.fresh returned partner
      and nicknames.fresh returned you
  }

  // A nickname that someone has on their list doesn't come to mean anyone else.
  claim every name: Name, nickname: Nickname {
    if (old state).partner_called(name, nickname) is some(was) {
      (state.partner_called(name, nickname) else was) == was
    }
  }

  taken = state.history(a).nicknames() + state.history(b).nicknames()
  a_nickname = nicknames.fresh(taken)
  b_nickname = nicknames.fresh(taken + [a_nickname])
  a_side = Chat { nickname: a_nickname, partner: b, partner_nickname: b_nickname }
  b_side = Chat { nickname: b_nickname, partner: a, partner_nickname: a_nickname }
  state.chats.insert(a, a_side)
  state.chats.insert(b, b_side)
  introduce(edit state, a, a_side, shared)
  introduce(edit state, b, b_side, shared)
}

fn introduce(edit state: State, name: Name, chat: Chat, shared: [Interest]) {
  var past = state.history(name)
  past.add(chat)
  state.histories.put(name, past)
  if not state.ties.has((name, chat.partner)) { state.ties.insert((name, chat.partner), Tie {}) }

  state.waiting.remove(name)
  state.tell(name, :paired(chat.partner_nickname, chat.nickname, copy shared))
}

pub fn say(edit state: State, name: Name, message: Message) {
  chat = state.chats.get(name) else fail Rejection.no_chat
  if state.unsent_count(chat.partner) >= max_unsent_events { fail Rejection.behind }
  state.tell(chat.partner, :said(chat.nickname, message))
}

// Ends the caller's chat, if they're in one. Neither side is told why.
pub fn end(edit state: State, name: Name) {
  chat = state.chats.get(name) else return
  state.chats.remove(name)
  state.chats.remove(chat.partner)
  state.tell(name, :ended(chat.partner_nickname))
  state.tell(chat.partner, :ended(chat.nickname))
}

// Call this after the caller has lost trust.
pub fn end_if_forbidden(edit state: State, name: Name) {
  // Marks have no say in it.
  claim if (old state).chats.row(name) is some(chat) {
    state.chats.has(name) == (old state).is_allowed_apart_from_marks(name, chat.partner)
  }

  if state.chats.get(name) is some(chat) and not state.may_go_on_chatting(name, chat.partner) {
    end(edit state, name)
  }
}
