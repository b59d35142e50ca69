// BLOCK, which keeps two students apart for good.
import ./chats
import ./feedback_rules { blocked_only, turned_away }
import ./marks
import ./nicknames { Nickname }
import ./roster { Name }
import ./state { forgets_nothing, keeps_invariants, keeps_record_rules, State }

// The partner isn't told, apart from seeing the chat end.
pub fn block(edit state: State, name: Name, nickname: Nickname) {
  claim keeps_invariants(old state, state)
  claim forgets_nothing(old state, state)
  claim if (old state).history(name).chat_with(nickname) is some(chat) {
    succeeds and state.has_blocked(name, chat.partner)
  }

  claim blocked_only(old state, state, name, (old state).partner_called(name, nickname))
  claim turned_away(old state, state, name, (old state).partner_called(name, nickname))
  claim keeps_record_rules(old state, state) and identical(state.waiting, old state.waiting)
  claim every other: Name {
    state.record(other).differs_only_in_marks((old state).record(other))
  }

  // A chat with anyone else goes on.
  claim if (old state).chats.row(name)?.partner != (old state).partner_called(name, nickname) {
    identical(state.chats, old state.chats)
  }

  blocked = state.look_up_partner(name, nickname)
  keep_apart(edit state, name, blocked)
  marks.turn_away(edit state, name, blocked)
}

// Saves the block, and ends any chat between the two.
pub fn keep_apart(edit state: State, name: Name, blocked: Name) {
  claim keeps_invariants(old state, state)
  claim blocked_only(old state, state, name, blocked)

  state.add_block(name, blocked)
  if state.chats.get(name)?.partner == blocked { chats.end(edit state, name) }
}

// Whether a BLOCK would change anything.
pub fn is_new_block(state: State, name: Name, nickname: Nickname) -> Bool {
  partner = state.history(name).chat_with(nickname)?.partner else return false
  not state.has_blocked(name, partner) or not state.tie(name, partner).has_turned_away
}
