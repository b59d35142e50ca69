// What a student can do about a partner. They name the partner by a nickname from their own
// history, so a command can't land on whoever they were paired with next.
import ./chats
import ./nicknames { Nickname }
import ./rejection { Rejection }
import ./roster { Name }
import ./state { State }

// The partner isn't told, apart from seeing the chat end.
pub fn block(edit state: State, name: Name, nickname: Nickname) {
  claim if (old state).history(name).chat_with(nickname) is some(chat) {
    succeeds and state.has_blocked(name, chat.partner)
  }

  chat = state.history(name).chat_with(nickname) else fail Rejection.no_partner
  state.add_block(name, chat.partner)
  chats.end_if_forbidden(edit state, name)
}
