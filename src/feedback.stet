// What a student can do about a partner. They name the partner by a nickname from their own
// history, so a command can't land on whoever they were paired with next.
import ./chats
import ./history { Rating }
import ./nicknames { Nickname }
import ./rejection { Rejection }
import ./roster { Name }
import ./state { State, Tie }

// The partner isn't told, apart from seeing the chat end.
pub fn block(edit state: State, name: Name, nickname: Nickname) {
  claim if (old state).history(name).chat_with(nickname) is some(chat) {
    succeeds and state.has_blocked(name, chat.partner)
  }

  chat = state.history(name).chat_with(nickname) else fail Rejection.no_partner
  state.add_block(name, chat.partner)
  chats.end_if_forbidden(edit state, name)
}

// A chat that both rate well earns each of them trust, unless one has blocked the other.
pub fn rate(edit state: State, name: Name, nickname: Nickname, rating: Rating) {
  var past = state.history(name)
  chat = past.rate(nickname, rating)
  state.histories.put(name, past)

  both_liked_it = rating is :good and state.history(chat.partner).rating_of(chat.nickname) == :good
  if both_liked_it and not state.is_blocked_either_way(name, chat.partner) {
    earn_trust(edit state, name, chat.partner)
    earn_trust(edit state, chat.partner, name)
  }
}

// Each partner counts once, or two friends could raise each other's trust as far as they liked.
fn earn_trust(edit state: State, name: Name, partner: Name) {
  tie = state.tie(name, partner)
  if tie.has_earned_trust { return }
  state.ties.put((name, partner), Tie { ..tie, has_earned_trust: true })

  var record = state.record(name)
  record.add_good_chat()
  state.records.put(name, record)
}
