// What a student can do about a partner. They name the partner by a nickname from their own
// history, so a command can't land on whoever they were paired with next.
import ./chats
import ./events { Message }
import ./history { Rating }
import ./lobby
import ./nicknames { Nickname }
import ./rejection { Rejection }
import ./roster { Name }
import ./state { earns_good_chats, State, Tie, trust_adds_up }
import ./trust { Weight }

fn partner_called(state: State, name: Name, nickname: Nickname) -> Name {
  state.history(name).chat_with(nickname)?.partner else fail Rejection.no_partner
}

// The partner isn't told, apart from seeing the chat end.
pub fn block(edit state: State, name: Name, nickname: Nickname) {
  claim if (old state).history(name).chat_with(nickname) is some(chat) {
    succeeds and state.has_blocked(name, chat.partner)
  }

  state.add_block(name, partner_called(state, name, nickname))
  chats.end_if_forbidden(edit state, name)
}

// A chat that both rate well earns each of them trust, unless one has blocked the other.
pub fn rate(edit state: State, name: Name, nickname: Nickname, rating: Rating) {
  claim if (old state).has_safe_chats() { state.has_safe_chats() }
  claim every other: Name { earns_good_chats(old state, state, other) }
  claim every other: Name {
    trust_adds_up((old state).record(other), state.record(other))
  }

  var past = state.history(name)
  chat = past.rate(nickname, rating)
  both_liked_it = rating is :good and state.history(chat.partner).rated_well(chat.mirror(name))
  state.histories.put(name, past)
  if both_liked_it and not state.is_blocked_either_way(name, chat.partner) {
    earn_trust(edit state, name, chat.partner)
    earn_trust(edit state, chat.partner, name)
    lobby.search(edit state, name)
    lobby.search(edit state, chat.partner)
  }
}

// Each partner counts once, or two friends could raise each other's trust as far as they liked.
fn earn_trust(edit state: State, name: Name, partner: Name) {
  claim if (old state).has_safe_chats() { state.has_safe_chats() }
  claim state.records.differs_only_at(old state.records, name)
  claim trust_adds_up((old state).record(name), state.record(name))

  tie = state.tie(name, partner)
  if tie.has_earned_trust { return }
  state.ties.put((name, partner), Tie { ..tie, has_earned_trust: true })

  var record = state.record(name)
  record.add_good_chat()
  state.records.put(name, record)
}

// A complaint also blocks the partner. Nobody can complain twice about the same person, and a
// second try gets the same reply as the first, so that it doesn't link two nicknames.
pub fn report(edit state: State, name: Name, nickname: Nickname, reason: Message?) {
  claim if (old state).has_safe_chats() { state.has_safe_chats() }
  claim every other: Name {
    state.record(other).good_chats == (old state).record(other).good_chats
  }

  claim every other: Name {
    trust_adds_up((old state).record(other), state.record(other))
  }

  accused = partner_called(state, name, nickname)
  block(edit state, name, nickname)
  tie = state.tie(name, accused)
  if tie.has_complained { return }

  ties = state.ties.all().under(name).to_list()
  accused_before = ties.filter(((_, each)) => each.has_complained).map(((key, _)) => key.1)
  weight = trust.complaint_weight(state.record(name), ties.size, accused_before.size)
  state.ties.put((name, accused), Tie { ..tie, has_complained: true })
  file_complaint(edit state, name, accused, weight, reason)

  // Otherwise the first people that someone complains about would pay in full, however many follow.
  for earlier in accused_before {
    invariant every other: Name {
      trust_adds_up((old state).record(other), state.record(other))
    }

    discount_complaint(edit state, name, earlier, weight)
  }
}

fn file_complaint(edit state: State, name: Name, accused: Name, weight: Weight, reason: Message?) {
  claim if (old state).has_safe_chats() { state.has_safe_chats() }
  claim state.records.differs_only_at(old state.records, accused)
  claim state.record(accused).good_chats == (old state).record(accused).good_chats
  claim trust_adds_up((old state).record(accused), state.record(accused))

  var record = state.record(accused)
  had_case = record.status is not :active
  record.add_complaint(name, weight, reason)
  if record.status is :under_review and not had_case { state.open_case(accused) }
  state.records.put(accused, record)
  chats.end_if_forbidden(edit state, accused)
  lobby.search(edit state, accused)
}

fn discount_complaint(edit state: State, name: Name, accused: Name, weight: Weight) {
  claim if (old state).has_safe_chats() { state.has_safe_chats() }
  claim state.records.differs_only_at(old state.records, accused)
  claim state.record(accused).good_chats == (old state).record(accused).good_chats
  claim trust_adds_up((old state).record(accused), state.record(accused))

  var record = state.record(accused)
  record.discount_complaint(name, weight)
  state.records.put(accused, record)
  lobby.search(edit state, accused)
}
