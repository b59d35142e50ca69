// RATE, and the trust that a good chat earns.
import ./feedback_rules { turned_away }
import ./history { Rating }
import ./lobby
import ./marks
import ./nicknames { Nickname }
import ./roster { Name }
import ./state {
  forgets_nothing, keeps_complaints, keeps_invariants, keeps_record_rules, marks_add_up, State, Tie,
  trust_adds_up,
}

// A chat that both rate well earns each of them trust and takes off a mark, unless one has blocked
// the other. A bad rating turns the partner away.
pub fn rate(edit state: State, name: Name, nickname: Nickname, rating: Rating) {
  claim keeps_invariants(old state, state)
  claim forgets_nothing(old state, state)
  claim state.drops_nobody_from(old state) and state.starts_no_wait_since(old state)
  claim keeps_record_rules(old state, state)
  claim every other: Name {
    (was, now) = ((old state).record(other), state.record(other))
    now.is_no_worse_apart_from_marks(was) and now.differs_only_by(name, was)
  }

  claim if succeeds {
    partner = if rating is :bad { (old state).partner_called(name, nickname) } else { none }
    turned_away(old state, state, name, partner)
  }

  var past = state.history(name)
  chat = past.rate(nickname, rating)
  both_liked_it = rating is :good and state.history(chat.partner).rated_well(chat.mirror(name))
  state.histories.put(name, past)
  if rating is :bad { return marks.turn_away(edit state, name, chat.partner) }
  if both_liked_it and not state.is_blocked_either_way(name, chat.partner) {
    earn_trust(edit state, name, chat.partner)
    earn_trust(edit state, chat.partner, name)

    // The searches change no record, so the rules for records are easiest to prove before them.
    prove every other: Name {
      (was, now) = ((old state).record(other), state.record(other))
      trust_adds_up(was, now) and keeps_complaints(was, now) and now.status == was.status
    }

    lobby.search(edit state, name)
    lobby.search(edit state, chat.partner)
  }
}

// Each partner counts once, or two friends could raise each other's trust as far as they liked.
fn earn_trust(edit state: State, name: Name, partner: Name) {
  claim if (old state).has_safe_chats() { state.has_safe_chats() }
  claim state.records.differs_only_at(old state.records, name)
  claim trust_adds_up((old state).record(name), state.record(name))
  claim marks_add_up((old state).record(name), state.record(name))

  tie = state.tie(name, partner)
  if tie.has_earned_trust { return }
  state.ties.put((name, partner), Tie { ..tie, has_earned_trust: true })
  state.edit_record(name, record => record.add_good_chat())
}
