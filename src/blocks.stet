// BLOCK, which keeps two students apart for good.
import ./chats
import ./feedback_rules { blocked_only, turned_away }
import ./marks
import ./roster { Name }
import ./state { forgets_nothing, keeps_invariants, keeps_record_rules, State }

// The partner isn't told, apart from seeing the chat end.
pub fn block(edit state: State, name: Name, partner: Name) {
  claim keeps_invariants(old state, state)
  claim forgets_nothing(old state, state)
  claim blocked_only(old state, state, name, partner)
  claim turned_away(old state, state, name, partner)
  claim keeps_record_rules(old state, state) and identical(state.waiting, old state.waiting)
  claim state.records.differs_only_at(old state.records, partner)
  claim every other: Name {
    state.record(other).differs_only_in_marks((old state).record(other))
  }

  // `is_new` says whether there's anything to do.
  claim if (old state).has_safe_chats() {
    is_new(old state, name, partner) == not state.is_same_as(old state)
  }

  // A chat with anyone else goes on.
  claim if (old state).chats.row(name)?.partner != partner {
    identical(state.chats, old state.chats)
  }

  keep_apart(edit state, name, partner)
  marks.turn_away(edit state, name, partner)
}

// Saves the block, and ends any chat between the two.
pub fn keep_apart(edit state: State, name: Name, blocked: Name) {
  claim keeps_invariants(old state, state)
  claim blocked_only(old state, state, name, blocked)

  state.add_block(name, blocked)
  if state.chats.get(name)?.partner == blocked { chats.end(edit state, name) }
}

// Whether `block` has anything left to do. A block from before there were marks turned nobody away.
pub fn is_new(state: State, name: Name, partner: Name) -> Bool {
  not state.has_blocked(name, partner) or not state.tie(name, partner).has_turned_away
}
