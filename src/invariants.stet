// Two things are true of the state between any two changes: every chat is safe, and nobody is left
// waiting beside a match. The first keeps the brief's promises about blocks and newcomers, and the
// second stops the relay from keeping them by pairing nobody.
//
// Each is about every student at once, which is too much to check as the relay runs. So they're
// proved instead: both hold at the start, and `State.rules` has every change prove that it keeps
// them. That proof is put together from the claims of the functions that the change calls, which is
// why so many open with `claim keeps_invariants(old state, state)`. Give a new function that line
// if it edits chats, waits, blocks, records or who is careful, and both are true when it returns.
//
// A few helpers claim `has_safe_chats` alone. They run in the middle of a change, when there may be
// a match that `lobby.search` has yet to pair.
part of state

// Each is kept by itself, whether or not the other held.
pub spec fn keeps_invariants(before: State, after: State) -> Bool {
  (after.has_safe_chats() or not before.has_safe_chats())
    and (after.has_no_match_waiting() or not before.has_no_match_waiting())
}

// A chat stays safe for as long as it lasts, and each side can name the other in a BLOCK.
pub spec fn State.has_safe_chats(self) -> Bool {
  every name: Name {
    if @chats.row(name) is some(chat) {
      chat.partner != name
        and @chats.row(chat.partner) == chat.mirror(name)
        and @history(name).chat_with(chat.partner_nickname) == chat
        and @is_safe(name, chat.partner)
    }
  }
}

// Nobody is left waiting beside a match.
pub spec fn State.has_no_match_waiting(self) -> Bool {
  every a: Name, b: Name { not @are_a_match(a, b) }
}

// Chats and the queue aren't saved, so this is how each run of the relay begins.
pub proof fn every_start_is_sound(state: State) {
  require every name: Name { not state.is_busy(name) }
  claim state.has_safe_chats() and state.has_no_match_waiting()
}
