// Waiting for a partner, and being paired with one.
import ./chats
import ./rejection { Rejection }
import ./roster { Name }
import ./state { State, Waiter }

// Pairs the caller at once if anyone suits, and otherwise leaves them waiting.
pub fn find(edit state: State, name: Name, now: MonotonicTime) {
  if state.chats.has(name) or state.waiting.has(name) { fail Rejection.busy }

  if state.waiting.all().to_list().min_by(((_, waiter)) => waiter.since) is some((partner, _)) {
    chats.begin(edit state, name, partner)
  } else {
    state.waiting.put(name, Waiter { since: now })
  }
}

// Takes the caller out of the queue, or out of their chat. They may be in neither.
pub fn leave(edit state: State, name: Name) {
  state.waiting.remove(name)
  chats.end(edit state, name)
}
