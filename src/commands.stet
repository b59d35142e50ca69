// Carries out a student's command on a draft of the State, which is discarded if it's rejected.
import ./chats
import ./feedback
import ./lobby
import ./protocol { Command }
import ./roster { Name }
import ./state { State }

// Returns the reply.
pub fn run(edit state: State, name: Name, command: Command, now: MonotonicTime) -> Text {
  match command {
    :find(interests) => lobby.find(edit state, name, interests, now)
    :say(message) => chats.say(edit state, name, message)
    :leave => lobby.leave(edit state, name)
    :rate(partner, rating) => feedback.rate(edit state, name, partner, rating)
    :block(partner) => feedback.block(edit state, name, partner)
    :report(partner, reason) => feedback.report(edit state, name, partner, reason)
    :recent => return "OK{recent(state, name)}\n"
    :status => return "OK {status(state, name)}\n"
  }

  "OK\n"
}

fn recent(state: State, name: Name) -> Text {
  state.history(name).partner_nicknames().map(nickname => " {nickname}").join("")
}

fn status(state: State, name: Name) -> Text {
  record = state.record(name)
  seniority = if record.is_newcomer() { "newcomer" } else { "regular" }
  "{activity(state, name)} trust={record.trust} {seniority}"
}

fn activity(state: State, name: Name) -> Text {
  if state.record(name).status is :suspended { return "suspended" }
  if state.chats.has(name) { return "chatting" }
  if state.waiting.has(name) { "waiting" } else { "idle" }
}
