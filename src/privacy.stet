// Proves that what a student is sent doesn't depend on what's hidden from them. Nothing calls this
// code.
import ./commands
import ./nicknames { Nickname }
import ./protocol { Command }
import ./rejection { Rejection }
import ./roster { Name }
import ./state { State }

type Outcome = replied(Text) | refused(Rejection)

fn outcome_of(edit state: State, name: Name, command: Command, now: MonotonicTime) -> Outcome {
  claim match refusal(old state, name, command) {
    some(reason) => result == :refused(reason)
    none => result is :replied(text) and text == commands.reply(old state, name, command)
  }

  :replied(commands.run(edit state, name, command, now) catch reason { return :refused(reason) })
}

spec fn refusal(state: State, name: Name, command: Command) -> Rejection? {
  match command {
    :find(_) if state.is_suspended(name) => :suspended
    :find(_) if state.is_busy(name) => :busy
    :say(_) if not state.chats.has(name) => :no_chat
    :say(_) if is_partner_behind(state, name) => :behind
    :rate(nickname, _) | :block(nickname) | :report(nickname, _)
      if state.history(name).is_rated(nickname) is none => :no_partner
    :rate(nickname, _) if state.history(name).is_rated(nickname) == true => :rated
    else => none
  }
}

// The two agree on all that the student may know.
spec fn look_alike(one: State, two: State, name: Name) -> Bool {
  one.record(name).trust == two.record(name).trust
    and (one.record(name).good_chats < 3) == (two.record(name).good_chats < 3)
    and one.is_suspended(name) == two.is_suspended(name)
    and one.waiting.has(name) == two.waiting.has(name)
    and one.chats.has(name) == two.chats.has(name)
    and is_partner_behind(one, name) == is_partner_behind(two, name)
    and one.history(name).partner_nicknames() == two.history(name).partner_nicknames()
    and every nickname: Nickname {
      one.history(name).is_rated(nickname) == two.history(name).is_rated(nickname)
    }
}

spec fn is_partner_behind(state: State, name: Name) -> Bool {
  state.chats.row(name) is some(chat) and state.unsent_count(chat.partner) >= 64
}

pub fn no_reply_depends_on_a_secret(
  edit one: State,
  edit two: State,
  name: Name,
  command: Command,
  now: MonotonicTime,
) -> Bool fails nothing {
  claim if look_alike(old one, old two, name) { result }

  outcome_of(edit one, name, command, now) == outcome_of(edit two, name, command, now)
}
