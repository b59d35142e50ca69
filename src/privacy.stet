// Proves that what a student is sent doesn't depend on what's hidden from them. Nothing calls this
// code.
import ./commands
import ./events { Message }
import ./history { Rating }
import ./nicknames { Nickname }
import ./protocol { Command }
import ./rejection { Rejection }
import ./roster { Name }
import ./state { State }

// ## Replies

type Outcome = replied(Text) | refused(Rejection)

fn outcome_of(edit state: State, name: Name, command: Command, now: MonotonicTime) -> Outcome {
  claim match refusal(old state, name, command) {
    some(reason) => result == :refused(reason)
    none => result is :replied(text) and text == commands.reply(old state, name, command)
  }

  :replied(commands.run(edit state, name, command, now) catch reason { return :refused(reason) })
}

spec fn refusal(state: State, name: Name, command: Command) -> Rejection? {
  match command {
    :again(nickname) if state.history(name).is_rated(nickname) is none => :no_partner
    :find(_) | :again(_) if state.is_suspended(name) => :suspended
    :find(_) | :again(_) if state.is_busy(name) => :busy
    :say(_) if not state.chats.has(name) => :no_chat
    :say(_) if is_partner_behind(state, name) => :behind
    :rate(nickname, _) | :block(nickname) | :report(nickname, _)
      if state.history(name).is_rated(nickname) is none => :no_partner
    :rate(nickname, _) if state.history(name).is_rated(nickname) == true => :rated
    else => none
  }
}

// The two agree on all that the student may know.
spec fn look_alike(one: State, two: State, name: Name) -> Bool {
  one.record(name).trust == two.record(name).trust
    and (one.record(name).good_chats < 3) == (two.record(name).good_chats < 3)
    and one.is_suspended(name) == two.is_suspended(name)
    and one.careful.has(name) == two.careful.has(name)
    and one.waiting.has(name) == two.waiting.has(name)
    and one.chats.has(name) == two.chats.has(name)
    and is_partner_behind(one, name) == is_partner_behind(two, name)
    and one.history(name).partner_nicknames() == two.history(name).partner_nicknames()
    and every nickname: Nickname {
      one.history(name).is_rated(nickname) == two.history(name).is_rated(nickname)
    }
}

spec fn is_partner_behind(state: State, name: Name) -> Bool {
  state.chats.row(name) is some(chat) and state.unsent_count(chat.partner) >= 64
}

pub fn no_reply_depends_on_a_secret(
  edit one: State,
  edit two: State,
  name: Name,
  command: Command,
  now: MonotonicTime,
) -> Bool fails nothing {
  claim if look_alike(old one, old two, name) { result }

  outcome_of(edit one, name, command, now) == outcome_of(edit two, name, command, now)
}

// ## Events

// It goes to the partner alone, under the sender's nickname, and into no table that's saved.
pub fn send_message(edit state: State, name: Name, message: Message, now: MonotonicTime) {
  claim state.differs_only_in_events(old state)
  claim every hearer: Name {
    earlier = (old state).events_for(hearer)
    if succeeds
        and state.chats.row(name) is some(chat)
        and hearer == chat.partner
        and state.online.has(hearer) {
      state.events_for(hearer) == earlier + [:said(chat.nickname, message)]
    } else {
      state.events_for(hearer) == earlier
    }
  }

  _ = commands.run(edit state, name, :say(message), now)
}

// Blocking the current partner sends everyone just what leaving would. Blocking an earlier one
// sends nobody anything.
pub fn a_block_looks_like_leaving(
  edit state: State,
  name: Name,
  nickname: Nickname,
  now: MonotonicTime,
) -> ProofOnly<Bool> {
  claim if (old state).partner_called(name, nickname) is not none { succeeds and result }

  var otherwise = copy state
  if state.chats.get(name)?.partner == state.history(name).chat_with(nickname)?.partner {
    // allow(lost-edit): this copy is only compared.
    _ = commands.run(edit otherwise, name, :leave, now)
  }

  _ = commands.run(edit state, name, :block(nickname), now)
  proof_only(every hearer: Name { state.events_for(hearer) == otherwise.events_for(hearer) })
}

// Unless both like the chat and neither has blocked the other, a rating changes nothing but the
// rater's own list, and a bad one turns the partner away. That sends nobody anything, and changes
// nothing that a reply shows. So a bad rating, no rating and a block look the same from the other
// side.
pub fn send_rating(
  edit state: State,
  name: Name,
  nickname: Nickname,
  rating: Rating,
  now: MonotonicTime,
) {
  claim state.differs_only_in_history_of(name, old state)
    or (rating is :bad
      and (old state).partner_called(name, nickname) is some(partner)
      and state.differs_only_in_turning_away(name, partner, old state))
    or (rating is :good
      and (old state).history(name).chat_with(nickname) is some(chat)
      and (old state).history(chat.partner).rated_well(chat.mirror(name))
      and not (old state).is_blocked_either_way(name, chat.partner))

  claim every other: Name {
    if rating is :bad and other != name { look_alike(old state, state, other) }
  }

  _ = commands.run(edit state, name, :rate(nickname, rating), now)
}

// CAREFUL ends no chat, and sends nobody anything unless it gets a waiting caller paired.
pub fn send_careful(edit state: State, name: Name, is_on: Bool, now: MonotonicTime) {
  claim every other: Name {
    if (old state).chats.has(other) { state.chats.has(other) }
  }

  claim state.differs_only_in_who_is_careful(old state)
    or (not is_on and (old state).waiting.has(name) and state.chats.has(name))

  _ = commands.run(edit state, name, :careful(is_on), now)
}

// Unless it gets the student paired, AGAIN sends nobody anything, and changes nothing that anyone
// else's replies or scores depend on.
pub fn send_again(edit state: State, name: Name, nickname: Nickname, now: MonotonicTime) {
  claim identical(state.profiles, old state.profiles)
  claim every other: Name {
    if fails or not state.chats.has(name) {
      state.events_for(other) == (old state).events_for(other)
        and (other == name or look_alike(old state, state, other))
    }
  }

  _ = commands.run(edit state, name, :again(nickname), now)
}
