// Carries out a student's command on a draft of the State, which is discarded if it's rejected.
import ./blocks
import ./chats
import ./complaints
import ./feedback_rules {
  adds_reason, has_complained, is_complaint_back, keeps_first_reason, turned_away, was_filed,
}
import ./lobby
import ./protocol { Command }
import ./ratings
import ./rejection { Rejection }
import ./roster { Name }
import ./state { forgets_nothing, keeps_invariants, keeps_record_rules, State }

// Returns the reply.
pub fn run(edit state: State, name: Name, command: Command, now: MonotonicTime) -> Text {
  claim keeps_record_rules(old state, state)
  claim forgets_nothing(old state, state)
  claim keeps_invariants(old state, state)

  // FIND is refused only if the student is suspended or busy, and only LEAVE gives up a place.
  claim if command is :find(_)
      and not (old state).is_suspended(name)
      and not (old state).is_busy(name) {
    succeeds and state.is_busy(name)
  }

  // So is AGAIN with a listed nickname, and it asks for the chat that the nickname is from.
  claim if command is :again(nickname)
      and (old state).history(name).chat_with(nickname) is some(chat)
      and not (old state).is_suspended(name)
      and not (old state).is_busy(name) {
    succeeds and state.took_request(name, chat, old state)
  }

  // No other command makes a request or changes one, and nor does anyone else's AGAIN.
  claim every other: Name {
    if state.waiting.row(other) is some(:again(chat)) {
      (old state).waiting.row(other) == :again(chat) or (other == name and command is :again(_))
    }
  }

  claim if command is :leave { succeeds and not state.is_busy(name) }
  claim every other: Name {
    if (old state).waiting.has(other) {
      state.is_busy(other) or (other == name and command is :leave)
    }
  }

  // BLOCK and REPORT are never refused for a listed partner. They block that person, and no other.
  claim if command is :block(nickname) | :report(nickname, _) {
    if (old state).partner_called(name, nickname) is some(other) {
      succeeds and state.has_blocked(name, other)
    }
  }

  claim every blocker: Name, other: Name {
    if state.has_blocked(blocker, other) and not (old state).has_blocked(blocker, other) {
      command is :block(nickname) | :report(nickname, _)
        and blocker == name
        and (old state).partner_called(name, nickname) == other
    }
  }

  // `is_new_block_or_report` is true of just those that change something.
  claim if is_new_block_or_report(old state, name, command) returns is_new {
    if command is :block(_) | :report(_, _) and (old state).has_safe_chats() {
      is_new == not state.is_same_as(old state)
    }
  }

  // Only SAY passes words on, and privacy.stet says to whom.
  claim before State.tell(_, _, event) { command is :say(_) or event is not :said(_, _) }

  // No student's command suspends anyone, or lifts a suspension.
  claim every other: Name { state.is_suspended(other) == (old state).is_suspended(other) }

  // A student files or discounts complaints only under their own name.
  claim every other: Name {
    state.record(other).differs_only_by(name, (old state).record(other))
  }

  // A first REPORT files one against the person whom it names. Nothing else harms anyone's record,
  // apart from a mark.
  claim every other: Name {
    if command is :report(nickname, _)
        and (old state).partner_called(name, nickname) == other
        and not has_complained(old state, name, other) {
      succeeds and was_filed(old state, state, name, other)
    } else {
      state.record(other).is_no_worse_apart_from_marks((old state).record(other))
    }
  }

  // If a REPORT leaves a complaint standing, that has the first reason that was given for it.
  claim if command is :report(nickname, reason)
      and (old state).partner_called(name, nickname) is some(other) {
    keeps_first_reason(name, reason, (old state).record(other), state.record(other))
  }

  // One that adds a reason changes nothing else in anyone's record.
  claim every other: Name {
    if command is :report(nickname, reason)
        and adds_reason(old state, name, (old state).partner_called(name, nickname), reason) {
      state.record(other).differs_only_in_reason_from(name, (old state).record(other))
    }
  }

  // Someone whose complaint against this student weighs 10 or more loses 10 at most to them.
  claim every other: Name {
    if is_complaint_back(old state, name, other) {
      state.record(other).trust >= (old state).record(other).trust - 10
        and (state.record(other).weight_from(name) <= 10
          or (old state).record(other).has_complaint_from(name))
    }
  }

  // Only a good rating earns a good chat, and only for the two who were in it.
  claim every other: Name {
    if state.record(other).good_chats != (old state).record(other).good_chats {
      command is :rate(nickname, :good)
        and (old state).history(name).chat_with(nickname) is some(chat)
        and (old state).history(chat.partner).rated_well(chat.mirror(name))
        and (other == name or other == chat.partner)
    }
  }

  // Only a block, a complaint or a bad rating gives a mark, and only as README.md says.
  claim if succeeds {
    turned_away(old state, state, name, match command {
      :report(nickname, reason)
        if adds_reason(old state, name, (old state).partner_called(name, nickname), reason) => none
      :block(nickname) | :report(nickname, _) | :rate(nickname, :bad) =>
        (old state).partner_called(name, nickname)
      else => none
    })
  }

  // Only a student's own CAREFUL changes whether they're careful, and it's never refused.
  claim every other: Name {
    if command is :careful(is_on) and other == name {
      succeeds and state.careful.has(name) == is_on
    } else {
      state.careful.has(other) == (old state).careful.has(other)
    }
  }

  match command {
    :find(interests) => lobby.find(edit state, name, interests, now)
    :again(nickname) => lobby.ask_again(edit state, name, nickname)
    :say(message) => chats.say(edit state, name, message)
    :leave => lobby.leave(edit state, name)
    :rate(nickname, rating) => ratings.rate(edit state, name, nickname, rating)
    :block(nickname) => blocks.block(edit state, name, state.look_up_partner(name, nickname))
    :report(nickname, reason) =>
      complaints.report(edit state, name, state.look_up_partner(name, nickname), reason)
    :careful(is_on) => lobby.set_careful(edit state, name, is_on)
    :recent | :status => {}
  }

  reply(state, name, command)
}

// Whether this is a BLOCK or a REPORT that would change anything.
pub fn is_new_block_or_report(state: State, name: Name, command: Command) -> Bool {
  :block(nickname) | :report(nickname, _) = command else return false
  partner = state.look_up_partner(name, nickname) catch Rejection(_) { return false }
  blocks.is_new(state, name, partner)
    or (command is :report(_, reason)
      and complaints.kind_of_report(state, name, partner, reason) is not :repeat)
}

pub fn reply(state: State, name: Name, command: Command) -> Text {
  match command {
    :recent => "OK{recent(state, name)}\n"
    :status => "OK {status(state, name)}\n"
    else => "OK\n"
  }
}

fn recent(state: State, name: Name) -> Text {
  state.history(name).partner_nicknames().map(nickname => " {nickname}").join("")
}

fn status(state: State, name: Name) -> Text {
  record = state.record(name)
  seniority = if record.is_newcomer() { "newcomer" } else { "regular" }
  ending = if state.careful.has(name) { " careful" } else { "" }
  "{activity(state, name)} trust={record.trust} {seniority}{ending}"
}

fn activity(state: State, name: Name) -> Text {
  if state.record(name).status is :suspended { return "suspended" }
  if state.chats.has(name) { return "chatting" }
  if state.waiting.has(name) { "waiting" } else { "idle" }
}
