// Who should be paired, in README.md's words. Only claims use these.
part of state

// Both are waiting, they may meet, and they suit each other.
pub spec fn State.are_a_match(self, a: Name, b: Name) -> Bool {
  @waiting.row(a) is some(one)
    and @waiting.row(b) is some(two)
    and @is_allowed_pair(a, b)
    and suit_each_other(a, one, b, two)
}

// Each has waited long enough to settle for the other, or they've named the two sides of one chat.
spec fn suit_each_other(a: Name, a_waiter: Waiter, b: Name, b_waiter: Waiter) -> Bool {
  match (a_waiter, b_waiter) {
    (:find(one), :find(two)) =>
      have_waited_enough(one, two, one.recent_partners.has(b) or two.recent_partners.has(a))
    (:again(one), :again(two)) => one.partner == b
      and two.partner == a
      and one.partner_nickname == two.nickname
      and two.partner_nickname == one.nickname
    else => false
  }
}

spec fn have_waited_enough(one: Seeker, two: Seeker, are_recent: Bool) -> Bool {
  if are_recent { return one.patience is :anyone and two.patience is :anyone }
  one.interests.any(interest => two.interests.has(interest))
    or (one.patience is not :shared_interest and two.patience is not :shared_interest)
}

// Someone who has sent AGAIN gets only the person whom they named, who is asking for them too.
pub spec fn State.heeds_request(self, name: Name, partner: Name) -> Bool {
  some(:again(own)) = @waiting.row(name) else return true
  own.partner == partner
    and @waiting.row(partner) is some(:again(theirs))
    and theirs.partner == name
}

// The student has asked for this chat. They're waiting, or its other side had asked for it too and
// the two are paired.
pub spec fn State.took_request(self, name: Name, chat: Chat, before: State) -> Bool {
  @waiting.row(name) == :again(chat)
    or (@chats.row(name)?.partner == chat.partner
      and before.waiting.row(chat.partner) == :again(chat.mirror(name)))
}

pub spec fn Seeker.is_up_to_date(self, now: MonotonicTime) -> Bool {
  match @patience {
    :shared_interest => now - @since < 15s
    :any_stranger => 15s <= now - @since < 60s
    :anyone => now - @since >= 60s
  }
}

pub spec fn State.is_busy(self, name: Name) -> Bool { @waiting.has(name) or @chats.has(name) }

// Everyone who was waiting still is, or has been paired.
pub spec fn State.drops_nobody_from(self, before: State) -> Bool {
  every name: Name {
    if before.waiting.has(name) { @is_busy(name) }
  }
}

// Everyone who is waiting already was, and for the same thing.
pub spec fn State.starts_no_wait_since(self, before: State) -> Bool {
  every name: Name {
    @waiting.row(name) is none or @waiting.row(name) == before.waiting.row(name)
  }
}
