// REPORT, which files a complaint or adds a reason to one.
import ./blocks
import ./chats
import ./events { Message }
import ./feedback_rules {
  blocked_only, is_complaint_back, is_complaint_edit, is_fair_edit, is_first, keeps_first_reason,
  opens_one_case, turned_away, was_filed,
}
import ./lobby
import ./nicknames { Nickname }
import ./rejection { Rejection }
import ./roster { Name }
import ./state {
  forgets_nothing, keeps_invariants, keeps_record_rules, opens_case_if_due, State, Tie,
}
import ./trust { Record, Weight }

// Whether a REPORT would give its reason to a standing complaint that has none.
pub fn adds_reason(state: State, name: Name, nickname: Nickname, reason: Message?) -> Bool {
  accused = state.history(name).chat_with(nickname)?.partner else return false
  reason is not none
    and state.ties.get((name, accused))?.has_complained == true
    and state.records.read(accused, record => record.lacks_reason_from(name)) == true
}

// A complaint also blocks the partner. Nobody can complain twice about the same person, though a
// second try can add a reason. It gets the same reply as the first, so that it doesn't link two
// nicknames.
pub fn report(edit state: State, name: Name, nickname: Nickname, reason: Message?) {
  claim if (old state).partner_called(name, nickname) is none {
    fails Rejection.no_partner
  } else {
    succeeds
  }

  claim keeps_invariants(old state, state)
  claim forgets_nothing(old state, state)
  claim state.drops_nobody_from(old state) and state.starts_no_wait_since(old state)
  claim keeps_record_rules(old state, state)
  claim every other: Name {
    is_fair_edit(name, (old state).record(other), state.record(other))
  }

  claim every other: Name {
    if is_first(old state, name, nickname, other) {
      succeeds and was_filed(old state, state, name, other)
    } else {
      state.record(other).is_no_worse_than((old state).record(other))
    }
  }

  claim blocked_only(old state, state, name, (old state).partner_called(name, nickname))
  claim if (old state).partner_called(name, nickname) is some(other) {
    keeps_first_reason(name, reason, (old state).record(other), state.record(other))
  }

  claim if adds_reason(old state, name, nickname, reason) {
    turned_away(old state, state, name, none) and every other: Name {
      state.record(other).differs_only_in_reason_from(name, (old state).record(other))
    }
  } else {
    turned_away(old state, state, name, (old state).partner_called(name, nickname))
  }

  // The new complaint is filed at the formula's weight, or half of it if it's a complaint back.
  claim before Record.add_complaint(_, _, filed, _) {
    (old state).partner_called(name, nickname) is some(other)
      and any trust.complaint_weight(_, _, _) returned weight {
        filed == if is_complaint_back(old state, name, other) { weight / 2 } else { weight }
      }
  }

  // Either way, earlier ones are lowered to the formula's weight, and no other.
  claim before Record.discount_complaint(_, _, weight) { trust.complaint_weight returned weight }

  accused = state.look_up_partner(name, nickname)
  if reason is some(given) and adds_reason(state, name, nickname, reason) {
    return add_reason(edit state, name, accused, given)
  }

  blocks.block(edit state, name, nickname)
  prove state.records.differs_only_at(old state.records, accused)
  prove opens_case_if_due(old state, state, accused)
  prove state.record(accused).differs_only_in_marks((old state).record(accused))
  prove state.tie(name, accused).has_complained == (old state).tie(name, accused).has_complained
  weigh_and_file(edit state, name, accused, reason)
  prove opens_case_if_due(old state, state, accused)
  prove every other: Name {
    other == accused or opens_case_if_due(old state, state, other)
  }
}

// This turns nobody away, or a complaint from before there were marks would now give one.
fn add_reason(edit state: State, name: Name, accused: Name, reason: Message) {
  claim keeps_invariants(old state, state)
  claim forgets_nothing(old state, state) and keeps_record_rules(old state, state)
  claim blocked_only(old state, state, name, accused) and turned_away(old state, state, name, none)
  claim state.record(accused).reason_from(name) == reason
  claim every other: Name {
    (was, now) = ((old state).record(other), state.record(other))
    now.differs_only_in_reason_from(name, was)
      and now.is_no_worse_than(was)
      and is_fair_edit(name, was, now)
  }

  blocks.keep_apart(edit state, name, accused)
  state.edit_record(accused, record => record.add_reason(name, reason))
}

fn weigh_and_file(edit state: State, name: Name, accused: Name, reason: Message?) {
  claim keeps_invariants(old state, state)
  claim forgets_nothing(old state, state)
  claim state.drops_nobody_from(old state) and state.starts_no_wait_since(old state)
  claim every other: Name { is_complaint_edit(old state, state, name, other) }
  claim every other: Name {
    other == accused or state.record(other).is_no_worse_than((old state).record(other))
  }

  claim if (old state).ties.row((name, accused))?.has_complained == true {
    identical(state, old state)
  } else {
    was_filed(old state, state, name, accused)
      and opens_one_case(old state, state, accused)
      and keeps_first_reason(name, reason, (old state).record(accused), state.record(accused))
  }

  tie = state.tie(name, accused)
  if tie.has_complained { return }

  ties = state.ties.all().under(name).to_list()
  accused_before = ties.filter(((_, each)) => each.has_complained).map(((key, _)) => key.1)
  complainer = state.record(name)
  weight = trust.complaint_weight(complainer, ties.size, accused_before.size)
  state.ties.put((name, accused), Tie { ..tie, has_complained: true })
  filed = trust.weight_against(accused, complainer, weight)
  file_complaint(edit state, name, accused, filed, reason)

  // Otherwise the first people that someone complains about would pay in full, however many follow.
  for earlier in accused_before {
    invariant forgets_nothing(old state, state)
    invariant state.starts_no_wait_since(old state)
    invariant was_filed(old state, state, name, accused)
    invariant keeps_first_reason(name, reason, (old state).record(accused), state.record(accused))
    invariant opens_one_case(old state, state, accused) and state.drops_nobody_from(old state)
    invariant every other: Name { is_complaint_edit(old state, state, name, other) }
    invariant every other: Name {
      other == accused or state.record(other).is_no_worse_than((old state).record(other))
    }

    discount_complaint(edit state, name, earlier, weight)
  }
}

fn file_complaint(edit state: State, name: Name, accused: Name, weight: Weight, reason: Message?) {
  claim keeps_invariants(old state, state)
  claim forgets_nothing(old state, state)
  claim state.drops_nobody_from(old state) and state.starts_no_wait_since(old state)
  claim state.records.differs_only_at(old state.records, accused) and state.has_ties_of(old state)
  claim is_fair_edit(name, (old state).record(accused), state.record(accused))
  claim state.record(accused).has_marks_of((old state).record(accused))
  claim state.record(accused).has_complaint_from(name) and opens_one_case(old state, state, accused)
  claim state.record(accused).trust == max((old state).record(accused).trust - weight, 0)
  claim state.record(accused).weight_from(name) == weight
  claim keeps_first_reason(name, reason, (old state).record(accused), state.record(accused))

  state.edit_record(accused, record => record.add_complaint(name, weight, reason))
  chats.end_if_forbidden(edit state, accused)
  lobby.search(edit state, accused)
}

fn discount_complaint(edit state: State, name: Name, accused: Name, weight: Weight) {
  claim keeps_invariants(old state, state)
  claim forgets_nothing(old state, state)
  claim every other: Name { state.is_busy(other) == (old state).is_busy(other) }
  claim state.starts_no_wait_since(old state)
  claim state.records.differs_only_at(old state.records, accused) and state.has_ties_of(old state)
  claim is_fair_edit(name, (old state).record(accused), state.record(accused))
  claim state.record(accused).has_marks_of((old state).record(accused))
  claim state.record(accused).is_no_worse_than((old state).record(accused))
  claim state.record(accused).weight_from(name)
    == min((old state).record(accused).weight_from(name), weight)
  claim state.record(accused).reason_from(name) == (old state).record(accused).reason_from(name)

  // The store writes a row that's put back even if it's the same, and most of these would be.
  if state.records.read(accused, record => record.weight_from(name) > weight) != true { return }

  state.edit_record(accused, record => record.discount_complaint(name, weight))
  lobby.search(edit state, accused)
}

// Whether a REPORT would change anything.
pub fn is_new_report(state: State, name: Name, nickname: Nickname, reason: Message?) -> Bool {
  accused = state.history(name).chat_with(nickname)?.partner else return false
  blocks.is_new_block(state, name, nickname)
    or not state.tie(name, accused).has_complained
    or adds_reason(state, name, nickname, reason)
}
