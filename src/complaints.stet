// REPORT, which files a complaint or adds a reason to one.
import ./blocks
import ./chats
import ./events { Message }
import ./feedback_rules {
  adds_reason, blocked_only, has_complained, is_complaint_back, is_complaint_edit, is_fair_edit,
  keeps_first_reason, only_discounts, opens_one_case, turned_away, was_filed,
}
import ./lobby
import ./roster { Name }
import ./state {
  forgets_nothing, keeps_invariants, keeps_record_rules, opens_case_if_due, State, Tie,
}
import ./trust { Record, Weight }

// Nobody can complain twice about the same person, though a later REPORT can give its reason to a
// standing complaint that has none.
pub type ReportKind = first | late_reason(Message) | repeat

pub fn kind_of_report(state: State, name: Name, accused: Name, reason: Message?) -> ReportKind {
  if not state.tie(name, accused).has_complained { return :first }
  given = reason else return :repeat
  lacks_reason = state.records.read(accused, record => record.lacks_reason_from(name)) else false
  if lacks_reason { :late_reason(given) } else { :repeat }
}

// Every kind of REPORT also blocks the accused. All get the same reply, so that a later one doesn't
// link two nicknames.
pub fn report(edit state: State, name: Name, accused: Name, reason: Message?) {
  claim keeps_invariants(old state, state)
  claim forgets_nothing(old state, state)
  claim state.drops_nobody_from(old state) and state.starts_no_wait_since(old state)
  claim keeps_record_rules(old state, state)
  claim every other: Name {
    is_fair_edit(name, (old state).record(other), state.record(other))
  }

  claim every other: Name {
    if other == accused and not has_complained(old state, name, accused) {
      was_filed(old state, state, name, accused)
    } else {
      state.record(other).is_no_worse_apart_from_marks((old state).record(other))
    }
  }

  claim blocked_only(old state, state, name, accused)
  claim keeps_first_reason(name, reason, (old state).record(accused), state.record(accused))
  claim if adds_reason(old state, name, accused, reason) {
    turned_away(old state, state, name, none) and every other: Name {
      state.record(other).differs_only_in_reason_from(name, (old state).record(other))
    }
  } else {
    turned_away(old state, state, name, accused)
  }

  // A repeat does nothing but block.
  claim if (old state).has_safe_chats() {
    state.is_same_as(old state)
      == (kind_of_report(old state, name, accused, reason) is :repeat
        and not blocks.is_new(old state, name, accused))
  }

  // The new complaint is filed at the formula's weight, or half of it if it's a complaint back.
  claim before Record.add_complaint(_, _, filed, _) {
    any trust.complaint_weight(_, _, _) returned weight {
      filed == if is_complaint_back(old state, name, accused) { weight / 2 } else { weight }
    }
  }

  // Either way, earlier ones are lowered to the formula's weight, and no other.
  claim before Record.discount_complaint(_, _, weight) { trust.complaint_weight returned weight }

  match kind_of_report(state, name, accused, reason) {
    :first => {
      blocks.block(edit state, name, accused)
      weigh_and_file(edit state, name, accused, reason)

      // The block's mark or the complaint may have opened a case, but only the accused's. Taking
      // them apart from everyone else is what lets the prover reach `keeps_record_rules`.
      prove opens_case_if_due(old state, state, accused)
      prove every other: Name {
        other == accused or state.record(other).status == (old state).record(other).status
      }
    }
    :late_reason(given) => add_reason(edit state, name, accused, given)
    :repeat => blocks.block(edit state, name, accused)
  }
}

// This turns nobody away, or a complaint from before there were marks would now give one.
fn add_reason(edit state: State, name: Name, accused: Name, reason: Message) {
  claim keeps_invariants(old state, state)
  claim forgets_nothing(old state, state) and keeps_record_rules(old state, state)
  claim blocked_only(old state, state, name, accused) and turned_away(old state, state, name, none)
  claim state.record(accused).reason_from(name) == reason
  claim every other: Name {
    (was, now) = ((old state).record(other), state.record(other))
    now.differs_only_in_reason_from(name, was)
      and now.is_no_worse_apart_from_marks(was)
      and is_fair_edit(name, was, now)
  }

  blocks.keep_apart(edit state, name, accused)
  state.edit_record(accused, record => record.add_reason(name, reason))
}

fn weigh_and_file(edit state: State, name: Name, accused: Name, reason: Message?) {
  proved require not has_complained(state, name, accused)
  claim keeps_invariants(old state, state)
  claim forgets_nothing(old state, state)
  claim state.drops_nobody_from(old state) and state.starts_no_wait_since(old state)
  claim every other: Name { is_complaint_edit(old state, state, name, other) }
  claim every other: Name {
    (was, now) = ((old state).record(other), state.record(other))
    other == accused or (now.is_no_worse_apart_from_marks(was) and now.status == was.status)
  }

  claim was_filed(old state, state, name, accused) and opens_one_case(old state, state, accused)
  claim keeps_first_reason(name, reason, (old state).record(accused), state.record(accused))

  ties = state.ties.all().under(name).to_list()
  accused_before = ties.filter(((_, each)) => each.has_complained).map(((key, _)) => key.1)
  complainer = state.record(name)
  weight = trust.complaint_weight(complainer, ties.size, accused_before.size)
  state.ties.put((name, accused), Tie { ..state.tie(name, accused), has_complained: true })
  filed = trust.weight_against(accused, complainer, weight)
  file_complaint(edit state, name, accused, filed, reason)
  discount_complaints(edit state, name, accused_before, weight)
}

fn file_complaint(edit state: State, name: Name, accused: Name, weight: Weight, reason: Message?) {
  claim keeps_invariants(old state, state)
  claim forgets_nothing(old state, state)
  claim state.drops_nobody_from(old state) and state.starts_no_wait_since(old state)
  claim state.records.differs_only_at(old state.records, accused) and state.has_ties_of(old state)
  claim is_fair_edit(name, (old state).record(accused), state.record(accused))
  claim state.record(accused).has_marks_of((old state).record(accused))
  claim state.record(accused).has_complaint_from(name) and opens_one_case(old state, state, accused)
  claim state.record(accused).trust == max((old state).record(accused).trust - weight, 0)
  claim state.record(accused).weight_from(name) == weight
  claim keeps_first_reason(name, reason, (old state).record(accused), state.record(accused))

  state.edit_record(accused, record => record.add_complaint(name, weight, reason))
  chats.end_if_forbidden(edit state, accused)
  lobby.search(edit state, accused)
}

// Lowers this student's earlier complaints to `weight`. Otherwise the first people that they
// complain about would pay in full, however many follow.
fn discount_complaints(edit state: State, name: Name, accused_before: [Name], weight: Weight) {
  claim keeps_invariants(old state, state)
  claim only_discounts(old state, state, name)

  for accused in accused_before {
    invariant only_discounts(old state, state, name)

    discount_complaint(edit state, name, accused, weight)
  }
}

fn discount_complaint(edit state: State, name: Name, accused: Name, weight: Weight) {
  claim keeps_invariants(old state, state)
  claim only_discounts(old state, state, name)
  claim state.records.differs_only_at(old state.records, accused)
  claim state.record(accused).weight_from(name)
    == min((old state).record(accused).weight_from(name), weight)

  // The store writes a row that's put back even if it's the same, and most of these would be.
  if state.records.read(accused, record => record.weight_from(name) > weight) != true { return }
  state.edit_record(accused, record => record.discount_complaint(name, weight))
  lobby.search(edit state, accused)
}
