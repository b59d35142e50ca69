// What BLOCK, RATE and REPORT may do, in the terms that their claims use. Nothing here runs. It has
// numbers of its own, so that one slip can't change both a claim and the code.
import ./events { Message }
import ./roster { Name }
import ./state {
  forgets_nothing, keeps_complaints, marks_add_up, opens_case_if_due, State, trust_adds_up,
}
import ./trust { Record }

// ## Blocks

// The student has blocked `partner`, if there is one, and there's no other new block.
pub spec fn blocked_only(before: State, after: State, name: Name, partner: Name?) -> Bool {
  every blocker: Name, other: Name {
    after.has_blocked(blocker, other)
      == (before.has_blocked(blocker, other) or (blocker == name and partner == other))
  }
}

// ## Marks

// Whether turning the partner away would give them a mark, in README.md's words.
pub spec fn would_mark(state: State, name: Name, partner: Name) -> Bool {
  opaque
  (giver, turned_away) = (state.record(name), state.turned_away_count(name))
  not state.has_turned_away(name, partner)
    and giver.marks < 3
    and giver.trust >= 40
    and giver.status is not :suspended
    and not (turned_away >= 3 and turned_away > state.partner_count(name) - turned_away)
}

// The student has turned away `partner`, if there is one, and has given no mark but the one that
// was due to them.
pub spec fn turned_away(before: State, after: State, name: Name, partner: Name?) -> Bool {
  every other: Name {
    is_marked = partner == other and would_mark(before, name, other)
    (was, now) = (before.record(other), after.record(other))
    now.marks_received == was.marks_received + (if is_marked { 1 } else { 0 })
      and marks_add_up(was, now)
      and (partner != other or after.has_turned_away(name, other))
  }
}

// ## Complaints

pub spec fn has_complained(state: State, name: Name, accused: Name) -> Bool {
  state.ties.row((name, accused))?.has_complained == true
}

// Whether a REPORT of the accused would give its reason to a standing complaint that has none.
pub spec fn adds_reason(state: State, name: Name, accused: Name?, reason: Message?) -> Bool {
  reason is not none
    and accused is some(other)
    and has_complained(state, name, other)
    and state.record(other).has_complaint_from(name)
    and state.record(other).reason_from(name) is none
}

// Whether a complaint by this student would answer one of the accused's that weighs 10 or more.
pub spec fn is_complaint_back(state: State, name: Name, accused: Name) -> Bool {
  state.record(name).weight_from(accused) >= 10
}

// The complaint took 20 at most, or 10 if it's a complaint back. The tie is marked, so that there
// can't be another.
pub spec fn was_filed(before: State, after: State, name: Name, accused: Name) -> Bool {
  most = if is_complaint_back(before, name, accused) { 10 } else { 20 }
  after.record(accused).has_complaint_from(name)
    and after.record(accused).weight_from(name) <= most
    and after.record(accused).trust >= before.record(accused).trust - most
    and has_complained(after, name, accused)
}

// If the student's complaint stands, it has the reason that it had, or else the one just given.
pub spec fn keeps_first_reason(name: Name, reason: Message?, was: Record, now: Record) -> Bool {
  not now.has_complaint_from(name) or now.reason_from(name) == (was.reason_from(name) else reason)
}

// All that a student's complaint, or its discount, may do to a record.
pub spec fn is_fair_edit(name: Name, was: Record, now: Record) -> Bool {
  now.differs_only_by(name, was)
    and now.good_chats == was.good_chats
    and (now.status is :suspended) == (was.status is :suspended)
    and keeps_complaints(was, now)
    and trust_adds_up(was, now)
}

// Once its block has turned the accused away, a complaint has nothing to do with marks.
pub spec fn is_complaint_edit(before: State, after: State, name: Name, other: Name) -> Bool {
  is_fair_edit(name, before.record(other), after.record(other))
    and after.record(other).has_marks_of(before.record(other))
    and (after.has_turned_away(name, other) or not before.has_turned_away(name, other))
}

// The accused gets a case if it's due, and no second one.
pub spec fn opens_one_case(before: State, after: State, accused: Name) -> Bool {
  opens_case_if_due(before, after, accused)
    and after.last_case >= before.last_case
    and (before.record(accused).status is :active
      or (after.last_case == before.last_case and identical(after.cases, before.cases)))
}

// This student's complaints may weigh less, and someone who was waiting may have been paired for
// it.
pub spec fn only_discounts(before: State, after: State, name: Name) -> Bool {
  forgets_nothing(before, after)
    and after.has_ties_of(before)
    and (every other: Name { after.is_busy(other) == before.is_busy(other) })
    and after.starts_no_wait_since(before)
    and after.last_case == before.last_case
    and identical(after.cases, before.cases)
    and every other: Name {
      (was, now) = (before.record(other), after.record(other))
      is_fair_edit(name, was, now)
        and now.has_marks_of(was)
        and now.is_no_worse_apart_from_marks(was)
        and now.status == was.status
        and now.reason_from(name) == was.reason_from(name)
    }
}
