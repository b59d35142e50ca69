// How a student's record, blocks, ties and case may change. `State.rules` holds every change to
// these, whoever makes it. They have numbers of their own, so that one slip can't change both a
// rule and the code.
part of state

// Tests the students whose records were added, edited or removed.
inline fn all_records(before: State, after: State, rule: fn(State, State, Name) -> Bool) -> Bool {
  after.records.all_changes(before.records, (name, _, _) => rule(before, after, name))
}

// The rules below, for a change that closes no case.
pub spec fn keeps_record_rules(before: State, after: State) -> Bool {
  every name: Name {
    keeps_complaints(before.record(name), after.record(name))
      and opens_case_if_due(before, after, name)
      and earns_good_chats(before, after, name)
      and trust_adds_up(before.record(name), after.record(name))
      and marks_add_up(before.record(name), after.record(name))
  }
}

// The rest of `State.rules`, for the same kind of change.
pub spec fn forgets_nothing(before: State, after: State) -> Bool {
  (every key: (Name, Name) { after.blocks.has(key) or not before.blocks.has(key) })
    and (every key: (Name, Name) { keeps_tie(before.ties.row(key), after.ties.row(key)) })
    and every number: CaseNumber {
      before.cases.row(number) is none or after.cases.row(number) == before.cases.row(number)
    }
}

// ## Blocks and ties

fn keeps_blocks(before: State, after: State) -> Bool {
  after.blocks.all_changes(before.blocks, (_, _, block) => block is not none)
}

fn keeps_ties(before: State, after: State) -> Bool {
  after.ties.all_changes(before.ties, (_, was, now) => keeps_tie(was, now))
}

// A tie is what stops a second good chat, complaint or mark from counting.
fn keeps_tie(was: Tie?, now: Tie?) -> Bool {
  earlier = was else return true
  later = now else return false
  (later.has_earned_trust or not earlier.has_earned_trust)
    and (later.has_complained or not earlier.has_complained)
    and (later.has_turned_away or not earlier.has_turned_away)
}

// ## Cases

fn keeps_complaints_until_cleared(before: State, after: State, name: Name) -> Bool {
  keeps_complaints(before.record(name), after.record(name)) or closes_case(before, after, name)
}

// A suspension follows a review. Neither is undone, and no complaint or reason is dropped.
pub fn keeps_complaints(was: Record, now: Record) -> Bool {
  keeps_status = match was.status {
    :active => now.status is not :suspended
    :under_review => now.status is not :active
    :suspended => now.status is :suspended
  }

  keeps_status and now.has_complaints_of(was)
}

pub fn opens_case_if_due(before: State, after: State, name: Name) -> Bool {
  (was, now) = (before.record(name), after.record(name))
  if now.status is :active { return now.trust >= min(was.trust, 20) }
  was.status is not :active or opens_case(before, after, name)
}

// Without their case, a suspended student could never be cleared.
fn keeps_cases_until_cleared(before: State, after: State) -> Bool {
  after.cases.all_changes(before.cases, (_, was, now) => {
    accused = was else return true
    now is none and after.record(accused).status is :active
  })
}

fn opens_case(before: State, after: State, name: Name) -> Bool {
  after.last_case > before.last_case and after.cases.get(after.last_case) == name
}

fn closes_case(before: State, after: State, name: Name) -> Bool {
  not after.cases.all_changes(before.cases, (_, was, now) => was != name or now is not none)
}

// ## Trust

// Good chats are what end a newcomer's protection.
fn earns_good_chats(before: State, after: State, name: Name) -> Bool {
  (was, now) = (before.record(name).good_chats, after.record(name).good_chats)
  now == was
    or (now - was == 1 and before.history(name).has_chat(chat => earns(before, after, name, chat)))
}

fn earns(before: State, after: State, name: Name, chat: Chat) -> Bool {
  both_liked_it = is_second_to_like(before, after, name, chat)
    or is_second_to_like(before, after, chat.partner, chat.mirror(name))
  both_liked_it
    and not before.is_blocked_either_way(name, chat.partner)
    and before.ties.get((name, chat.partner))?.has_earned_trust == false
    and after.ties.get((name, chat.partner))?.has_earned_trust == true
}

// A rater who is paired in the same change may have the chat pushed off their list, and their
// rating with it. `commands.run` claims that they gave one.
fn is_second_to_like(before: State, after: State, name: Name, chat: Chat) -> Bool {
  left_queue = before.waiting.has(name) and not after.waiting.has(name)
  before.history(chat.partner).rated_well(chat.mirror(name))
    and (after.history(name).rated_well(chat) or left_queue)
}

fn accounts_for_trust(before: State, after: State, name: Name) -> Bool {
  trust_adds_up(before.record(name), after.record(name)) or closes_case(before, after, name)
}

// A good chat adds 5 at most, a new complaint takes 20 at most, and a discount gives back no more
// than was taken. It gives back only what's beyond the weight of all the complaints that stand.
pub fn trust_adds_up(was: Record, now: Record) -> Bool {
  good_chats = now.good_chats - was.good_chats
  complaints = now.complaint_count() - was.complaint_count()
  standing_weight = now.complaint_list().sum(complaint => complaint.weight)
  good_chats >= 0
    and complaints >= 0
    and now.trust >= was.trust - 20 * complaints
    and now.trust + now.trust_lost <= was.trust + was.trust_lost + 5 * good_chats
    and now.trust_lost >= min(was.trust_lost, standing_weight)
}

// ## Marks

fn accounts_for_marks(before: State, after: State, name: Name) -> Bool {
  marks_add_up(before.record(name), after.record(name)) or closes_case(before, after, name)
}

// A change gives one mark at most, and each good chat takes one off.
pub fn marks_add_up(was: Record, now: Record) -> Bool {
  given = now.marks_received - was.marks_received
  good_chats = now.good_chats - was.good_chats
  0 <= given <= 1 and now.marks == max(was.marks - good_chats, 0) + given
}
