// How a student's record may change. `State.rules` holds every change to these, whoever makes it.
// They have numbers of their own, so that one slip can't change both a rule and the code.
part of state

// Tests the students whose records were added, edited or removed.
inline fn all_records(before: State, after: State, rule: fn(Name) -> Bool) -> Bool {
  after.records.all_changes(before.records, (name, _, _) => rule(name))
}

// ## Cases

// A suspension follows a review. Neither is undone, and no complaint is dropped, until the case is
// closed.
fn keeps_case(before: State, after: State, name: Name) -> Bool {
  (was, now) = (before.record(name), after.record(name))
  keeps_status = match was.status {
    :active => now.status is not :suspended
    :under_review => now.status is not :active
    :suspended => now.status is :suspended
  }

  (keeps_status and now.has_complaints_of(was)) or closes_case(before, after, name)
}

fn opens_case_if_due(before: State, after: State, name: Name) -> Bool {
  (was, now) = (before.record(name), after.record(name))
  if now.status is :active { return now.trust >= min(was.trust, 20) }
  was.status is not :active or opens_case(before, after, name)
}

fn opens_case(before: State, after: State, name: Name) -> Bool {
  after.last_case > before.last_case and after.cases.get(after.last_case) == name
}

fn closes_case(before: State, after: State, name: Name) -> Bool {
  not after.cases.all_changes(before.cases, (_, was, now) => was != name or now is not none)
}
