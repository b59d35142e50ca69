// What a moderator can see and do. They know a caller only by a case's number, and never see a
// name or a message. To a moderator, a case about their own name doesn't exist.
import ./lobby
import ./protocol { ModeratorCommand }
import ./rejection { Rejection }
import ./roster { Name }
import ./state { CaseNumber, keeps_invariants, State }
import ./trust { Complaint, Record }

// Something that clearing a case would undo. A case's number is never used again, and while it's
// open, a complaint keeps its position and its reason, and a suspension stays.
pub type Item =
  | complaint(CaseNumber, position: Int)
  | reason(CaseNumber, position: Int)
  | suspension(CaseNumber)

// The fields are private, so that nobody can send the text without counting what it shows.
pub type Reply { text: Text, shown: List<Item> = [] }

// Returns the text to send, and adds what it shows to `seen`.
pub fn Reply.show(take self, edit seen: Set<Item>) -> Text {
  claim every item: Item {
    seen.has(item) == ((old seen).has(item) or (old @shown).has(item))
  }

  seen.extend(@shown)
  @text
}

// `seen` is all that the earlier replies on this connection have shown.
pub fn run(
  edit state: State,
  moderator: Name,
  seen: Set<Item>,
  command: ModeratorCommand,
) -> Reply {
  // A moderator's own record is never read or changed, and their own case is like an unused number.
  claim before State.record(_, name) { name != moderator }
  claim identical(state.record(moderator), (old state).record(moderator))
  claim if command is :case(number) | :suspend(number) | :clear(number) {
    name = (old state).cases.row(number) else moderator
    if name == moderator {
      fails Rejection.no_case and identical(state, old state)
    } else if command is :clear(_) and has_unread(number, (old state).record(name), seen) {
      fails Rejection.unread and identical(state, old state)
    } else {
      succeeds
    }
  }

  // Only CASE shows a complaint or a reason, and only CASES or SUSPEND a suspension. What's shown
  // is there, so nothing counts as read before it has come.
  claim if succeeds {
    every item in result.shown {
      is_in_a_case(state, item) and match item {
        :complaint(number, _) | :reason(number, _) => command == :case(number)
        :suspension(number) => command is :cases or command == :suspend(number)
      }
    }
  }

  // Any other decision takes effect for the caller in that case, and changes nobody else's record.
  claim every name: Name {
    (was, now) = ((old state).record(name), state.record(name))
    match command {
      :suspend(number) if name != moderator and (old state).cases.row(number) == name =>
        succeeds and now.status is :suspended
      :clear(number) if succeeds and (old state).cases.row(number) == name =>
        now.status is :active and now.trust == max(was.trust, 60) and now.marks == 0
      else => identical(now, was)
    }
  }

  match command {
    :cases => show_cases(state, moderator)
    :case(number) => show_case(state, moderator, number)
    :suspend(number) => {
      suspend(edit state, moderator, number)
      Reply { text: "OK\n", shown: [:suspension(number)] }
    }
    :clear(number) => {
      clear(edit state, moderator, seen, number)
      Reply { text: "OK\n" }
    }
  }
}

spec fn is_in_a_case(state: State, item: Item) -> Bool {
  match item {
    :complaint(number, position) => complaint_at(state, number, position) is not none
    :reason(number, position) => complaint_at(state, number, position)?.reason is not none
    :suspension(number) => state.cases.row(number) is some(name) and state.is_suspended(name)
  }
}

spec fn complaint_at(state: State, number: CaseNumber, position: Int) -> Complaint? {
  name = try state.cases.row(number)
  state.record(name).complaint_list().get(position)
}

spec fn has_unread(number: CaseNumber, record: Record, seen: Set<Item>) -> Bool {
  opaque
  (record.status is :suspended and not seen.has(:suspension(number)))
    or any position, complaint in record.complaint_list() {
      not seen.has(:complaint(number, position))
        or (complaint.reason is not none and not seen.has(:reason(number, position)))
    }
}

fn show_cases(state: State, moderator: Name) -> Reply {
  cases = cases_after(state, moderator, 0)
  suspended = cases.filter(((_, name)) => state.record(name).status is :suspended)
  Reply {
    text: listing(cases.map(case => summary(state, case))),
    shown: suspended.map(((number, _)) => Item.suspension(number)),
  }
}

fn show_case(state: State, moderator: Name, number: CaseNumber) -> Reply {
  complaints = state.record(accused(state, moderator, number)).complaint_list()
  Reply { text: listing(complaints.map(describe)), shown: items_in(number, complaints) }
}

fn items_in(number: CaseNumber, complaints: [Complaint]) -> List<Item> {
  claim every position, complaint in complaints {
    result.has(:complaint(number, position))
      and (complaint.reason is none or result.has(:reason(number, position)))
  }

  claim every item in result {
    match item {
      :complaint(case, position) => case == number and complaints.get(position) is not none
      :reason(case, position) => case == number and complaints.get(position)?.reason is not none
      :suspension(_) => false
    }
  }

  var items = List<Item>()
  for position, complaint in complaints {
    items.push(:complaint(number, position))
    if complaint.reason is not none { items.push(:reason(number, position)) }
  }

  items
}

// Returns an event for each case after `last_seen` that still needs a decision.
pub fn announcements(state: State, moderator: Name, last_seen: CaseNumber) -> Text {
  claim before State.record(_, name) { name != moderator }

  cases_after(state, moderator, last_seen)
    .filter(((_, name)) => state.record(name).status is :under_review)
    .map(((number, _)) => "* CASE {number}\n")
    .join("")
}

fn cases_after(state: State, moderator: Name, last_seen: CaseNumber) -> List<(CaseNumber, Name)> {
  state.cases.all().after(last_seen).to_list().filter(((_, name)) => name != moderator)
}

fn accused(state: State, moderator: Name, number: CaseNumber) -> Name {
  name = state.cases.get(number) else fail Rejection.no_case
  if name == moderator { fail Rejection.no_case }
  name
}

fn listing(lines: [Text]) -> Text { "OK {lines.size}\n" + lines.map(line => "{line}\n").join("") }

fn summary(state: State, case: (CaseNumber, Name)) -> Text {
  (number, name) = case
  record = state.record(name)
  "{number} {record.status.name} trust={record.trust} complaints={record.complaint_count()}"
    + " marks={record.marks} partners={state.partner_count(name)} good={record.good_chats}"
}

fn describe(complaint: Complaint) -> Text {
  if complaint.reason is some(reason) {
    "weight={complaint.weight} {reason}"
  } else {
    "weight={complaint.weight}"
  }
}

// The case stays on the list, so that a moderator can lift the suspension.
fn suspend(edit state: State, moderator: Name, number: CaseNumber) {
  claim keeps_invariants(old state, state)

  name = accused(state, moderator, number)
  var record = state.record(name)
  if record.status is :suspended { return }
  lobby.leave(edit state, name)
  record.suspend()
  state.records.put(name, record)
  state.tell(name, :suspended)
}

fn clear(edit state: State, moderator: Name, seen: Set<Item>, number: CaseNumber) {
  claim keeps_invariants(old state, state)

  name = accused(state, moderator, number)
  var record = state.record(name)
  if not is_read(number, record, seen) { fail Rejection.unread }
  record.clear()
  state.records.put(name, record)
  state.close_case(number)
  lobby.search(edit state, name)
}

fn is_read(number: CaseNumber, record: Record, seen: Set<Item>) -> Bool {
  claim result == not has_unread(number, record, seen)

  items_in(number, record.complaint_list()).all(item => seen.has(item))
    and (record.status is not :suspended or seen.has(:suspension(number)))
}
