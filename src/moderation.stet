// What a moderator can see and do. They know a caller only by a case's number, and never see a
// name or a message. To a moderator, a case about their own name doesn't exist.
import ./lobby
import ./protocol { ModeratorCommand }
import ./rejection { Rejection }
import ./roster { Name }
import ./state { CaseNumber, State }
import ./trust { Complaint }

// Returns the reply.
pub fn run(edit state: State, moderator: Name, command: ModeratorCommand) -> Text {
  // A moderator's own record is never read or changed, and their own case is like an unused number.
  claim before State.record(_, name) { name != moderator }
  claim identical(state.record(moderator), (old state).record(moderator))
  claim if command is :case(number) | :suspend(number) | :clear(number) {
    if ((old state).cases.row(number) else moderator) == moderator {
      fails Rejection.no_case and identical(state, old state)
    } else {
      succeeds
    }
  }

  // Any other decision takes effect for the caller in that case, and changes nobody else's record.
  claim every name: Name {
    (was, now) = ((old state).record(name), state.record(name))
    match command {
      :suspend(number) if name != moderator and (old state).cases.row(number) == name =>
        succeeds and now.status is :suspended
      :clear(number) if name != moderator and (old state).cases.row(number) == name =>
        succeeds and now.status is :active and now.trust == max(was.trust, 60) and now.marks == 0
      else => identical(now, was)
    }
  }

  match command {
    :cases => return listing(cases_after(state, moderator, 0).map(case => summary(state, case)))
    :case(number) =>
      return listing(state.record(accused(state, moderator, number)).complaint_list().map(describe))
    :suspend(number) => suspend(edit state, moderator, number)
    :clear(number) => clear(edit state, moderator, number)
  }

  "OK\n"
}

// Returns an event for each case after `last_seen` that still needs a decision.
pub fn announcements(state: State, moderator: Name, last_seen: CaseNumber) -> Text {
  claim before State.record(_, name) { name != moderator }

  cases_after(state, moderator, last_seen)
    .filter(((_, name)) => state.record(name).status is :under_review)
    .map(((number, _)) => "* CASE {number}\n")
    .join("")
}

fn cases_after(state: State, moderator: Name, last_seen: CaseNumber) -> List<(CaseNumber, Name)> {
  state.cases.all().after(last_seen).to_list().filter(((_, name)) => name != moderator)
}

fn accused(state: State, moderator: Name, number: CaseNumber) -> Name {
  name = state.cases.get(number) else fail Rejection.no_case
  if name == moderator { fail Rejection.no_case }
  name
}

fn listing(lines: [Text]) -> Text { "OK {lines.size}\n" + lines.map(line => "{line}\n").join("") }

fn summary(state: State, case: (CaseNumber, Name)) -> Text {
  (number, name) = case
  record = state.record(name)
  "{number} {record.status.name} trust={record.trust} complaints={record.complaint_count()}"
    + " marks={record.marks} partners={state.partner_count(name)} good={record.good_chats}"
}

fn describe(complaint: Complaint) -> Text {
  if complaint.reason is some(reason) {
    "weight={complaint.weight} {reason}"
  } else {
    "weight={complaint.weight}"
  }
}

// The case stays on the list, so that a moderator can lift the suspension.
fn suspend(edit state: State, moderator: Name, number: CaseNumber) {
  claim if (old state).has_safe_chats() { state.has_safe_chats() }
  claim if (old state).has_no_match_waiting() { state.has_no_match_waiting() }

  name = accused(state, moderator, number)
  var record = state.record(name)
  if record.status is :suspended { return }
  lobby.leave(edit state, name)
  record.suspend()
  state.records.put(name, record)
  state.tell(name, :suspended)
}

fn clear(edit state: State, moderator: Name, number: CaseNumber) {
  claim if (old state).has_safe_chats() { state.has_safe_chats() }
  claim if (old state).has_no_match_waiting() { state.has_no_match_waiting() }

  name = accused(state, moderator, number)
  var record = state.record(name)
  record.clear()
  state.records.put(name, record)
  state.close_case(number)
  lobby.search(edit state, name)
}
