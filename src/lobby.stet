// Waiting for a partner, and being paired with one. A caller looks through the queue on arriving,
// and again whenever they become ready to settle for less, their record changes or they stop being
// careful.
import ./chats
import ./history { Chat }
import ./interests { Interests }
import ./matching { Candidate }
import ./nicknames { Nickname }
import ./rejection { Rejection }
import ./roster { Name }
import ./state { Careful, keeps_invariants, Profile, Seeker, State }

// Pairs the caller at once if anyone suits, and otherwise leaves them waiting.
pub fn find(edit state: State, name: Name, listed: Interests, now: MonotonicTime) {
  claim keeps_invariants(old state, state)
  claim fails == ((old state).is_suspended(name) or (old state).is_busy(name))
  claim if succeeds { state.is_busy(name) }
  claim state.drops_nobody_from(old state) and identical(state.records, old state.records)
  claim if succeeds and state.waiting.row(name) is some(waiter) {
    waiter is :find(seeker)
      and seeker.interests == listed
      and seeker.since == now
      and seeker.patience is :shared_interest
      and seeker.recent_partners == (old state).history(name).recent_partners()
  }

  check_free_to_wait(state, name)
  state.profiles.put(name, Profile { interests: listed })
  recent_partners = state.history(name).recent_partners()
  state.waiting.put(name, :find(Seeker { interests: listed, recent_partners, since: now }))
  search(edit state, name)
}

// Has the caller wait for the partner from an earlier chat. It isn't refused if the two may not
// meet, since that would give away a block, trust or marks.
pub fn ask_again(edit state: State, name: Name, nickname: Nickname) {
  claim keeps_invariants(old state, state)
  claim state.drops_nobody_from(old state) and identical(state.records, old state.records)
  claim identical(state.profiles, old state.profiles)
  claim if succeeds {
    (old state).history(name).chat_with(nickname) is some(chat)
      and state.took_request(name, chat, old state)
  }

  past = state.history(name)
  chat = past.chat_with(nickname) else fail Rejection.no_partner
  check_free_to_wait(state, name)

  // The wait isn't saved, so this row is put back to make the store write. Otherwise a full disk
  // would refuse only an AGAIN that pairs, and so give away that the partner is asking.
  state.histories.put(name, past)
  state.waiting.put(name, :again(chat))
  search(edit state, name)
}

fn check_free_to_wait(state: State, name: Name) {
  if state.record(name).status is :suspended { fail Rejection.suspended }
  if state.chats.has(name) or state.waiting.has(name) { fail Rejection.busy }
}

// Takes the caller out of the queue, or out of their chat. They may be in neither.
pub fn leave(edit state: State, name: Name) {
  claim keeps_invariants(old state, state)
  claim not state.is_busy(name)

  state.waiting.remove(name)
  chats.end(edit state, name)
}

// A wait keeps its place and its time, and a chat goes on.
pub fn set_careful(edit state: State, name: Name, is_on: Bool) {
  claim keeps_invariants(old state, state)
  claim state.drops_nobody_from(old state)
  claim every other: Name {
    if (old state).chats.has(other) { state.chats.has(other) }
  }

  if state.careful.has(name) == is_on { return }
  if is_on { return state.careful.insert(name, Careful {}) }
  state.careful.remove(name)
  search(edit state, name)
}

// Returns the callers who are due to settle for less, starting with the one who has waited longest.
pub fn overdue(state: State, now: MonotonicTime) -> List<Name> {
  claim every name: Name {
    if state.waiting.row(name) is some(:find(seeker)) {
      seeker.is_up_to_date(now) or result.has(name)
    }
  }

  due = state.waiting.all().to_list().filter_map(((name, waiter)) => {
    :find(seeker) = waiter else return none
    if seeker.patience == matching.patience_after(now - seeker.since) { return none }
    (name, seeker.since)
  })

  prove every name: Name {
    if state.waiting.row(name) is some(:find(seeker)) {
      seeker.is_up_to_date(now) or due.has((name, seeker.since))
    }
  }

  due.sorted_by(((_, since)) => since).map(((name, _)) => name)
}

pub fn widen_search(edit state: State, name: Name, now: MonotonicTime) {
  claim keeps_invariants(old state, state)
  claim state.drops_nobody_from(old state)
  claim if state.waiting.row(name) is some(:find(seeker)) { seeker.is_up_to_date(now) }

  _ = state.waiting.update(name, waiter => {
    if edit waiter is :find(seeker) {
      seeker.patience = matching.patience_after(now - seeker.since)
    }
  })

  search(edit state, name)
}

// Pairs the caller with the best partner there is, if they're waiting and anyone suits.
pub fn search(edit state: State, name: Name) {
  claim if (old state).has_safe_chats() { state.has_safe_chats() }
  claim state.has_ties_of(old state) and state.starts_no_wait_since(old state)

  // The caller is paired if there's a match for them.
  claim every other: Name {
    if (old state).are_a_match(name, other) { state.chats.has(name) }
  }

  claim every a: Name, b: Name {
    if state.are_a_match(a, b) { a != name and b != name and (old state).are_a_match(a, b) }
  }

  // Whoever leaves the queue is paired with a match, and nothing changes for anyone else.
  claim every other: Name {
    if (old state).waiting.has(other) and not state.waiting.has(other) {
      state.chats.row(other) is some(chat) and (old state).are_a_match(other, chat.partner)
    } else {
      identical(state.history(other), (old state).history(other))
        and state.waiting.row(other) == (old state).waiting.row(other)
        and state.chats.row(other) == (old state).chats.row(other)
    }
  }

  waiter = state.waiting.get(name) else return
  match waiter {
    :find(caller) => pair_with_best(edit state, name, caller)
    :again(chat) => pair_if_asked_for(edit state, name, chat)
  }
}

// The partner has to name the same chat, or a pairing would link two of someone's nicknames.
fn pair_if_asked_for(edit state: State, name: Name, chat: Chat) {
  proved require state.waiting.row(name) == :again(chat)

  is_asked_for = state.waiting.get(chat.partner) == :again(chat.mirror(name))
  if is_asked_for and state.may_meet(name, chat.partner) {
    chats.begin(edit state, name, chat.partner, [])
  }
}

fn pair_with_best(edit state: State, name: Name, caller: Seeker) {
  proved require state.waiting.row(name) == :find(caller)

  chosen = matching.choose(caller.patience, candidates(state, name, caller)) else return
  some(:find(partner)) = state.waiting.get(chosen.name) else panic("a candidate has sent FIND")

  // They're sorted, since the order that someone always lists them in could identify them.
  shared = caller.interests.filter(interest => partner.interests.has(interest)).sorted()
  chats.begin(edit state, name, chosen.name, shared)
}

fn candidates(state: State, name: Name, caller: Seeker) -> List<Candidate> {
  claim every candidate in result { state.may_meet(name, candidate.name) }
  claim every candidate in result { describes(state, name, caller, candidate) }
  claim every other: Name {
    if state.waiting.row(other) is some(:find(_)) and state.may_meet(name, other) {
      any candidate in result { candidate.name == other }
    }
  }

  weights = Map.of(caller.interests, it => (it, interests.weight(state.students_listing(it))))
  var found = List<Candidate>()
  for row in state.waiting.all() {
    other = row.key()
    :find(waiter) = row.value() else continue
    if not state.may_meet(name, other) { continue }
    shared_weights = waiter.interests.filter_map(interest => weights.get(interest))
    found.push(Candidate {
      name: other,
      since: waiter.since,
      patience: waiter.patience,
      is_recent: caller.recent_partners.has(other) or waiter.recent_partners.has(name),
      shares_interest: not shared_weights.is_empty(),
      affinity: shared_weights.sum(),
    })
  }

  found
}

spec fn describes(state: State, name: Name, caller: Seeker, candidate: Candidate) -> Bool {
  state.waiting.row(candidate.name) is some(:find(waiter))
    and candidate.since == waiter.since
    and candidate.patience == waiter.patience
    and candidate.is_recent
      == (caller.recent_partners.has(candidate.name) or waiter.recent_partners.has(name))
    and candidate.shares_interest
      == waiter.interests.any(interest => caller.interests.has(interest))
}
