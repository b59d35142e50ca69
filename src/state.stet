// The relay's tables, and the ways to read and edit them. The parts have what's said about them:
// the rules that every change follows, and the terms that claims use.
part invariants, pairing_rules, queue_rules, record_rules, state_terms, store_rules

import tasks
import server/saved_state
import server/store
import ./events { Event }
import ./history { Chat, History }
import ./interests { Interest, Interests }
import ./matching { Patience }
import ./nicknames { Nickname }
import ./pools
import ./rejection { Rejection }
import ./roster { Name }
import ./trust { Record, Standing }

// The interests that a student gave last. Each student counts once toward how common one is.
pub data Profile { interests: Interests }
pub data ProfileIndexes { interest: store.Index<Text> }

pub ProfileIndexes is store.Indexes<Name, Profile> {
  fn add_keys(edit self, _name: Name, profile: Profile) {
    for interest in profile.interests { @interest.add(interest) }
  }
}

data Block {}

// A student who has asked to keep a newcomer's protection. This isn't in their Record, or each
// CAREFUL would save all the complaints about them again.
pub data Careful {}

// What has passed between a student and someone they've met. Unlike a History, it's kept for good.
pub data Tie {
  has_earned_trust: Bool = false,
  has_complained: Bool = false,
  has_turned_away: Bool = false,
}

// Cases count from 1, and a number is never used again.
pub type CaseNumber = Int

// Tells a student's connection from an earlier one that it replaced.
pub type SessionId = tasks.UnitId

// A student who is connected, and what they have yet to be sent.
pub data Presence { session: SessionId, unsent: List<Event> = [] }

// A student waits for anyone who suits their FIND, or for the partner from one earlier chat.
pub type Waiter = find(Seeker) | again(Chat)

pub data Seeker {
  interests: Interests,
  recent_partners: List<Name>,
  since: MonotonicTime,
  patience: Patience = :shared_interest,
}

pub type State {
  pub records: store.Table<Name, Record> = store.Table(),
  pub histories: store.Table<Name, History> = store.Table(),
  pub ties: store.Table<(Name, Name), Tie> = store.Table(),
  blocks: store.Table<(Name, Name), Block> = store.Table(),  // by who blocked whom
  pub careful: store.Table<Name, Careful> = store.Table(),
  pub readonly cases: store.Table<CaseNumber, Name> = store.Table(),
  pub readonly last_case: CaseNumber = 0,
  pub profiles: store.Table<Name, Profile, store.InMemory, ProfileIndexes> = store.Table(),

  // The rest isn't saved, since a restart ends every connection. It's in the store so that a
  // pairing and the records that allowed it are read and written in one change.
  pub online: store.Table<Name, Presence, store.Unsaved> = store.Table(),
  pub waiting: store.Table<Name, Waiter, store.Unsaved> = store.Table(),
  pub chats: store.Table<Name, Chat, store.Unsaved> = store.Table(),
}

pub State is store.Tables

pub fn State.new() -> State { State {} }

pub const database = saved_state.Database<State>.new()

// ## Who may meet

pub fn State.has_blocked(self, name: Name, other: Name) -> Bool { @blocks.has((name, other)) }

pub fn State.is_blocked_either_way(self, a: Name, b: Name) -> Bool {
  @has_blocked(a, b) or @has_blocked(b, a)
}

pub fn State.add_block(edit self, name: Name, other: Name) { @blocks.put((name, other), Block {}) }

// No wait changes this answer.
pub fn State.may_meet(self, a: Name, b: Name) -> Bool {
  claim result == @is_allowed_pair(a, b)

  a != b and not @is_blocked_either_way(a, b) and pools.allow(@standing(a), @standing(b))
}

// If marks could end a chat, that would give away a block or a rating.
pub fn State.may_go_on_chatting(self, a: Name, b: Name) -> Bool {
  claim result == @is_allowed_apart_from_marks(a, b)

  not @is_blocked_either_way(a, b) and pools.allow_apart_from_marks(@standing(a), @standing(b))
}

fn State.standing(self, name: Name) -> Standing {
  is_careful = @careful.has(name)
  @records.read(name, record => record.standing(is_careful)) else Record().standing(is_careful)
}

// ## Saved rows

// A student has no row until something happens to their record.
pub fn State.record(self, name: Name) -> Record { @records.get(name) else Record() }

pub fn State.tie(self, name: Name, partner: Name) -> Tie {
  @ties.get((name, partner)) else panic("a chat gives each side a tie")
}

// How many people this student has been paired with.
pub fn State.partner_count(self, name: Name) -> Size { @ties.count_under(name) }

pub fn State.turned_away_count(self, name: Name) -> Size {
  @ties.all().under(name).values().count(tie => tie.has_turned_away)
}

pub fn State.history(self, name: Name) -> History { @histories.get(name) else History() }

// A student names a partner by a nickname from their own history, so a command can't land on
// whoever they were paired with next.
pub fn State.look_up_partner(self, name: Name, nickname: Nickname) -> Name {
  @history(name).chat_with(nickname)?.partner else fail Rejection.no_partner
}

// Edits a student's record, and opens a case if that brings them under review.
pub fn State.edit_record(edit self, name: Name, make_edit: fn(edit Record)) {
  var record = @record(name)
  had_case = record.status is not :active
  make_edit(edit record)
  if record.status is :under_review and not had_case { @open_case(name) }
  @records.put(name, record)
}

pub fn State.open_case(edit self, name: Name) {
  @last_case += 1
  @cases.insert(@last_case, name)
}

pub fn State.close_case(edit self, number: CaseNumber) { @cases.remove(number) }

pub fn State.students_listing(self, interest: Interest) -> Int {
  @profiles.count_by(it => it.interest, interest)
}

// ## Students who are connected

pub fn State.is_current(self, name: Name, session: SessionId) -> Bool {
  @online.read(name, presence => presence.session == session) else false
}

// A student who isn't connected misses the event.
pub fn State.tell(edit self, name: Name, event: Event) {
  _ = @online.update(name, presence => presence.unsent.push(event))
}

pub fn State.unsent_count(self, name: Name) -> Size {
  @online.read(name, presence => presence.unsent.size) else 0
}

pub fn State.take_events(edit self, name: Name) -> List<Event> {
  claim result == (old self).events_for(name) and @events_for(name).is_empty()

  var taken = List<Event>()
  _ = @online.update(name, presence => swap(edit taken, edit presence.unsent))
  taken
}
