// Who may be paired. These are written apart from `may_meet`, with numbers of their own, so that
// one slip can't change both a rule and the code.
part of state

fn pairs_only_those_who_may_meet(before: State, after: State) -> Bool {
  after.chats.all_changes(before.chats, (name, _, chat) => {
    partner = chat?.partner else return true
    after.is_safe(name, partner)
      and after.is_within_pool(name, partner)
      and after.heeds_marks(name, partner)
  })
}

// The harm that a pairing must never do.
fn State.is_safe(self, name: Name, partner: Name) -> Bool {
  is_blocked = @blocks.has((name, partner)) or @blocks.has((partner, name))
  exposes_newcomer = @record(name).good_chats < 3 and @record(partner).trust < 40
  not is_blocked and not exposes_newcomer and @record(name).status is not :suspended
}

// Someone under 20 is paired only with others who are below the threshold, and someone who is
// careful only with those who aren't.
fn State.is_within_pool(self, name: Name, partner: Name) -> Bool {
  if @record(partner).trust < 40 { not @careful.has(name) } else { @record(name).trust >= 20 }
}

// Someone who is new or careful isn't paired with a caller who is held back.
fn State.heeds_marks(self, name: Name, partner: Name) -> Bool {
  @record(partner).marks < 3 or (@record(name).good_chats >= 3 and not @careful.has(name))
}

// All that README.md says about who can meet.
pub spec fn State.is_allowed_pair(self, a: Name, b: Name) -> Bool {
  a != b and @is_allowed_apart_from_marks(a, b) and @heeds_marks(a, b) and @heeds_marks(b, a)
}

pub spec fn State.is_allowed_apart_from_marks(self, a: Name, b: Name) -> Bool {
  @is_safe(a, b) and @is_safe(b, a) and @is_within_pool(a, b) and @is_within_pool(b, a)
}
