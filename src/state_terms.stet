// The terms that claims use to describe a State, and to compare two. Nothing here runs.
part of state

// ## One student

pub spec fn State.is_suspended(self, name: Name) -> Bool { @record(name).status is :suspended }

pub spec fn State.has_turned_away(self, name: Name, partner: Name) -> Bool {
  @ties.row((name, partner))?.has_turned_away == true
}

// Whom a nickname stands for, in this student's own history.
pub spec fn State.partner_called(self, name: Name, nickname: Nickname) -> Name? {
  @history(name).chat_with(nickname)?.partner
}

pub spec fn State.events_for(self, name: Name) -> [Event] { @online.row(name)?.unsent else [] }

// ## What a change left alone

// A block may have been saved again, which changes nothing.
pub spec fn State.is_same_as(self, before: State) -> Bool {
  identical(self, State { ..before, blocks: @blocks })
    and every key: (Name, Name) { @blocks.has(key) == before.blocks.has(key) }
}

// There may be new ties, but none has been edited.
pub spec fn State.has_ties_of(self, before: State) -> Bool {
  every key: (Name, Name) {
    before.ties.row(key) is none or @ties.row(key) == before.ties.row(key)
  }
}

// ## For privacy.stet
// It uses these to say that a command touches nothing else. They're here since they compare whole
// States, which have private fields.

pub spec fn State.differs_only_in_events(self, before: State) -> Bool {
  identical(self, State { ..before, online: @online })
}

pub spec fn State.differs_only_in_who_is_careful(self, before: State) -> Bool {
  identical(self, State { ..before, careful: @careful })
}

pub spec fn State.differs_only_in_history_of(self, name: Name, before: State) -> Bool {
  identical(self, State { ..before, histories: @histories })
    and @histories.differs_only_at(before.histories, name)
}

// Only this student's history, their tie to the partner, and the partner's record or case differ.
pub spec fn State.differs_only_in_turning_away(
  self,
  name: Name,
  partner: Name,
  before: State,
) -> Bool {
  identical(self, State {
    ..before,
    histories: @histories,
    ties: @ties,
    records: @records,
    cases: @cases,
    last_case: @last_case,
  })
    and @histories.differs_only_at(before.histories, name)
    and @ties.differs_only_at(before.ties, (name, partner))
    and @records.differs_only_at(before.records, partner)
}
