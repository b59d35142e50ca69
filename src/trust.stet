// One student's record, and how trust is earned and lost.
import server/store
import ./events { Message }
import ./roster { Name }

pub const starting_trust = 60
const threshold = 40
const lowest_below = 20
const max_trust = 100
const max_weight = 20
const trust_per_good_chat = 5
const good_chats_to_settle_in = 3

pub type Trust = Int where 0 <= it <= max_trust

pub type Level = trusted | low | lowest | suspended

pub type Status = active | under_review | suspended

// All that matching needs to know of a Record.
pub data Standing { level: Level, is_newcomer: Bool }

// How much trust a complaint takes away.
pub type Weight = Int where 0 <= it <= max_weight

pub data Complaint { weight: Weight, reason: Message? }

pub type Record {
  pub readonly trust: Trust = starting_trust,
  pub readonly good_chats: Size = 0,  // Each was with a different partner.
  pub readonly status: Status = :active,
  complaints: Map<Name, Complaint> = Map(),  // by who made them
}
  // Nobody loses more than `max_weight` to any one person. Saved rows are tested against this as
  // they're read, so changing either number may need a migration.
  claim @trust >= starting_trust - max_weight * @complaints.size

  // A case, and so a suspension, takes complaints from three different people.
  claim @status is :active or @complaints.size >= 3

  // Complaints alone suspend nobody.
  claim every method except [suspend] { @status is not :suspended or old @status is :suspended }

pub Record is store.Row

pub fn Record.new() -> Record { Record {} }

pub fn Record.is_newcomer(self) -> Bool { @good_chats < good_chats_to_settle_in }

pub fn Record.level(self) -> Level {
  if @status is :suspended { return :suspended }
  if @trust >= threshold { :trusted } else if @trust >= lowest_below { :low } else { :lowest }
}

pub fn Record.standing(self) -> Standing {
  Standing { level: @level(), is_newcomer: @is_newcomer() }
}

pub fn Record.add_good_chat(edit self) {
  @good_chats += 1
  @trust = min(@trust + trust_per_good_chat, max_trust)
}

pub fn Record.add_complaint(edit self, complainer: Name, complaint: Complaint) {
  require not @complaints.has(complainer)
  claim @trust == max(old @trust - complaint.weight, 0)
  claim if @trust < 20 { @status is not :active }

  @complaints[complainer] = complaint
  @trust = max(@trust - complaint.weight, 0)
  if @level() is :lowest { @status = :under_review }
}

// The oldest comes first. They don't say who made them.
pub fn Record.complaint_list(self) -> List<Complaint> { @complaints.values() }

pub fn Record.suspend(edit self) {
  require @status is :under_review

  @status = :suspended
}

// Dismisses every complaint, and lifts a suspension.
pub fn Record.clear(edit self) {
  @status = :active
  @trust = max(@trust, starting_trust)
  @complaints.clear()
}

// Weighs a complaint from someone who has met `partners` people, including the accused, and has
// already complained about `accused_before` of them.
pub fn complaint_weight(complainer: Record, partners: Size, accused_before: Size) -> Weight {
  require accused_before < partners

  // Someone in good standing who has never complained is heard in full.
  claim if accused_before == 0 and complainer.status is :active and complainer.trust >= 40 {
    result == 20
  }

  // Someone who complains about everyone has one complaint's weight to divide among them all.
  claim if accused_before == partners - 1 { result * partners <= 20 }

  weight = max_weight * (partners - accused_before) / partners
  if complainer.level() is :trusted { weight } else { weight / 2 }
}

pub proof fn complaining_more_never_adds_weight(
  complainer: Record,
  partners: Size,
  few: Size,
  many: Size,
) {
  require few <= many < partners
  claim complaint_weight(complainer, partners, many) <= complaint_weight(complainer, partners, few)
}

pub proof fn one_person_cannot_narrow_a_pool(record: Record) {
  claim if record.complaints.size <= 1 { record.level() is :trusted }
}

test "trust stops at 100, so nobody can save up against complaints" {
  var record = Record()
  for _ in 0..9 { record.add_good_chat() }
  expect record.trust == 100
}
