// One student's record, how trust is earned and lost, and how marks are given and taken off.
part trust_saving, trust_terms

import server/store
import ./events { Message }
import ./roster { Name }

pub const starting_trust = 60
const threshold = 40
const lowest_below = 20
const max_trust = 100
const max_weight = 20
const min_weight_to_halve_answer = 10
const trust_per_good_chat = 5
const good_chats_to_settle_in = 3
const marks_to_hold_back = 3
const marks_to_open_case = 6
const turned_away_to_lose_say = 3

pub type Trust = Int where 0 <= it <= max_trust

pub type Level = trusted | low | lowest | suspended

pub type Status = active | under_review | suspended

// All that matching needs to know of a student. They're protected if they're new or careful.
pub data Standing { level: Level, is_protected: Bool, is_held_back: Bool }

// How much trust a complaint takes away.
pub type Weight = Int where 0 <= it <= max_weight

pub data Complaint { weight: Weight, reason: Message? }

// ## What a complaint weighs, and who can give a mark

// Weighs a complaint from someone who has met `partners` people, including the accused, and has
// already complained about `accused_before` of them.
pub fn complaint_weight(complainer: Record, partners: Size, accused_before: Size) -> Weight {
  require accused_before < partners

  // Someone in good standing who has never complained is heard in full.
  claim if accused_before == 0 and complainer.status is not :suspended and complainer.trust >= 40 {
    result == 20
  }

  // Someone who has now complained about everyone has one complaint's weight to share among them.
  claim if accused_before == partners - 1 { result * partners <= 20 }

  weight = max_weight * (partners - accused_before) / partners
  if complainer.level() is :trusted { weight } else { weight / 2 }
}

// Halves a complaint back, so that answering a complaint with another doesn't pay.
pub fn weight_against(accused: Name, complainer: Record, weight: Weight) -> Weight {
  if complainer.weight_from(accused) >= min_weight_to_halve_answer { weight / 2 } else { weight }
}

// Whether it's a mark to be turned away by someone who has met `partners` people, and has already
// turned away `turned_away` of them.
pub fn gives_mark(giver: Record, partners: Size, turned_away: Size) -> Bool {
  turns_most_away = turned_away >= turned_away_to_lose_say and 2 * turned_away > partners
  giver.level() is :trusted and not giver.is_held_back() and not turns_most_away
}

// ## The record

pub type Record {
  pub readonly trust: Trust = starting_trust,
  pub readonly good_chats: Size = 0,  // Each was with a different partner.
  pub readonly status: Status = :active,
  complaints: Map<Name, Complaint> = Map(),  // by who made them

  // What they've taken between them, which is less than they weigh if there wasn't that much.
  pub readonly trust_lost: Size = 0,
  pub readonly marks: Size = 0,

  // All the marks since the record was last cleared, even those that good chats have taken off.
  // Each came from a different person.
  pub readonly marks_received: Size = 0,
}
  // Nobody loses more than `max_weight` to any one person. Saved rows are tested against this as
  // they're read, so changing either number may need a migration.
  claim @trust >= starting_trust - max_weight * @complaints.size

  // A case, and so a suspension, takes complaints from three different people or marks from six.
  claim @status is :active or @complaints.size >= 3 or @marks_received >= 6
  claim @marks <= @marks_received

  // Nobody has six marks without a case.
  claim @marks < 6 or @status is not :active

  // Complaints and marks alone suspend nobody.
  claim every method except [suspend] { @status is not :suspended or old @status is :suspended }

pub fn Record.new() -> Record { Record {} }

// ## Reading a record

pub fn Record.is_newcomer(self) -> Bool { @good_chats < good_chats_to_settle_in }

pub fn Record.is_held_back(self) -> Bool { @marks >= marks_to_hold_back }

pub fn Record.level(self) -> Level {
  if @status is :suspended { return :suspended }
  if @trust >= threshold { :trusted } else if @trust >= lowest_below { :low } else { :lowest }
}

pub fn Record.standing(self, is_careful: Bool) -> Standing {
  Standing {
    level: @level(),
    is_protected: @is_newcomer() or is_careful,
    is_held_back: @is_held_back(),
  }
}

// The oldest comes first. They don't say who made them.
pub fn Record.complaint_list(self) -> List<Complaint> { @complaints.values() }

pub fn Record.complaint_count(self) -> Size { @complaints.size }

// Returns 0 if they have no complaint that stands.
pub fn Record.weight_from(self, complainer: Name) -> Weight {
  @complaints.get(complainer)?.weight else 0
}

pub fn Record.total_weight(self) -> Int { @complaints.values().sum(complaint => complaint.weight) }

// Whether this person has a complaint that stands, and has no reason.
pub fn Record.lacks_reason_from(self, complainer: Name) -> Bool {
  @complaints.get(complainer) is some(complaint) and complaint.reason is none
}

// ## Changing a record

pub fn Record.add_good_chat(edit self) {
  claim @good_chats == old @good_chats + 1 and @trust == min(old @trust + 5, 100)
  claim @marks == max(old @marks - 1, 0)

  @good_chats += 1
  @trust = min(@trust + trust_per_good_chat, max_trust)
  @marks = max(@marks - 1, 0)
}

pub fn Record.add_mark(edit self) {
  @marks += 1
  @marks_received += 1
  if @marks >= marks_to_open_case and @status is :active { @status = :under_review }
}

pub fn Record.add_complaint(edit self, complainer: Name, weight: Weight, reason: Message?) {
  require not @complaints.has(complainer)
  claim @trust == max(old @trust - weight, 0)
  claim @weight_from(complainer) == weight
  claim if @trust < 20 { @status is not :active }
  claim @trust + @trust_lost == old @trust + old @trust_lost

  cost = min(weight, @trust)
  @complaints[complainer] = Complaint { weight, reason }
  @trust -= cost
  @trust_lost += cost
  if @level() is :lowest { @status = :under_review }
}

pub fn Record.add_reason(edit self, complainer: Name, reason: Message) {
  require @lacks_reason_from(complainer)
  claim @reason_from(complainer) == reason and @differs_only_in_reason_from(complainer, old self)

  @complaints[complainer] = Complaint { weight: @weight_from(complainer), reason }
}

// Lowers a complaint's weight to `weight` at most, and gives back what the complaints have taken
// beyond what they now weigh.
pub fn Record.discount_complaint(edit self, complainer: Name, weight: Weight) {
  claim @trust >= old @trust and @status == old @status
  claim @trust + @trust_lost <= old @trust + old @trust_lost
  claim @weight_from(complainer) == min((old self).weight_from(complainer), weight)
  claim @trust == min(old @trust + max(old @trust_lost - @total_weight(), 0), 100)
    or not @has_complaint_from(complainer)
  claim @total_weight() <= (old self).total_weight()
  claim @complaint_count() == (old self).complaint_count()

  var complaint = @complaints.get(complainer) else return  // A moderator has dismissed it.
  complaint.weight = min(complaint.weight, weight)
  @complaints[complainer] = complaint
  refund = max(@trust_lost - @total_weight(), 0)
  @trust_lost -= refund
  @trust = min(@trust + refund, max_trust)
}

pub fn Record.suspend(edit self) {
  require @status is :under_review

  @status = :suspended
}

// Dismisses every complaint, takes off every mark, and lifts a suspension.
pub fn Record.clear(edit self) {
  @status = :active
  @trust = max(@trust, starting_trust)
  @complaints.clear()
  @trust_lost = 0
  @marks = 0
  @marks_received = 0
}
