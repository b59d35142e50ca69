// What claims and the store's rules say about a Record, and the proofs about the formulas. No
// command calls any of this.
part of trust

pub spec fn Record.has_complaint_from(self, complainer: Name) -> Bool {
  @complaints.has(complainer)
}

pub spec fn Record.reason_from(self, complainer: Name) -> Message? {
  @complaints.get(complainer)?.reason
}

// ## Comparing a record with an earlier one

// Each is still there, with any reason that it had.
pub fn Record.has_complaints_of(self, earlier: Record) -> Bool {
  earlier.complaints.all((complainer, was) => {
    @complaints.get(complainer) is some(now) and (was.reason is none or now.reason == was.reason)
  })
}

// No complaint has been added, edited or dropped, except perhaps this person's.
pub spec fn Record.differs_only_by(self, complainer: Name, was: Record) -> Bool {
  every other: Name {
    other == complainer or @complaints.get(other) == was.complaints.get(other)
  }
}

// Every complaint also keeps its weight and its place.
pub spec fn Record.differs_only_in_reason_from(self, complainer: Name, was: Record) -> Bool {
  (@trust, @trust_lost, @good_chats, @status)
      == (was.trust, was.trust_lost, was.good_chats, was.status)
    and @has_marks_of(was)
    and @differs_only_by(complainer, was)
    and @weight_from(complainer) == was.weight_from(complainer)
    and @complaints.keys() == was.complaints.keys()
}

pub spec fn Record.came_under_review_for_marks(self, was: Record) -> Bool {
  was.status is :active and @status is :under_review and @marks >= 6
}

// Marks change nobody's trust.
pub spec fn Record.differs_only_in_marks(self, was: Record) -> Bool {
  @trust == was.trust
    and @trust_lost == was.trust_lost
    and @good_chats == was.good_chats
    and identical(@complaints, was.complaints)
    and (@status == was.status or @came_under_review_for_marks(was))
}

// It has lost no trust, and has no new or heavier complaint. It may have a new mark, and the case
// that a sixth one opens.
pub spec fn Record.is_no_worse_apart_from_marks(self, was: Record) -> Bool {
  @trust >= was.trust
    and (@status == was.status or @came_under_review_for_marks(was))
    and @complaints.size == was.complaints.size
    and @total_weight() <= was.total_weight()
    and every complainer: Name { @weight_from(complainer) <= was.weight_from(complainer) }
}

pub spec fn Record.has_marks_of(self, was: Record) -> Bool {
  @marks == was.marks and @marks_received == was.marks_received
}

// ## Proofs

pub proof fn complaining_more_never_adds_weight(
  complainer: Record,
  partners: Size,
  few: Size,
  many: Size,
) {
  require few <= many < partners
  claim complaint_weight(complainer, partners, many) <= complaint_weight(complainer, partners, few)
}

// Its weight shows in the accused's trust, so a complaint mustn't give away its sender's marks.
pub proof fn marks_do_not_change_a_weight(one: Record, two: Record, partners: Size, accused: Size) {
  require accused < partners
  require one.trust == two.trust and (one.status is :suspended) == (two.status is :suspended)
  claim complaint_weight(one, partners, accused) == complaint_weight(two, partners, accused)
}

pub proof fn one_person_cannot_narrow_a_pool(record: Record) {
  claim if record.complaints.size <= 1 { record.trust >= 40 }
  claim if record.complaints.size <= 1 and record.marks_received <= 1 {
    record.level() is :trusted and not record.is_held_back()
  }
}
