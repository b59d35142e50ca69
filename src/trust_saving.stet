// How a Record is saved, and how one that version 1 saved is brought up to date.
part of trust

pub Record is store.Row {
  version = 2

  fn upgrade(take old: RecordV1) -> Record {
    var complaints = Map<Name, Complaint>()
    for complainer, each in old.complaints {
      complaints[complainer] = Complaint { weight: each.weight, reason: each.reason }
    }

    trust_lost = old.complaints.values().sum(each => each.cost)
    Record {
      trust: old.trust,
      good_chats: old.good_chats,
      status: old.status,
      complaints,
      trust_lost,
    }
  }
}

// In version 1, each complaint had the trust that it took.
data ComplaintV1 { weight: Weight, cost: Weight, reason: Message? }

type RecordV1 {
  trust: Trust = starting_trust,
  good_chats: Size = 0,
  status: Status = :active,
  complaints: Map<Name, ComplaintV1> = Map(),
}
  claim @trust >= starting_trust - max_weight * @complaints.size
  claim @status is :active or @complaints.size >= 3

pub RecordV1 is store.Row
