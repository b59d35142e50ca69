type Complainer = Int where 0 <= it < 8
type GoodChats = Int where 0 <= it < 10

// A complainer's first step is their complaint, and each later one is a discount of it.
test "trust is what was earned less the weights that a moderator sees, in whatever order they came" (
  good_chats: GoodChats,
  steps: List<(Complainer, Weight)>,
) {
  var record = Record(), has_complained = Set<Int>()
  for _ in 0..good_chats { record.add_good_chat() }
  earned = record.trust
  for (complainer, weight) in steps {
    if has_complained.add(complainer) {
      record.add_complaint("{complainer}", weight, none)
    } else {
      record.discount_complaint("{complainer}", weight)
    }

    expect record.trust == max(earned - record.complaint_list().sum(each => each.weight), 0)
  }
}

test "a record that version 1 saved keeps its complaints in order, and what they took" {
  complaints = Map.of_pairs<Name, ComplaintV1>([
    ("d", ComplaintV1 { weight: 20, cost: 20, reason: "was rude" }),
    ("c", ComplaintV1 { weight: 20, cost: 20, reason: none }),
    ("b", ComplaintV1 { weight: 15, cost: 15, reason: none }),
    ("a", ComplaintV1 { weight: 16, cost: 5, reason: none }),
  ])

  record = Record.upgrade(RecordV1 { trust: 5, good_chats: 1, status: :suspended, complaints })
  expect (record.trust, record.good_chats, record.trust_lost) == (5, 1, 60)
  expect record.status is :suspended and record.complaints.keys() == ["d", "c", "b", "a"]
  expect record.complaint_list().map(each => each.weight) == [20, 20, 15, 16]
  expect record.complaint_list()[0].reason == "was rude"
}

test "a good chat takes off a mark even at trust 100, and is no credit against a later one" {
  var record = Record()
  for _ in 0..9 { record.add_good_chat() }
  for _ in 0..3 { record.add_mark() }
  expect record.trust == 100 and record.is_held_back()
  record.add_good_chat()
  expect record.marks == 2 and not record.is_held_back()
}

test "trust stops at 100, so nobody can save up against complaints" {
  var record = Record()
  for _ in 0..9 { record.add_good_chat() }
  expect record.trust == 100
}

test "a discounted complaint gives back no more than it took" {
  var record = Record()
  for (complainer, weight) in [("a", 20), ("b", 20), ("c", 15), ("d", 20)] {
    record.add_complaint(complainer, weight, none)
  }

  for weight in [10, 2, 2, 20] { record.discount_complaint("d", weight) }
  expect record.trust == 3
}
