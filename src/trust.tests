type Complainer = Int where 0 <= it < 8
type GoodChats = Int where 0 <= it < 10

// A complainer's first step is their complaint, and each later one is a discount of it.
test "trust is what was earned less the weights that a moderator sees, in whatever order they came" (
  good_chats: GoodChats,
  steps: List<(Complainer, Weight)>,
) {
  var record = Record(), has_complained = Set<Int>()
  for _ in 0..good_chats { record.add_good_chat() }
  earned = record.trust
  for (complainer, weight) in steps {
    if has_complained.add(complainer) {
      record.add_complaint("{complainer}", weight, none)
    } else {
      record.discount_complaint("{complainer}", weight)
    }

    expect record.trust == max(earned - record.complaint_list().sum(each => each.weight), 0)
  }
}
