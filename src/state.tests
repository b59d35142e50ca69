// These tests break each rule in `State.rules` on purpose, which the commands never do.
import ./nicknames { Nickname }

fn is_allowed(set_up: fn(edit State), make_edit: fn(edit State)) -> Bool {
  var before = State {}
  set_up(edit before)
  var after = copy before, tx = saved_state.fake_tx("", Moment.epoch())
  make_edit(edit after)
  saved_state.run_rules(before, after, edit tx)
  tx.broken_rule is none
}

fn pair_ann_and_bob(edit state: State) {
  (a, b) = (Nickname("a"), Nickname("b"))
  state.chats.put("ann", Chat { nickname: a, partner: "bob", partner_nickname: b })
  state.chats.put("bob", Chat { nickname: b, partner: "ann", partner_nickname: a })
}

test "a chat can't begin after a block" {
  expect is_allowed(state => state.add_block("ann", "cyd"), pair_ann_and_bob)
  expect not is_allowed(state => state.add_block("ann", "bob"), pair_ann_and_bob)
  expect not is_allowed(state => state.add_block("bob", "ann"), pair_ann_and_bob)
}

test "a block can't be removed" {
  expect not is_allowed(state => state.add_block("ann", "bob"), state => state.blocks.clear())
}

fn lower_trust(edit state: State, name: Name, weights: [trust.Weight]) {
  var record = Record()
  for i, weight in weights { record.add_complaint("{i}", weight, none) }

  state.records.put(name, record)
}

test "a newcomer's chat can't begin with someone below the threshold" {
  name = each("ann", "bob")
  expect is_allowed(state => lower_trust(edit state, name, [20]), pair_ann_and_bob)
  expect not is_allowed(state => lower_trust(edit state, name, [20, 1]), pair_ann_and_bob)
}

test "a chat can't begin with someone who is suspended, even if their trust has recovered" {
  var record = Record()
  for name in ["x", "y", "z"] { record.add_complaint(name, 20, none) }

  for _ in 0..9 { record.add_good_chat() }
  expect is_allowed(state => state.records.put("ann", record), pair_ann_and_bob)
  record.suspend()
  expect not is_allowed(state => state.records.put("ann", record), pair_ann_and_bob)
}
