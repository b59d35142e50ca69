// These tests break each rule in `State.rules` on purpose, which the commands never do.

// Returns the name of the rule that the edit breaks, or "" if there's none.
fn broken_rule(set_up: fn(edit State), make_edit: fn(edit State)) -> Text {
  var before = State {}
  set_up(edit before)
  var after = copy before, tx = saved_state.fake_tx("", Moment.epoch())
  make_edit(edit after)
  saved_state.run_rules(before, after, edit tx)
  tx.broken_rule?.text() else ""
}

fn is_allowed(set_up: fn(edit State), make_edit: fn(edit State)) -> Bool {
  broken_rule(set_up, make_edit) == ""
}

fn pair_ann_and_bob(edit state: State) {
  (a, b) = (Nickname("a"), Nickname("b"))
  state.chats.put("ann", Chat { nickname: a, partner: "bob", partner_nickname: b })
  state.chats.put("bob", Chat { nickname: b, partner: "ann", partner_nickname: a })
}

test "a chat can't begin after a block" {
  expect is_allowed(state => state.add_block("ann", "cyd"), pair_ann_and_bob)
  expect not is_allowed(state => state.add_block("ann", "bob"), pair_ann_and_bob)
  expect not is_allowed(state => state.add_block("bob", "ann"), pair_ann_and_bob)
}

test "a block can't be removed" {
  expect not is_allowed(state => state.add_block("ann", "bob"), state => state.blocks.clear())
}

fn lower_trust(edit state: State, name: Name, weights: [trust.Weight]) {
  var record = Record()
  for i, weight in weights { record.add_complaint("{i}", weight, none) }

  state.records.put(name, record)
}

test "a newcomer's chat can't begin with someone below the threshold" {
  name = each("ann", "bob")
  expect is_allowed(state => lower_trust(edit state, name, [20]), pair_ann_and_bob)
  expect not is_allowed(state => lower_trust(edit state, name, [20, 1]), pair_ann_and_bob)
}

test "a chat can't begin with someone who is suspended, even if their trust has recovered" {
  var record = Record()
  for name in ["x", "y", "z"] { record.add_complaint(name, 20, none) }

  for _ in 0..9 { record.add_good_chat() }
  expect is_allowed(state => state.records.put("ann", record), pair_ann_and_bob)
  record.suspend()
  expect not is_allowed(state => state.records.put("ann", record), pair_ann_and_bob)
}

// Each of the three good chats adds 5 to the trust that the complaints leave.
fn put_regular(edit state: State, name: Name, weights: [trust.Weight]) {
  lower_trust(edit state, name, weights)
  for _ in 0..3 {
    force_edit(edit state, name, record => record.add_good_chat())
  }
}

test "a chat can't begin between someone under 20 and someone at the threshold" {
  (lowest, other) = each(("ann", "bob"), ("bob", "ann"))
  (third, second) = (each(15, 16), each(15, 16))
  is_within_pool = is_allowed(state => {
    put_regular(edit state, lowest, [20, 20, third])  // 20 or 19
    put_regular(edit state, other, [20, second])      // 40 or 39
  }, pair_ann_and_bob)

  expect is_within_pool == (third == 15 or second == 16)
}

test "a chat can't begin between someone under 20 and someone who reaches 40 in the same change" {
  expect "only those who may meet are paired" == broken_rule(
    state => {
      put_regular(edit state, "ann", [20, 20, 16])  // 19
      put_regular(edit state, "bob", [20, 16])      // 39
    },
    state => {
      pair_ann_and_bob(edit state)
      force_edit(edit state, "bob", record => record.discount_complaint("1", 15))
    },
  )
}

fn give_marks(edit state: State, name: Name, count: Size) {
  for _ in 0..count { force_edit(edit state, name, record => record.add_mark()) }
}

test "a newcomer's chat can't begin with someone who is held back" {
  (marked, other) = each(("ann", "bob"), ("bob", "ann"))
  (marks, is_regular) = (each(2, 3), each(true, false))
  expect (marks == 2 or is_regular) == is_allowed(state => {
    give_marks(edit state, marked, marks)
    if is_regular { put_regular(edit state, other, []) }
  }, pair_ann_and_bob)
}

test "a careful regular's chat can't begin with someone who is held back or below the threshold" {
  (careful, other) = each(("ann", "bob"), ("bob", "ann"))
  (marks, second) = (each(2, 3), each(0, 1))
  expect (marks == 2 and second == 0) == is_allowed(state => {
    put_regular(edit state, careful, [])
    state.careful.put(careful, Careful {})
    lower_trust(edit state, other, [20, second])  // 40 or 39
    give_marks(edit state, other, marks)
  }, pair_ann_and_bob)
}

// ## Cases

const cases_last = "complaints and suspensions last until they're cleared"
const case_is_opened = "the lowest trust or six marks go to a moderator"

// Unlike `State.edit_record`, this opens no case.
fn force_edit(edit state: State, name: Name, make_edit: fn(edit Record)) {
  var record = state.record(name)
  make_edit(edit record)
  state.records.put(name, record)
}

fn review_ann(edit state: State) {
  lower_trust(edit state, "ann", [20, 20, 20])
  state.open_case("ann")
}

fn suspend_ann(edit state: State) {
  review_ann(edit state)
  force_edit(edit state, "ann", record => record.suspend())
}

test "a record that has a complaint can't be removed, or replaced by a fresh one" {
  is_removed = each(true, false)
  expect cases_last == broken_rule(
    state => lower_trust(edit state, "ann", [0]),
    state => {
      if is_removed { state.records.remove("ann") } else { state.records.put("ann", Record()) }
    },
  )
}

test "a complaint's reason can't be dropped or replaced" {
  later: events.Message? = each(none, "was kind")
  expect cases_last == broken_rule(
    state => force_edit(edit state, "ann", record => record.add_complaint("bob", 20, "was rude")),
    state => {
      state.records.remove("ann")
      force_edit(edit state, "ann", record => record.add_complaint("bob", 20, later))
    },
  )
}

test "a case can't be dropped, or given to someone else, while its record isn't cleared" {
  expect "a case stays open until its record is cleared" == broken_rule(suspend_ann, state => {
    if each(true, false) { state.cases.remove(1) } else { state.cases.put(1, "bob") }
  })
}

test "a suspension is lifted only by closing that student's own case" {
  (closed, expected) = each((1, ""), (2, cases_last), (3, cases_last))
  expect expected == broken_rule(
    state => {
      suspend_ann(edit state)
      state.open_case("bob")
    },
    state => {
      force_edit(edit state, "ann", record => record.clear())
      state.cases.remove(closed)
    },
  )
}

test "a suspension can't turn back into a review" {
  expect broken_rule(suspend_ann, state => lower_trust(edit state, "ann", [20, 20, 20]))
    == cases_last
}

test "a suspension takes a case that's already open" {
  expect is_allowed(review_ann, state => force_edit(edit state, "ann", record => record.suspend()))
  expect broken_rule(_ => {}, suspend_ann) == cases_last
}

test "trust can't fall under 20 without opening that student's case" {
  (accused, expected) = each(("ann", ""), ("bob", case_is_opened))
  expect expected == broken_rule(
    state => lower_trust(edit state, "ann", [20, 20]),
    state => {
      force_edit(edit state, "ann", record => record.add_complaint("bob", 1, none))
      state.open_case(accused)
    },
  )
}

// ## Trust

const good_chat_is_earned = "a good chat is earned, once for each partner"
const trust_moves = "trust moves only for good chats and complaints"

// Ann and Bob have met, and rated the chat.
fn rate_chat(edit state: State, anns: history.Rating, bobs: history.Rating) {
  side = Chat { nickname: Nickname("a"), partner: "bob", partner_nickname: Nickname("b") }
  for (name, chat, rating) in [("ann", side, anns), ("bob", side.mirror("ann"), bobs)] {
    var past = History()
    past.add(chat)
    _ = past.rate(chat.partner_nickname, rating)
    state.histories.put(name, past)
    state.ties.put((name, chat.partner), Tie {})
  }
}

fn reward_ann(edit state: State) {
  state.ties.put(("ann", "bob"), Tie { has_earned_trust: true })
  force_edit(edit state, "ann", record => record.add_good_chat())
}

test "a good chat takes a good rating from each side" {
  (anns, bobs) = (each(history.Rating.all), each(history.Rating.all))
  expected = if anns is :good and bobs is :good { "" } else { good_chat_is_earned }
  expect broken_rule(state => rate_chat(edit state, anns, bobs), reward_ann) == expected
  expect broken_rule(_ => {}, reward_ann) == good_chat_is_earned
}

test "a good chat isn't earned after a block, or twice from one partner" {
  expect good_chat_is_earned == broken_rule(state => {
    rate_chat(edit state, :good, :good)
    match each(0..3) {
      0 => state.add_block("ann", "bob")
      1 => state.add_block("bob", "ann")
      else => reward_ann(edit state)
    }
  }, reward_ann)
}

test "a good chat counts as one, and has to be marked on its tie" {
  expect good_chat_is_earned == broken_rule(
    state => rate_chat(edit state, :good, :good),
    state => {
      if each(true, false) { reward_ann(edit state) }
      force_edit(edit state, "ann", record => record.add_good_chat())
    },
  )
}

test "a record that has a good chat can't be replaced by a fresh one" {
  expect good_chat_is_earned == broken_rule(reward_ann, state => state.records.put("ann", Record()))
}

test "a tie can't be removed or reset" {
  marked = each(
    Tie { has_earned_trust: true },
    Tie { has_complained: true },
    Tie { has_turned_away: true },
  )
  key: (Name, Name) = ("ann", "bob")
  expect "what has passed between two people is never forgotten" == broken_rule(
    state => state.ties.put(key, marked),
    state => if each(true, false) { state.ties.remove(key) } else { state.ties.put(key, Tie {}) },
  )
}

test "a complaint can't take more trust later" {
  expect trust_moves == broken_rule(
    state => lower_trust(edit state, "ann", [5]),
    state => lower_trust(edit state, "ann", [6]),
  )
}

test "a discount can't give back more trust than the complaint took" {
  var capped = Record()
  for _ in 0..9 { capped.add_good_chat() }
  capped.add_complaint("bob", 20, none)

  // The same good chats and complaint, in an order that loses less to the limit of 100.
  var reordered = Record()
  reordered.add_complaint("bob", 20, none)
  for _ in 0..9 { reordered.add_good_chat() }

  expect is_allowed(
    state => state.records.put("ann", capped),
    state => force_edit(edit state, "ann", record => record.discount_complaint("bob", 0)),
  )
  expect trust_moves == broken_rule(
    state => state.records.put("ann", capped),
    state => state.records.put("ann", reordered),
  )
}

// ## Marks

const marks_move = "marks come one at a time, and go only for good chats"

test "a change can't give someone two marks" {
  expect is_allowed(_ => {}, state => give_marks(edit state, "ann", 1))
  expect broken_rule(_ => {}, state => give_marks(edit state, "ann", 2)) == marks_move
}

test "marks can't be taken off without a good chat, or closing the case" {
  expect marks_move == broken_rule(
    state => give_marks(edit state, "ann", 3),
    state => force_edit(edit state, "ann", record => record.clear()),
  )
}

test "a sixth mark can't be given without opening that student's case" {
  (accused, expected) = each(("ann", ""), ("bob", case_is_opened))
  expect expected == broken_rule(
    state => give_marks(edit state, "ann", 5),
    state => {
      give_marks(edit state, "ann", 1)
      state.open_case(accused)
    },
  )
}
