import server/saved_state
import server/scenarios { wait }
import ./blocks
import ./chats
import ./commands
import ./complaints
import ./ratings
import ./roster { Name }
import ./scenes {
  are_kept_apart, complain, meet, pair, pairing, receive, send, sign_in, sign_in_regulars, trust_of,
  with_server,
}
import ./state { State }
import ./trust { Record }

with scenarios

test "a caller below the threshold meets regulars, but no newcomer however long they wait" {
  with_server(() => {
    sign_in_regulars(["ann", "bob", "cyd", "dee"])
    sign_in(["eve", "fay", "gus", "hal"])
    for complainer in ["eve", "fay"] { complain(complainer, "gus") }
    expect trust_of("gus") == 20

    for name in ["gus", "hal"] { expect send(name, "FIND jazz") == "OK" }
    wait(90m, jumps: 5)
    expect receive("hal") == ""
    expect send("ann", "FIND jazz").contains("* PAIRED ")
    expect pairing(receive("gus")) is not none
  })
}

test "a caller exactly at the threshold still meets newcomers" {
  with_server(() => {
    sign_in(["ann", "bob", "cyd"])
    complain("bob", "ann")
    expect trust_of("ann") == 40
    _ = meet("ann", "cyd")
  })
}

test "two newcomers who are both below the threshold are kept apart" {
  with_server(() => {
    sign_in(["ann", "bob", "cyd", "dee", "eve", "fay"])
    for complainer in ["cyd", "dee"] { complain(complainer, "ann") }
    for complainer in ["eve", "fay"] { complain(complainer, "bob") }
    expect trust_of("ann") == 20 and trust_of("bob") == 20
    expect are_kept_apart("ann", "bob")
  })
}

test "a late complaint that takes a caller below the threshold ends their chat with a newcomer" {
  with_server(() => {
    sign_in(["ann", "bob", "cyd", "dee"])
    complain("bob", "ann")
    (_, ann_to_cyd) = meet("cyd", "ann")
    (_, ann_to_dee) = pair("dee", "ann")
    expect send("cyd", "REPORT {ann_to_cyd}") == "OK"
    expect receive("dee") == "* ENDED {ann_to_dee}"
  })
}

test "a waiting caller whose trust recovers is paired with the newcomer who was kept from them" {
  with_server(() => {
    sign_in_regulars(["ann", "bob", "cyd", "dee"])
    sign_in(["eve", "fay", "gus", "hal"])
    (ann, eve) = meet("ann", "eve")
    for complainer in ["fay", "gus"] { complain(complainer, "ann") }
    expect trust_of("ann") == 35
    for name in ["ann", "hal"] { expect send(name, "FIND jazz") == "OK" }
    wait(65s)

    expect send("ann", "RATE {eve} good") == "OK"
    expect send("eve", "RATE {ann} good") == "OK"
    expect pairing(receive("hal")) is not none
  })
}

test "a caller with the lowest trust meets only regulars who are below the threshold too" {
  with_server(() => {
    sign_in_regulars(["ann", "bob", "cyd", "dee"])
    sign_in(["eve", "fay", "gus", "hal"])
    (_, bob) = meet("cyd", "bob")
    (_, ann) = meet("eve", "ann")
    for complainer in ["fay", "gus"] { complain(complainer, "ann") }
    expect send("eve", "REPORT {ann}") == "OK"
    expect trust_of("ann") == 15
    expect are_kept_apart("ann", "bob")

    // These two haven't complained about Ann, so her complaints aren't discounted.
    complain("hal", "bob")
    expect send("cyd", "REPORT {bob}") == "OK"
    expect trust_of("ann") == 15 and trust_of("bob") == 35
    expect not are_kept_apart("ann", "bob")
  })
}

// ## Exact records
// In a scene, each new complaint discounts earlier ones, so it's hard to hold two people's trust
// still.

fn set_record(edit state: State, name: Name, trust: Int, is_regular: Bool) {
  var record = Record()
  if is_regular {
    for _ in 0..3 { record.add_good_chat() }
  }

  while record.trust > trust {
    record.add_complaint("{record.trust}", min(record.trust - trust, 20), none)
  }

  state.records.put(name, record)
}

fn find_jazz(edit state: State, names: [Name]) {
  for name in names {
    _ = commands.run(edit state, name, :find(["jazz"]), Clock.monotonic())
  }
}

test "the pools change at exactly 20 and 40" {
  (anns, bobs, is_bob_regular, are_paired) = each(
    (19, 19, true, true),
    (19, 39, true, true),
    (19, 39, false, false),
    (19, 40, true, false),
    (20, 40, true, true),
    (39, 40, false, false),
    (40, 40, false, true),
  )

  var state = State()
  set_record(edit state, "ann", anns, true)
  set_record(edit state, "bob", bobs, is_bob_regular)
  find_jazz(edit state, each(["ann", "bob"], ["bob", "ann"]))
  expect state.chats.has("ann") == are_paired
}

// A complaint lowers Bob's trust and looks for a partner for him, and only then raises Cyd's.
test "a complaint isn't refused because it pairs two whose trust it changes" {
  (bobs, cyds) = (each(19, 20, 29, 30, 39, 40, 49), each(9, 10, 19, 20, 30, 39, 40))
  var state = State()
  for other in ["bob", "cyd"] {
    chats.begin(edit state, "ann", other, [])
    chats.end(edit state, "ann")
  }

  set_record(edit state, "bob", bobs, true)
  set_record(edit state, "cyd", cyds + 20, true)
  complaints.report(edit state, "ann", "cyd", none)
  find_jazz(edit state, ["bob", "cyd"])

  var after = copy state, tx = saved_state.fake_tx("", Moment.epoch())
  complaints.report(edit after, "ann", "bob", none)
  saved_state.run_rules(state, after, edit tx)
  expect tx.broken_rule is none
  expect after.record("bob").trust == bobs - 10 and after.record("cyd").trust == cyds + 10
}

test "a chat outlasts one side's recovery, and then their block of somebody else" {
  var state = State()
  set_record(edit state, "ann", 15, true)
  set_record(edit state, "bob", 35, true)
  set_record(edit state, "cyd", 75, true)
  find_jazz(edit state, ["bob", "cyd"])
  earlier = state.chats.get("bob") else panic("they weren't paired")
  _ = commands.run(edit state, "bob", :leave, Clock.monotonic())
  find_jazz(edit state, ["ann", "bob"])

  ratings.rate(edit state, "bob", earlier.partner_nickname, :good)
  ratings.rate(edit state, "cyd", earlier.nickname, :good)
  expect state.record("bob").trust == 40 and state.chats.has("bob")
  blocks.block(edit state, "bob", "cyd")
  expect state.chats.has("bob")
}
