import tasks
import server/saved_state
import server/scenarios
import ./chats
import ./history { Chat, History }
import ./scenes { get_along, meet, pair_again, send, sign_in, trust_of, with_server }
import ./trust

with scenarios

test "trust grows only if both rate the chat well, and a rating can't be changed" {
  with_server(() => {
    sign_in(["ann", "bob"])
    (ann, bob) = meet("ann", "bob")
    (first, second) = (each("good", "bad"), each("good", "bad"))
    expect send("ann", "RATE {bob} {first}") == "OK"
    expect trust_of("bob") == 60
    expect send("bob", "RATE {ann} {second}") == "OK"
    expect send("ann", "RATE {bob} good").starts_with("ERR rated ")

    expected = if first == "good" and second == "good" { 65 } else { 60 }
    expect trust_of("ann") == expected and trust_of("bob") == expected
  })
}

test "two who rate at once each gain trust once" {
  with_server(() => {
    sign_in(["ann", "bob"])
    (ann, bob) = meet("ann", "bob")
    simulate(only: [], () => {
      _ = tasks.all(() => send("ann", "RATE {bob} good"), () => send("bob", "RATE {ann} good"))
    })

    expect trust_of("ann") == 65 and trust_of("bob") == 65
  })
}

test "a second good chat with the same partner earns nothing" {
  with_server(() => {
    sign_in(["ann", "bob"])
    get_along("ann", "bob")
    (ann, bob) = pair_again("ann", "bob")
    expect send("ann", "RATE {bob} good") == "OK" and send("bob", "RATE {ann} good") == "OK"
    expect trust_of("ann") == 65 and trust_of("bob") == 65
  })
}

test "a good rating earns nothing once its giver has blocked the partner" {
  with_server(() => {
    sign_in(["ann", "bob"])
    (ann, bob) = meet("ann", "bob")
    expect send("ann", "RATE {bob} good\nBLOCK {bob}") == "OK\nOK"
    expect send("bob", "RATE {ann} good") == "OK"
    expect trust_of("bob") == 60
  })
}

// Bob's chat with Ann has dropped out of his last 20, so the nickname that she had was free again.
test "a good rating doesn't count for an earlier partner who had the same nickname" {
  (reused, bob) = (Nickname("misty-owl-101"), Nickname("calm-lynx-882"))
  var state = State(), anns = History(), bobs = History()
  anns.add(Chat { nickname: reused, partner: "bob", partner_nickname: bob })
  bobs.add(Chat { nickname: Nickname("tidy-bat-300"), partner: "cyd", partner_nickname: reused })
  state.histories.put("ann", anns)
  state.histories.put("bob", bobs)
  for key in [("ann", "bob"), ("bob", "ann")] { state.ties.put(key, Tie {}) }

  rate(edit state, "bob", reused, :good)
  rate(edit state, "ann", bob, :good)
  for name in ["ann", "bob"] { expect state.record(name).good_chats == 0 }
}

test "a rating counts even if the pairing that it allows pushes that chat off the list" {
  var state = State()
  chats.begin(edit state, "ann", "bob", [])
  rated = state.chats.get("ann") else panic("they weren't paired")
  chats.end(edit state, "ann")
  for n in 0..19 {
    chats.begin(edit state, "ann", "partner {n}", [])
    chats.end(edit state, "ann")
  }

  var record = trust.Record()
  for (complainer, weight) in [("x", 20), ("y", 5)] {
    record.add_complaint(complainer, weight, none)
  }

  state.records.put("ann", record)
  for name in ["ann", "cyd"] { lobby.find(edit state, name, ["jazz"], Clock.monotonic()) }
  rate(edit state, "bob", rated.nickname, :good)

  var after = copy state, tx = saved_state.fake_tx("", Moment.epoch())
  rate(edit after, "ann", rated.partner_nickname, :good)
  saved_state.run_rules(state, after, edit tx)
  expect tx.broken_rule is none
  expect after.record("ann").trust == 40 and after.chats.get("ann")?.partner == "cyd"
  expect after.history("ann").chat_with(rated.partner_nickname) is none
}

test "a newcomer becomes a regular after three good chats" {
  with_server(() => {
    sign_in(["ann", "bob", "cyd", "dee"])
    for other in ["bob", "cyd"] { get_along("ann", other) }
    expect send("ann", "STATUS") == "OK idle trust=70 newcomer"
    get_along("ann", "dee")
    expect send("ann", "STATUS") == "OK idle trust=75 regular"
  })
}
