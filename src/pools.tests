import server/scenarios { wait }
import ./scenes {
  are_kept_apart, complain, get_along, meet, pair, pairing, receive, send, sign_in, trust_of,
  with_server,
}

with scenarios

// Makes regulars of four students, each with a trust of 75.
fn settle_in(names: [Str]) {
  sign_in(names)
  for i, name in names {
    for other in names[..i] { get_along(name, other) }
  }
}

test "a caller below the threshold meets regulars, but no newcomer however long they wait" {
  with_server(() => {
    settle_in(["ann", "bob", "cyd", "dee"])
    sign_in(["eve", "fay", "gus", "hal"])
    for complainer in ["eve", "fay"] { complain(complainer, "gus") }
    expect trust_of("gus") == 20

    for name in ["gus", "hal"] { expect send(name, "FIND jazz") == "OK" }
    wait(90m, jumps: 5)
    expect receive("hal") == ""
    expect send("ann", "FIND jazz").contains("* PAIRED ")
    expect pairing(receive("gus")) is not none
  })
}

test "a caller exactly at the threshold still meets newcomers" {
  with_server(() => {
    sign_in(["ann", "bob", "cyd"])
    complain("bob", "ann")
    expect trust_of("ann") == 40
    _ = meet("ann", "cyd")
  })
}

test "two newcomers who are both below the threshold are kept apart" {
  with_server(() => {
    sign_in(["ann", "bob", "cyd", "dee", "eve", "fay"])
    for complainer in ["cyd", "dee"] { complain(complainer, "ann") }
    for complainer in ["eve", "fay"] { complain(complainer, "bob") }
    expect trust_of("ann") == 20 and trust_of("bob") == 20
    expect are_kept_apart("ann", "bob")
  })
}

test "a late complaint that takes a caller below the threshold ends their chat with a newcomer" {
  with_server(() => {
    sign_in(["ann", "bob", "cyd", "dee"])
    complain("bob", "ann")
    (_, ann_to_cyd) = meet("cyd", "ann")
    (_, ann_to_dee) = pair("dee", "ann")
    expect send("cyd", "REPORT {ann_to_cyd}") == "OK"
    expect receive("dee") == "* ENDED {ann_to_dee}"
  })
}

test "a waiting caller whose trust recovers is paired with the newcomer who was kept from them" {
  with_server(() => {
    settle_in(["ann", "bob", "cyd", "dee"])
    sign_in(["eve", "fay", "gus", "hal"])
    (ann, eve) = meet("ann", "eve")
    for complainer in ["fay", "gus"] { complain(complainer, "ann") }
    expect trust_of("ann") == 35
    for name in ["ann", "hal"] { expect send(name, "FIND jazz") == "OK" }
    wait(65s)

    expect send("ann", "RATE {eve} good") == "OK"
    expect send("eve", "RATE {ann} good") == "OK"
    expect pairing(receive("hal")) is not none
  })
}

test "a caller with the lowest trust meets only regulars who are below the threshold too" {
  with_server(() => {
    settle_in(["ann", "bob", "cyd", "dee"])
    sign_in(["eve", "fay", "gus", "hal"])
    (_, ann) = meet("eve", "ann")
    for complainer in ["fay", "gus"] { complain(complainer, "ann") }
    expect send("eve", "REPORT {ann}") == "OK"
    expect trust_of("ann") == 15
    expect are_kept_apart("ann", "bob")

    for complainer in ["hal", "fay", "gus"] { complain(complainer, "bob") }
    expect trust_of("bob") == 35
    expect not are_kept_apart("ann", "bob")
  })
}
