import server/scenarios { close, wait }
import ./scenes { crash_and_sign_in, pairing, receive, send, sign_in, with_server }

with scenarios

fn is_paired(name: Str) -> Bool { pairing(receive(name)) is not none }

// Has each student list these interests and leave, so that the interests become common.
fn make_popular(listed: Str, names: [Str]) {
  sign_in(names)
  for name in names { expect send(name, "FIND {listed}\nLEAVE") == "OK\nOK" }
}

test "partners are told the interests that they share, and no others" {
  with_server(() => {
    sign_in(["ann", "bob"])
    expect send("ann", "FIND Jazz, chess, moss") == "OK"
    expect send("bob", "FIND chess rowing JAZZ").ends_with(" shared=chess,jazz")
    expect receive("ann").ends_with(" shared=chess,jazz")
  })
}

test "a Turkish interest matches itself in capitals, and other accents still count" {
  with_server(() => {
    sign_in(["ann", "bob", "cal", "dee", "eve"])
    expect send("ann", "FIND MÜZİK KIRMIZI İstanbul") == "OK"
    expect send("bob", "FIND müzik kırmızı Istanbul").ends_with(" shared=istanbul,kirmizi,müzik")
    expect send("cal", "FIND müzik") == "OK" and send("dee", "FIND muzik") == "OK"
    expect not is_paired("cal") and not is_paired("dee")
    expect send("eve", "FIND i I İ ı a b c d") == "OK"
  })
}

test "interests match however they're separated or typed, and are measured as they're shown" {
  with_server(() => {
    sign_in(["ann", "bob", "cal"])
    expect send("ann", "FIND ,Zoo,,STRASSE ÉCLAIR,") == "OK"
    expect send("bob", "FIND e\u{301}clair straße zoo").ends_with(" shared=strasse,zoo,éclair")
    expect send("cal", "FIND {"\u{17f}".repeat(40)}") == "OK"
  })
}

test "one rare interest outweighs two common ones and a longer wait, even after a restart" {
  with_server(() => {
    make_popular("music films", ["dee", "eve", "fay", "gus"])
    sign_in(["ann", "bob", "cyd"])
    crash_and_sign_in(["ann", "bob", "cyd"])
    expect send("ann", "FIND music films") == "OK"
    expect send("bob", "FIND bonsai") == "OK"
    expect send("cyd", "FIND music films bonsai").ends_with(" shared=bonsai")
    expect is_paired("bob") and not is_paired("ann")
  })
}

test "an interest doesn't become common because one student lists it again and again" {
  with_server(() => {
    sign_in(["ann", "bob", "cyd"])
    make_popular("music", ["dee"])
    for _ in 0..5 { expect send("bob", "FIND bonsai\nLEAVE") == "OK\nOK" }
    expect send("ann", "FIND music") == "OK"
    expect send("bob", "FIND bonsai") == "OK"
    expect send("cyd", "FIND music bonsai").ends_with(" shared=bonsai")
  })
}

test "of two who suit equally, the one who has waited longer is chosen" {
  with_server(() => {
    sign_in(["ann", "bob", "cyd"])
    (first, second) = each(("ann", "bob"), ("bob", "ann"))
    expect send(first, "FIND jazz") == "OK"
    expect send(second, "FIND chess") == "OK"
    expect send("cyd", "FIND chess jazz").ends_with(" shared=jazz")
  })
}

test "callers with nothing in common are paired once both have waited 15 seconds" {
  with_server(() => {
    sign_in(["ann", "bob"])
    expect send("ann", "FIND jazz") == "OK"
    wait(30s)
    expect send("bob", "FIND chess") == "OK"
    wait(13s)
    expect not is_paired("ann")
    wait(2s)
    expect receive("ann").ends_with(" shared=")
  })
}

test "a caller who leaves or hangs up is no longer waiting" {
  with_server(() => {
    sign_in(["ann", "bob"])
    expect send("ann", "FIND jazz") == "OK"
    expect send("ann", "FIND jazz").starts_with("ERR busy ")
    if each(true, false) { close("ann") } else { expect send("ann", "LEAVE") == "OK" }
    wait(1s)
    expect send("bob", "FIND jazz") == "OK"
  })
}
