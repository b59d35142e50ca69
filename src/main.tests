// Starting, stopping and signing in.
import server/scenarios { checkpoint, run_command, send_sigterm, write_bytes }
import ./scenes { send, sign_in, token, with_server }

with scenarios

test "a token says whether its owner is a student or a moderator" {
  with_server(() => {
    expect send("ann", "HELLO {token("ann")}") == "OK student"
    expect send("mod", "hello {token("mod")}\r") == "OK moderator"
    expect send("ann", "STATUS") == "OK idle trust=60 newcomer"
  })
}

test "a bad first line closes the connection, and the lines after it aren't run" {
  with_server(() => {
    for (line, goodbye) in [("STATUS", "hello_expected"), ("HELLO ann", "bad_token")] {
      reply = write_bytes(goodbye, "{line}\nHELLO {token("ann")}\n", 1s)
      expect reply.bytes() == "BYE {goodbye}\n"
      expect reply.is_closed()
    }
  })
}

test "a student who mistypes a command stays connected until they quit" {
  with_server(() => {
    sign_in(["ann"])
    for line in ["STATSU", "QUIT now", "HELLO {token("ann")}"] {
      expect send("ann", line).starts_with("ERR unknown ")
    }

    expect send("ann", "quit") == "BYE quit"
  })
}

test "the server doesn't start if a name has two roles, or an unknown one" {
  lines = each("ann 0 {token("a")}\nann 1 {token("b")}\n", "ann 2 {token("a")}\n")
  scenarios.run(main, autostart: false, files: [("roster", lines)], () => {
    outcome = run_command("--listen 127.0.0.1:8090 --roster roster")
    expect outcome.exit_code == 2
    expect outcome.stderr.contains("needs one role")
  })
}

test "a roster can hold a token's hash, and the hash itself signs nobody in" {
  hash = "sha256:cd4e5581f327e7e2b8aacd77e8504267eda837a405ac8c513960dc4e3737b5b1"
  scenarios.run(main, settings: scenes.settings, files: [("roster", "ann 0 {hash}\n")], () => {
    expect send("thief", "HELLO {hash}") == "BYE bad_token"
    expect send("ann", "HELLO {token("ann")}") == "OK student"
  })
}

test "the server doesn't start if two people have the same token" {
  lines = "ann 0 {token("a")}\nbob {each(0, 1)} {token("a")}\n"
  scenarios.run(main, autostart: false, files: [("roster", lines)], () => {
    outcome = run_command("--listen 127.0.0.1:8090 --roster roster")
    expect outcome.exit_code == 2
    expect outcome.stderr.contains("line 2") and not outcome.stderr.contains(token("a"))
  })
}

test "a shutdown doesn't wait for an idle caller" {
  with_server(() => {
    sign_in(["ann"])
    since = checkpoint()
    send_sigterm()
    expect since.exit_codes() == [0]
    expect checkpoint().at - since.at < 1000
    expect write_bytes("ann", "", 1s).bytes() == "BYE shutdown\n"
  })
}
