import tasks
import server/scenarios { wait, write_bytes }
import ./scenes { send, sign_in, token, with_server }

with scenarios

test "signing in again ends the earlier connection" {
  with_server(() => {
    sign_in(["ann"])
    expect send("laptop", "HELLO {token("ann")}") == "OK student"

    earlier = write_bytes("ann", "", 1s)
    expect earlier.bytes() == "BYE replaced\n"
    expect earlier.is_closed()
    expect send("laptop", "STATUS").starts_with("OK ")
  })
}

test "of three connections that sign in at once as one student, one stays" {
  with_server(() => {
    simulate(only: [], () => {
      _ = tasks.map_index(3, i => send("device-{i}", "HELLO {token("ann")}"))
    })

    replies = tasks.map_index(3, i => send("device-{i}", "STATUS"))
    expect replies.count(reply => reply.starts_with("OK idle")) == 1
  })
}

test "signing in again doesn't give a student another burst" {
  with_server(() => {
    burst = "STATUS\n".repeat(50).trim_end()
    sign_in(["ann"])
    expect send("ann", burst).count("OK idle") == 50
    expect send("laptop", "HELLO {token("ann")}\n{burst}").count("OK idle") <= 5
  })
}

test "a student who sends nothing for two hours is disconnected" {
  with_server(() => {
    sign_in(["ann"])
    wait(119m, jumps: 5)
    expect write_bytes("ann", "", 1s).bytes() == ""
    wait(2m)
    expect write_bytes("ann", "", 1s).bytes() == "BYE idle\n"
  })
}
