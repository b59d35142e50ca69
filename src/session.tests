import tasks
import server/scenarios { checkpoint, wait, write_bytes, write_bytes_until }
import ./scenes { end_call, Ending, send, sign_in, token, with_server }

with scenarios

test "signing in again ends the earlier connection" {
  with_server(() => {
    sign_in(["ann"])
    expect send("laptop", "HELLO {token("ann")}") == "OK student"

    earlier = write_bytes("ann", "", 1s)
    expect earlier.bytes() == "BYE replaced\n"
    expect earlier.is_closed()
    expect send("laptop", "STATUS").starts_with("OK ")
  })
}

test "of three connections that sign in at once as one student, one stays" {
  with_server(() => {
    simulate(only: [], () => {
      _ = tasks.map_index(3, i => send("device-{i}", "HELLO {token("ann")}"))
    })

    replies = tasks.map_index(3, i => send("device-{i}", "STATUS"))
    expect replies.count(reply => reply.starts_with("OK idle")) == 1
  })
}

test "signing in again doesn't give a student another burst" {
  with_server(() => {
    burst = "STATUS\n".repeat(50).trim_end()
    sign_in(["ann"])
    expect send("ann", burst).count("OK idle") == 50
    expect send("laptop", "HELLO {token("ann")}\n{burst}").count("OK idle") <= 5
  })
}

test "a connection that's replaced while it waits for a turn leaves that turn to the new one" {
  with_server(() => {
    flood = "HELLO {token("ann")}\n" + "STATUS\n".repeat(60)
    expect send("ann", flood).count("OK idle") == 50
    expect send("laptop", "HELLO {token("ann")}") == "OK student"
    expect write_bytes("ann", "", 1s).bytes() == "BYE replaced\n"

    asked = checkpoint().at
    expect send("laptop", "STATUS").starts_with("OK idle ")
    expect checkpoint().at - asked < 200  // That would be another turn.
  })
}

data Visit { commands: Int where 1 <= it <= 60, ending: Ending }
type Visits = List<Visit> where it.size <= 5

test "a student gets 50 commands and then five a second, however they're spread over connections" (
  visits: Visits,
) {
  with_server(() => {
    start = checkpoint().at
    var total = 0
    for i, visit in visits {
      lines = "HELLO {token("ann")}\n" + "STATUS\n".repeat(visit.commands)
      replies = write_bytes_until("device-{i}", lines, 20s, reply => {
        reply.bytes().utf8_lossy().count("OK idle") == visit.commands
      })

      expect replies.bytes().utf8_lossy().count("OK idle") == visit.commands
      total += visit.commands
      due_ms = max(total - 50, 0) * 200
      expect due_ms <= checkpoint().at - start <= due_ms + 500 * (i + 1)

      // The next visit replaces one that's left open.
      if visit.ending is not :is_replaced { end_call("device-{i}", visit.ending) }
    }

    // Nobody else pays for it.
    sign_in(["bob"])
    expect send("bob", "STATUS\n".repeat(50).trim_end()).count("OK idle") == 50
  })
}

test "a student who sends nothing for two hours is disconnected" {
  with_server(() => {
    sign_in(["ann"])
    wait(119m, jumps: 5)
    expect write_bytes("ann", "", 1s).bytes() == ""
    wait(2m)
    expect write_bytes("ann", "", 1s).bytes() == "BYE idle\n"
  })
}
