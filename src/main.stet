// stranger --listen HOST:PORT --roster FILE [--data DIR]
//
// An anonymous chat relay for students. README.md has the protocol.
import cli
import net
import system
import tasks
import server/listener
import server/saved_state
import ./chores
import ./commands
import ./hanging_up
import ./moderation
import ./privacy
import ./roster { Roster }
import ./session
import ./state { database, State }
import ./talk
import ./trust

// Only a moderator's command suspends or clears anyone, and only a student's earns trust, files a
// complaint or gives a mark. talk.stet claims that each comes from someone who signed in with that
// role.
claim before trust.Record.suspend(_) inside moderation.run { true }
claim before trust.Record.clear(_) inside moderation.run { true }
claim before State.close_case(_, _) inside moderation.run { true }
claim before trust.Record.add_complaint(_, _, _, _) inside commands.run { true }
claim before trust.Record.add_reason(_, _, _) inside commands.run { true }
claim before trust.Record.add_mark(_) inside commands.run { true }
claim before trust.Record.add_good_chat(_) inside commands.run { true }
claim before moderation.run(_, _, _, _) inside talk.serve { true }
claim before moderation.announcements(_, _, _) inside talk.serve { true }
claim before commands.run(_, _, _, _) inside talk.serve { true }
claim never uses commands.run except [session.Session.run, hanging_up.run_leftover]

data Options is cli.Cli {
  listen: net.Address,  // where callers connect
  roster: cli.File,     // who may sign in, with a name, a role and a token on each line
  data: cli.File?,      // the folder that holds the records (data by default)
}

fn run_listener(address: net.Address, members: Roster) {
  has_listened = listener.serve(
    address.host,
    address.port,
    talk.options,
    port => Console.line("listening on {address.line_with_port(port)}"),
    connection => talk.handle_connection(edit connection, members),
    talk.send_goodbye,
    background: chores.run,
  )
  if not has_listened { tasks.quit(1) }
}

// The exit code is 2 for a bad setting, 3 if the data is in use, 4 if it's damaged, and 1 for any
// other failure.
fn main() {
  system.private_file_modes()  // so that this machine's other users can't read what it saves
  options = cli.read<Options>("stranger")
  members = Roster.load(options.roster.path())
  data: Path = options.data?.path() else "data"
  with saved_state.Store = database.open_in(data, saved_state.Options {}) {
    database.upkeep().run(() => run_listener(options.listen, members))
  }
}
