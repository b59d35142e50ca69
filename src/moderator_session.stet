// What one of a moderator's connections has been shown, and the changes that it makes to the store.
// Unlike a student, a moderator may have several connections at once.
import server/rules
import server/saved_state
import ./moderation
import ./protocol { ModeratorCommand }
import ./roster { Name }
import ./state { CaseNumber, database }

pub type ModeratorSession {
  pub readonly name: Name,
  seen: Set<moderation.Item> = Set(),
  last_announced: CaseNumber = 0,
}

pub fn ModeratorSession.new(name: Name) -> ModeratorSession { ModeratorSession { name } }

// Returns the command's reply, once its edits are on disk.
pub fn ModeratorSession.run(edit self, command: ModeratorCommand) -> Text {
  reply = database.change(rules.no_caller(), (state, tx) => {
    tx.allow_when_full()
    match command {
      :suspend(number) => tx.log_after_commit("{@name} suspended the caller in case {number}")
      :clear(number) => tx.log_after_commit("{@name} cleared case {number}")
      :cases | :case(_) => {}
    }

    moderation.run(edit state, @name, @seen, command)
  })

  // This has to follow the change, since a command that the store refuses has shown nothing.
  reply.show(edit @seen)
}

// Returns a line for each case that has opened since the last call, and still needs a decision.
pub fn ModeratorSession.take_events(edit self) -> Text {
  saved = database.state()
  moderation.announcements(saved, @name, replace(edit @last_announced, saved.last_case))
}

// The watch is due when another case has opened.
pub fn ModeratorSession.watch(self) -> saved_state.Watch {
  database.watch(state => state.last_case > @last_announced)
}
