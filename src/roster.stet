// Who may sign in. The association lists each person once, so nobody can leave a record behind by
// coming back as someone else.
import net
import server/auth_throttle
import server/config

const student_role = 0
const moderator_role = 1

// A person's name in the roster. It's never sent to any client.
pub type Name = Text

pub type Member = student(Name) | moderator(Name)

pub type Roster { tokens: config.Tokens, moderators: Set<Name> }

pub fn Roster.load(file: Path) -> Roster {
  tokens = config.tokens_from_file(file)
  moderators = Set.of(tokens.names_with(moderator_role))
  students = Set.of(tokens.names_with(student_role))

  // With one role each, nobody chats and decides cases at the same time.
  if tokens.names().any(name => students.has(name) == moderators.has(name)) {
    fail config.exit_error(2, "each name in the roster needs one role, which is 0 or 1")
  }

  Roster { tokens, moderators }
}

pub fn Roster.identify(self, socket: net.Conn, token: Str) -> auth_throttle.Outcome<Member> {
  match auth_throttle.verify_token_text(socket, token, @tokens) {
    :valid(name) => :valid(if @moderators.has(name) { :moderator(name) } else { :student(name) })
    :invalid => :invalid
    :try_later => :try_later
  }
}
