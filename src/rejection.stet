// Why a command was rejected. The client gets "ERR", the case's name and its explanation.
pub table Rejection | explanation: Str {
  unknown           | "there's no such command, or it has the wrong arguments"
  bad_text          | "that takes 1 to 1000 bytes of text, with no control characters"
  bad_interests     | "give 1 to 5 interests, each a word of up to 40 bytes"
  busy              | "you're already waiting or chatting, so LEAVE first"
  no_chat           | "you aren't in a chat"
  no_partner        | "RECENT doesn't list that nickname"
  rated             | "you've already rated that chat"
  behind            | "your partner has fallen behind, so that wasn't sent"
  suspended         | "a moderator has suspended you"
  no_case           | "CASES doesn't list that number"
  unread            | "first read its complaints with CASE, and any suspension with CASES"
  unavailable       | "that couldn't be saved, so try again later"
}

pub fn Rejection.line(self) -> Text { "ERR {@name} {@explanation}\n" }
