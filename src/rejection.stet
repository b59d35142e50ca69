// Why a command was rejected. The client gets "ERR", the case's name and its explanation.
pub table Rejection | explanation: Str {
  unknown           | "there's no such command, or it has the wrong arguments"
}
