// Why a request was refused. The client gets "ERR" and the case's name.
pub type Refusal =
  | unknown  // There's no such command.
  | denied   // The token is wrong, or this caller may not use this command.
  | later    // Too many wrong tokens have come from this address.
  | args     // The command has the wrong number of arguments.
  | bad      // An argument is malformed or out of range.
  | empty    // No night is between those dates and on those weekdays.
  | missing  // There's no such partner, or no such range or room for this partner to answer.
  | full     // A quota has been reached.
  | held     // It's an `open` or a GRANT, and an earlier SET on this connection was refused.
