// Why a request was refused. The client gets "ERR" and the case's name.
pub type Refusal =
  | unknown  // There's no such command.
  | denied   // The token is wrong, or this caller may not use this command.
  | later    // Too many wrong tokens have come from this address.
