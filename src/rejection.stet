// Why a request was rejected. The client gets "ERR" and the case's name.
pub type Rejection =
  | unknown  // There's no such command, or not for this kind of client.
  | denied   // The client didn't begin with a valid token.
