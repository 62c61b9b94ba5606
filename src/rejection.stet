// Why a request was refused. The client gets "ERR" and the case's name.
pub type Rejection =
  | unknown  // There's no such command, or its arguments are wrong.
  | denied   // The client hasn't signed in, or its token is wrong.
  | bad      // A line of an upload is malformed, or has a number that's out of range.
  | marker   // A line of an upload names an entrance or a crew that doesn't exist.
  | compass  // The upload would leave a measurement whose compass needs a check, and has none.
  | full     // The upload would take its crew or the mine over a quota.
  | busy     // The server has just started, and is still drawing its first map.
  | down     // The upload couldn't be confirmed. It may have been saved, and is safe to repeat.
