// Why a request was rejected. The client gets "ERR" and the case's name.
pub type Rejection =
  | unknown    // There's no such command.
  | args       // It has the wrong number of arguments.
  | bad        // An argument is malformed or out of range.
  | future     // The report's or the list's time hasn't come yet.
  | conflict   // That step of that run was already reported, and differently.
  | missing    // There's no such run, version or final output.
  | forbidden  // The command is for the other role.
  | no_finals  // No job has delivered a declared final output, so none can be judged.
  | unsettled  // Late reports kept arriving while the history was read. Ask again.
