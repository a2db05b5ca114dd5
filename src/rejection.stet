// Why a request was rejected. The caller gets "ERR" and the case's name, which README.md explains.
pub type Rejection =
  | unknown    // There's no such command.
  | args       // It has the wrong number of arguments.
  | bad        // An argument is malformed or out of range.
  | exists     // The name is in use, with other settings.
  | missing    // There's no such build, task or need.
  | full       // A quota is used up, or there's no memory for more work.
  | published  // The task can't run again, since it has its output.
  | blocked    // The task can't run yet, since one of its needs has no output.
