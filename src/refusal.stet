// Why a command was refused, and the word that its reply gives after ERR.
pub table Refusal  | code: Str {
  unknown_command  | "unknown-command"
  missing_argument | "missing-argument"
  bad_argument     | "bad-argument"
  bad_packet       | "bad-packet"
  not_found        | "not-found"
  duplicate        | "duplicate"
  full             | "full"
}
