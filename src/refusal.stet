// Why a well-formed request was refused. The words are fixed, so they can't give away a count.

pub table Refusal | explanation: Str {
  full            | "the desk has no room for another baseline"
}
