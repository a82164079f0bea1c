// Why a well-formed request was refused. The words are fixed, so they can't give away a count.

pub table Refusal | explanation: Str {
  bad_token       | "that token isn't valid for that role"
  try_later       | "there have been too many wrong tokens from this address"
  admins_only     | "only an administrator may do that"
  full            | "the desk has no room for another baseline"
}
