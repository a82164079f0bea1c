// Why a well-formed request was refused. The words are fixed, so they can't give away a count.

// The code is its word in a reply and in the log. A reply adds any wait to the explanation.
pub table Refusal                | explanation: Str                            | code: Str = name {
  bad_token                      | "that token isn't valid for that role"
  try_later                      | "there have been too many wrong tokens from this address"
  too_many_logins                | "you already have as many connections open as you may"
  admins_only                    | "only an administrator may do that"
  teams_only                     | "only a team may do that"
  no_such_team                   | "no team has that name"
  no_such_baseline               | "no baseline has that name"
  wrong_bins                     | "the batch must have exactly the baseline's bins"
  thin_batch                     | "a bin of the batch is below the baseline's minimum"
  thin_reference                 | "the baseline is too thin to answer about"
  full                           | "the desk has no room for another baseline"
  full_for_query                 | "the desk has no room to count this query"  | "full"
  full_for_minimum               | "the desk has no room to change a minimum"  | "full"
  full_for_rename                | "the desk has no room to rename a baseline" | "full"
  name_taken                     | "a baseline already has that name"
  over_allowance(wait: Duration) | "try again"
}
