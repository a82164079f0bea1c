# Notes

## Open questions about the spec
- Should removing a baseline free its room at once even while the journal is being rewritten? Today it may not. On a full 16 MB desk, a `load` straight after three removals can get `full` until the rewrite ends, some milliseconds later.

## Rules that must always hold
1. Nobody is shown a reference count, a reference share or a raw index, in a reply, the log or a startup message, even from a damaged folder. That includes administrators. Two references with the same bins, minimum and rounded shares, of which both or neither are thin, give the same replies and log lines, whatever is asked and however often. Tokens and batches' counts are never saved.
2. A batch is answered only if it has exactly the baseline's bins, and every bin on both sides meets the baseline's minimum. If it does, its team has allowance left, and the desk has room to count it and can save it, it's answered. Rounding never changes whether it's answered, or which refusal it gets.
3. An answer has the right band and the bins that moved most against the rounded reference, from an index that's finite even if some bins are empty. A renamed baseline gives every batch the band and bins that it gave under its old name.
4. Every answer is counted, and no team gets more answers about a baseline in any one period than its allowance, however many connections or tokens it uses. No team can use up another's. With the same options and an honest clock, no restart, kill, removal, reload or rename changes that.
5. Only an administrator can load, list, rename or remove baselines, set a minimum or see a team's queries, and only a team that has logged in can ask about a batch.
6. However it was filled, the desk starts again with the same memory limit. Every login, `check`, `baselines`, `remove` and `rename` that has arrived gets a reply, if its client is reading and there's a connection for it.
7. However the desk stopped, every baseline change that got `ok` is still in force, and every answer that was sent is still counted and recorded. No command takes effect in part, so a rename leaves the baseline under just one of its two names.
8. The desk never starts empty in place of a folder that's damaged, unusable or in use. After a clean stop, it starts with everything or doesn't start, even if some of the folder's files are lost, emptied or cut short.

## Other rules

### Refusals and errors
- A line's errors come before `admins_only` or `teams_only`, and those come before any other refusal. For a `check`, the first of these that applies is then given: `no_such_baseline`, `over_allowance`, `full`, `wrong_bins`, `thin_batch`, `thin_reference`.
- A refusal never names a bin or gives the minimum, and a bad line is never quoted back or logged.
- A batch or a reference whose counts are all 0 has no shares, and is an error.

### Baselines and answers
- An answer names three bins even if none moved, or all of them if there are fewer.
- A baseline that's thin by its own minimum can be loaded, and refuses every batch until its minimum is lowered.
- A rename needs no free place among the 10,000 baselines.

### Allowances and recent queries
- Renaming a baseline and back costs a team nothing. After two baselines swap names, a team has the smaller of its two allowances for both.
- Whether a query may take a 64th of the period longer to come back goes by the options in force when it was made. A team's first 63 queries about a baseline are always exact.
- After a crash, up to the last minute of the run counts as time spent stopped.
- The recent queries leave out the batch's counts, and lines that were errors.

### Tokens and connections
- Several tokens may have the same team's name, and then share its allowance. A token can't be both a team's and an administrator's. Changing the tokens takes a restart. `queries` refuses a team that has no token now.
- Each account may hold an equal part of the connections that the desk has room for, and at least one. A login past its part is refused with `too_many_logins`.
- A team's lines are run 1,000 at once and then 100 a second, over all of its connections, so that it can't flood the log. The rest wait their turn, unless the server is stopping. Only 100 failed logins a minute are logged.
- A connection is closed after a failed login, a line that's too long (128 KiB once it has logged in), a line that takes over 30 seconds to arrive, a minute of not reading its reply, or 10 minutes of silence.

### Memory and lists
- Removing a baseline frees its room at once for another of its size. A query stops taking room about a second after it comes back, apart from its place in the recent queries.
- `baselines` lists the baselines as they were when its reply began, however slowly it's read.
- A client that has stalled on a list is closed early just when over half of the memory is in use, and either over 500 baselines have changed meanwhile or there's no room for another list. Five seconds after it stops reading, its list is no longer why anything is refused.

### A disk that fails
- A refusal that uses up no query is replied to and logged even if it can't be saved. It may be missing from the recent queries after a crash, or if the disk had no room for it.
- A command is logged when it's made. If it then can't be saved, `request not saved` is logged too, and `baselines` and `queries` may show it though a crash would undo it. While the disk is failing, `remove` and `rename` may give `not_saved` in place of any refusal but `admins_only`.
- A desk whose disk fills up keeps running, and starts if its journal can be opened. A stop that can't be written to the folder counts as a crash.
