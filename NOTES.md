# Notes

## Open questions about the spec
- Should removing a baseline free its room at once even while the journal is being rewritten? Today it may not. On a full 16 MB desk, a `load` straight after three removals can get `full` until the rewrite ends, some milliseconds later.

## Rules that must always hold
1. Nobody is shown a reference count, a reference share or a raw index, in a reply, the log or a startup message, even from a damaged folder. That includes administrators. Two references with the same bins, minimum and rounded shares, of which both or neither are thin, give the same replies and log lines, whatever is asked and however often.
2. My batch is answered only if it has exactly the baseline's bins, and every bin on both sides meets the baseline's minimum. If it does, I have allowance left, and the desk has room to count it and can save it, it's answered. Rounding never changes whether it's answered, or which refusal it gets.
3. An answer has the right band and the bins that moved most against the rounded reference, from an index that's finite even if some bins are empty. A renamed baseline gives every batch the band and bins that it gave under its old name.
4. No team gets more answers about a baseline in any one period than its allowance, however many connections or tokens it uses, and no team can use up another's. With the same options and an honest clock, no restart, kill, removal, reload or rename changes that.
5. Only an administrator can load, list, rename or remove baselines, set a minimum or see a team's queries, and only a team that has logged in can ask about a batch.
6. However it was filled, the desk starts again with the same memory limit. Every login, `check`, `baselines`, `remove` and `rename` that has arrived gets a reply, if its client is reading and there's a connection for it. No answer goes uncounted against the allowance.
7. However the desk stopped, every baseline change that got `ok` is still in force, and every answer that was sent is still counted and recorded. No command takes effect in part, so a rename leaves the baseline under just one of its two names.
8. The desk never starts empty in place of a folder that's damaged, unusable or in use. Tokens and batches' counts are never saved.
9. After a clean stop, if some of the folder's files are lost, emptied or cut short, the desk starts with everything or doesn't start.

## Other rules
- Every well-formed `check` of a baseline that exists uses up a query, even if it's refused for its bins. One that's refused with `over_allowance` or `full` doesn't.
- If several refusals apply, the first of these is given: `no_such_baseline`, `over_allowance`, `full`, `wrong_bins`, `thin_batch`, `thin_reference`.
- `rename` gives the first of these that applies, and changes nothing: `admins_only`, `no_such_baseline`, `name_taken`, `full`. It needs no free place among the 10,000.
- A rename brings each team's used queries to the new name, and leaves them with the old name too. If the new name has some already, a team has at every moment the smaller of what the two names would have left it. They aren't added up, so renaming a baseline and back costs a team nothing. After two baselines swap names, a team has the smaller of its two allowances for both. The same counts loaded under another name have an allowance of their own.
- A refusal never names a bin or gives the minimum, and a bad line is never quoted back or logged.
- Bins that add exactly the same to the index are listed in order of name, and so may those within one part in a billion. Three are listed even if none moved.
- A batch or a reference whose counts are all 0 has no shares, and is an error.
- A baseline that's thin by its own minimum can be loaded, and refuses every batch until its minimum is lowered.
- `load` is refused with `full` once 70% of the server's memory is in use, and `rename` if the used queries that it brings along might take it there. So is a team's first query about a baseline at 73%, any query at 76%, and `minimum` at 79%. With under 64 MB, each comes up to 3.5 MB sooner, to leave room for the longest line.
- Removing a baseline frees its room at once for another of its size, and a query stops taking room about a second after it comes back, apart from its place in the recent queries. The largest baseline takes about 100 KB. Each team takes about 300 bytes for each baseline that it has asked about in the last period, 24 more for each query up to 128, and as much again for each new name that the baseline is given.
- `baselines` lists them as they were when its reply began, however slowly it's read. Five seconds after a client stops reading a list, that list is no longer why anything is refused. If over half of the memory is in use, a client that has taken none of its list for four seconds is closed once over 500 baselines have changed meanwhile, or if there's no room for another list. A new list waits for that room.
- A refusal that uses up no query is replied to and logged even if it can't be saved. It may be missing from the recent queries after a crash, or if the memory or the disk had no room for it.
- With an allowance over 64, a query may take up to a 64th of the period longer to come back. That goes by the options in force when it was made, and a team's first 63 queries about a baseline are always exact.
- The recent queries are a team's last 100 answers and its last 100 refusals, so refusals can't push answers out. They leave out the batch's counts, and lines that were errors. Each keeps the name that it was asked under.
- Several tokens may have the same team's name, and then share its allowance. A token can't be both a team's and an administrator's. Changing the tokens takes a restart. `queries` refuses a team that has no token now, though its queries are kept.
- After a crash, up to the last minute of the run counts as time spent stopped, so it goes by the wall clock.
- A command is logged when it's made. If it then can't be saved, `request not saved` is logged too, and `baselines` and `queries` may show it though a crash would undo it. While the disk is failing, `remove` and `rename` may give `not_saved` in place of any refusal but `admins_only`.
- A desk whose disk fills up keeps running, and starts if its journal can be opened. A stop that can't be written to the folder logs `stop not recorded`, and counts as a crash.
- Each team and each administrator may hold an equal part of the connections that the desk has room for, and at least one. So none can shut out another, if there's a connection for each. A login past its part is refused with `too_many_logins`.
- A team's lines are run 1,000 at once and then 100 a second, over all of its connections, so that it can't flood the log. The rest wait their turn, unless the server is stopping. Only 100 failed logins a minute are logged.
- A connection is closed after a failed login, a line that's too long (1 KiB for the login, and then 128 KiB), a line that takes over 30 seconds to arrive, a minute of not reading its reply, or 10 minutes of silence.
