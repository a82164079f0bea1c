# Notes

## Open questions about the spec
1. **May a full desk leave other refusals out of `queries`?** Only `full` is meant to go missing. But `no_such_baseline` and `over_allowance` come before it, and take memory to list too. So with no room to list them, they're replied to and logged, and not listed.
2. **Should the desk keep memory back for long lines that are still arriving?** Rule 6 holds once a line has arrived. Until then, lines share what the baselines and allowances leave. On a full desk with 64 MB, 30 lines of 80 KB that all paused before their ends were too many, and 24 got `error busy` and were closed. With 60, some were closed with no reply. Room for the longest line on every connection would take half of the memory from the baselines, so none is kept back.

## Rules that must always hold
1. Nobody is shown a reference count, a reference share or a raw index, in a reply or in the log. That includes administrators. Two references with the same bins, minimum and rounded shares, of which both or neither are thin, give the same replies and log lines, whatever is asked and however often.
2. My batch is answered only if it has exactly the baseline's bins, and every bin on both sides meets the baseline's minimum. If it does, I have allowance left, and the desk has room to count it, it's answered. Rounding never changes whether it's answered, or which refusal it gets.
3. An answer has the right band and the bins that moved most against the rounded reference, from an index that's finite even if some bins are empty.
4. No team gets more answers about a baseline in any one period than its allowance, however many connections or tokens it uses, and no team can use up another's.
5. Only an administrator can load a baseline, set a minimum or see a team's queries, and only a team that has logged in can ask about a batch.
6. However full the desk is, a well-formed `check` gets a reply, and no answer goes uncounted against the allowance.

## Other rules
- Every well-formed `check` of a baseline that exists uses up a query, even if it's refused for its bins. One that's refused with `over_allowance` or `full` doesn't.
- If several refusals apply, the first of these is given: `no_such_baseline`, `over_allowance`, `full`, `wrong_bins`, `thin_batch`, `thin_reference`.
- A refusal never names a bin or gives the minimum, and a bad line is never quoted back or logged.
- Bins that tie are listed in order of name. Three are listed even if none moved.
- A batch or a reference whose counts are all 0 has no shares, and is an error.
- A baseline that's thin by its own minimum can be loaded, and refuses every batch until its minimum is lowered.
- `load` is refused with `full` once 70% of the server's memory is in use. So is a team's first query about a baseline at 73%, any query at 77%, and `minimum` at 79%. With under 64 MB, each comes up to 3 MB sooner, to leave room for the longest line. A query that's refused with `full` is logged, but may be missing from the recent queries. Allowances are kept until a restart, so a full desk stays about as full. The largest baseline takes about 100 KB, and each team takes about 300 bytes for each baseline that it has asked about.
- With an allowance over 64, a query may take up to a 64th of the period, and a millisecond, longer to come back.
- The recent queries are a team's last 100 answers and its last 100 refusals, so refusals can't push answers out. They leave out the batch's counts, and lines that were errors.
- Several tokens may have the same team's name, and then share its allowance. A token can't be both a team's and an administrator's. Changing the tokens takes a restart.
- Each team and each administrator may hold an equal part of the connections that the desk has room for, so none can shut out another. A login past that is refused with `too_many_logins`. The room depends on the server's memory and `ulimit -Hn`.
- A team's lines are run 1,000 at once and then 100 a second, over all of its connections, so that it can't flood the log. The rest wait their turn, unless the server is stopping. Only 100 failed logins a minute are logged.
- A connection is closed after a failed login, a line that's too long (1 KiB for the login, and then 128 KiB), a line that takes over 30 seconds to arrive, or 10 minutes of silence.
