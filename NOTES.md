# Notes

## Open questions about the spec
1. **The spec says that probing can't rebuild the counts, but it can, in two days. What may be given up to stop it?** Every exact answer says a little about the reference's shares, and the spec has allowances refill. In trials, a team that knew the total of README.md's four-bin example had every count to within 50 after one day's five queries, and exactly after 8 to 10. Two bins took 11 queries, and three bins with a total of 1,000 took 6 or 7. The order of the named bins gives away more than the band does, and a tie in it confirms an exact guess at the shares. The minimum is no defense, since a team can scale up its batch, and teams that pool their answers go faster. Rounding the reference before it's compared would limit what any number of queries can show, but would sometimes give the wrong band. A lifetime budget would mean that allowances don't refill. The spec asks for neither, so neither is built.
2. **Should anything survive a restart?** The spec doesn't speak of saving, so nothing is written to disk. After a restart, administrators load the baselines again, every allowance is full and the lists of recent queries are empty.
3. **Who sets the allowance?** The spec only has administrators set the minimum. So the allowance is set when the server starts, and is the same for each team and baseline.
4. **Is the customary 0.0001 the right share for an empty bin?** In a batch of over 10,000 rows, that's more than one row's share. So against `a=982 b=18`, the batch `a=99999 b=1` is shifting, but `a=100000 b=0` is stable. A smaller share would raise false alarms on small batches, and one that went by each side's total would give away the reference's size. This only matters with a minimum of 0.

## Rules that must always hold
1. Nobody is shown a reference count, a reference share or a raw index, in a reply or in the log. That includes administrators. What anyone is shown depends on the counts only through the band, the bins that moved most, and whether the reference is thin.
2. My batch is answered only if it has exactly the baseline's bins, and every bin on both sides meets the baseline's minimum. If it does, and I have allowance left, it's answered.
3. An answer has the right band and the bins that moved most, from an index that's finite even if some bins are empty.
4. No team gets more answers about a baseline in any one period than its allowance, however many connections or tokens it uses, and no team can use up another's.
5. Only an administrator can load a baseline, set a minimum or see a team's queries, and only a team that has logged in can ask about a batch.

## Other rules
- Every well-formed `check` of a baseline that exists uses up a query, even if it's refused for its bins. One that's refused for the allowance doesn't.
- If several refusals apply, the first of these is given: `no_such_baseline`, `over_allowance`, `wrong_bins`, `thin_batch`, `thin_reference`.
- A refusal never names a bin or gives the minimum, and a bad line is never quoted back or logged.
- Bins that tie are listed in order of name. Three are listed even if none moved.
- A batch or a reference whose counts are all 0 has no shares, and is an error.
- A baseline that's thin by its own minimum can be loaded, and refuses every batch until its minimum is lowered.
- `load` is refused with `full` once 70% of the server's memory is in use. At 75%, a query that needs more closes its connection with no reply. The largest baseline takes about 100 KB, and each team takes about 300 bytes for each baseline that it has asked about.
- With an allowance over 64, a query may take up to a 64th of the period, and a millisecond, longer to come back.
- The recent queries are a team's last 100 answers and its last 100 refusals, so refusals can't push answers out. They leave out the batch's counts, and lines that were errors.
- Several tokens may have the same team's name, and then share its allowance. A token can't be both a team's and an administrator's. Changing the tokens takes a restart.
- Each team and each administrator may hold an equal part of the connections that the desk has room for, so none can shut out another. A login past that is refused with `too_many_logins`. The room depends on the server's memory and `ulimit -Hn`.
- A team's lines are run 1,000 at once and then 100 a second, over all of its connections, so that it can't flood the log. The rest wait their turn, unless the server is stopping. Only 100 failed logins a minute are logged.
- A connection is closed after a failed login, a line that's too long (1 KiB for the login, and then 128 KiB), a line that takes over 30 seconds to arrive, or 10 minutes of silence.
