# Confidential Baseline Drift Desk
A line-based TCP server that tells teams how far a batch has drifted from a baseline, without showing them the baseline. A team sends bin counts, and gets back a band of the population stability index (PSI) and the bins that moved most.

## Running it
    stet build
    export TEAM_TOKENS=red:red-example-token-1 ADMIN_TOKENS=ada:ada-example-token-1
    tmp/main --listen 127.0.0.1:7000 --data data --allowance 5 --period 24h

Each variable holds `name:token` pairs, with commas between. Make real tokens from at least 16 random bytes. Nobody can log in with a token that has a space in it, or that's too long for the 1,024 bytes of the login line, and the desk doesn't warn of one. A team may make `--allowance` queries about each baseline in any `--period`, and apart from `--listen` the values above are the defaults. The log goes to standard error.

Connections aren't encrypted, so use a tunnel on a network that you don't trust.

## The data folder
Baselines, minimums, used queries and recent queries are kept in the `--data` folder, and survive a stop, a kill or a power cut. They go by a team's name, so tokens can change. Tokens and batches' counts are never saved. A missing folder is created, and only the server's user can read it.

- **The folder holds the exact counts,** unencrypted. Guard it, and any backup, as you would the counts. Stop the desk before you copy it, and restore a copy into an empty folder.
- **A removed or replaced baseline's counts stay there** until the desk next rewrites its journal. That's within about an hour while it runs, and at every start, so on a stopped desk they stay until it's started. If the disk has no room for the rewrite, they stay until it has. Backups and the disk's freed blocks aren't erased.
- **Plan for five times the saved state, plus 20 MB,** since the journal grows to twice the state, and is copied to rewrite it or after a crash. The largest baseline saves as 75 KB, so 10,000 of them call for about 4 GB. A team adds up to 70 KB of recent queries, and for each baseline that it has asked about in the last period, under 300 bytes at the default allowance and 3 KB at any. A rename adds that again under the new name, on top of at most what the name had.
- **A wall clock that's set forward can bring queries back early at the next start.** While the desk runs, periods go by the steady clock. Time spent stopped goes by the wall clock, and is never less than zero.
- A new `--allowance` or `--period` applies to the queries already used, though those that had already come back may have been forgotten.
- If the folder is damaged, unusable or in use by another desk, the desk says which and exits with 1, without listening. To start afresh, remove the whole folder.
- **After a clean stop, a file that's lost, emptied or cut short is always found.** The desk then starts with everything or not at all. A stop is clean if the desk exits by itself and doesn't log `stop not recorded`.
- **After a kill or a power cut, damage to the last writes may not be.** A journal that has lost its end looks like one whose last write was cut short, so the desk starts without those entries. So does one whose last write is damaged, if the crash came within a second of the command. The same goes for a folder with no file named `stopped` that an earlier build left, if it has lost `desk.end` too.
- **Some folders can't show their loss.** A whole older copy starts with what it held then, and gives back the queries that were used since. A folder with none of the desk's files in it is taken for a new one, even if it once held a desk.

With 10,000 of the largest baselines, a start takes about 10 seconds, and a rewrite holds up replies for under a second on a fast disk. A start takes twice as long if over half of the memory is in use.

## Using it
Connect with any line client, such as `nc 127.0.0.1 7000`. An administrator loads a baseline:

    > login admin ada-example-token-1
    ok ada
    > load ages 10 young=4000 middle=3000 old=2000 unknown=1000
    ok

A team checks its batches, on a connection of its own:

    > login team red-example-token-1
    ok red
    > check ages young=250 middle=330 old=220 unknown=200
    ok shifting young unknown middle
    > check ages young=250 middle=330 old=220 unknown=9
    refused thin_batch: a bin of the batch is below the baseline's minimum

| Command | Who | What it does |
|-|-|-|
| `login team TOKEN`, `login admin TOKEN` | anyone | Has to be the first line |
| `check BASELINE BIN=COUNT ...` | a team | Replies with the band, and the three bins that add most to the index, largest first |
| `load BASELINE MINIMUM BIN=COUNT ...` | an administrator | Adds or replaces a baseline |
| `minimum BASELINE MINIMUM` | an administrator | Sets the smallest bin count that's answered about |
| `rename OLD NEW` | an administrator | Gives a baseline a name that no baseline has, and keeps its counts and its minimum. Queries already used count under both names until they come back, so it refills no allowance. Recent queries keep the name that they were asked under |
| `remove BASELINE` | an administrator | Removes a baseline. Recent queries about it stay, and loading it again refills no allowance |
| `baselines` | an administrator | Replies `ok N`, and then N lines of `NAME MINIMUM NUMBER_OF_BINS`, in order of name |
| `queries TEAM` | an administrator | Replies `ok N`, and then N lines, oldest first, each with a time, a baseline and how the query ended |
| `quit` | either | Closes the connection |

A reply begins with `ok`, with `refused REASON:`, or with `error REASON:` if the line wasn't understood. A command that changes a baseline or uses up a query is saved before its reply. If it can't be, the reply is `error not_saved:`, and it may still have taken effect, but never in part. A refusal for `over_allowance` says how many seconds to wait. A query that the desk has no memory left to count is refused with `full`, and uses up nothing.

A name is one word of up to 64 bytes with no `=`, and its case matters. A count is a whole number up to 10^12. A baseline has up to 1,000 bins, which may come in any order, and the desk holds 10,000 baselines.

The index is the sum over the bins of `(b - r) * ln(b / r)`, where b and r are the bin's shares of the batch and the rounded reference. An empty bin, which only a minimum of 0 lets in, has a share of 0.0001 on either side, or half of its share on the other side if that's less. So in a batch of over 10,000 rows, an empty bin can count as having moved less than a bin of one row. One that's empty on both sides adds nothing. The band is `stable` below 0.1, `drifted` from 0.25, and `shifting` in between. Bins that add exactly the same are listed in order of name, and those whose additions differ by under one part in a billion may count as tied.

## Memory and connections
`STET_MEMORY=2G` sets the memory limit, and NOTES.md has the sizes to plan by. The desk is tested with 16 MB and up. A full desk starts again with the same limit, and gets room back as baselines are removed and queries come back.

- **Room that's freed by removing baselines may be of little use to baselines of another size,** though a restart usually gets it back. After such removals, a start can briefly use more than the limit, so leave a container a quarter more than `STET_MEMORY`.
- **Recent queries take memory that no command frees,** even once their team has no token. That's up to 60 KB for each team that has ever asked, or 30 KB with short names. So about 800 busy teams can fill a 64 MB desk for good.
- **With more accounts than connections, teams can shut out the administrators.** The desk has room for two connections for each MB of its limit, or three quarters of `ulimit -Hn` if that's less. So 64 MB serves 128 accounts, and 1 GB serves 2,048. Each team and each administrator is one account.
- **A client that stops reading a list may be closed after four seconds,** if memory is short. One that keeps reading gets its whole list, unless it's so slow that its system asks for nothing more in that time, which can happen below about 30 KB a second. On a full desk with many stalled clients, a new list may wait until some have been closed.
- **A reply is promised only once a line has arrived.** If many long lines pause before their ends on a full desk, their connections may get `error busy`, or be closed with no reply.

## Rounding, and what it hides
An allowance only slows probing, since it refills. So a batch is compared with a rounded reference, and no number of answers shows anything finer.

Take the reference's bins in order of name, and round each running total of their counts to the nearest multiple of the baseline's minimum, with halves going up. A bin's rounded count is its rounded running total less the one before. With a minimum of 10, `a=15 b=15 c=15 d=15` rounds to `a=20 b=10 c=20 d=10`. The band and the named bins come from those counts and their own total. The batch is never rounded. Whether a reference is thin goes by the counts as loaded, and `minimum` rounds afresh from those.

**Choose a minimum with these limits in mind:**
- A team can still learn the rounded shares.
- A minimum of 0 or 1 rounds nothing, and so hides nothing.
- Answers under two different minimums narrow the counts further.
- A count at or near the minimum may be inferred.
- A minimum that's large beside the bins gives wrong bands.

## How sure it is
**Proved about a query:**
- A batch is answered exactly when it has the baseline's bins, every bin on both sides meets the minimum, the team has a query left for that baseline, and the desk has room to count it, unless it then can't be saved. Otherwise it gets the first refusal that applies, in the order that NOTES.md gives. All of that goes by the counts as loaded. Measuring the room is only tested.
- The answer is the named baseline's for that batch, with its reference rounded by its current minimum. The rounding and the band follow the definitions above, in floating point. The bins are in order of what each is worked out to add, to within one part in ten billion, and in order of name where that differs by no more than rounding could. How close the index and those additions come to the exact ones is only tested, and so is that exact ties always count as tied.
- An answer names only bins that meet the minimum, and rounding takes no such bin below it. Every share that goes into the index is above 0 and at most 1. An empty bin always counts as smaller than the same bin on the other side, unless that's empty too.

**Proved about privacy:**
- Two references with the same bins and minimum, of which both or neither are thin, give a query the same refusal, or both answer it. If their rounded shares are the same too, so is the answer. They leave the same allowances behind, so that holds however many queries are made. A baseline makes no difference to a query about another, given the same room.
- Shares are the same there if they're equal both as floating-point numbers and as counts in lowest terms. That counts in the same proportions always are is only tested.
- A query's reply, its log line and its entry in the recent queries get no more of a baseline than that answer or refusal.
- This says nothing of how long a reply takes, or of the limits under "Rounding, and what it hides". It begins once the counts are sealed, and doesn't cover the data folder. What keeps them out of the log before that is under "Enforced by the compiler".

**Proved about allowances:**
- In no period does a team get more answers about a baseline than the allowance that the server was started with, whatever is asked, loaded, renamed, removed or forgotten meanwhile. That holds for a baseline however it's renamed, and for a name whichever baselines have it. But the same counts loaded under another name are another baseline, with an allowance of its own. Periods are measured on the desk's own clock. That this holds across restarts, and that the clock keeps the right time, are only tested.
- A query about a baseline uses up one of that team's queries for it, if it has any and isn't refused with `full`, and leaves every other allowance alone. No answer is given without being counted. Loading or removing a baseline, setting a minimum and recording a query change no allowance, and only queries that have come back are forgotten.
- After a rename, each team has under the new name the smaller of what the two names would have left it, then and later. Every other allowance stays as it was, including the old name's.
- A team is over its allowance only if it has used that many queries in the last period. With an allowance over 64, that period may be a 64th longer. The proof leaves out restarts, and a rename to a name that already has some of the team's used queries, such as the baseline's own earlier name. Those cases are only tested, and so is the wait that the team is told.

**Proved about commands:**
- A line that's accepted is run with the names and numbers that are written in it, for whoever logged in, unless it's for the other role. Its reply is handed to the connection before the next line is read. It's only tested that a line is split into the right words, and that every valid line is accepted.
- `load` stores the baseline that was given, and `minimum` changes just the minimum, to the one that was given. `remove` takes the baseline away and frees its place. Each leaves the other baselines alone, and once the desk has started, nothing else but `rename` changes a baseline. What `baselines` lists is only tested.
- `rename` leaves the very same baseline under the new name and none under the old, so it gives each batch the same band and bins. It leaves the other baselines, their number and the recent queries alone. An administrator's rename is refused only for a missing baseline, a taken name or too little memory, in that order, and then changes nothing. Working out how much memory it needs is only tested.
- A login's token is checked against the tokens of the role that it asks for, and the caller gets that token's name.
- A query is recorded last in its own team's list, unless it can't be saved, or it used up nothing and there's no room to record it. The list never holds more than 100 answers and 100 refusals. It's only tested that a query stays listed until 100 later ones of its own kind push it out.

**Proved about saving:**
- The `ok` for a change to a baseline, and the reply to a query that uses one up, are sent only after the journal has taken the command and said that it's on the disk.
- Each command asks to save just what it did: the baseline, the minimum, the rename, the removal, or the query's record and the allowance that it left.
- The rest is only tested: that the journal's entry holds what the command asked to save, that a restart rebuilds the same state, rewriting the journal, and finding what a folder has lost. So it isn't proved that a change outlasts a crash, or that a crash leaves a renamed baseline under just one name. The tests kill the desk, cut the power and fail the disk as it writes.

**Proved about connections:** the parts that teams and administrators are given add up to no more than the desk's room, if it has room for one each. If it hasn't, teams can take every connection between them. Counting the accounts and the room, and holding each account to its part, are only tested.

No proof says that a command finishes, so a desk that runs out of memory may still hang up without a reply. The proofs take Stet's libraries on trust, such as those that check a token, commit a change and keep the journal.

**Enforced by the compiler:** once a baseline is made, its counts are sealed, and only src/baseline.stet can open them. The function there that does so can be reached only by a team's query, by `baselines` and the notes that a change leaves for it, for the number of bins, and by the journal's encoder and decoder. None of the code that it shows them to can log or send anything, and only src/saving.stet and src/desk.stet are given the encoded bytes. That it's the only place where the seal is opened is tested, by reading that file. The code that parses a command can't log or send anything either, and after a login, only the functions that `run_session` lists can log. An administrator's commands and a team's each take a value that only src/access.stet can make.

**Checked on every query:** that the index is finite. That it never fails this check is tested.

**Only tested,** besides what's named above: the default allowance; the wording of replies and log lines, and that errors and an administrator's commands put no count in them; which names are allowed; reading the tokens and the login line; the limits on a connection; that a desk that's short of memory still replies, and starts again in no more memory, that room is freed, and that loading and renaming leave teams room; that a list that isn't read costs nobody a reply, or room beyond the 2% or so that the allocator may keep, and that a slow reader gets all of its list; the folder's permissions, what's erased from it, and refusing one that's damaged or in use, with no count in the message; how fast a team or a stranger can add to the log; that smoothing doesn't exaggerate a rare bin or misplace one that emptied; and clients that act at the same time. One test compares the whole desk with a plain model. Two others guess at the counts of two references with the same rounded shares, and expect the same replies and log lines from both.

## The source
In src/, main.stet starts the server, talk.stet handles a connection, protocol.stet parses its lines and access.stet checks its token. state.stet has what the connections share, which is the baselines, the allowances and the histories. Each of those has a module of its own. ledger.stet stores the allowances. saving.stet saves each change, in the entries that journal.stet defines, and folder.stet tells whether the data folder is whole. clock.stet keeps the desk's time, upkeep.stet does the background work, and listing.stet keeps track of the lists that are being sent. rounding.stet rounds a reference, psi.stet works out the index, and ranking.stet puts the bins in order. room.stet measures the memory that's left, and privacy.stet and probing.stet hold only proofs.

The scripts in test/ try the built server, each on the subject that it's named for.
