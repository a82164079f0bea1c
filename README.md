# Confidential Baseline Drift Desk
A line-based TCP server that tells teams how far a batch has drifted from a baseline, without showing them the baseline. A team sends bin counts, and gets back a band of the population stability index (PSI) and the bins that moved most.

## Running it
    stet build
    export TEAM_TOKENS=red:red-example-token-1 ADMIN_TOKENS=ada:ada-example-token-1
    tmp/main --listen 127.0.0.1:7000 --allowance 5 --period 24h

Each variable holds `name:token` pairs, with commas between. Make real tokens from at least 16 random bytes. A team may make `--allowance` queries about each baseline in any `--period`, and the values above are the defaults. The log goes to standard error.

Connections aren't encrypted, so use a tunnel on a network that you don't trust. `--data FOLDER` says where the desk keeps its state, and the default is `data`.

## Using it
Connect with any line client, such as `nc 127.0.0.1 7000`. An administrator loads a baseline:

    > login admin ada-example-token-1
    ok ada
    > load ages 10 young=4000 middle=3000 old=2000 unknown=1000
    ok

A team checks its batches, on a connection of its own:

    > login team red-example-token-1
    ok red
    > check ages young=250 middle=330 old=220 unknown=200
    ok shifting young unknown middle
    > check ages young=250 middle=330 old=220 unknown=9
    refused thin_batch: a bin of the batch is below the baseline's minimum

| Command | Who | What it does |
|-|-|-|
| `login team TOKEN`, `login admin TOKEN` | anyone | Has to be the first line |
| `check BASELINE BIN=COUNT ...` | a team | Replies with the band, and the three bins that add most to the index, largest first |
| `load BASELINE MINIMUM BIN=COUNT ...` | an administrator | Adds or replaces a baseline |
| `minimum BASELINE MINIMUM` | an administrator | Sets the smallest bin count that's answered about |
| `remove BASELINE` | an administrator | Removes a baseline. Recent queries about it stay, and loading it again refills no allowance |
| `baselines` | an administrator | Replies `ok N`, and then N lines of `NAME MINIMUM NUMBER_OF_BINS`, in order of name |
| `queries TEAM` | an administrator | Replies `ok N`, and then N lines, oldest first, each with a time, a baseline and how the query ended |
| `quit` | either | Closes the connection |

A reply begins with `ok`, with `refused REASON:`, or with `error REASON:` if the line wasn't understood. A refusal for `over_allowance` says how many seconds to wait. A query that the desk has no memory left to count is refused with `full`, and uses up nothing. `STET_MEMORY=2G` sets the memory limit, and NOTES.md has the sizes to plan by.

A name is one word of up to 64 bytes with no `=`, and its case matters. A count is a whole number up to 10^12. A baseline has up to 1,000 bins, which may come in any order, and the desk holds 10,000 baselines.

The index is the sum over the bins of `(b - r) * ln(b / r)`, where b and r are the bin's shares of the batch and the rounded reference. An empty bin, which only a minimum of 0 lets in, has a share of 0.0001 on either side, or half of its share on the other side if that's less. So in a batch of over 10,000 rows, an empty bin can count as having moved less than a bin of one row. One that's empty on both sides adds nothing. The band is `stable` below 0.1, `drifted` from 0.25, and `shifting` in between.

## Rounding, and what it hides
An allowance only slows probing, since it refills. So a batch is compared with a rounded reference, and no number of answers shows anything finer.

Take the reference's bins in order of name, and round each running total of their counts to the nearest multiple of the baseline's minimum, with halves going up. A bin's rounded count is its rounded running total less the one before. With a minimum of 10, `a=15 b=15 c=15 d=15` rounds to `a=20 b=10 c=20 d=10`. The band and the named bins come from those counts and their own total. The batch is never rounded. Whether a reference is thin goes by the counts as loaded, and `minimum` rounds afresh from those.

**Choose a minimum with these limits in mind:**
- A team can still learn the rounded shares.
- A minimum of 0 or 1 rounds nothing, and so hides nothing.
- Answers under two different minimums narrow the counts further.
- A count at or near the minimum may be inferred.
- A minimum that's large beside the bins gives wrong bands.

## How sure it is
**Proved about a query:**
- A batch is answered exactly when it has the baseline's bins, every bin on both sides meets the minimum, the team has a query left for that baseline, and the desk has room to count it. Otherwise it gets the first refusal that applies, in the order that NOTES.md gives. All of that goes by the counts as loaded. Measuring the room is only tested.
- The answer is the named baseline's for that batch, with its reference rounded by its current minimum. The rounding, the band and the bins follow the definitions above, with the largest first and ties in order of name. That's in floating point, with `ln(b / r)` worked out as `ln b - ln r`. How close it comes to the exact index is only tested.
- An answer names only bins that meet the minimum, and rounding takes no such bin below it. Every share that goes into the index is above 0 and at most 1. An empty bin always counts as smaller than the same bin on the other side, unless that's empty too.

**Proved about privacy:**
- Two references with the same bins and minimum, of which both or neither are thin, give a query the same refusal, or both answer it. If their rounded shares are the same too, so is the answer. They leave the same allowances behind, so that holds however many queries are made. A baseline makes no difference to a query about another, given the same room.
- The shares there are floating-point numbers. That equal fractions give equal shares is only tested.
- A query's reply, its log line and its entry in the recent queries get no more of a baseline than that answer or refusal.
- This says nothing of how long a reply takes, or of the limits under "Rounding, and what it hides". It begins once the counts are sealed. What keeps them out of the log before that is under "Enforced by the compiler".

**Proved about allowances:**
- In no period does a team get more answers about a baseline than the allowance that the server was started with. Periods are measured on the steady clock, within one run of the server.
- A query about a baseline uses up one of that team's queries for it, if it has any and isn't refused with `full`, and leaves every other allowance alone. No answer is given without being counted. Nothing else changes an allowance, whether it's loading a baseline, setting a minimum or recording a query.
- A team is over its allowance only if it has used that many queries in the last period, or in the slightly longer time that NOTES.md gives for an allowance over 64. The wait that it's told is only tested.

**Proved about commands:**
- A line that's accepted is run with the names and numbers that are written in it, for whoever logged in, unless it's for the other role. Its reply is handed to the connection before the next line is read. That every valid line is accepted is only tested.
- `load` stores the baseline that was given, and `minimum` changes just the minimum, to the one that was given. Both leave the other baselines alone, and nothing else changes a baseline.
- A login's token is checked against the tokens of the role that it asks for, and the caller gets that token's name.
- A query is recorded last in its own team's list, unless it used up nothing and there's no room to record it. The list holds up to 100 answers and 100 refusals, and neither kind pushes out the other. That it's the oldest that makes way is only tested.

**Proved about connections:** the parts that teams and administrators are given add up to no more than the desk's room, if it has room for one each. That they're held to those parts is only tested.

The proofs are about calls that return. They take Stet's libraries on trust, such as those that check a token and commit a change.

**Enforced by the compiler:** once a baseline is made, its counts are sealed, and only src/baseline.stet can open them. The function there that does so can be reached only by a team's query, and the code that it shows them to can't log or send anything. That it's the only place where the seal is opened is tested, by reading that file. The code that parses a command can't log or send anything either, and after a login, only the functions that `run_session` lists can log. An administrator's commands and a team's each take a value that only src/access.stet can make.

**Checked on every query:** that the index is finite. That it never fails this check is tested.

**Only tested,** besides what's named above: the default allowance; the wording of replies and log lines, and that errors and an administrator's commands put no count in them; which names are allowed; reading the tokens and the login line; the limits on a connection; that a desk that's short of memory still replies to a query, and that loading leaves teams room; how fast a team or a stranger can add to the log; that smoothing doesn't exaggerate a rare bin or misplace one that emptied; and clients that act at the same time. One test compares the whole desk with a plain model. Two others guess at the counts of two references with the same rounded shares, and expect the same replies and log lines from both.

## The source
In src/, main.stet starts the server, talk.stet handles a connection, protocol.stet parses its lines and access.stet checks its token. state.stet has what the connections share, which is the baselines, the allowances and the histories. Each of those has a module of its own. rounding.stet rounds a reference, and psi.stet works out the index. room.stet measures the memory that's left, and privacy.stet holds only a proof.
