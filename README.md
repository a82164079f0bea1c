# Confidential Baseline Drift Desk
A line-based TCP server that tells teams how far a batch has drifted from a baseline, without showing them the baseline. A team sends bin counts, and gets back a band of the population stability index (PSI) and the bins that moved most.

## Running it
    stet build
    export TEAM_TOKENS=red:red-example-token-1 ADMIN_TOKENS=ada:ada-example-token-1
    tmp/main --listen 127.0.0.1:7000 --allowance 5 --period 24h

Each variable holds `name:token` pairs, with commas between. Make real tokens from at least 16 random bytes. A team may make `--allowance` queries about each baseline in any `--period`, and the values above are the defaults. The log goes to standard error.

**An allowance slows probing, but a patient team can still work out the shares,** so keep it low, and read the first question in NOTES.md. Connections aren't encrypted, so use a tunnel on a network that you don't trust. Nothing is saved, so load the baselines again after a restart.

## Using it
Connect with any line client, such as `nc 127.0.0.1 7000`. An administrator loads a baseline:

    > login admin ada-example-token-1
    ok ada
    > load ages 10 young=4000 middle=3000 old=2000 unknown=1000
    ok

A team checks its batches, on a connection of its own:

    > login team red-example-token-1
    ok red
    > check ages young=250 middle=330 old=220 unknown=200
    ok shifting young unknown middle
    > check ages young=250 middle=330 old=220 unknown=9
    refused thin_batch: a bin of the batch is below the baseline's minimum

| Command | Who | What it does |
|-|-|-|
| `login team TOKEN`, `login admin TOKEN` | anyone | Has to be the first line |
| `check BASELINE BIN=COUNT ...` | a team | Replies with the band, and the three bins that add most to the index, largest first |
| `load BASELINE MINIMUM BIN=COUNT ...` | an administrator | Adds or replaces a baseline |
| `minimum BASELINE MINIMUM` | an administrator | Sets the smallest bin count that's answered about |
| `queries TEAM` | an administrator | Replies `ok N`, and then N lines, oldest first, each with a time, a baseline and how the query ended |
| `quit` | either | Closes the connection |

A reply begins with `ok`, with `refused REASON:`, or with `error REASON:` if the line wasn't understood. A refusal for `over_allowance` says how many seconds to wait.

A name is one word of up to 64 bytes with no `=`, and its case matters. A count is a whole number up to 10^12. A baseline has up to 1,000 bins, which may come in any order, and the desk holds 10,000 baselines.

The index is the sum over the bins of `(b - r) * ln(b / r)`, where b and r are the bin's shares of the batch and the reference. An empty bin, which only a minimum of 0 lets in, has a share of 0.0001 on either side. The band is `stable` below 0.1, `drifted` from 0.25, and `shifting` in between.

## How sure it is
**Proved,** of the functions that decide a query:
- A batch is answered exactly when it has the baseline's bins, every bin on both sides meets the minimum, and the team has a query left for that baseline.
- A query about a baseline uses up one of that team's queries for it, if it has any, and leaves every other allowance alone. Loading a baseline or setting a minimum changes no allowance.
- An answer names only bins of the baseline that meet its minimum.
- Every share that goes into the index is above 0 and at most 1.

**Enforced by the compiler:** once a baseline is made, its counts are sealed, and only src/baseline.stet can open them. The code that opens them can't log or send anything, and returns only a band and bin names, or a fixed refusal. An administrator's commands and a team's each take a value that only the login code can make.

**Checked on every query:** that the index is finite. That it never fails this check is tested.

**Only tested:** the index's value, the band and the order of the bins; when queries come back; parsing and tokens; that replies and log lines have no counts in them; recent queries; and clients that act at the same time.

## The source
In src/, main.stet starts the server, talk.stet handles a connection, protocol.stet parses its lines and access.stet checks its token. state.stet has what the connections share, which is the baselines, the allowances and the histories. Each of those has a module of its own, and psi.stet works out the index.
