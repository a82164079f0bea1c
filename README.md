# Confidential Baseline Drift Desk
The desk tells a team how far a new batch of data has drifted from a baseline, without showing the team that baseline. It's for a data team that watches other teams' models, and whose reference counts reveal facts about the people behind them.

An administrator loads a *baseline*, which has a name, a *reference* count for each of its bins, and a *minimum*, the smallest bin count that the desk will answer about. A team sends its batch's counts for the same bins. It gets back a band of the population stability index (PSI), which is `stable`, `shifting` or `drifted`, and the bins that moved most. It never gets a count, a share or the index itself, and it has an *allowance* of only so many queries.

The desk is a TCP server that reads and writes plain lines. This page is for its users and operators. NOTES.md has its finer rules, and AGENTS.md is the guide to its source.

## Load a baseline and check a batch
You need two terminals. In the first, go to the top of this project, and build and start the desk:

    stet build
    export TEAM_TOKENS=red:red-example-token-1 ADMIN_TOKENS=ada:ada-example-token-1
    tmp/main --listen 127.0.0.1:7000

It prints `listening on 127.0.0.1:7000`, and keeps that terminal for its log until you stop it with Ctrl-C. It saves its state in a folder named `data`.

In the second terminal, log in as the administrator ada, and load a baseline named `ages` with a minimum of 10. This uses curl to send the lines, but you can also type them into a client such as `nc 127.0.0.1 7000`.

    printf '%s\n' 'login admin ada-example-token-1' \
      'load ages 10 young=4000 middle=3000 old=2000 unknown=1000' \
      'quit' | curl -s telnet://127.0.0.1:7000

The desk replies to each line:

    ok ada
    ok
    ok

Still in the second terminal, log in as the team red, and check two batches:

    printf '%s\n' 'login team red-example-token-1' \
      'check ages young=250 middle=330 old=220 unknown=200' \
      'check ages young=250 middle=330 old=220 unknown=9' \
      'quit' | curl -s telnet://127.0.0.1:7000

The first batch is shifting, and `young` moved most. The second is refused, because 9 is below the minimum.

    ok red
    ok shifting young unknown middle
    refused thin_batch: a bin of the batch is below the baseline's minimum
    ok

Each check used up one of red's five queries a day about `ages`, and a restart doesn't give them back.

### The commands
| Command | Who may send it | What it does |
|-|-|-|
| `login team TOKEN`, `login admin TOKEN` | anyone | Logs in. It has to be the first line. |
| `check BASELINE BIN=COUNT ...` | a team | Replies with the band, and the three bins that add most to the index, largest first. |
| `load BASELINE MINIMUM BIN=COUNT ...` | an administrator | Adds or replaces a baseline. |
| `minimum BASELINE MINIMUM` | an administrator | Sets the smallest bin count that's answered about. |
| `rename OLD NEW` | an administrator | Gives a baseline a name that no baseline has, and keeps its counts and its minimum. Queries already used count under both names until they come back, so it refills no allowance. Recent queries keep the name that they were asked under. |
| `remove BASELINE` | an administrator | Removes a baseline. Recent queries about it stay, and loading it again refills no allowance. |
| `baselines` | an administrator | Replies `ok N`, and then N lines of `NAME MINIMUM NUMBER_OF_BINS`, in order of name. |
| `queries TEAM` | an administrator | Replies `ok N`, and then N lines, oldest first, each with a time, a baseline and how the query ended. They're the team's last 100 answers and its last 100 refusals, so refusals can't push answers out. |
| `quit` | either | Closes the connection. |

A name is one word of up to 64 bytes with no `=`, and its case matters. A count or a minimum is a whole number up to 10^12. A baseline has up to 1,000 bins, which may come in any order, and the desk holds up to 10,000 baselines.

A reply begins with `ok`, with `refused REASON:`, or with `error REASON:` if the line wasn't understood.

A `check` of a baseline that exists uses up a query, even if it's refused for its bins. With no query left, it's refused with `over_allowance`, and the reply says how many seconds to wait. If the desk has no memory left to count it, it's refused with `full`. Those two refusals use up nothing.

A command that changes a baseline or uses up a query is saved before its reply. If it can't be, the reply is `error not_saved:`, and the command may still have taken effect, but never in part.

### What an answer means
The index is the sum over the bins of `(b - r) * ln(b / r)`, where b and r are the bin's shares of the batch and of the reference. The reference is rounded first, as the next section explains. The band is `stable` below 0.1, `drifted` from 0.25, and `shifting` in between.

Bins that add exactly the same are listed in order of name, and those whose additions differ by under one part in a billion may count as tied.

An empty bin, which only a minimum of 0 lets in, is smoothed. On either side it has a share of 0.0001, or half of its share on the other side if that's less. So in a batch of over 10,000 rows, an empty bin can count as having moved less than a bin of one row. A bin that's empty on both sides adds nothing.

## Choose a minimum
The minimum does two things. The desk refuses a batch if any bin of the batch or of the reference is below it. The desk also rounds the reference by it, so that no number of answers shows anything finer. The allowance can't do that alone, since it refills, and so only slows a team that's probing.

So choose a minimum that's as large as the differences in a count that you need to hide, and well below the smallest bin of the reference and of the batches that you expect. Keep these limits in mind:

- A team can still learn the rounded shares.
- A minimum of 0 or 1 rounds nothing, and so hides nothing.
- Answers under two different minimums narrow the counts further, so it's best to choose once.
- A count at or near the minimum may be inferred.
- A minimum that's large beside the bins gives wrong bands.

To round a reference, the desk takes its bins in order of name, and rounds each running total of their counts to the nearest multiple of the minimum, with halves going up. A bin's rounded count is its rounded running total less the one before. With a minimum of 10, `a=15 b=15 c=15 d=15` rounds to `a=20 b=10 c=20 d=10`.

The band and the named bins come from those counts and their own total. The batch is never rounded. Whether a reference is too thin goes by the counts as loaded, and the `minimum` command rounds afresh from those.

## Run a desk
### Options and settings
| Option | Default | Limits | What it sets |
|-|-|-|-|
| `--listen HOST:PORT` | none | It's required. | Where clients connect. |
| `--data FOLDER` | `data` | Only one desk can use a folder at a time. | Where the desk keeps its state. |
| `--allowance N` | `5` | It's from 1 to 2147483647. | How many queries a team may make about each baseline in any period. |
| `--period TIME` | `24h` | It's above 0, and at most `8784h`, which is 366 days. | How long a query counts against the allowance, such as `30s` or `1h30m`. |

A new `--allowance` or `--period` applies to the queries already used, though those that had already come back may have been forgotten.

`TEAM_TOKENS` and `ADMIN_TOKENS` are both required. Each holds `name:token` pairs, with commas between. Make real tokens from at least 16 random bytes. Nobody can log in with a token that has a space in it, or that's too long for the 1,024 bytes of the login line, and the desk doesn't warn of one.

`STET_MEMORY` sets the memory limit, as in `STET_MEMORY=2G`. The desk is tested with 16 MB and up.

The log goes to standard error. Connections aren't encrypted, so use a tunnel on a network that you don't trust.

### Exit codes
| Code | When the desk exits with it |
|-|-|
| 0 | It was stopped with Ctrl-C or SIGTERM. |
| 1 | It couldn't start, because its port is taken, or its folder is damaged, unusable or in use by another desk. It says which, and doesn't listen. Any other failure gives 1 too, apart from those below. |
| 2 | An option or a setting is missing or outside its limits. The desk makes no folder. |
| 101, 102 | Stet's runtime ended it, with 101 after a panic outside any connection, or 102 if it ran out of memory. |

### When a login gets `try_later`
Each public address, which is an IPv4 address or an IPv6 /48, may send 30 wrong tokens, and then one more every 2 seconds. While it's out of tries, a login from it with a token of under 16 bytes gets `refused try_later:`, even if the token is right. A token of 16 bytes or more is always checked, so other people's guesses can't lock its owner out.

Local and private addresses aren't limited. So behind a tunnel or a proxy, nobody gets `try_later`, and only the tokens' length stops guessing.

### Sizes to plan by
| What the desk holds | In memory | Saved |
|-|-|-|
| The largest baseline | about 100 KB | 75 KB |
| A team's recent queries | up to 60 KB, or 30 KB with short names | up to 70 KB |
| A team's used queries, for each baseline that it has asked about in the last period | about 300 bytes, and 24 more for each query up to 128 | under 300 bytes at the default allowance, and 3 KB at any |
| Those used queries, for each new name that the baseline is given | as much again | as much again, on top of at most what that name had |

- **For the disk, plan for five times the saved state, plus 20 MB.** The journal grows to twice the state, and is copied to rewrite it or after a crash. So 10,000 of the largest baselines call for about 4 GB.
- **For memory, plan for the state to stay under 70% of the limit.** From there, `load` is refused with `full`, and so is a `rename` whose used queries might take the desk there. A team's first query about a baseline is refused from 73%, any query from 76%, and `minimum` from 79%. With under 64 MB, each of those comes up to 3.5 MB sooner, to leave room for the longest line.
- **Give a container a quarter more than `STET_MEMORY`.** After baselines have been removed to make room for others of another size, a start can briefly use more than the limit.
- **Plan for a connection for each account.** Each team and each administrator is one account. The desk has room for two connections for each MB of its limit, or three quarters of `ulimit -Hn` if that's less. So 64 MB serves 128 accounts, and 1 GB serves 2,048. With more accounts than connections, teams can shut out the administrators.
- **Count every team that has ever asked.** No command frees a team's recent queries, even once it has no token. So about 800 busy teams can fill a 64 MB desk for good.
- **Allow about 10 seconds for a start with 10,000 of the largest baselines,** and twice that if over half of the memory is in use. Rewriting that journal holds up replies for under a second on a fast disk.

### When memory is short
A full desk starts again with the same limit, and gets room back as baselines are removed and queries come back.

- Room that's freed by removing baselines may be of little use to baselines of another size, though a restart usually gets it back.
- A client that stops reading a list may be closed after four seconds. One that keeps reading gets its whole list, unless it's so slow that its system asks for nothing more in that time, which can happen below about 30 KB a second. On a full desk with many stalled clients, a new list may wait until some have been closed.
- A reply is promised only once a line has arrived. If many long lines pause before their ends on a full desk, their connections may get `error busy`, or be closed with no reply.

### The data folder
Baselines, minimums, used queries and recent queries are kept in the `--data` folder, and survive a stop, a kill or a power cut. Queries go by a team's name, so its tokens can change. Tokens and batches' counts are never saved. A missing folder is created, and only the server's user can read it. To start afresh, remove the whole folder.

- **The folder holds the exact counts, unencrypted.** Guard it, and any backup, as you would the counts. Stop the desk before you copy it, and restore a copy into an empty folder.
- **A removed or replaced baseline's counts stay there until the desk next rewrites its journal.** That's within about an hour while it runs, and at every start, so on a stopped desk they stay until it's started. If the disk has no room for the rewrite, they stay until it has. Backups and the disk's freed blocks aren't erased.
- **A wall clock that's set forward can bring queries back early at the next start.** While the desk runs, periods go by the steady clock. Time spent stopped goes by the wall clock, and is never less than zero.
- **After a clean stop, a file that's lost, emptied or cut short is always found.** The desk then starts with everything or not at all. A stop is clean if the desk exits by itself and doesn't log `stop not recorded`.
- **After a kill or a power cut, damage to the last writes may not be found.** A journal that has lost its end looks like one whose last write was cut short, so the desk starts without those entries. So does one whose last write is damaged, if the crash came within a second of the command. The same goes for a folder with no file named `stopped` that an earlier build left, if it has lost `desk.end` too.
- **Some folders can't show their loss.** A whole older copy starts with what it held then, and gives back the queries that were used since. A folder with none of the desk's files in it is taken for a new one, even if it once held a desk.

## What is proved, and what is only tested
What's *proved* holds for every input, and `stet prove` checks it. What's *only tested* has held in the cases that `stet test --scripts` tries. One of those tests compares the whole desk with a plain model, and others have clients act at the same time.

The proofs take Stet's libraries on trust, such as those that check a token, commit a change and keep the journal. No proof says that a command finishes, so a desk that runs out of memory may still hang up without a reply.

### Answers
**Proved:**
- A batch is answered exactly when it has the baseline's bins, every bin on both sides meets the minimum, the team has a query left for that baseline, and the desk has room to count it, unless it then can't be saved. Otherwise it gets the first refusal that applies, in the order that NOTES.md gives. All of that goes by the counts as loaded.
- The answer is the named baseline's for that batch, with its reference rounded by its current minimum. The rounding, the smoothing and the band follow the definitions above, with the index in floating point.
- The bins are in order of what each is worked out to add, to within one part in ten billion, and in order of name where that differs by no more than rounding could.
- An answer names only bins that meet the minimum, and rounding takes no such bin below it.
- Every share that goes into the index is above 0 and at most 1. An empty bin always counts as smaller than the same bin on the other side, unless that's empty too.

**Only tested:**
- The index and the bins' additions come close to the exact ones, and exact ties always count as tied.
- The index is finite. The desk also checks that on every query.
- Smoothing doesn't exaggerate a rare bin, or misplace one that emptied.

### Privacy
**Proved:**
- Two references with the same bins and minimum, of which both or neither are thin, give a query the same refusal, or both answer it. If their rounded counts are the same in lowest terms, so is the answer. They leave the same allowances behind, so that holds however many queries are made.
- A baseline makes no difference to a query about another, given the same room.
- A query's reply, its log line and its entry in the recent queries get no more of a baseline than that answer or refusal.

Those proofs begin once a baseline has been made from its `load` line. They say nothing of the data folder, of how long a reply takes, or of the limits under "Choose a minimum".

**Enforced by the compiler, which is as sure as a proof:**
- Once a baseline is made, its counts are sealed, and only src/baseline.stet can open them.
- The function there that opens them can be reached only by a team's query, by the journal's encoder and decoder, and, for the number of bins, by `baselines` and the notes that a change leaves for it. None of the code that it shows them to can log or send anything, and only src/saving.stet and src/desk.stet are given the encoded bytes.
- The code that parses a command can't log or send anything. After a login, only the functions that `run_session` lists in src/talk.stet can log.

**Only tested:**
- No other function in src/baseline.stet opens the seal. The test reads that file.
- Counts in the same proportions always have the same lowest terms. Two tests also guess at the counts of two references with the same rounded shares, and expect the same replies and log lines from both.
- Errors, an administrator's commands and a damaged folder put no count in a reply, the log or a startup message.

### Allowances
**Proved, within one run of the desk and by its own clock:**
- In no period does a team get more answers about a baseline than the allowance that the desk was started with, whatever is asked, loaded, renamed, removed or forgotten meanwhile. That holds for a baseline however it's renamed, and for a name whichever baselines have it. But the same counts loaded under another name are another baseline, with an allowance of its own.
- A query about a baseline uses up one of that team's queries for it, if it has any and isn't refused with `full`, and leaves every other allowance alone. No answer is given without being counted.
- Loading or removing a baseline, setting a minimum and recording a query change no allowance, and only queries that have come back are forgotten.
- After a rename, each team has under the new name the smaller of what the two names would have left it, then and later. Every other allowance stays as it was, including the old name's.
- A team is over its allowance only if it has used that many queries in the last period, leaving aside a rename to a name that already has some of its used queries. With an allowance over 64, that period may be a 64th longer.

**Only tested:**
- Those rules hold across restarts, and the desk's clock keeps the right time.
- A team isn't wrongly refused after a rename to a name that already has some of its used queries, such as the baseline's own earlier name.
- The wait that a team is told is right.
- The default is five queries in 24 hours.

### Commands and lists
**Proved:**
- A line that's accepted is run with the names and numbers that are written in it, for whoever logged in, unless it's for the other role. Its reply is handed to the connection before the next line is read.
- `load` stores the baseline that was given, and `minimum` changes just the minimum, to the one that was given. `remove` takes the baseline away and frees its place. Each leaves the other baselines alone, and once the desk has started, nothing else but `rename` changes a baseline.
- `rename` leaves the very same baseline under the new name and none under the old, so it gives each batch the same band and bins. It leaves the other baselines, their number and the recent queries alone. An administrator's rename is refused only for a missing baseline, a taken name or too little memory, in that order, and then changes nothing.
- A query is recorded last in its own team's list, unless it can't be saved, or it used up nothing and there's no room to record it. The list never holds more than 100 answers and 100 refusals.
- The reply to `queries` is written from that team's list, and is handed to the connection whole and as it is, unless the connection is closed first.

**Only tested:**
- A line is split into the right words, every valid line is accepted, and just the names described above are allowed.
- `baselines` lists the right baselines.
- A query stays listed until 100 later ones of its own kind push it out.
- Replies, the lines of a list and log lines are worded as they should be.

### Logins and connections
**Proved:**
- A login's token is checked against the tokens of the role that it asks for, and the caller gets that token's name.
- The connections that teams and administrators are allowed add up to no more than the desk's room, if it has room for one each.

**Enforced by the compiler:** an administrator's commands and a team's each take a value that only src/access.stet can make.

**Only tested:**
- The tokens and the login line are read correctly.
- The accounts and the room are counted correctly, and each account is held to its part.
- A connection is closed when it passes its limits of size and time.
- A team or a stranger can add to the log only so fast.

**Neither proved nor tested here:** `try_later` is left to Stet's library.

### Saving and starting
**Proved:**
- The `ok` for a change to a baseline, and the reply to a query that uses one up, are sent only after the journal has taken the command and said that it's on the disk.
- Each command asks to save just what it did: the baseline, the minimum, the rename, the removal, or the query's record and the allowance that it left.

**Only tested:**
- The journal's entry holds what the command asked to save, and a restart or a rewrite of the journal keeps the same state.
- A change outlasts a crash, and a crash leaves a renamed baseline under just one name. The tests kill the desk, cut the power and fail the disk as it writes.
- The desk finds what a folder has lost, and refuses one that's damaged or in use.
- The folder is private, holds no tokens or batches, and has removed counts erased from it.
- The options are held to their limits, and the desk exits with 0, 1 or 2 as described above.

### Memory
**Only tested:**
- The desk measures its room, and works out how much a rename needs.
- A desk that's short of memory still replies, and starts again in no more memory.
- Room is freed, and loading and renaming leave teams room.
- A list that isn't read costs nobody a reply, or room beyond the 2% or so that the allocator may keep. A slow reader gets all of its list.

The sizes and times to plan by are estimates from measurements.
