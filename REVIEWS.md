# Reviews

## 2027-01-07, at 304efb4
All of this was done with the built server.

**Tried, with nothing wrong:** 40,000 random commands with stops and kills, against a model in 60-digit arithmetic; odd names and the limits on names and counts; renames racing six team connections through 25 kills; a short period across a rename and a kill; a second desk on the folder, also through a link; the folder moved, and its files replaced, while in use; a limit on file size; hundreds of strangers and of one team's logins; and 10,000 of the largest baselines. I also made about 2,000 damaged copies of a folder, after a stop and after a kill. No message had a count in it, and apart from bug 2, the only losses that went unnoticed were the two that README.md gives.

### Bugs
**1. After a restart with the same memory limit, a desk can serve nobody, or refuse every query.**

Start with `STET_MEMORY=64M` and a new folder. As an administrator, send `load n0 10 b0=500 b1=500 … b599=500`, which has 600 bins, and then the same for n1, n2 and so on until it's refused with `full`. That took 1,532 baselines. A team's `check n0` with those bins gives `ok stable b0 b1 b10`. Stop the desk with SIGTERM, and start it in the same way.

- *Right:* it works as it did before the stop. NOTES.md's rule 6 says that however full the desk is, a `check` gets a reply, `baselines` and `remove` work, and it starts again with the same limit. README.md says that last part too.
- *Seen:* it prints `listening on`, but an administrator's login gets no reply, so nothing can be removed to make room. The log says `the limit is 64 MB. Data and code now use 62 MB`. A second restart is the same. With `STET_MEMORY=2G` it works, and all 1,532 baselines are there.
- *It needn't be full.* Load only 1,200 of them. The same `check` is answered before the restart, and gets `refused full:` after it.

| Limit | What the desk held | After a restart |
|-|-|-|
| 64 MB | Full of baselines of 129, 150, 300 or 600 bins | No login gets a reply |
| 256 MB | Full of baselines of 600 bins | No login gets a reply |
| 64 MB | 13 baselines of 3 bins, and 2,000 teams that each sent 10 checks of each | No login gets a reply |
| 64 MB | Full of baselines of 100, 200 or 365 bins | `check` and `minimum` get `full` |
| 512 MB | 10,000 baselines of 600 bins, with no `load` refused for memory | `check` and `minimum` get `full` |
| 64 MB | Full of baselines of 1,000 bins, or 10,000 of 10 bins | It works |

**2. A folder that has lost all of its files but `desk.end` starts as an empty desk.** This is far less likely to happen.

Load a baseline, stop the desk, remove `desk.0`, `desk.1` and `started` from the folder, and start it.

- *Right:* it says that the folder is damaged, and exits with 1. That's rule 8, and the exception that the owner allowed is for a folder with no files in it.
- *Seen:* it listens, logs that it made a new journal, and `baselines` gives `ok 0`.

### Known gaps, for the owner to decide
1. **A rename can close the connection with no reply.** With 64 MB and `--allowance 64`, 1,000 teams each used 64 queries on one baseline. I loaded the largest baselines until `full`, and removed one. `rename` then hung up, and changed nothing, even after a kill. README.md says so, but the ticket allows only `ok`, a refusal or `not_saved`.
2. **With more accounts than connections, teams can shut out the administrators.** With 64 MB and 200 teams, 128 teams each held one connection, and an administrator got `error busy:`. README.md's proof leaves this case out, NOTES.md says that no account can shut out another, and the desk starts all the same.
3. **Bins that tie aren't always in order of name.** After `load t 1 a=10 b=60 c=930`, `check t a=40 b=120 c=840` gives `ok stable b a c`. Both a and b add exactly 0.06 ln 2, so NOTES.md would put a first. README.md says that the index is in floating point. It does little harm.
4. **The same counts under a second name have a second allowance.** After `load x …` and `rename x y`, red got five answers about y. After `remove y` and the same `load x …`, it got five more. Queries made after a rename don't count under the old name.
5. **Swapping two names spreads the used queries,** as NOTES.md's open question says. Red had used up one of two baselines, and after the swap it was refused for a day on the other, which it had never asked about.

A start with 10,000 of the largest baselines took 10 to 12 seconds here, where README.md says about 5.

## 2027-01-07, again, at aba2dab
The code is the same as above, so those bugs stand. All of this was done with the built server. "The largest" baseline or batch has 1,000 bins with names of 64 bytes.

**Tried, with nothing wrong:** 732 runs with a disk error or a kill injected at a write, a sync or a truncation, from startup to the stop; signals and kills during the start of a desk of 2,000 of the largest baselines; a folder from the build before `rename`; a real hour's wait for removed and replaced counts to leave the folder; the disk space to plan for; a million queries from 1,000 teams, all logged, and all coming back at once; 8,000 lines sent at once by a slowed team; all of a team's connections sending the largest batch to a full desk; limits of 16 and 32 MB; strangers that stall in mid-line; quotes and invisible characters in the log; closed standard streams; and odd `--data` paths and token lists. I saw no wrong band, and no count in a message. I tried no real power cut.

### Bugs
**1. Removing baselines can free little of their room for baselines of another size.**

Start with `STET_MEMORY=64M` and a new folder. Send `load n0 10 b0=500 b1=500 … b99=500`, which has 100 bins, and then the same for n1, n2 and so on until it's refused with `full`. That took 8,536 baselines. Remove the odd-numbered ones, which is half. Then load baselines of 200 bins, written in the same way, until `full`.

- *Right:* about 2,200 fit, as they do on a new desk that's given just the even-numbered ones. NOTES.md says that removing a baseline frees its room at once.
- *Seen:* 299 fit. No more did after five seconds, or after a restart, though that may be the last review's bug 1.
- With 1,000 bins in place of 200, 62 fit where 470 should. Teams lose out too: they had room for 8,101 first queries on the full desk, and removing half of its baselines made room for only about 5,400 more.
- Baselines of the same size as those removed got 95% of the room back, or more. So did those of 1,000 bins, after half of a desk of 600-bin baselines was removed.

**2. A reply to `baselines` that isn't being read keeps removed baselines' room, and several can make the desk hang up on a team.**

Start with `STET_MEMORY=64M` and a new folder. Load 9,500 baselines of `1 a=5 b=5` with names of 64 bytes, and then the largest until `full`, which took 444. On a second administrator's connection, send `baselines` once and don't read the reply, as a stalled client would. On the first, remove all 444, and send `load new 1 a=5 b=5`.

- *Right:* `ok`, as it is with no such reader. NOTES.md says that removing a baseline frees its room at once.
- *Seen:* each `remove` gives `ok`, and the `load` gives `refused full:`. That lasts until the reader closes, or for 60 seconds.
- *It can shut out the teams.* On the same full desk, remove nothing. Open an administrator's connection that sends `baselines` and doesn't read, and then set a small baseline's minimum on the first connection. After two such rounds, a team's first `check` of a baseline gets `refused full:`. From the sixth, `minimum` does too.
- *It can break rule 6.* If each of those connections sends `baselines` ten times, then after the eleventh round, a team's `check` with the largest batch has its connection reset, with no reply. That happened five times out of five. The line was sent whole, so README.md's exception for lines that pause doesn't cover it.

**3. After a clean stop, a journal that's cut short is accepted if `desk.end` is lost too.** A backup or a restore that's interrupted can leave a folder so.

In a new folder, load n0 to n19, each with `1 a=5 b=5`. Have red send `check n0 a=5 b=5` until it's over its allowance. Stop the desk with SIGTERM, cut `desk.1` to 500 bytes, remove `desk.end`, and start it.

- *Right:* it says that the folder is damaged, and exits with 1. README.md says that damage to the last writes is sure to be found after a clean stop.
- *Seen:* it listens, `baselines` lists 5 of the 20, and red gets five more answers. The log says only that 15 bytes weren't complete lines. The baselines are lost in the same way if `desk.end` is there, but is empty or has random bytes in it.
- The same cut is found if the desk was started and stopped once more beforehand.

### Known gaps, for the owner to decide
1. **Recent queries can fill a desk for good.** With 64 MB, `--allowance 200 --period 1s` and one baseline of 3 bins, all with names of 64 bytes, 852 teams each got 100 answers and 100 refusals. I removed the baseline, and waited for the queries to come back. `baselines` gave `ok 0`, and `load s 1 a=5 b=5` gave `refused full:`, even after a restart without those teams' tokens. With names of 4 bytes, 1,500 teams did it, and that restart served nobody, as in the last review's bug 1. NOTES.md says that the queries of a team with no token are kept, but no command frees them, and its sizes for memory leave them out.
2. **The desk starts with a token that nobody can log in with.** With `TEAM_TOKENS='red:TOKEN1 blue:TOKEN2'`, which has a space for the comma, it listens with no warning, and red gets `bad_token`. A token may have a space in it, but a login line can't give one.
