# Reviews

## 2027-01-07, at 304efb4
All of this was done with the built server.

**Tried, with nothing wrong:** 40,000 random commands with stops and kills, against a model in 60-digit arithmetic; odd names and the limits on names and counts; renames racing six team connections through 25 kills; a short period across a rename and a kill; a second desk on the folder, also through a link; the folder moved, and its files replaced, while in use; a limit on file size; hundreds of strangers and of one team's logins; and 10,000 of the largest baselines. I also made about 2,000 damaged copies of a folder, after a stop and after a kill. No message had a count in it, and apart from bug 2, the only losses that went unnoticed were the two that README.md gives.

### Bugs
**1. After a restart with the same memory limit, a desk can serve nobody, or refuse every query.**

Start with `STET_MEMORY=64M` and a new folder. As an administrator, send `load n0 10 b0=500 b1=500 … b599=500`, which has 600 bins, and then the same for n1, n2 and so on until it's refused with `full`. That took 1,532 baselines. A team's `check n0` with those bins gives `ok stable b0 b1 b10`. Stop the desk with SIGTERM, and start it in the same way.

- *Right:* it works as it did before the stop. NOTES.md's rule 6 says that however full the desk is, a `check` gets a reply, `baselines` and `remove` work, and it starts again with the same limit. README.md says that last part too.
- *Seen:* it prints `listening on`, but an administrator's login gets no reply, so nothing can be removed to make room. The log says `the limit is 64 MB. Data and code now use 62 MB`. A second restart is the same. With `STET_MEMORY=2G` it works, and all 1,532 baselines are there.
- *It needn't be full.* Load only 1,200 of them. The same `check` is answered before the restart, and gets `refused full:` after it.

| Limit | What the desk held | After a restart |
|-|-|-|
| 64 MB | Full of baselines of 129, 150, 300 or 600 bins | No login gets a reply |
| 256 MB | Full of baselines of 600 bins | No login gets a reply |
| 64 MB | 13 baselines of 3 bins, and 2,000 teams that each sent 10 checks of each | No login gets a reply |
| 64 MB | Full of baselines of 100, 200 or 365 bins | `check` and `minimum` get `full` |
| 512 MB | 10,000 baselines of 600 bins, with no `load` refused for memory | `check` and `minimum` get `full` |
| 64 MB | Full of baselines of 1,000 bins, or 10,000 of 10 bins | It works |

**2. A folder that has lost all of its files but `desk.end` starts as an empty desk.** This is far less likely to happen.

Load a baseline, stop the desk, remove `desk.0`, `desk.1` and `started` from the folder, and start it.

- *Right:* it says that the folder is damaged, and exits with 1. That's rule 8, and the exception that the owner allowed is for a folder with no files in it.
- *Seen:* it listens, logs that it made a new journal, and `baselines` gives `ok 0`.

### Known gaps, for the owner to decide
1. **A rename can close the connection with no reply.** With 64 MB and `--allowance 64`, 1,000 teams each used 64 queries on one baseline. I loaded the largest baselines until `full`, and removed one. `rename` then hung up, and changed nothing, even after a kill. README.md says so, but the ticket allows only `ok`, a refusal or `not_saved`.
2. **With more accounts than connections, teams can shut out the administrators.** With 64 MB and 200 teams, 128 teams each held one connection, and an administrator got `error busy:`. README.md's proof leaves this case out, NOTES.md says that no account can shut out another, and the desk starts all the same.
3. **Bins that tie aren't always in order of name.** After `load t 1 a=10 b=60 c=930`, `check t a=40 b=120 c=840` gives `ok stable b a c`. Both a and b add exactly 0.06 ln 2, so NOTES.md would put a first. README.md says that the index is in floating point. It does little harm.
4. **The same counts under a second name have a second allowance.** After `load x …` and `rename x y`, red got five answers about y. After `remove y` and the same `load x …`, it got five more. Queries made after a rename don't count under the old name.
5. **Swapping two names spreads the used queries,** as NOTES.md's open question says. Red had used up one of two baselines, and after the swap it was refused for a day on the other, which it had never asked about.

A start with 10,000 of the largest baselines took 10 to 12 seconds here, where README.md says about 5.
