# Reviews

## 2027-01-09, at b443ae9

One bug, which is a delay. I saw no wrong verdict, score, rank or place, and no panic.

### Bug: spectators who only listen hold up the judges, logins and the teams' verdicts
**Input.** Start the server with 4,096 open files and `STET_MEMORY=1G`, which README.md gives for 1,000 teams and as many spectators. A judge sends `CONTEST 300 26`, `TEAM t0` to `TEAM t999`, and `SUBMIT i ti A m` for each i from 0 to 999, where m is 1 + i / 5, rounded down. Then 1,000 spectators each send `FOLLOW now ranks`, send nothing more, and read all that comes. The judge sends `VERDICT i AC` for each i in order, waiting for each `OK`.

**Right answer.** The judge is done in seconds, and the spectators catch up in their own time. NOTES.md says that a crowd of spectators "delays its own kind, but not a login, a judge or a new notice".

**What it did.** The verdicts took 122 seconds, against 1.6 with no spectators. The wait grows with the crowd, which needs no token. With 20,000 open files and no memory limit, one client opened 10,000 such spectators. These were each sent just after the `OK` for one of the first few solutions:

| Request | No spectators | 1,000 | 10,000 |
|-|-|-|-|
| A judge's `LOGIN`, on a new connection | 1 ms | 0.2 s | 3 s |
| A verdict for another team, until that team hears it | 1 ms | not measured | 3 s |
| `FREEZE` | 1 ms | not measured | 3 s |

### For the owner to decide
These are known gaps. I tried each, and each could hurt someone.
1. **A team can be told a false rank during the freeze.** After `FREEZE`, ann solves A at minute 250 and bo at 260. Both hear `RANK … 1`, though bo is second. The ticket asks for the true rank, which would give ann's verdict away. It's the open question in NOTES.md.
2. **A spectator can time a hidden verdict.** With 1,000 teams, one on the server's machine kept sending `UNFOLLOW`, and told `AC` from `WA` by its longest wait in 91% of 200 verdicts. It knew when each was sent. README.md's figure, from before `RANK`, is 84%.
3. **A crowd can shut out a judge who shares its address, even a private one, as in a tunnel.** With 1,024 open files, spectators took all their places, and one client kept opening silent connections. A judge at the same loopback address whose `LOGIN` came 0.2 s after it connected got `ERR server_full` 20 times of 20. From another address it was 1 of 20, and with an immediate `LOGIN`, never. NOTES.md allows the eviction, but README.md warned only of public addresses.
4. **One client can take every spectator's place.** It took all 528 in that same setup.
5. **A wrong medal stands after a rejudgment in the ceremony.** With `MEDALS 1 1 0`, bo got `PLACE bo 2 silver`, and then the leader's only solution was rejudged. bo now has gold, but its place isn't withdrawn, and the judge gets a plain `OK`. Only a later reveal corrects it.
6. **A missing `PLACE` gives away a hidden rejudgment.** The last team had nothing pending and no tie, and got no place at the first reveal, because the leader's solution had been rejudged during the freeze.
7. **A long run holds up every other command.** With 1,000 teams, 1,000 reveals took 4 s at 30 submissions a team, and 24 to 35 s at 1,000.
8. **A crashed server's log that's then cut short opens as an earlier contest.** README.md doesn't name this one, and it takes outside damage, such as a bad copy. After `kill -9` I cut the last 30 bytes of records from `state.1`. The server logged a line about a torn tail, and came up `open`, having lost an acknowledged `FREEZE`. After a clean stop, it refuses the same cut.

### What else I tried
- 400 random contests against a model of my own, with ties, ids up to 2^63 − 1, names such as `all` and `OK`, rejudgments in every phase, runs, medals, late repeats and restarts. The replies, both standings, all three kinds of feed and the topics all agreed.
- Lines that were cut short, too long, blank or not UTF-8, CRLF, odd numbers, HTTP, wrong tokens, and strangers' commands. Clients that were silent for 75 s.
- Four judges racing, with `kill -9` among them, ten times. Nothing that was acknowledged or heard was lost. A run that was cut off by SIGTERM or `kill -9` left no trace.
- A second server on the same folder, a folder reached by a link or replaced while in use, a flipped bit, and the five saved folders from older builds.
- The largest contest, with 1,000,000 submissions and three runs of 1,000 reveals. It peaked at 340 MB, and restarted in 9 s with the same standings.
- 1,000 teams and 1,000 spectators connected at once. Each spectator got exactly the public feed.
