# Reviews

## 2027-01-09, at b443ae9

One bug, which is a delay. I saw no wrong verdict, score, rank or place, and no panic.

### Bug: spectators who only listen hold up the judges, logins and the teams' verdicts
**Input.** Start the server with 4,096 open files and `STET_MEMORY=1G`, which README.md gives for 1,000 teams and as many spectators. A judge sends `CONTEST 300 26`, `TEAM t0` to `TEAM t999`, and `SUBMIT i ti A m` for each i from 0 to 999, where m is 1 + i / 5, rounded down. Then 1,000 spectators each send `FOLLOW now ranks`, send nothing more, and read all that comes. The judge sends `VERDICT i AC` for each i in order, waiting for each `OK`.

**Right answer.** The judge is done in seconds, and the spectators catch up in their own time. NOTES.md says that a crowd of spectators "delays its own kind, but not a login, a judge or a new notice".

**What it did.** The verdicts took 122 seconds, against 1.6 with no spectators. The wait grows with the crowd, which needs no token. With 20,000 open files and no memory limit, one client opened 10,000 such spectators. These were each sent just after the `OK` for one of the first few solutions:

| Request | No spectators | 1,000 | 10,000 |
|-|-|-|-|
| A judge's `LOGIN`, on a new connection | 1 ms | 0.2 s | 3 s |
| A verdict for another team, until that team hears it | 1 ms | not measured | 3 s |
| `FREEZE` | 1 ms | not measured | 3 s |

### For the owner to decide
These are known gaps. I tried each, and each could hurt someone.
1. **A team can be told a false rank during the freeze.** After `FREEZE`, ann solves A at minute 250 and bo at 260. Both hear `RANK … 1`, though bo is second. The ticket asks for the true rank, which would give ann's verdict away. It's the open question in NOTES.md.
2. **A spectator can time a hidden verdict.** With 1,000 teams, one on the server's machine kept sending `UNFOLLOW`, and told `AC` from `WA` by its longest wait in 91% of 200 verdicts. It knew when each was sent. README.md's figure, from before `RANK`, is 84%.
3. **A crowd can shut out a judge who shares its address, even a private one, as in a tunnel.** With 1,024 open files, spectators took all their places, and one client kept opening silent connections. A judge at the same loopback address whose `LOGIN` came 0.2 s after it connected got `ERR server_full` 20 times of 20. From another address it was 1 of 20, and with an immediate `LOGIN`, never. NOTES.md allows the eviction, but README.md warned only of public addresses.
4. **One client can take every spectator's place.** It took all 528 in that same setup.
5. **A wrong medal stands after a rejudgment in the ceremony.** With `MEDALS 1 1 0`, bo got `PLACE bo 2 silver`, and then the leader's only solution was rejudged. bo now has gold, but its place isn't withdrawn, and the judge gets a plain `OK`. Only a later reveal corrects it.
6. **A missing `PLACE` gives away a hidden rejudgment.** The last team had nothing pending and no tie, and got no place at the first reveal, because the leader's solution had been rejudged during the freeze.
7. **A long run holds up every other command.** With 1,000 teams, 1,000 reveals took 4 s at 30 submissions a team, and 24 to 35 s at 1,000.
8. **A crashed server's log that's then cut short opens as an earlier contest.** README.md doesn't name this one, and it takes outside damage, such as a bad copy. After `kill -9` I cut the last 30 bytes of records from `state.1`. The server logged a line about a torn tail, and came up `open`, having lost an acknowledged `FREEZE`. After a clean stop, it refuses the same cut.

### What else I tried
- 400 random contests against a model of my own, with ties, ids up to 2^63 − 1, names such as `all` and `OK`, rejudgments in every phase, runs, medals, late repeats and restarts. The replies, both standings, all three kinds of feed and the topics all agreed.
- Lines that were cut short, too long, blank or not UTF-8, CRLF, odd numbers, HTTP, wrong tokens, and strangers' commands. Clients that were silent for 75 s.
- Four judges racing, with `kill -9` among them, ten times. Nothing that was acknowledged or heard was lost. A run that was cut off by SIGTERM or `kill -9` left no trace.
- A second server on the same folder, a folder reached by a link or replaced while in use, a flipped bit, and the five saved folders from older builds.
- The largest contest, with 1,000,000 submissions and three runs of 1,000 reveals. It peaked at 340 MB, and restarted in 9 s with the same standings.
- 1,000 teams and 1,000 spectators connected at once. Each spectator got exactly the public feed.

## 2027-01-09, a second review, at 9547a8e

The code is the same as above, so its bug and its gaps stand. This review looked at memory, the disk, clients that don't read, and large old data. It found one more bug, and no wrong answer, lost data or panic. Unless it says otherwise, the server had README.md's 4,096 open files and `STET_MEMORY=1G`, and 1,000 teams with tokens.

### Bug: spectators who don't read keep the standings from a judge, and verdicts from a team
**Input.**
1. A judge sends `CONTEST 300 26`, and adds 1,000 teams with names of 33 characters.
2. For each k from 0 to 99, each team in turn submits at minute 100 + k, to problem k mod 26 (0 is A). It's judged `WA` if k is under 74, and otherwise `AC`. Restart the server.
3. A client with no token opens 1,800 connections, each with a receive buffer of 2 KB. Each sends `STANDINGS` 30 times and reads nothing, and is replaced when the server drops it.
4. From the same address, as in a tunnel or a hall, a judge logs in and sends `STANDINGS`. So does a team, and then one of its submissions is rejudged.

**Right answer.** The judge gets the standings and the team its verdict at once, as they do in under 0.1 s without step 3. NOTES.md says that a crowd "delays its own kind, but not a login, a judge or a new notice". Both were logged in, and README.md warns only of a private address's clients whose `LOGIN` hasn't arrived.

**What it did.** The judge waited 60 s, got `ERR server_full` and was disconnected. Its next try took 44 s. The team heard its verdict 46 s late. The judges' commands still got `OK`.

That contest has many ties, but random ones show it too. These are the longest waits in trials of 100 to 120 s. In all but the first, the crowd's TCP segments were 1,400 bytes, as on a real network.

| Contest | Crowd's address | Judge's `STANDINGS` | Team's verdict |
|-|-|-|-|
| The one above | the same | `ERR server_full` after 60 s | 46 s |
| Random, 1,000 submissions a team | the same | `ERR server_full` after 65 s | 62 s |
| Random, 100 submissions a team | the same | 28 s | 37 s |
| 26 `WA` a team | the same | 2 s | 2 s |
| Random, 100 submissions a team | another | 1 s | 2 s |

**From another address, the crowd still shuts out a judge who closes its sending side** after `STANDINGS`, as `nc -N` does. That judge got `ERR server_full` at once, 100 times of 100 in the contest above, and 76 of 100 with just 26 `WA` a team. With no crowd, it always got the standings.

### For the owner to decide
9. **README.md's 1 GB doesn't hold every contest that its limits allow.** Steps 1 and 2 above take 710 MB, with a tenth of the submissions that are allowed. I then rejudged the solutions to `WA`, latest problem first. After 2,924 of them, the next got `ERR not_saved` on all 30 tries in 30 s, though README.md's only advice is to send it again. The log says that memory is full. Nothing was lost, a restart freed about 7 MB, and it went on with `STET_MEMORY=2G`. It takes very many changes of rank: 26,000 solutions at random minutes took 127 MB.
10. **The ceremony can name the wrong team as first to solve.** ann's `WA` on A at minute 10 was rejudged to `AC` during the freeze. Reveal 1 announced `FIRST A bo 3`, for minute 250, and reveal 2 `FIRST A ann 1`. NOTES.md allows it, since waiting would give the rejudgment away, but a host may have handed over the prize.
11. **`REVEAL n TO 12` can reveal a medalist's result.** A host who sends it with the next number, when no team below rank 12 has anything left, gets one reveal anyway. In my trial it was the leader's, and made the standings final. NOTES.md allows it.
12. **A submission that's published after `END` can never count,** even one from minute 299 of 300. It gets `ERR after_the_end`, and `END` can't be undone.

### What else I tried
- A disk that refused writes, by a limit on file size. Commands got `ERR not_saved`, `FREEZE` was still saved, and the server recovered when the limit was lifted.
- `kill -9` at six moments while the log was being rewritten. Every acknowledged submission was there afterwards.
- Large data from the build before `RANK`, left by `kill -9`: 1,000,000 submissions, and four contests of up to 670 MB in memory. All opened with the same standings, and the feeds that I compared were the same. The smallest also survived seven kills of the new build as it started. The old build refuses new data, and doesn't harm it.
- Each file of a small data folder removed or emptied. The server either refused to start or had the same standings. A data folder with other files and other contests inside it left them alone.
- Tokens with colons or accents, two for one team, and tokens that were moved or withdrawn at a restart.
- 6,000 connections closed or reset in the middle of replies, a million `FOLLOW`s, 1,800 followers who read nothing, and 1,000 idle teams. I saw no leak of connections or memory, and the last two crowds held up no verdict.
- Three spectators fetching the standings without a pause, in the largest contest. A rejudgment took 0.15 s in place of 0.4 ms, and a run of 1,000 reveals 52 s in place of 24.

I couldn't try the limits on a public address, since all my clients were on loopback.
